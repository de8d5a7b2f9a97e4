// Saves an output file, without opening it to anyone whom an input is closed to, without wiping one
// for an empty list, and without leaving part of one at a signal.
import file_details
import io
import sockets
import ./access { Access }
import ./report { Report }

// What to do with an output that isn't a regular file, such as a pipe or a terminal.
type Streams = refuse | write

// The list has no bytes, and the file with this name has some.
pub data WouldWipe { name: Text }

// Returns the text of the report, which is for the caller to print.
pub fn save_archive<E>(
  out: Path,
  list: io.File,
  base: Access?,
  pack: fn(fn([u8]) fails io.Error) -> Report fails E | io.Error,
) -> Text {
  var text = ""
  save(out, list, base, :refuse, add => {
    summary = pack(add)
    if summary.list_size == 0 { refuse_to_wipe(out) }
    text = summary.text()
  })

  text
}

pub fn save_list<E>(
  out: Path,
  archive: io.File,
  base: Access?,
  restore: fn(fn([u8]) fails io.Error) fails E | io.Error,
) {
  save(out, archive, base, :write, add => {
    var is_empty = true
    restore(text => {
      if not text.is_empty() { is_empty = false }
      add(text)
    })

    if is_empty { refuse_to_wipe(out) }
  })
}

// A signal is only noticed between blocks, and a second Ctrl-C doesn't wait for that.
const time_to_stop = 1m

// Replaces `out` in one step, and keeps its mode. If it's new, its mode follows the inputs'.
fn save<E>(
  out: Path,
  input: io.File,
  base: Access?,
  streams: Streams,
  fill: fn(fn([u8]) fails io.Error) fails E | io.Error,
) {
  // A signal cancels the save before it ends the run, so that the unfinished file is removed.
  (_, received) = sockets.until_signal([:int, :term, :hup], time_to_stop, () => {
    // The mode is given as the file is made, since a folder's default ACL overrides a umask.
    if place_of_new_file(out) is some(place) {
      mode = access.new_file_mode(Access.of(input), base)
      file_details.with_parent(place, (folder, name) => folder.save_with(name, mode, fill))
    } else if streams == :write {
      io.save_or_print(out, fill)
    } else {
      io.save_with(out, fill)
    }
  })

  if received is some(signal) { Signals.exit_with_signal(signal) }
}

// This is a save's last step, since `out` may have been made or filled while a pipe was waited for.
fn refuse_to_wipe(out: Path) {
  // A link that a save wouldn't follow, such as one to standard output, has nothing replaced.
  place = file_details.resolve_link(out) catch io.Error { reason: :denied, .. } { return }
  if io.stat_no_follow(place) is some(found) and found.kind == :file and found.size > 0 {
    fail WouldWipe { name: out.display() }
  }
}

// Returns where `out` leads, unless that exists. A missing device isn't to be made as a file.
fn place_of_new_file(out: Path) -> Path? {
  if io.stat(out) is not none { return none }
  place = file_details.resolve_link(out)
  name = place.display()
  if name.starts_with("/dev/") and not name.starts_with("/dev/shm/") { none } else { place }
}
