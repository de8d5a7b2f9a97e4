// Saves an output file, without opening it to anyone whom an input is closed to, and without wiping
// one for an empty list.
import file_details
import io
import ./access { Access }

// What to do with an output that isn't a regular file, such as a pipe or a terminal.
pub type Streams = refuse | write

// The list has no bytes, and the file with this name has some.
pub data WouldWipe { name: Text }

// Replaces `out` in one step, and keeps its mode. If it's new, its mode follows the inputs'.
// `fill` returns the size of the list that it has packed or restored.
pub fn save<E>(
  out: Path,
  input: io.File,
  base: Access?,
  streams: Streams,
  fill: fn(fn([u8]) fails io.Error) -> Int fails E | io.Error,
) {
  // The mode is given as the file is made, since a folder's default ACL overrides a umask.
  if place_of_new_file(out) is some(place) {
    mode = access.new_file_mode(Access.of(input), base)
    file_details.with_parent(place, (folder, name) => {
      folder.save_with(name, mode, add => refuse_to_wipe(out, fill(add)))
    })
  } else if streams == :write {
    io.save_or_print(out, add => refuse_to_wipe(out, fill(add)))
  } else {
    io.save_with(out, add => refuse_to_wipe(out, fill(add)))
  }
}

// This is a save's last step, since `out` may have been made or filled while a pipe was waited for.
fn refuse_to_wipe(out: Path, list_size: Int) {
  if list_size > 0 { return }

  // A link that a save wouldn't follow, such as one to standard output, has nothing replaced.
  place = file_details.resolve_link(out) catch io.Error { reason: :denied, .. } { return }
  if io.stat_no_follow(place) is some(found) and found.kind == :file and found.size > 0 {
    fail WouldWipe { name: out.display() }
  }
}

// Returns where `out` leads, unless that exists. A missing device isn't to be made as a file.
fn place_of_new_file(out: Path) -> Path? {
  if io.stat(out) is not none { return none }
  place = file_details.resolve_link(out)
  name = place.display()
  if name.starts_with("/dev/") and not name.starts_with("/dev/shm/") { none } else { place }
}
