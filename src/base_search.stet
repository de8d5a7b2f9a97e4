// Finds the base that an archive needs, from the file or the folder that `--base` names.
import file_details
import io
import system
import ./base { BaseRefusal }
import ./reading

pub data Found { path: Path, is_in_folder: Bool }

// Returns where the archive's base is, or none if it stands alone.
pub fn find(given: Path?, edit input: io.Reader) -> Found? {
  // Whatever the archive says, it can only choose a name that's directly in the given folder.
  claim if succeeds and result is some(found) {
    given is some(named)
      and if found.is_in_folder {
        any reading.base_name returned name {
          not name.has('/') and name != ".." and identical(named.inside(name), some(found.path))
        }
      } else {
        identical(found.path, named)
      }
  }

  path = try given
  if not reading.needs_base(edit input) { return none }
  if io.stat(path)?.kind != :folder { return Found { path, is_in_folder: false } }
  name = reading.base_name(edit input)
  entry = entry_named(name, path) else fail BaseRefusal.missing(name)
  Found { path: entry, is_in_folder: true }
}

// The file with the base's name is a link that isn't followed.
pub data LeadsOut { name: Text }

// The name comes from an archive, so it may be one that no file can have.
fn entry_named(name: Str, folder: Path) -> Path? {
  if name.has('/') { return none }
  path = try folder.inside(name)
  exists = io.exists(path) catch io.Error { reason: :invalid, .. } { false }
  if not exists { return none }

  // Any other fault in a link is reported when it's followed.
  if leads_out(name, folder) catch io.Error(_) { false } { fail LeadsOut { name: path.display() } }

  path
}

// Linux takes any more for a loop.
const max_links = 40

// Whether the way from `name`, which is directly in the folder, leaves the folder at any point. The
// runtime refuses to follow a link that does, but first prints advice for programmers. So here
// links are only read, a name at a time.
fn leads_out(name: Str, folder: Path) -> Bool {
  opened = io.Folder.open_to_read(folder)
  var passed = List<Text>(), ahead: List<Text> = [name], link_count = 0, is_guess = false
  while not ahead.is_empty() {
    next = ahead.remove(0)
    if next == ".." {
      if passed.pop() is none { return true }
      continue
    }

    path = if passed.is_empty() { next } else { "{passed.join("/")}/{next}" }
    match opened.stat(path)?.kind {
      some(:folder) => passed.push(next)
      some(:file) if ahead.is_empty() => return false
      some(:link) if link_count < max_links => {
        link_count += 1
        target = system.decode_file_name(file_details.link_target_in(opened, path))
        var names = names_in(target)
        if target.starts_with("/") {
          start = start_below(folder, names) else return true
          is_guess = is_guess or start.is_guess
          names.remove_range(0, start.at)
          passed.clear()
        }

        ahead = names + ahead
      }
      else => break
    }
  }

  // A guess that comes to no file was either wrong, or of a link that's no use anyway.
  is_guess
}

type Start { at: Int, is_guess: Bool }

// Returns where a full path's names go on from the folder's. They may begin with its real path, or
// with the one that was typed. If that's relative, they can only be guessed to begin with the
// working folder, which this program may not read.
fn start_below(folder: Path, names: [Text]) -> Start? {
  real = names_in(io.real_path(folder))
  if names.first_items(real.size) == real { return Start { at: real.size, is_guess: false } }

  // If just the folder's own name was typed, those two are the same.
  if real.last() == folder.display() and io.stat_no_follow(folder)?.kind == :folder { return none }
  typed = names_in(folder.display())
  is_guess = not folder.display().starts_with("/")
  for from in reverse 0..=(if is_guess { names.size } else { 0 }) {
    if names[from..].first_items(typed.size) == typed {
      return Start { at: from + typed.size, is_guess }
    }
  }

  none
}

fn names_in(path: Str) -> List<Text> {
  path.split('/').filter(name => name != "" and name != ".").map(name => "{name}")
}
