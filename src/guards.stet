// Keeps a run from writing into a file that it reads, or its messages from going into an archive.
import cli
import file_details
import io
import ./reading

// What a file that has to be spared is to the run.
pub table Role | noun: LogLine {
  input        | "the input"
  base         | "the base"
}

// Standard error is an input or an archive, so even a message would spoil it.
pub type NowhereForMessages {}

pub fn stdout_path() -> Path { "/dev/stdout" }

pub fn stderr_path() -> Path { "/dev/stderr" }

// A terminal may well be both the input and the output, so only a regular file is refused.
fn goes_into(stream: Path, file: Path) -> Bool {
  io.stat(file)?.kind == :file and io.is_same_file(file, stream)
}

// Anything that can't be read as a regular file is taken for a log.
fn is_stderr_an_archive() -> Bool {
  reading.is_archive(file_details.open_regular_file(stderr_path())) catch io.Error(_) { false }
}

pub fn spare_archives_from_stderr() {
  if is_stderr_an_archive() { fail NowhereForMessages {} }
}

pub fn spare_from_stderr(file: Path) {
  if goes_into(stderr_path(), file) { fail NowhereForMessages {} }
}

pub fn spare_both_from_stderr(input: Path, base: Path?) {
  spare_from_stderr(input) catch io.Error(failure) {
    // The message that the input can't be looked up mustn't go into the base either.
    if base is some(file) { spare_from_stderr(file) }
    fail failure
  }

  if base is some(file) { spare_from_stderr(file) }
}

pub fn spare_from_stdout(file: Path, role: Role) {
  if goes_into(stdout_path(), file) {
    fail cli.invalid("mailpack", "standard output is the same file as {role.noun}")
  }
}

pub fn spare_from_out(file: Path, role: Role, out: cli.File?) {
  if out is some(target) and io.is_same_file(file, target.path()) {
    fail cli.invalid("mailpack", "--out is the same file as {role.noun}")
  }
}

// Whether standard error might be a base that has yet to be found in this folder.
pub fn may_log_into_folder(base: Path?) -> Bool {
  folder = base else return false
  (io.stat(folder)?.kind == :folder and io.stat(stderr_path())?.kind == :file) catch _ { false }
}
