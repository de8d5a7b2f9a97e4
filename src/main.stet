// The mailpack command, which reads its arguments and opens the files that they name.
import cli
import cores
import file_details
import io
import settings
import system
import tasks
import ./archive
import ./attempt { Attempt }
import ./base { Base, BaseRefusal }
import ./base_search { LeadsOut }
import ./guards { NowhereForMessages, stderr_path, stdout_path }
import ./lanes
import ./memory
import ./output { WouldWipe }
import ./reading { Refusal }
import ./report { Report }
import ./sample

// A file is only ever written whole, by a call that replaces it in one step.
claim never uses files except [
  files.read,
  io.save_with,
  io.save_or_print,
  file_details.with_parent,
  io.Folder.save_with,
]

// No command saves over its own input, which a base is too.
claim before io.save_with(out, _, _) { is_apart_from_input(out) }
claim before io.save_or_print(out, _) { out is some(path) and is_apart_from_input(path) }

claim before file_details.with_parent(place, _) {
  last file_details.resolve_link(out) returned found
    and identical(found, place)
    and is_apart_from_input(out)
}

// Nor does one print into it: nothing is packed, restored or printed if an input that has been
// opened may be the regular file that output goes to.
claim before archive.compress(_, _, _, _, _, _) { is_stdout_apart_from_input() }
claim before archive.decompress(_, _, _, _) { is_stdout_apart_from_input() }
claim before io.write_stdout(_) { is_stdout_apart_from_input() }
claim before io.with_stdout(_) { is_stdout_apart_from_input() }

// A base, whether it's named or found, is only read once it's known that no message can go into it.
claim before Base.new(_, path, _) { is_apart_from_stream(path, stderr_path()) }

// Nor is a list packed or an archive restored if a message could go into it.
claim before archive.compress(_, _, _, _, _, _) { is_stderr_apart_from_input() }
claim before archive.decompress(_, _, _, _) { is_stderr_apart_from_input() }

// No command gets round those by opening its input in another way.
claim never uses io.open except [open_input, guards.is_stderr_an_archive]
claim before archive.compress(_, _, _, _, _, _) { open_input returned _ }
claim before archive.decompress(_, _, _, _) { open_input returned _ }

// A new file is made with no permission for the group or others that an input denies them.
claim before io.Folder.save_with(_, _, mode, _, _) {
  every open_input returned input {
    any file_details.metadata_of<io.File>(file) returned metadata {
      identical(file, input)
        and mode is some(bits)
        and (metadata.kind != :file or bits & 0o077 & ~metadata.mode == 0)
    }
  }
}

// A mode doesn't tell whom an access list shuts out. So the group and others get nothing at all,
// unless each input is known to have no such list.
claim before io.Folder.save_with(_, _, mode, _, _) {
  every open_input returned input {
    mode is some(bits) and (bits & 0o077 == 0 or has_no_access_list(input))
  }
}

// The runtime is told of the same memory limit as the blocks are sized by.
claim before archive.compress(_, _, limit, _, _, _) { apply_memory_limit returned limit }
claim before archive.decompress(_, _, limit, _) { apply_memory_limit returned limit }

// Whether this very path was compared with each one that's being read, and is another file.
spec fn is_apart_from_input(out: Path) -> Bool {
  open_input returned _
    and every open_input(input) returned _ { io.is_same_file(input, out) returned false }
}

spec fn is_apart_from_stream(input: Path, stream: Path) -> Bool {
  io.is_same_file(input, stream) returned false
    or any io.stat(path) returned found { identical(path, input) and found?.kind != :file }
}

spec fn is_stdout_apart_from_input() -> Bool {
  every open_input(input) returned _ { is_apart_from_stream(input, stdout_path()) }
}

spec fn is_stderr_apart_from_input() -> Bool {
  every open_input(input) returned _ { is_apart_from_stream(input, stderr_path()) }
}

// Whether the system listed this very file's attributes, or said that it can have none.
spec fn has_no_access_list(input: io.File) -> Bool {
  any file_details.attributes<io.File>(file) returned names {
    identical(file, input) and every name in names { name != "system.posix_acl_access".bytes }
  }
    or any file_details.attributes<io.File>(file) failed failure {
      identical(file, input) and failure.reason == :unsupported
    }
}

// Compresses address lists, by learning which fields predict others.
type Command =
  | compress(list: cli.File, CompressOptions)  // write a list's archive
  | decompress(archive: cli.File, DecompressOptions)  // restore a list exactly
  | analyze(list: cli.File, AnalyzeOptions)  // show how well each field predicts the others
  | sample(SampleOptions)  // print a made-up list

data CompressOptions {
  out: cli.File,                  // where to write the archive
  base: cli.File?,                // an earlier list's archive, which this one will always need
  memory: Text = default_memory,  // the most memory to use, from 32M up
  top: report.TopCount = 10,      // how many of the costliest addresses to list
  no_header: Bool,                // the first row is an address, and not the fields' names
  quiet: Bool,                    // leave out the report
}

data DecompressOptions {
  out: cli.File?,                 // where to write the list, in place of standard output
  base: cli.File?,                // the archive that this one was packed against, or its folder
  memory: Text = default_memory,  // the most memory to use, from 32M up
}

data AnalyzeOptions {
  base: cli.File?,                // an earlier list's archive, to predict from as well
  memory: Text = default_memory,  // the most memory to use, from 32M up
  top: report.TopCount = 10,      // how many of the costliest addresses to list
  no_header: Bool,                // the first row is an address, and not the fields' names
}

data SampleOptions {
  rows: Size = 1000,            // how many addresses to make up
  order: sample.Order = :walk,  // street by street, or in no order
  seed: Int = 1,                // another seed gives other people
}

Command is cli.Cli

CompressOptions is cli.Cli {
  out as "-o --out", base as "--base ARCHIVE", memory as "-m --memory SIZE"
}

DecompressOptions is cli.Cli {
  out as "-o --out", base as "--base ARCHIVE|FOLDER", memory as "-m --memory SIZE"
}

AnalyzeOptions is cli.Cli { base as "--base ARCHIVE", memory as "-m --memory SIZE" }
SampleOptions is cli.Cli { order as "--order" }

const default_memory = "256M"

fn apply_memory_limit(text: Str) -> memory.Limit {
  bytes = settings.SizeBase.binary.parse_size(text)
    else fail cli.invalid("mailpack", "--memory has to be a size, such as 64M or 2G")
  limit =
    memory.Limit.of(bytes) else fail cli.invalid("mailpack", "--memory has to be at least 32M")

  // Unless the runtime knows the limit, each thread keeps megabytes that it has freed, and over a
  // long list those add up to more than the limit. This never stops main's own work.
  tasks.set_process_memory_limit(limit)
  limit
}

// The claims above know an input by this call, since standard error is opened too.
fn open_input(path: Path) -> io.File { io.open(path) }

// Returns the memory limit, unless that's wrong or an output would go into an input. Any message
// has to be known to be harmless by now.
fn check_command_line(input: Path, base: Path?, out: cli.File?, memory_text: Str) -> memory.Limit {
  guards.spare_from_stdout(input, :input)
  if base is some(file) { guards.spare_from_stdout(file, :base) }
  limit = apply_memory_limit(memory_text)
  guards.spare_from_out(input, :input, out)
  if base is some(file) { guards.spare_from_out(file, :base, out) }
  limit
}

// A base is read twice, which a pipe can't be.
fn open_base(given: Path?, limit: memory.Limit) -> Base? {
  path = try given
  if io.stat(path) is some(found) and found.kind != :file {
    fail cli.invalid("mailpack", "--base has to be a regular file")
  }

  Base.new(open_input(path), path, limit)
}

fn warn_of_utf16(edit input: io.Reader) {
  _ = input.fill(2)
  if input.buffered() is [0xff, 0xfe, ..] | [0xfe, 0xff, ..] {
    io.print_error(
      "mailpack: this list looks like UTF-16; "
        + "as UTF-8 it would give a readable report and a smaller archive"
    )
  }
}

// Fails if the list changes meanwhile, since the archive could then have parts of two versions.
fn pack(
  list: io.File,
  edit base: Base?,
  limit: memory.Limit,
  has_header: Bool,
  top: report.TopCount,
  add: fn([u8]) fails io.Error,
) -> Report {
  // The base is checked again at the end, while the archive can still be given up.
  claim if succeeds and old base is not none { Base.finish returned _ }

  at_start = list.stat()
  var input = list.reader()
  warn_of_utf16(edit input)
  summary = archive.compress(edit input, edit base, limit, has_header, top, add)
  if edit base is some(found) { found.finish(limit) }
  if at_start.kind == :file and list.stat() != at_start { fail list.error(:changed) }
  summary
}

fn compress(list: cli.File, options: CompressOptions) {
  base_path = options.base?.path()
  guards.spare_both_from_stderr(list.path(), base_path)
  limit = check_command_line(list.path(), base_path, options.out, options.memory)
  file = open_input(list.path())
  var base = open_base(base_path, limit)
  text = output.save_archive(options.out.path(), file, base?.access, add => {
    pack(file, edit base, limit, not options.no_header, options.top, add)
  })

  // This comes last, so that a reader who stops early doesn't cost the archive.
  if not options.quiet { io.write_stdout(text) }
}

fn restore(
  edit input: io.Reader,
  edit base: Base?,
  limit: memory.Limit,
  add: fn([u8]) fails io.Error,
) {
  claim if succeeds and old base is not none { Base.finish returned _ }

  archive.decompress(edit input, edit base, limit, add) catch Refusal(refusal) {
    // A base that has changed can make a good archive look damaged.
    if edit base is some(found) { found.finish(limit) }
    fail refusal
  }

  if edit base is some(found) { found.finish(limit) }
}

// An archive that has been opened, and where its base is if it needs one.
type Source { file: io.File, input: io.Reader, base: base_search.Found? }

fn open_archive(path: Path, given: Path?) -> Source {
  file = open_input(path)
  var input = file.reader()
  base = base_search.find(given, edit input)
  if base is some(found) and found.is_in_folder { guards.spare_from_stderr(found.path) }
  Source { file, input, base }
}

// Mistakes are reported in the order of the numbered steps, unless there's nowhere for a message.
fn decompress(file: cli.File, options: DecompressOptions) {
  (path, given) = (file.path(), options.base?.path())
  guards.spare_both_from_stderr(path, given)

  // If messages go to a file, only the archive can say whether that's its base in the folder. In
  // any other case it isn't opened yet, so that a mistake in the command line needn't wait for a
  // pipe.
  early = if guards.may_log_into_folder(given) {
    some(Attempt.of(() => open_archive(path, given)))
  } else {
    none
  }

  if early is some(:failed(NowhereForMessages(silence))) { fail silence }

  // 1. The command line.
  limit = check_command_line(path, given, options.out, options.memory)

  // 2. The archive, as far as the name of its base.
  var source = if take early is some(tried) { tried.finish() } else { open_archive(path, given) }

  // 3. The base. One that was named has been guarded already.
  if source.base is some(found) and found.is_in_folder {
    guards.spare_from_stdout(found.path, :base)
    guards.spare_from_out(found.path, :base, options.out)
  }

  var base = open_base(source.base?.path, limit)

  // 4. The output, and the rest of the archive.
  if options.out is some(out) {
    output.save_list(out.path(), source.file, base?.access, add => {
      restore(edit source.input, edit base, limit, add)
    })
  } else {
    io.with_stdout(add => restore(edit source.input, edit base, limit, add))
  }
}

fn analyze(list: cli.File, options: AnalyzeOptions) {
  // This repeats a rule of the whole program, whose proof is too long without it.
  claim before io.write_stdout(_) { is_stdout_apart_from_input() }

  base_path = options.base?.path()
  guards.spare_both_from_stderr(list.path(), base_path)
  limit = check_command_line(list.path(), base_path, none, options.memory)
  file = open_input(list.path())
  var base = open_base(base_path, limit)
  summary = pack(file, edit base, limit, not options.no_header, options.top, _ => {})
  io.write_stdout(summary.prediction_text() + summary.text())
}

fn run() {
  // This comes first, since even reading the command line can end in a message.
  guards.spare_archives_from_stderr()
  match cli.read<Command>("mailpack") {
    :compress(list, options) => compress(list, options)
    :decompress(file, options) => decompress(file, options)
    :analyze(list, options) => analyze(list, options)
    :sample(options) =>
      io.with_stdout(add => sample.write(options.rows, options.order, options.seed, add))
  }
}

fn main() -> u8 {
  // Each thread keeps some memory of its own, which the limit allows for only so many times.
  cores.at_most(lanes.count)

  // This is for an old output that's removed just as it's about to be replaced.
  system.private_file_modes()
  run() catch e {
    return match e {
      Refusal(refusal) => io.report(1, "mailpack: {refusal}")
      BaseRefusal(refusal) => io.report(1, "mailpack: {refusal}")
      cli.Error(misuse) => cli.report(misuse)
      WouldWipe(file) => io.report(
        2,
        "mailpack: the list is empty, so {system.unquoted_line(file.name)} wasn't replaced",
      )
      NowhereForMessages(_) => 2
      LeadsOut(link) => {
        name = system.unquoted_line(link.name)
        io.report(3, "mailpack: {name} leads out of the folder; name it with --base to use it")
      }
      io.Error(failure) => io.report(3, "mailpack: {failure}")
    }
  }

  0
}
