// These tests run the real main on a simulated machine.
import file_details
import sim
import unix { SignalKind }
import server/scenarios { CommandResult, check_all_or_nothing, check_concurrent }
import server/scenarios {
  main_host, read_file, read_file_bytes, run_command, start_command, write_file,
}
import ./commands { bytes_of, file_operations_of, refusal, with_tool }
import ./frame
import ./helpers { sample_list }

fn with_list(scene: fn()) { with_tool([("list.csv", awkward_list)], scene) }

// It has blanks, a duplicate, an unusual town, odd spellings, and no line break at its end.
const awkward_list = """
  name,number,street,town,postcode\r
  Ann Lee,1,Mill Lane,York,YO1 7AB\r
  Bo Chen,3,Mill Lane,York,YO1 7AB\r
  Bo Chen,3,Mill Lane,York,YO1 7AB\r
  "Roy, ""Di""\", 5 ,Mill  lane,YORK,YO1 7AB
  Zoë Hall,007,Mill Lane,Yrok,YO1 7AB\r

  ,,,,\r
  Ed Fox,9a,Mill Lane
  Gus Day,11,Mill Lane,York,YO1 7AB,extra\r
  Hal Orr,13,Mill Lane,York,YO1 7AB
  """

fn archive_of(text: [u8], options: Str = "") -> List<u8> {
  write_file("in", text)
  expect run_command("compress in -o packed {options}").exit_code == 0
  bytes_of("packed")
}

// Returns a command that restores these bytes.
fn restoring(bytes: [u8]) -> Text {
  write_file("bad", bytes)
  "decompress bad"
}

test "a list comes back exactly, to a file or to standard output" with scenarios {
  with_list(() => {
    list = each("", "\n", awkward_list)
    _ = archive_of(list)
    expect run_command("decompress packed") == CommandResult { stdout: list }
    expect run_command("decompress packed -o back") == CommandResult {}
    expect read_file("back") == list
  })
}

const awkward_report = """
  11 rows in 1 block: 317 bytes to 265 (83.6%)

  field     parent  by      rows  bytes alone  bytes
  name      -       values    11           76     76
  number    -       steps     11           31     31
  street    -       values    11           42     42
  town      -       values    11           30     30
  postcode  -       values    11           45     45

  Costliest addresses
   bits  line  mostly    address
  275.0     5  name      "Roy, ""Di""\", 5 ,Mill  lane,YORK,YO1 7AB
  182.8    10  postcode  Gus Day,11,Mill Lane,York,YO1 7AB,extra

  """

test "compress reports the tree and the costliest addresses" with scenarios {
  with_list(() => {
    expect run_command("compress list.csv -o a --top 2") == CommandResult { stdout: awkward_report }
    expect run_command("compress list.csv -o a --top 0 --no-header").stdout.contains("column 5")
    write_file("empty", "")
    expect run_command("compress empty -o b").stdout == "0 rows in 1 block: 0 bytes to 31\n"
    expect run_command("analyze empty").stdout == "0 rows in 1 block: 0 bytes to 31\n"
    write_file("one", "\n")
    expect run_command("compress one -o a").stdout.starts_with("1 row in 1 block: 1 byte to 32 ")
  })
}

test "--quiet leaves out the report, but no warning or error" with scenarios {
  with_list(() => {
    expect run_command("compress list.csv -o a --quiet") == CommandResult {}
    expect read_file_bytes("a") == archive_of(awkward_list)
    write_file("utf16", [0xff, 0xfe, 'a', 0])
    warned = run_command("compress utf16 -o a --quiet")
    expect warned.stdout == "" and warned.stderr.contains("UTF-16")
    expect run_command("compress x -o a --quiet")
      == CommandResult { exit_code: 3, stderr: "mailpack: \"x\": no such file or folder\n" }
  })
}

test "analyze shows which fields predict which, and then what compress would say" with scenarios {
  with_list(() => {
    write_file("made-up.csv", sample_list(400, :shuffled))
    text = run_command("analyze made-up.csv").stdout
    expect text.ends_with(run_command("compress made-up.csv -o a").stdout)

    // A forename says much about the title, and a surname nothing.
    title = text.lines()[2].words().list()
    expect title[1] == "title" and title[4].trim_suffix("%").to_int() is some(20..=70)
    expect title[5] == "."
  })
}

// Wide rows fill a block of the smallest limit soonest.
fn long_list() -> Text { "{",".repeat(47)}\n".repeat(6500) }

test "a small limit makes several blocks, and none may be lost or repeated" with scenarios {
  set_time_limit(120s)
  with_list(() => {
    bytes = archive_of(long_list(), "--memory 32M")
    expect run_command("decompress packed --memory 32M").stdout == long_list()

    first = frame.Header.read(bytes[5..]) else panic("no first frame")
    second = 5 + frame.header_size + first.payload_size
    expect not first.is_last
    printed = long_list().first_bytes(first.shape.size)
    (lost, repeated) =
      (concat([bytes[..5], bytes[second..]]), concat([bytes[..second], bytes[5..]]))
    expect refusal(restoring(bytes[..second]), 1, printed) == "the archive is incomplete"
    expect refusal(restoring(lost)).starts_with("the archive is damaged")
    expect refusal(restoring(repeated), 1, printed).starts_with("the archive is damaged")
  })
}

test "an archive that needs more memory says how much" with scenarios {
  set_time_limit(120s)
  with_list(() => {
    _ = archive_of(long_list())
    expect refusal("decompress packed -m 32M") == "the archive needs --memory 37M or more"
    expect run_command("decompress packed -m 37M").stdout == long_list()
  })
}

test "a damaged archive is refused" with scenarios {
  with_list(() => {
    bytes = archive_of(awkward_list)
    expect refusal("decompress list.csv") == "this isn't a mailpack archive"
    expect refusal(restoring(concat(["MLDC9", bytes[5..]])))
      == "the archive is in another version's format"
    expect refusal(restoring(bytes[..each(4, 5, 20, bytes.size - 1)]))
      == "the archive is incomplete"
    expect refusal(restoring(bytes + [0]), printed: awkward_list)
      == "the archive is damaged, at or after byte {bytes.size}"

    at = each(10, 40)  // in the header, or in the payload
    expect refusal(restoring(concat([bytes[..at], "?", bytes[at + 1..]])))
      == "the archive is damaged, at or after byte 5"
  })
}

test "a bad command line exits with 2, and a missing file with 3" with scenarios {
  with_list(() => {
    expect run_command("compress list.csv").exit_code == 2
    expect run_command("compress list.csv -o a -m {each("31M", "lots")}").exit_code == 2
    expect run_command("{each("compress", "decompress")} list.csv -o ./list.csv").exit_code == 2
    expect run_command("compress x -o a")
      == CommandResult { exit_code: 3, stderr: "mailpack: \"x\": no such file or folder\n" }
    expect read_file("list.csv") == awkward_list and read_file("a") is none
  })
}

test "whatever fails, the output is the old file or the new one" with scenarios {
  with_list(() => {
    _ = archive_of("a,b\n")
    check_all_or_nothing(each("compress list.csv -o packed", "decompress packed -o list.csv"))
  })
}

fn file_names() -> Set<Text> { Set.of(main_host().edit_disk(disk => disk.files.keys())) }

test "whenever a signal comes, the output is old or new, and no other file is left" with scenarios {
  set_time_limit(120s)
  with_list(() => {
    packed = archive_of(awkward_list)
    (command, whole) = each(("compress in", packed[..]), ("decompress packed", awkward_list.bytes))
    write_file("out", "as it was")
    names = file_names()
    signal = each(SignalKind.int, :term, :hup)
    count = file_operations_of("{command} -o out")
    operation = each(1..=count + 1)
    process = start_command("{command} -o out")
    (code, sent) = sim.pause_at_file_operation(
      operation,
      1m,
      () => process.wait_for_exit(1s),
      _ => process.signal(signal),
    )

    expect (sent is none) == (operation > count)  // So no operation was left out.
    expect file_names() == names
    expect code == if sent is none { 0 } else { signal.exit_code() }
    expect read_file_bytes("out") == whole or (code != 0 and read_file("out") == "as it was")
  })
}

fn mode_of(name: Str) -> Int? {
  main_host().edit_disk(disk => {
    with Fs, Disk, FileInfo, FileControl = edit disk {
      file_details.metadata("./{name}", follow: false)?.mode catch e { panic("{e}") }
    }
  })
}

fn set_mode(name: Str, mode: Int) {
  main_host().edit_disk(disk => {
    with Fs, Disk, FileInfo, FileControl = edit disk {
      file_details.chmod("./{name}", mode) catch e { panic("{e}") }
    }
  })
}

test "a private list gets a private archive, which restores to a private list" with scenarios {
  with_list(() => {
    set_mode("list.csv", 0o600)
    expect run_command("compress list.csv -o packed").exit_code == 0
    expect run_command("decompress packed -o back").exit_code == 0
    expect mode_of("packed") == 0o600 and mode_of("back") == 0o600
  })
}

// Also returns the modes of the files that the command has made by one of its file operations.
fn run_and_see_new_modes(command: Str, operation: u8) -> (CommandResult, List<Int>) {
  known = file_names()
  (outcome, modes) = sim.pause_at_file_operation(
    1 + Int(operation) % file_operations_of(command),
    1m,
    () => run_command(command),
    _ => file_names().difference(known).keys().filter_map(name => mode_of(name)),
  )

  (outcome, modes else panic("the run wasn't paused"))
}

test "a new file has the usual mode less what its input denies, and never more" (
  bits: u16,
  mask: u8,
  operation: u8,
) with scenarios {
  with_list(() => {
    _ = archive_of("a,b\n")
    (command, input) = each(("compress", "in"), ("decompress", "packed"))
    mode = 0o400 | (Int(bits) & 0o7777)
    umask = Int(mask) & 0o077
    set_mode(input, mode)
    main_host().edit_disk(disk => { disk.default_umask = umask })
    (outcome, unfinished) = run_and_see_new_modes("{command} {input} -o out", operation)
    usual = 0o666 & ~umask
    denied = 0o077 & ~mode
    expect outcome.exit_code == 0 and mode_of("out") == usual & ~denied
    expect unfinished.all(seen => seen & (denied | umask) == 0)
  })
}

test "a new file denies the group and others what either input does" (
  bits: u8,
  base_bits: u8,
  operation: u8,
) with scenarios {
  with_list(() => {
    _ = archive_of("a,b\n")
    expect run_command("compress in -o repeat --base packed").exit_code == 0
    (command, input) = each(("compress", "in"), ("decompress", "repeat"))
    set_mode(input, 0o400 | Int(bits))
    set_mode("packed", 0o400 | Int(base_bits))
    main_host().edit_disk(disk => { disk.default_umask = 0 })
    (outcome, unfinished) =
      run_and_see_new_modes("{command} {input} -o out --base packed", operation)
    denied = 0o077 & ~Int(bits & base_bits)
    expect outcome.exit_code == 0 and mode_of("out") == 0o666 & ~denied
    expect unfinished.all(seen => seen & denied == 0)
  })
}

test "a file that's replaced keeps its mode" with scenarios {
  with_list(() => {
    _ = archive_of("a,b\n")
    (command, input) = each(("compress", "in"), ("decompress", "packed"))
    mode = each(0o600, 0o664)
    set_mode(input, each(0o600, 0o644))
    set_mode("list.csv", mode)
    expect run_command("{command} {input} -o list.csv").exit_code == 0
    expect mode_of("list.csv") == mode
  })
}

test "an output that's removed during the run doesn't come back open to others" with scenarios {
  set_time_limit(120s)
  with_list(() => {
    _ = archive_of("a,b\n")
    (command, input) = each(("compress", "in"), ("decompress", "packed"))
    set_mode(input, 0o600)
    write_file("out", "as it was")
    set_mode("out", 0o600)
    count = file_operations_of("{command} {input} -o out")
    operation = each(1..=count + 1)
    (outcome, removal) = sim.pause_at_file_operation(
      operation,
      1m,
      () => run_command("{command} {input} -o out"),
      _ => main_host().edit_disk(disk => disk.files.swap_remove("out")),
    )

    expect (removal is none) == (operation > count)  // So no operation was left out.
    expect outcome.exit_code == 0 and mode_of("out") is none | some(0o600)
  })
}

fn not_replaced(name: Str) -> CommandResult {
  CommandResult { exit_code: 2, stderr: "mailpack: the list is empty, so {name} wasn't replaced\n" }
}

test "an empty list doesn't replace an archive, but may be saved under a new name" with scenarios {
  with_list(() => {
    _ = archive_of(awkward_list)
    write_file("empty.csv", "")
    expect run_command("compress empty.csv -o packed") == not_replaced("packed")
    expect run_command("decompress packed") == CommandResult { stdout: awkward_list }
    expect run_command("compress empty.csv -o new.mpk")
      == CommandResult { stdout: "0 rows in 1 block: 0 bytes to 31\n" }
  })
}

fn make_link(name: Str, target: Path) {
  main_host().edit_disk(disk => {
    with Fs, Disk, FileInfo, FileControl = edit disk {
      file_details.make_symlink(target, "./{name}") catch e { panic("{e}") }
    }
  })
}

test "any list is saved over any file, unless that trades some bytes for none" with scenarios {
  set_time_limit(120s)
  with_list(() => {
    list = each("", "\n")
    write_file("base", archive_of("a,b\n"))
    main_host().edit_disk(disk => { _ = disk.files.swap_remove("packed") })
    base = each("", "--base base")
    packed = archive_of(list, base)
    (command, whole) = each(("compress in", packed[..]), ("decompress packed", list.bytes))
    had = each(none, some(""), some("\n"))
    if had is some(text) { write_file("out", text) }
    make_link("link", "out")
    names = file_names()
    out = each("out", "link")
    outcome = run_command("{command} -o {out} {base}")
    if list == "" and had == "\n" {
      expect outcome == not_replaced(out) and read_file("out") == had and file_names() == names
    } else {
      expect outcome.exit_code == 0 and read_file_bytes("out") == whole
    }
  })
}

test "a missing device isn't made as a file" with scenarios {
  with_list(() => {
    _ = archive_of("a,b\n")
    names = file_names()
    expect run_command("{each("compress in", "decompress packed")} -o /dev/tape").exit_code == 3
    expect file_names() == names
  })
}

test "two runs that share an archive act as if one ran after the other" with scenarios {
  with_list(() => {
    _ = archive_of("a,b\n")
    check_concurrent(
      "compress list.csv -o packed",
      each("compress in -o packed", "decompress packed"),
    )
  })
}

test "a list that gains a row while it's compressed isn't archived without it" with scenarios {
  with_list(() => {
    longer = "{awkward_list}\nIda Poe,15,Mill Lane,York,YO1 7AB"
    command = "compress list.csv -o out"
    (with_row, without_row) = (archive_of(longer), archive_of(awkward_list))
    var outcomes = List<Text>()
    for operation in 1..=file_operations_of(command) {
      write_file("list.csv", awkward_list)
      (outcome, change) = sim.pause_at_file_operation(
        operation,
        1m,
        () => run_command(command),
        _ => write_file("list.csv", longer),
      )

      expect change is not none
      saved = main_host().edit_disk(disk => disk.files.swap_remove("out"))
      outcomes.push(match (outcome.exit_code, saved) {
        (0, some(bytes)) if bytes == with_row => "with the row"
        (0, some(bytes)) if bytes == without_row => "without it"
        (3, none) => "refused"
        else => "wrong"
      })
    }

    // A run that's refused until after its last read can only miss a row that comes while the
    // archive is put in place.
    expect outcomes.count(outcome => outcome == "without it") < 10
    outcomes.dedup()
    expect outcomes == ["with the row", "refused", "without it"]
  })
}

test "whenever a list is changed, an archive has all of one version or the run fails"
    with scenarios {
  set_time_limit(120s)
  with_list(() => {
    kept = archive_of("a,b\n")
    before = "1,York\n".repeat(2000)  // This takes several reads.
    after = "2,Hull\n".repeat(each(1000, 2000, 3000))
    write_file("in", before)
    count = file_operations_of("compress in -o packed")
    operation = each(1..=count + 1)
    (outcome, change) = sim.pause_at_file_operation(
      operation,
      1m,
      () => run_command("compress in -o packed"),
      _ => write_file("in", after),
    )

    expect (change is none) == (operation > count)  // So no operation was left out.
    if outcome.exit_code == 0 {
      expect [before, after].has(run_command("decompress packed").stdout)
    } else {
      expect change is not none and outcome.exit_code == 3 and read_file_bytes("packed") == kept
    }
  })
}

const seventh_sample = """
  title,forename,surname,number,street,town,county,postcode
  Dr,Mary,Blacklewood,10,Haldale Road,Bradmingby,Kingsingbyshire,BR1 0AA
  Mr,Mark,Dunenett,5,Haldale Road,Bradmingby,Kingsingbyshire,BR1 0AA
  Mr,José,Walener,15,Haldale Road,Bradmingby,Kingsingbyshire,BR1 0AA

  """

test "sample prints a made-up list" with scenarios {
  with_list(() => {
    expect run_command("sample --rows 0") == CommandResult { stdout: sample.header }
    expect run_command("sample --rows 9 --order shuffled").stdout.bytes == sample_list(9, :shuffled)
    expect run_command("sample --rows 3 --order shuffled --seed 7")
      == CommandResult { stdout: seventh_sample }
    expect run_command("sample --rows -1").exit_code == 2
  })
}
