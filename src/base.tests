import crc { crc32 }
import sha256 { sha256 }
import system { FakeDisk }
import ./block { Shape }
import ./frame
import ./helpers { damaged_copies, sample_list, sheet_of }

with Fs, Disk, FileInfo, FileControl = FakeDisk.new()

const limit = 1 << 30

// Cuts the list into blocks of `size` bytes, even in the middle of a row.
fn archive_of(list: [u8], size: Int) -> List<u8> {
  var bytes = concat(["MLDC", [1]]), done = 0
  for text in list.chunks(size) {
    sheet = sheet_of(text)
    crc = crc32(0, list[..done])
    done += text.size
    bytes.extend(
      frame.wrap(text, block.encode(sheet).bytes, Shape.of(sheet), crc, done == list.size)
    )
  }

  bytes
}

fn base_of(bytes: [u8]) -> Base {
  io.make_folders("jobs")
  io.save("jobs/jan.mpk", bytes)
  Base.new(io.open("jobs/jan.mpk"), "jobs/jan.mpk", limit)
}

test "any part of the list can be had, however it was cut" (size: u16, parts: [(u16, u16); 4]) {
  list = concat([sample_list(20, :walk), "\n".repeat(Int(size)), "x".repeat(99_000)])
  var base = base_of(archive_of(list, 20_000 + Int(size))), start = 0
  expect base.name == "jan.mpk" and base.digest == sha256(list)
  for (step, wanted) in parts {
    start += step
    base.move_to(start, wanted, limit)
    rest = list[min(start, list.size)..]
    expect base.text.first_items(Int(wanted) + max_row_bytes)
      == rest.first_items(Int(wanted) + max_row_bytes)
  }

  base.finish(limit)
}

test "a base that's damaged or cut short anywhere is refused at once" {
  bytes = archive_of(sample_list(8, :walk), 400)
  for damaged in damaged_copies(bytes) { expect base_of(damaged) fails BaseRefusal.faulty(_) }
  expect base_of(bytes + [0]) fails BaseRefusal.faulty(_)
}

test "a change is noticed even if it keeps the base's size and time" {
  var base = base_of(archive_of("Ann,York\n", 9))
  changed = each(archive_of("Ann,Hull\n", 9), List.filled(40, u8(0)))
  Fs.files["jobs/jan.mpk"] = changed
  expect io.stat("jobs/jan.mpk") == base.at_start
  expect base.finish(limit) fails io.Error { reason: :changed, .. }
}
