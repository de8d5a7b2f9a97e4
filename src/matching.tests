import random
import ./helpers { addresses, job_list, sheet_of, with_surname }

// What a cell costs in a long job, from its running number to its barcode.
const job_weights: List<Int> = [1, 85, 450, 980, 90, 60, 10, 17, 35, 75]

// The running numbers are the same in both lists, and so are the barcodes if `job` is 4501.
fn found(rows: [Text], base: [Text], job: Int = 4502, expected: Int = 0) -> List<u32?> {
  (list, base_list) = (job_list(job, rows), job_list(4501, base))
  find(
    sheet_of(list),
    Window { sheet: sheet_of(base_list), place: Place { expected } },
    job_weights,
  )
}

fn span(start: Int, end: Int) -> List<u32?> {
  List.filled_by(end - start, index => some(u32(start + index)))
}

fn unmatched(count: Size) -> List<u32?> { List<u32?>.filled(count, none) }

test "rows are matched past one that's dropped, added, repeated or corrected" {
  base = addresses(40)
  job = each(4501, 4502)
  expect found(base, base, job) == span(0, 40)
  expect found(base[..9] + base[10..], base, job) == span(0, 9) + span(10, 40)
  expect found(base, base[..9] + base[10..], job) == span(0, 9) + unmatched(1) + span(9, 39)
  expect found(base[..10] + base[9..], base, job) == span(0, 10) + span(9, 40)
  expect found(base[..9] + [with_surname(base[9], "Poe")] + base[10..], base, job) == span(0, 40)
}

test "a long run may be dropped, or moved either way" {
  base = addresses(3000)
  rest = base[..500] + base[2500..]
  expect found(rest, base) == span(0, 500) + span(2500, 3000)
  expect found(base[2990..] + base[..2990], base) == span(2990, 3000) + span(0, 2990)
  expect found(base[10..] + base[..10], base) == span(10, 3000) + span(0, 10)
}

test "in a long run that's added, only a namesake of a nearby row is matched" {
  rows = addresses(3000)
  base = rows[..500] + rows[2500..]
  matches = found(rows, base)
  expect matches[..500] + matches[2500..] == span(0, 1000)
  for row in 500..2500 {
    if matches[row] is some(other) {
      expect rows[row].split(',').list()[..3] == base[other].split(',').list()[..3]
    }
  }
}

test "rows that are all alike are matched from where they're expected" {
  base = List.filled(100, addresses(1)[0])
  expect found(base[..50], base, expected: 30) == span(30, 80)
}

test "equal running numbers alone match nothing" {
  rows = addresses(1200)
  expect found(rows[..200], rows[1000..], each(4501, 4502)) == unmatched(200)
}

test "nearly every row of a drawn repeat job is matched with its own address" (seed: Int) {
  var rng = random.new(seed), base = List<Text>(), rows = List<Text>(), origins = List<Text?>()
  for address in addresses(1000) {
    is_in_base = not rng.chance(0.02)
    if is_in_base { base.push(address) }
    if rng.chance(0.02) { continue }
    rows.push(if rng.chance(0.01) { with_surname(address, "Poe") } else { address })
    origins.push(if is_in_base { some(address) } else { none })
  }

  var wrong = 0
  for row, other in found(rows, base) {
    if other.map(at => base[at]) != origins[row] { wrong += 1 }
  }

  expect wrong <= 10
}

// The window has 300 rows of two bytes, and the block was expected at its row 100.
fn next_place(matches: Matches, is_last: Bool = false) -> Place {
  text = "a\n".repeat(300)
  Window { sheet: sheet_of(text), place: Place { start: 1000, expected: 100 }, is_last }.next(
    matches
  )
}

test "the next window follows the block's rows, but not a few that have moved or are namesakes" {
  expect next_place(span(100, 200)) == Place { start: 1200, expected: 100 }
  expect next_place(span(100, 120) + span(210, 290)) == Place { start: 1380, expected: 100 }
  expect next_place(span(100, 150) + unmatched(50)) == Place { start: 1100, expected: 100 }
  expect next_place(span(100, 195) + span(295, 300)) == Place { start: 1200, expected: 100 }
  expect next_place(unmatched(99) + span(299, 300)) == Place { start: 1006, expected: 100 }
  expect next_place(unmatched(100)) == Place { start: 1000, expected: 100 }
  expect next_place(span(100, 200), is_last: true) == Place { start: 1000, expected: 200 }
}
