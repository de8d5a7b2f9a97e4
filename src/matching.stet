// Finds which row of the base each row of a list corresponds to. A wrong guess here makes an
// archive larger, but can't lose anything, and none of this is part of the format.
//
// Two rows are as alike as their equal cells would cost to code. So a running number, which is
// nearly free, counts for nothing even where it happens to be equal. The search is for the runs of
// consecutive rows that save the most, once each jump from one run to the next has been paid for.
import crc { crc32 }
import ./lanes
import ./memory
import ./sheet { Sheet }

// Where a window begins in the base's list, and which of its rows a block should begin with.
pub data Place { start: Size = 0, expected: Int = 0 }

// The rows of the base that one block may draw on.
pub data Window { sheet: Sheet, place: Place = Place {}, is_last: Bool = true }

// Returns the next block's window, which has about as many rows before that block as after it.
pub fn Window.next(self, matches: Matches) -> Place {
  found = matches.filter_map(other => other)
  if found.is_empty() { return @place }

  // It goes by the middle of the latest matches, since the very last may be of rows that have
  // moved.
  latest = found.last_items(found.size.ceil_div(4)).sorted()
  end = Int(latest[latest.size / 2]) + latest.size.ceil_div(2)

  // A window can't go back, so a few namesakes among new rows mustn't move it far.
  furthest = @place.expected + memory.blocks_per_window * found.size
  expected = min(min(end, furthest), @sheet.row_count)
  passed = if @is_last {
    0
  } else {
    max(expected - @sheet.row_count / memory.blocks_per_window, 0)
  }

  Place { start: @place.start + @sheet.start_of(passed), expected: expected - passed }
}

// For each row of a block, the window's row that it corresponds to.
pub type Matches = [u32?]

// All costs here are in hundredths of a bit.
const bit = 100

// A row is compared with this many on each side of where it's expected, for each of its cells.
const neighbors = 16

// `weights` has what a cell of each field usually costs.
pub fn find(sheet: Sheet, window: Window, weights: [Int]) -> List<u32?> {
  require weights.size == sheet.field_count == window.sheet.field_count

  search = Search.new(sheet, window.sheet, weights)
  var matches = List<u32?>.filled(sheet.row_count, none)
  bests = search.best_runs(window.place.expected)
  var end = sheet.row_count
  while end > 0 {
    run = bests[end - 1]
    end = run.start

    // It may have begun before it was noticed.
    while end > 0 and bests[end - 1].end < end and search.are_alike(end - 1, end - 1 + run.shift) {
      end -= 1
    }

    for row in end..run.end { matches[row] = u32(row + run.shift) }
  }

  search.drop_lesser_matches(edit matches)
  matches
}

// The rows `start..end`, each matched with the window's row that's `shift` further on. `score` is
// what they save, together with the best runs before `start`.
type Run { start: Int = 0, end: Int = -1, shift: Int = 0, score: Int = 0 }

fn jump_cost(distance: Int) -> Int { bit * (6 + 2 * distance.abs().bit_width()) }

type Search {
  weights: [Int],
  row_count: Int,
  window_rows: Int,
  hashes: List<u32>,         // of the block's cells, row by row
  window_hashes: List<u32>,  // and of the window's
  indexes: List<List<u64>>,  // for each field, an `index_entry` for each cell of the window, sorted
}

// Entries sort by their cells' hashes, and then by their rows.
fn index_entry(hash: u32, row: Int) -> u64 { (u64(hash) << 32) | u64(row) }

fn hashes_of(sheet: Sheet) -> List<u32> {
  List.filled_by(sheet.row_count * sheet.field_count, index => {
    crc32(0, sheet.cell(index / sheet.field_count, index % sheet.field_count))
  })
}

fn Search.new(sheet: Sheet, window: Sheet, weights: [Int]) -> Search {
  window_hashes = hashes_of(window)
  indexes = lanes.run(weights.size, field => {
    var found = List.filled_by(
      window.row_count,
      row => index_entry(window_hashes[row * weights.size + field], row),
    )
    found.sort()
    found
  })

  Search {
    weights,
    row_count: sheet.row_count,
    window_rows: window.row_count,
    hashes: hashes_of(sheet),
    window_hashes,
    indexes,
  }
}

// Returns, for each row, the last run of the best way to match all the rows up to that one.
fn Search.best_runs(self, expected: Int) -> List<Run> {
  var best = Run { end: 0, shift: expected }
  var by_shift = List.filled(@row_count + @window_rows + 1, Run {})
  by_shift[@row_count + expected] = best
  List.filled_by(@row_count, row => {
    (next, score) = (best.end + best.shift, best.score)
    @each_candidate(row, next, candidate => {
      edit run = by_shift[@row_count + candidate - row]
      likeness = if run.end > row { 0 } else { @likeness(row, candidate) }
      if likeness > 0 {
        after_jump = score - jump_cost(candidate - next)
        if run.end < row or run.score < after_jump {
          run = Run { start: row, shift: candidate - row, score: after_jump }
        }

        run.end = row + 1
        run.score += likeness
        if run.score > best.score { best = run }
      }
    })

    best
  })
}

// Passes `visit` the window's row `next`, and then, unless no row could be much more like this one,
// those near it that share a cell with this one.
fn Search.each_candidate(self, row: Int, next: Int, visit: fn(Int)) {
  var possible = 0
  nearest = List.filled_by(@weights.size, field => {
    hash = @hashes[row * @weights.size + field]
    entries = @indexes[field]
    at = entries.partition_point(other => other < index_entry(hash, next))
    around = entries[max(at - neighbors, 0)..min(at + neighbors, entries.size)]
    first = around.partition_point(other => other >> 32 < hash)
    sharing = around[first..around.partition_point(other => other >> 32 <= hash)]
    possible += worth(@weights[field], not sharing.is_empty())
    sharing
  })

  if next < @window_rows {
    visit(next)
    if is_nearly(@likeness(row, next), possible) { return }
  }

  for sharing in nearest {
    for other in sharing { visit(u32.wrap(other)) }
  }
}

// A cell that differs counts against a match, but only a little, since it may differ in every row.
inline fn worth(weight: Int, is_equal: Bool) -> Int {
  if is_equal { weight } else { -min(weight, bit) }
}

fn Search.likeness(self, row: Int, window_row: Int) -> Int {
  cells = @hashes[row * @weights.size..][..@weights.size]
  others = @window_hashes[window_row * @weights.size..][..@weights.size]
  var total = 0
  for field, weight in @weights { total += worth(weight, cells[field] == others[field]) }
  total
}

fn Search.are_alike(self, row: Int, window_row: Int) -> Bool {
  window_row >= 0 and @likeness(row, window_row) > 0
}

fn is_nearly(likeness: Int, most: Int) -> Bool { 4 * likeness >= 3 * most }

// A new neighbor is somewhat like the row that comes next, which then turns out to be another's.
fn Search.drop_lesser_matches(self, edit matches: [u32?]) {
  var likest = List.filled(@window_rows, 0)
  for row, found in matches {
    if found is some(other) { likest[other] = max(likest[other], @likeness(row, other)) }
  }

  for row, edit found in matches {
    if found is some(other) and not is_nearly(@likeness(row, other), likest[other]) { found = none }
  }
}
