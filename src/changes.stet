// Codes a field by how it differs from the base.
//
// One stream says which row of the base each of a block's rows matches. A field that draws on the
// base then has a stream with a flag for each matched row, which is set if its cell differs. Those
// cells, and the cells of rows that match none, follow as a shorter field of the usual kind.
import ./column { Builder, Column, HashKey }
import ./field { Field, Method, Trial, stream }
import ./jumps { JumpOdds }
import ./matching { Matches }
import ./range_coder { Coded, Coder, Decoder, Encoder, Odds }
import ./sheet { Sheet }
import ./values { Groups }

// The result has a cost for each row.
pub fn encode_matches(matches: Matches) -> Coded {
  var encoder = metered_encoder(matches.size), model = MatchModel.new()
  for row, found in matches {
    _ = model.code(edit encoder, found)
    encoder.charge(row)
  }

  stream(encoder.finish())
}

// Returns none if a row would match one that the window doesn't have.
pub fn decode_matches(bytes: [u8], row_count: Size, window_rows: Int) -> List<u32?>? {
  var decoder = Decoder.new(bytes), model = MatchModel.new()
  var matches = List<u32?>.filled(row_count, none)
  for edit found in matches {
    other = model.code(edit decoder, none) else continue
    if not (0 <= other < window_rows) { return none }
    found = u32(other)
  }

  matches
}

fn metered_encoder(row_count: Size) -> Encoder {
  var encoder = Encoder.new()
  encoder.start_meter(List.filled(row_count, u32(0)))
  encoder
}

// Each pair of odds is for whether the row before was matched.
type MatchModel {
  next: Int = 0,  // the window's row after the last that was matched
  was_matched: Bool = true,
  is_new: [Odds; 2],
  is_jump: [Odds; 2],
  is_back: Odds,
  distance: JumpOdds,
}

fn MatchModel.new() -> MatchModel {
  even = Odds.new()
  MatchModel { is_new: [even; 2], is_jump: [even; 2], is_back: even, distance: JumpOdds.new() }
}

fn MatchModel.code<C: Coder>(edit self, edit coder: C, wanted: u32?) -> Int? {
  context = Int(@was_matched)
  @was_matched = not @is_new[context].code(edit coder, wanted is none)
  if not @was_matched { return none }

  step = Int(wanted else 0) - @next
  if @is_jump[context].code(edit coder, step != 0) {
    is_back = @is_back.code(edit coder, step < 0)
    distance = @distance.code(edit coder, step.abs())
    @next += if is_back { -distance } else { distance }
  }

  @next += 1
  @next - 1
}

// Returns the rows whose cells don't come from the base. `differs` is only for an encoder.
fn code_flags<C: Coder>(
  edit coder: C,
  matches: Matches,
  differs: fn(Int, Int) -> Bool,
) -> List<u32> {
  var rows = List<u32>(), odds = [Odds.new(); 4], history = 0
  for row, found in matches {
    if found is some(other) {
      is_changed = odds[history].code(edit coder, differs(row, other))
      history = (2 * history + Int(is_changed)) % 4
      coder.charge(row)
      if not is_changed { continue }
    }

    rows.push(u32(row))
  }

  rows
}

// `rest` has the cells of `rows`.
pub type Changes { flags: Coded, rows: List<u32>, rest: Field }

// Returns none if the base has none of the field's cells.
pub fn Changes.of(
  sheet: Sheet,
  index: Int,
  window: Sheet,
  matches: Matches,
  key: HashKey,
) -> Changes? {
  var encoder = metered_encoder(matches.size)
  rows = code_flags(edit encoder, matches, (row, other) => {
    sheet.cell(row, index) != window.cell(other, index)
  })

  if rows.size == matches.size { return none }
  var rest = Builder.new(rows.size, key)
  for row in rows { rest.add(sheet.cell(row, index)) }
  Changes { flags: stream(encoder.finish()), rows, rest: Field.new(rest.finish(), key) }
}

// `parent_ids` has an item for every row of the block, here and in `encode`.
pub fn Changes.measure(self, parent_ids: [u32]) -> Trial {
  trial = @rest.measure(Groups.new(@rows.map(row => parent_ids[row])))
  Trial { method: trial.method, size: @flags.bytes.size + trial.size, draws_on_base: true }
}

// The result has a cost for every row of the block.
pub fn Changes.encode(self, method: Method, parent_ids: [u32]) -> Coded {
  rest = @rest.encode(method, Groups.new(@rows.map(row => parent_ids[row])))
  var costs = copy @flags.costs
  for at, row in @rows { costs[row] += rest.costs[at] }
  Coded { bytes: concat([@flags.bytes, rest.bytes]), costs }
}

// Returns the rows whose cells follow the flags.
pub fn decode_flags(bytes: [u8], matches: Matches) -> List<u32> {
  var decoder = Decoder.new(bytes)
  code_flags(edit decoder, matches, (_, _) => false)
}

// Makes a whole column, from the cells in `rest` for `rows`, and from the base for the others.
// Returns none if its cells would take more than `max_bytes`.
pub fn merge(
  rest: Column,
  rows: [u32],
  index: Int,
  window: Sheet,
  matches: Matches,
  max_bytes: Int,
  key: HashKey,
) -> Column? {
  var builder = Builder.new(matches.size, key), at = 0, size = 0
  for row, found in matches {
    cell = if found is some(other) and rows.get(at) != u32(row) {
      window.cell(other, index)
    } else {
      at += 1
      rest.cell(at - 1)
    }

    size += cell.size
    if size > max_bytes { return none }
    builder.add(cell)
  }

  builder.finish()
}
