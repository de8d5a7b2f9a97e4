import random
import ./helpers { Piece, any_key, column_of, drawn_rows, sample_list, sheet_of, text_of }
import ./helpers { addresses, job_list, with_surname }
import ./house_numbers { Numbered }
import ./layout { Layout }
import ./range_coder { Encoder }
import ./sample

fn restored(text: [u8]) -> List<u8>? {
  sheet = sheet_of(text)
  decode(encode(sheet).bytes, Shape.of(sheet))
}

test "any text comes back exactly" (pieces: List<Piece>) {
  text = text_of(pieces)
  expect restored(text) == text.bytes
}

test "any bytes come back exactly" (bytes: List<u8>) { expect restored(bytes) == bytes }

test "a made-up list comes back exactly" {
  list = sample_list(300, each(sample.Order.all))
  expect restored(list) == list
}

// A postal code decides its town, and the third field has nothing to do with either.
fn codes_and_towns() -> Text {
  var text = "", state = 1
  for _ in 0..1500 {
    state = state * 48_271 % 2_147_483_647
    text.add("P{state % 40},Town {Char(u8(65 + state % 40 / 4))},{Char(u8(97 + state / 40 % 9))}\n")
  }

  text
}

test "postal code and town are linked, and an unrelated field has no parent" {
  parents = encode(sheet_of(codes_and_towns())).plan.tree.parents
  expect parents == [none, 0, none] or parents == [1, none, none]
}

test "the measured costs are the bytes that are written" {
  block = encode(sheet_of(sample_list(300, each(sample.Order.all))))
  expect block.bytes.size == block.plan.chosen.sum(trial => 2 + trial.size)
}

fn drawn_list(seed: Int) -> Text {
  var rng = random.new(seed)
  drawn_rows(edit rng, rng.below(200), rng.between(1, 6)).join("")
}

test "a drawn list comes back exactly" (seed: Int) {
  list = drawn_list(seed)
  expect restored(list) == list.bytes
}

// Writes a field with a parent, or with none if that's the field itself, by the smaller method.
fn written(sheet: Sheet, index: Int, parent: Int) -> (Method, List<u8>) {
  field = Field.new(sheet.column(index, any_key()), any_key())
  ids = if parent == index {
    List.filled(sheet.row_count, u32(0))
  } else {
    sheet.column(parent, any_key()).ids
  }

  by_values = field.encode(:values, Groups.new(ids)).bytes
  if Numbered.of(field.column, any_key()) is none { return (:values, by_values) }
  by_steps = field.encode(:steps, Groups.new(ids)).bytes
  if by_steps.size < by_values.size { (:steps, by_steps) } else { (:values, by_values) }
}

fn expect_true_sizes(list: [u8]) {
  sheet = sheet_of(list)
  block = encode(sheet)
  for index in 0..sheet.field_count {
    for parent in 0..sheet.field_count {
      (method, bytes) = written(sheet, index, parent)
      expect block.plan.trials[index][parent] == Trial { method, size: bytes.size }
    }
  }

  // This goes by the parents in the block's bytes, and not by what it says that it chose.
  (stored, _) = read_fields(block.bytes, sheet.field_count) else panic("the block can't be read")
  expect stored.map(field => field.parent) == block.plan.tree.parents
  var rest = block.bytes[..]
  for index, field in stored {
    (_, bytes) = written(sheet, index, field.parent else index)
    expect field.parent is none or bytes.size < written(sheet, index, index).1.size
    expect rest[2..].starts_with(bytes)
    rest = rest[2 + bytes.size..]
  }

  expect rest.is_empty()
}

test "every measured size is what would be written, and a parent really saves" (seed: Int) {
  expect_true_sizes(drawn_list(seed))
}

test "the measured sizes are true of any text" (pieces: List<Piece>) {
  expect_true_sizes(text_of(pieces))
}

test "a drawn list's rows are charged for each field's bytes" (seed: Int) {
  expect_rows_to_pay(drawn_list(seed))
}

test "a field's rows cost what the field does, apart from its lengths and its last bytes" {
  expect_rows_to_pay(sample_list(300, each(sample.Order.all)))
}

fn expect_rows_to_pay(list: [u8]) {
  block = encode(sheet_of(list))
  for field, trial in block.plan.chosen {
    charged = block.cell_costs[field].sum(cost => Int(cost)) / 800
    expect trial.size - charged is 0..=11
  }
}

test "house numbers follow their streets, even when two walks are interleaved" {
  var text = "", stops = [0, 0], state = 1
  for _ in 0..400 {
    state = state * 48_271 % 2_147_483_647
    side = state / 7 % 2
    stops[side] += 1
    text.add(if side == 0 { "{stops[0]},Mill Lane\n" } else { "{2 * stops[1]},Low Road\n" })
  }

  block = encode(sheet_of(text))
  expect block.plan.tree.parents == [1, none]
  expect block.plan.trials[0][1].method == :steps and block.plan.trials[0][1].size <= 20
  expect restored(text) == text.bytes
}

test "house numbers still follow their street when a few houses have names" {
  var text = ""
  for row in 0..1000 {
    name = "{Char(u8(65 + row / 40))} House"
    text.add("{if row % 40 == 7 { name } else { "{1 + row % 20}" }},Street{row / 20}\n")
  }

  expect encode(sheet_of(text)).plan.trials[0][1].method == :steps
}

fn name_or_blank(edit rng: random.Rng) -> Text {
  if rng.chance(0.3) { return "" }
  "{Char(u8(65 + rng.below(26)))}{Char(u8(97 + rng.below(26)))} Cottage"
}

test "a walk's numbers cost under two bits each, whatever else is in their column" (seed: Int) {
  var rng = random.new(seed), walks = "", ones = ""
  unnumbered_share = 0.8 * rng.float()
  range_share = 0.8 * rng.float()
  for street in 0..20 {
    step = [1, 2, -1, -2][rng.below(4)]
    for stop in 0..30 {
      while rng.chance(unnumbered_share) {
        row = "{name_or_blank(edit rng)},Street{street}\n"
        walks.add(row)
        ones.add(row)
      }

      range_end = if rng.chance(range_share) { "-{rng.below(999)}" } else { "" }
      walks.add("{60 + step * stop}{range_end},Street{street}\n")
      ones.add("1{range_end},Street{street}\n")
    }
  }

  // The second list has all of the first but its numbers.
  added =
    encode(sheet_of(walks)).plan.trials[0][1].size - encode(sheet_of(ones)).plan.trials[0][1].size
  expect 8 * added < 2 * 600
  expect restored(walks) == walks.bytes
}

const small_list = "12,Mill Lane,York\n14,Mill Lane,York\n16,Mill Lane,York\n18,Mill Lane,York\n"
  + ",,\n3a,Low Road,Hull\n20,Mill Lane,York\n22,Mill Lane,York\n"

test "a damaged block is refused, or has the size that was promised" (at: u16, byte: u8) {
  sheet = sheet_of(small_list)
  var bytes = encode(sheet).bytes
  bytes[Int(at) % bytes.size] = byte
  if decode(bytes, Shape.of(sheet)) is some(text) { expect text.size == small_list.size }
}

test "a drawn block with wrong bytes or rows is refused, or has the promised size" (
  seed: Int,
  edits: List<(u16, u8)>,
  rows: u8?,
) {
  list = drawn_list(seed)
  sheet = sheet_of(list)
  var bytes = encode(sheet).bytes, shape = Shape.of(sheet)
  for (at, byte) in edits { bytes[Int(at) % bytes.size] = byte }
  if rows is some(count) { shape.row_count = count }
  expect (decode(bytes, shape)?.size else list.size) == list.size
}

test "a block that's cut short, too long or of another shape is refused" {
  sheet = sheet_of(small_list)
  shape = Shape.of(sheet)
  bytes = encode(sheet).bytes
  for size in 0..bytes.size { expect decode(bytes[..size], shape) is none }
  expect decode(bytes + [0], shape) is none
  expect decode(bytes, Shape { ..shape, size: each(0, shape.size - 1, shape.size + 1) }) is none
  expect decode(bytes, Shape { ..shape, row_count: 0 }) is none
  expect decode(bytes, Shape { ..shape, field_count: 2 }) is none
}

test "a forged block with a long form in every row is refused quickly" {
  shape = Shape { size: 400_000, row_count: 400_000, field_count: 1 }
  forms = column_of(["x".repeat(shape.size)]).values
  ids = List.filled(shape.row_count, u32(0))
  var encoder = Encoder.new(), bytes: List<u8> = [0, u8(Int(Method.steps))]
  values.encode(edit encoder, ids, 1, Groups.new(ids))
  cursor.put_length_prefixed(edit bytes, spelling.encode(forms).bytes)
  cursor.put_length_prefixed(edit bytes, encoder.finish().bytes)
  expect decode(bytes, shape) is none
}

// Returns the block, once it has checked the round trip and the sizes.
fn checked_against(list: [u8], base: [u8]) -> Block {
  layout = Layout.detect(list)
  (sheet, window) = (Sheet.read(list, layout, 1 << 30), Sheet.read(base, layout, 1 << 30))
  block = encode(sheet, Window { sheet: window })
  expect decode(block.bytes, Shape.of(sheet), window) == list

  alone = encode(sheet)
  expect block.unaided == alone.plan.trials
  var size = block.match_costs?.size else 0
  for field, link in block.plan.tree.parents {
    trial = block.plan.chosen[field]
    expect not trial.draws_on_base or trial.size < written(sheet, field, link else field).1.size
    expect trial.size - block.cell_costs[field].sum(cost => Int(cost)) / 800 is 0..=14
    size += 2 + trial.size
  }

  expect block.bytes.size == size
  if block.match_costs is some(costs) {
    expect size < alone.bytes.size and decode(block.bytes, Shape.of(sheet)) is none
    expect costs.size - costs.by_row.sum(cost => Int(cost)) / 800 is 0..=3
  } else {
    expect block.bytes == alone.bytes
  }

  block
}

// Returns a drawn list with rows dropped, added and moved, and the list that it was made from.
fn drawn_repeat(seed: Int) -> (Text, Text) {
  var rng = random.new(seed), list = ""
  columns = rng.between(1, 6)
  base = drawn_rows(edit rng, rng.between(1, 150), columns)
  var at = 0
  for other in drawn_rows(edit rng, rng.below(150), columns) {
    if rng.chance(0.05) { at = rng.below(base.size) }
    list.add(if rng.chance(0.1) { other } else { base[at % base.size] })
    at += rng.between(0, 10) / 10 + 1
  }

  (list, base.join(""))
}

test "a drawn repeat comes back exactly, and the base is used only if it saves" (seed: Int) {
  (list, base) = drawn_repeat(seed)
  _ = checked_against(list, base)
}

test "any text comes back exactly, against any other" (
  shared: List<Piece>,
  added: List<Piece>,
  dropped: List<Piece>,
) {
  _ = checked_against(text_of(shared + added + shared), text_of(dropped + shared + shared))
}

test "a repeat job's names draw on the base, and its running numbers and barcodes don't" {
  base = addresses(500)
  rows = base[3..200] + [with_surname(base[200], "Poe")] + base[210..]
  block = checked_against(job_list(4502, rows), job_list(4501, base))
  drawing = block.plan.chosen.map(trial => trial.draws_on_base)
  expect drawing == [false] + List.filled(8, true) + [false]
  expect block.matches.all(found => found is not none)
}

test "with wrong bytes or another window, a block is refused or has the promised size" (
  seed: Int,
  edits: List<(u16, u8)>,
  other_seed: Int?,
) {
  (list, base) = drawn_repeat(seed)
  (sheet, other) = (sheet_of(list), drawn_repeat(other_seed else seed).1)
  window = Window { sheet: Sheet.read(base, Layout.detect(list), 1 << 30) }
  var bytes = encode(sheet, window).bytes
  for (at, byte) in edits { bytes[Int(at) % bytes.size] = byte }
  expect (decode(bytes, Shape.of(sheet), sheet_of(other))?.size else list.size) == list.size
}
