// Predicts house numbers along the street, where they mostly go up or down in ones or twos.
//
// A cell is taken apart into a number and a form, which is the cell with a 0 in the number's place.
// So 12a is 12 in the form 0a, and 007 is 7 in the form 000. A cell with no digits is its own form.
// The street is whichever field is the parent.
import ./column { Builder, Column, HashKey }
import ./jumps { JumpOdds }
import ./range_coder { Coder, Odds }
import ./values { Groups }

const max_digits = 9
const number_limit = 1_000_000_000
const digits = ascii_set("0123456789")

// `numbers` has one for each row, which is 0 if the row's form has no place for it.
pub data Numbered { forms: Column, numbers: List<u32> }

// The cell that a form and a number stand for.
spec fn cell_of(form: [u8], number: Int) -> [u8] {
  first = form.find_in(digits) else return form
  end = form.skip(first, digits)
  form[..end - 1] + signed_decimal(number) + form[end..]
}

spec fn Numbered.stands_for(self, column: Column) -> Bool {
  @forms.has_rows(@numbers.size)
    and column.has_rows(@numbers.size)
    and every row, number in @numbers { cell_of(@forms.cell(row), number) == column.cell(row) }
}

// A column whose distinct forms take more than this is free text. Spelling them as well as its
// values would take much time and memory.
const max_form_bytes_per_row = 32

// Returns none for free text, or if no two values differ by just their numbers.
pub fn Numbered.of(column: Column, key: HashKey) -> Numbered? {
  claim if result is some(numbered) { numbered.stands_for(column) }

  count = column.values.count()
  var forms = Builder.new(count, key), numbers = List<u32>(), form = List<u8>()
  for id in 0..count {
    invariant numbers.size == id and forms.column.ids.size == id
    invariant every done in 0..id {
      cell_of(forms.column.cell(done), numbers[done]) == column.values.value(done)
    }

    numbers.push(take_apart(column.values.value(id), edit form))
    forms.add(form)
    if forms.column.values.bytes.size > max_form_bytes_per_row * column.ids.size { return none }
  }

  if forms.value_count() == count { return none }
  Column { values, ids } = forms.finish()
  Numbered {
    forms: Column { values, ids: column.ids.map(id => ids[id]) },
    numbers: column.ids.map(id => numbers[id]),
  }
}

// Returns none if the column's cells would take more than `max_bytes`.
pub fn Numbered.column(self, max_bytes: Int, key: HashKey) -> Column? {
  claim if result is some(column) and @forms.has_rows(@numbers.size) { @stands_for(column) }

  var builder = Builder.new(@numbers.size, key), cell = List<u8>(), size = 0
  for row, number in @numbers {
    invariant builder.column.ids.size == row

    put_together(@forms.cell(row), number, edit cell)
    size += cell.size
    if size > max_bytes { return none }
    builder.add(cell)
  }

  builder.finish()
}

// The number is the end of the first run of digits, without any zeros in front of it.
fn take_apart(cell: [u8], edit form: List<u8>) -> u32 {
  // The form and the number make the cell again, and the number is one that can be coded.
  claim cell_of(form, result) == cell
  claim result < number_limit
  claim form.size <= cell.size
  claim never panics

  form.clear()
  first = cell.find_in(digits) else {
    form.extend(cell)
    return 0
  }

  end = cell.skip(first, digits)
  var start = max(first, end - max_digits)
  while start < end - 1 and cell[start] == '0' { start += 1 }
  form.extend(cell[..start])
  form.push('0')
  form.extend(cell[end..])
  proof one_decimal(cell[start..end])
  prove form.find_in(digits) == first
  prove form.skip(first, digits) == start + 1
  u32(cell[start..end].parse_digits(10) else panic("nine digits aren't a number"))
}

fn put_together(form: [u8], number: u32, edit cell: List<u8>) {
  claim cell == cell_of(form, number)

  cell.clear()
  first = form.find_in(digits) else {
    cell.extend(form)
    return
  }

  end = form.skip(first, digits)
  cell.extend(form[..end - 1])
  cell.extend_number(number, 10)
  cell.extend(form[end..])
}

// Codes each row's number, and passes it to `visit` with its row. `wanted` is only for an encoder.
// Returns false if a decoder came to a number that no cell can have.
pub fn code<C: Coder>(
  edit coder: C,
  forms: Column,
  streets: Groups,
  wanted: fn(Int) -> u32,
  visit: fn(Int, u32),
) -> Bool {
  has_number = List.filled_by(forms.values.count(), id => {
    forms.values.value(id).find_in(digits) is not none
  })

  var model = Model.new(), walks = List.filled(streets.sizes.size, Walk {})
  for row, street in streets.ids {
    var number = 0
    if has_number[forms.ids[row]] {
      is_run = row > 0 and streets.ids[row - 1] == street
      number = model.code(edit coder, edit walks[street], is_run, wanted(row))
      if not (0 <= number < number_limit) { return false }
    }

    coder.charge(row)
    visit(row, u32(number))
  }

  true
}

// Which way the numbers on one street last went. A second letter to the same house doesn't change
// this, and nor does passing one house by.
type Stride = unvisited | jumped | up_by_ones | up_by_twos | down_by_ones | down_by_twos

type Walk { number: u32 = 0, stride: Stride = :unvisited }

// A number that's further than this from the last is coded by itself.
const max_step = 32

// `skipped[n]` is whether more than n houses on this side of the street are passed by.
type StepOdds {
  is_step: Odds,
  is_same: Odds,
  is_down: Odds,
  is_odd: [Odds; 2],
  skipped: [[Odds; max_step / 2]; 2],
}

type Model { steps: List<StepOdds>, jumps: List<JumpOdds> }

fn Model.new() -> Model {
  even = Odds.new()
  step = StepOdds {
    is_step: even,
    is_same: even,
    is_down: even,
    is_odd: [even; 2],
    skipped: [[even; max_step / 2]; 2],
  }

  Model { steps: List.filled(2 * Stride.all.size, step), jumps: List.filled(2, JumpOdds.new()) }
}

// `is_run` says that the row before was on the same street.
inline fn Model.code<C: Coder>(
  edit self,
  edit coder: C,
  edit walk: Walk,
  is_run: Bool,
  wanted: Int,
) -> Int {
  edit odds = @steps[2 * Int(walk.stride) + Int(is_run)]
  step = wanted - walk.number
  var number = Int(walk.number)
  if walk.stride == :unvisited or not odds.is_step.code(edit coder, step.abs() <= max_step) {
    number = @jumps[Int(is_run)].code(edit coder, wanted)
    walk.stride = :jumped
  } else if not odds.is_same.code(edit coder, step == 0) {
    is_down = odds.is_down.code(edit coder, step < 0)
    is_odd = odds.is_odd[Int(is_down)].code(edit coder, step % 2 != 0)
    var distance = if is_odd { 1 } else { 2 }
    for edit skipped in odds.skipped[Int(is_odd)] {
      if not skipped.code(edit coder, step.abs() > distance) { break }
      distance += 2
    }

    number += if is_down { -distance } else { distance }
    walk.stride = next_stride(walk.stride, is_down, is_odd, distance)
  }

  if u32.of(number) is some(valid) { walk.number = valid }
  number
}

table next_stride(stride: Stride, is_down: Bool, is_odd: Bool, distance: Int) -> Stride {
  _             | false | true  | _ => :up_by_ones
  _             | true  | true  | _ => :down_by_ones
  :up_by_ones   | false | false | 2 => :up_by_ones
  :down_by_ones | true  | false | 2 => :down_by_ones
  _             | false | false | _ => :up_by_twos
  _             | true  | false | _ => :down_by_twos
}
