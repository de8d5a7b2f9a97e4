// Compresses one sheet. Every field is coded with every other as its parent, so the costs that the
// tree is chosen by are real sizes in bytes, and not estimates.
//
// A block has this for each field in turn:
//
//   1 byte    0 if it has no parent, or else the parent's number plus one
//   1 byte    0 if it's coded by values, or 1 if by steps, plus 2 if it draws on the base
//   a stream  its flags, only if it draws on the base, as changes.stet describes them
//   the rest  its two streams, as field.stet describes them
//
// If any field draws on the base, the stream of matches follows the last field.
import cursor
import ./changes { Changes }
import ./column { Column, Dictionary, HashKey }
import ./field { Field, Method, Trial, decode_rows }
import ./lanes
import ./matching { Window }
import ./plan { Plan, Trials }
import ./range_coder { Coded }
import ./sheet { Sheet }
import ./spelling
import ./tree { Tree }
import ./values { Groups }

// What a decoder has to be told about a block.
pub data Shape { size: u32, row_count: u32, field_count: u8 }

pub fn Shape.of(sheet: Sheet) -> Shape {
  Shape {
    size: u32(sheet.text.size),
    row_count: u32(sheet.row_count),
    field_count: u8(sheet.field_count),
  }
}

pub data Block {
  bytes: List<u8>,
  plan: Plan,
  unaided: Trials,                  // the plan's trials without the base
  cell_costs: List<List<u32>>,      // by field and then by row, in hundredths of a bit
  matches: List<u32?> = [],         // empty if there's no base
  match_costs: MatchCosts? = none,  // none unless the matches are written
}

// What it takes to say which rows match, in bytes and then in hundredths of a bit for each row.
pub data MatchCosts { size: Int, by_row: List<u32> }

const base_flag = 2

pub fn encode(sheet: Sheet, window: Window? = none) -> Block {
  // A field gets a parent only when that lowers its measured cost.
  claim result.plan.tree.parents.size == sheet.field_count
  claim every field, link in result.plan.tree.parents {
    if link is some(parent) {
      result.plan.trials[field][parent].size < result.plan.trials[field][field].size
    }
  }

  // A field draws on the base only where that lowers its measured cost.
  claim every field, link in result.plan.tree.parents {
    trial = result.plan.trials[field][link else field]
    plain = result.unaided[field][link else field]
    trial == plain or trial.size < plain.size
  }

  // Those are the trials that the fields are coded by.
  claim every field, link in result.plan.tree.parents {
    result.plan.chosen[field] == result.plan.trials[field][link else field]
  }

  fields = Fields.of(sheet)
  alone = Plan.cheapest(fields.try_parents((index, groups) => fields.all[index].measure(groups)))
  some(found) = window else return encode_alone(fields, alone)
  encode_against(sheet, found, fields, alone)
}

fn encode_alone(fields: Fields, plan: Plan) -> Block {
  assemble(plan, plan.trials, lanes.run(fields.all.size, index => fields.encode(plan, index)))
}

// `alone` is the plan without the base, which stands unless the base saves more than its matches
// take.
fn encode_against(sheet: Sheet, window: Window, fields: Fields, alone: Plan) -> Block {
  matches = matching.find(sheet, window, cell_weights(alone, sheet))
  changed = lanes.run(fields.all.size, index => {
    Changes.of(sheet, index, window.sheet, matches, fields.key)
  })

  coded_matches = changes.encode_matches(matches)
  aided = fields.try_parents((index, groups) => changed[index]?.measure(groups.ids))
  plan = Plan.cheapest(cheaper_of(alone.trials, aided))
  is_worth_it = plan.draws_on_base() and plan.size() + coded_matches.bytes.size < alone.size()
  if not is_worth_it { return Block { ..encode_alone(fields, alone), matches } }

  coded = lanes.run(fields.all.size, index => {
    trial = plan.chosen[index]
    if trial.draws_on_base and changed[index] is some(found) {
      found.encode(trial.method, fields.parent_ids(plan, index))
    } else {
      fields.encode(plan, index)
    }
  })

  var block = assemble(plan, alone.trials, coded)
  block.bytes.extend(coded_matches.bytes)
  block.matches = matches
  block.match_costs = MatchCosts {
    size: coded_matches.bytes.size,
    by_row: take coded_matches.costs,
  }

  block
}

// Returns a block of just the fields, from each one's streams.
fn assemble(plan: Plan, unaided: Trials, take coded: List<Coded>) -> Block {
  var bytes = List<u8>(), cell_costs = List<List<u32>>()
  for index, field in take coded {
    trial = plan.chosen[index]

    // A parent was chosen for its measured size, which means nothing unless it's the real one.
    if field.bytes.size != trial.size { panic("a field isn't the size that it was measured at") }
    bytes.push(u8(plan.tree.parents[index].map(parent => parent + 1) else 0))
    bytes.push(u8(Int(trial.method) + base_flag * Int(trial.draws_on_base)))
    bytes.extend(field.bytes)
    cell_costs.push(take field.costs)
  }

  Block { bytes, plan, unaided, cell_costs }
}

// A sheet's fields. One that has no parent is coded as if every row were in one group.
type Fields { all: List<Field>, one_group: List<u32>, key: HashKey }

fn Fields.of(sheet: Sheet) -> Fields {
  key = HashKey.of(sheet.text)
  all = lanes.run(sheet.field_count, index => Field.new(sheet.column(index, key), key))
  Fields { all, one_group: List.filled(sheet.row_count, u32(0)), key }
}

// Measures each field in each parent's groups, and lays the results out as a `tree.Costs` is.
fn Fields.try_parents<T: Owned + Copy>(self, measure: pure fn(Int, Groups) -> T) -> List<List<T>> {
  no_parent = Groups.new(@one_group)
  by_parent = lanes.run(@all.size, parent => {
    groups = Groups.new(@all[parent].column.ids)
    List.filled_by(@all.size, index => {
      if index == parent { measure(index, no_parent) } else { measure(index, groups) }
    })
  })

  List.filled_by(@all.size, index => by_parent.map(results => results[index]))
}

fn Fields.parent_ids(self, plan: Plan, index: Int) -> [u32] {
  if plan.tree.parents[index] is some(parent) {
    @all[parent].column.ids[..]
  } else {
    @one_group[..]
  }
}

// Codes a field as the plan says, without the base.
fn Fields.encode(self, plan: Plan, index: Int) -> Coded {
  @all[index].encode(plan.chosen[index].method, Groups.new(@parent_ids(plan, index)))
}

// Returns what a cell of each field costs on average, in hundredths of a bit.
fn cell_weights(plan: Plan, sheet: Sheet) -> List<Int> {
  plan.chosen.map(trial => (800 * trial.size).ceil_div(max(sheet.row_count, 1)))
}

// Takes the cheaper of each two trials.
fn cheaper_of(unaided: Trials, aided: [List<Trial?>]) -> Trials {
  claim result.size == unaided.size
  claim every field in 0..unaided.size {
    every parent in 0..unaided.size {
      result[field][parent] == unaided[field][parent]
        or result[field][parent].size < unaided[field][parent].size
    }
  }

  List.filled_by(unaided.size, field => {
    List.filled_by(unaided.size, parent => {
      plain = unaided[field][parent]
      if aided[field][parent] is some(trial) and trial.size < plain.size { trial } else { plain }
    })
  })
}

type StoredField { parent: Int?, method: Method, flags: [u8]?, spelling: [u8], rows: [u8] }

// Returns none if the bytes aren't a block of this shape. Whatever they are, the shape bounds the
// time and the memory that this takes. `window` has to begin with the rows that the encoder had.
pub fn decode(bytes: [u8], shape: Shape, window: Sheet? = none) -> List<u8>? {
  (stored, stored_matches) = try (read_fields(bytes, shape.field_count) catch _ { return none })
  var matches = List<u32?>()
  if stored_matches is some(stream) {
    if window?.field_count != shape.field_count { return none }
    matches = try changes.decode_matches(stream, shape.row_count, (try window).row_count)
  }

  chosen = try Tree.of(stored.map(field => field.parent))
  if stored.sum(field => spelling.decoded_size(field.spelling)) > shape.size { return none }
  var dictionaries = lanes.run(stored.size, index => {
    spelling.decode(stored[index].spelling, shape.row_count, shape.size)
  })

  var columns = List.filled(stored.size, Column { values: Dictionary.new(), ids: [] })
  var bytes_left = Int(shape.size)
  one_group = List.filled(shape.row_count, u32(0))
  key = HashKey.of(bytes, window?.text else [])
  for index in chosen.order() {
    field = stored[index]
    parent_ids = if field.parent is some(parent) { columns[parent].ids[..] } else { one_group[..] }
    words = try dictionaries[index].take()
    column = if field.flags is some(flags) {
      rows = changes.decode_flags(flags, matches)
      ids = rows.map(row => parent_ids[row])
      rest = try decode_rows(field.rows, field.method, words, Groups.new(ids), bytes_left, key)
      try changes.merge(rest, rows, index, try window, matches, bytes_left, key)
    } else {
      try decode_rows(field.rows, field.method, words, Groups.new(parent_ids), bytes_left, key)
    }

    bytes_left -= column.size()
    columns[index] = column
  }

  join(columns, shape)
}

// Returns the fields, and the stream of matches if there is one.
fn read_fields(bytes: [u8], count: Int) -> (List<StoredField>, [u8]?)? {
  var input = cursor.new(bytes), fields = List<StoredField>()
  for _ in 0..count {
    link = input.u8()
    kind = input.u8()
    draws_on_base = kind >= base_flag
    fields.push(StoredField {
      parent: if link == 0 { none } else { some(Int(link) - 1) },
      method: try Method.all.get(kind - base_flag * Int(draws_on_base)),
      flags: if draws_on_base { some(input.length_prefixed()) } else { none },
      spelling: input.length_prefixed(),
      rows: input.length_prefixed(),
    })
  }

  has_matches = fields.any(field => field.flags is not none)
  matches = if has_matches { some(input.length_prefixed()) } else { none }
  if input.is_at_end() { (fields, matches) } else { none }
}

spec fn are_from(sheet: Sheet, columns: [Column], shape: Shape) -> Bool {
  shape.size == sheet.text.size
    and shape.row_count == sheet.row_count
    and columns.size == sheet.field_count
    and every field, column in columns { sheet.has_column(field, column) }
}

fn join(columns: [Column], shape: Shape) -> List<u8>? {
  // The columns of any sheet join back into its text.
  claim every sheet: Sheet {
    if are_from(sheet, columns, shape) { result is some(text) and text == sheet.text }
  }

  var text = List<u8>()
  text.reserve_exact(shape.size)
  for row in 0..shape.row_count {
    invariant every sheet: Sheet {
      if are_from(sheet, columns, shape) { text == sheet.text_before(row * sheet.field_count) }
    }

    for field, column in columns {
      invariant every sheet: Sheet {
        if are_from(sheet, columns, shape) {
          text == sheet.text_before(row * sheet.field_count + field)
        }
      }

      cell = column.cell(row)
      if cell.size > shape.size - text.size { return none }
      text.extend(cell)
    }
  }

  if text.size == shape.size { text } else { none }
}
