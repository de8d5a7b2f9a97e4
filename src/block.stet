// Compresses one sheet. Every field is coded with every other as its parent, so the costs that the
// tree is chosen by are real sizes in bytes, and not estimates.
//
// A block has this for each field in turn:
//
//   1 byte    0 if it has no parent, or else the parent's number plus one
//   1 byte    0 if it's coded by values, or 1 if by steps
//   the rest  its two streams, as field.stet describes them
import cursor
import ./column { Column, Dictionary, HashKey }
import ./field { Field, Method, Trial, decode_rows }
import ./lanes
import ./sheet { Sheet }
import ./spelling
import ./tree { Tree }
import ./values { Groups }

// What a decoder has to be told about a block.
pub data Shape { size: u32, row_count: u32, field_count: u8 }

pub fn Shape.of(sheet: Sheet) -> Shape {
  Shape {
    size: u32(sheet.text.size),
    row_count: u32(sheet.row_count),
    field_count: u8(sheet.field_count),
  }
}

pub data Block {
  bytes: List<u8>,
  tree: Tree,
  trials: List<List<Trial>>,    // what the tree was chosen from, laid out as a `tree.Costs` is
  cell_costs: List<List<u32>>,  // by field and then by row, in hundredths of a bit
}

pub fn encode(sheet: Sheet) -> Block {
  // A field gets a parent only when that lowers its measured cost.
  claim result.tree.parents.size == sheet.field_count
  claim every field, link in result.tree.parents {
    if link is some(parent) {
      result.trials[field][parent].size < result.trials[field][field].size
    }
  }

  key = HashKey.of(sheet.text)
  fields = lanes.run(sheet.field_count, index => Field.new(sheet.column(index, key), key))
  one_group = List.filled(sheet.row_count, u32(0))
  trials = measure(fields, one_group)
  chosen = tree.choose(trials.map(row => row.map(trial => trial.size)))
  coded = lanes.run(fields.size, index => {
    link = chosen.parents[index]
    parent_ids = if link is some(parent) { fields[parent].column.ids[..] } else { one_group[..] }
    fields[index].encode(trials[index][link else index].method, Groups.new(parent_ids))
  })

  var bytes = List<u8>(), cell_costs = List<List<u32>>()
  for index, field in take coded {
    link = chosen.parents[index]
    trial = trials[index][link else index]

    // A parent was chosen for its measured size, which means nothing unless it's the real one.
    if field.bytes.size != trial.size { panic("a field isn't the size that it was measured at") }
    bytes.push(u8(link.map(parent => parent + 1) else 0))
    bytes.push(u8(Int(trial.method)))
    bytes.extend(field.bytes)
    cell_costs.push(take field.costs)
  }

  Block { bytes, tree: chosen, trials, cell_costs }
}

fn measure(fields: [Field], one_group: [u32]) -> List<List<Trial>> {
  by_parent = lanes.run(fields.size, parent => {
    groups = Groups.new(fields[parent].column.ids)
    List.filled_by(fields.size, index => {
      field = fields[index]
      if index == parent { field.measure(Groups.new(one_group)) } else { field.measure(groups) }
    })
  })

  List.filled_by(fields.size, index => by_parent.map(trials => trials[index]))
}

type StoredField { parent: Int?, method: Method, spelling: [u8], rows: [u8] }

// Returns none if the bytes aren't a block of this shape. Whatever they are, the shape bounds the
// time and the memory that this takes.
pub fn decode(bytes: [u8], shape: Shape) -> List<u8>? {
  stored = try (read_fields(bytes, shape.field_count) catch _ { return none })
  chosen = try Tree.of(stored.map(field => field.parent))
  if stored.sum(field => spelling.decoded_size(field.spelling)) > shape.size { return none }
  var dictionaries = lanes.run(stored.size, index => {
    spelling.decode(stored[index].spelling, shape.row_count, shape.size)
  })

  var columns = List.filled(stored.size, Column { values: Dictionary.new(), ids: [] })
  var bytes_left = Int(shape.size)
  one_group = List.filled(shape.row_count, u32(0))
  key = HashKey.of(bytes)
  for index in chosen.order() {
    field = stored[index]
    parent_ids = if field.parent is some(parent) { columns[parent].ids[..] } else { one_group[..] }
    words = try dictionaries[index].take()
    groups = Groups.new(parent_ids)
    column = try decode_rows(field.rows, field.method, words, groups, bytes_left, key)
    bytes_left -= column.size()
    columns[index] = column
  }

  join(columns, shape)
}

fn read_fields(bytes: [u8], count: Int) -> List<StoredField>? {
  var input = cursor.new(bytes), fields = List<StoredField>()
  for _ in 0..count {
    link = input.u8()
    fields.push(StoredField {
      parent: if link == 0 { none } else { some(Int(link) - 1) },
      method: try Method.all.get(input.u8()),
      spelling: input.length_prefixed(),
      rows: input.length_prefixed(),
    })
  }

  if input.is_at_end() { fields } else { none }
}

spec fn are_from(sheet: Sheet, columns: [Column], shape: Shape) -> Bool {
  shape.size == sheet.text.size
    and shape.row_count == sheet.row_count
    and columns.size == sheet.field_count
    and every field, column in columns { sheet.has_column(field, column) }
}

fn join(columns: [Column], shape: Shape) -> List<u8>? {
  // The columns of any sheet join back into its text.
  claim every sheet: Sheet {
    if are_from(sheet, columns, shape) { result is some(text) and text == sheet.text }
  }

  var text = List<u8>()
  text.reserve_exact(shape.size)
  for row in 0..shape.row_count {
    invariant every sheet: Sheet {
      if are_from(sheet, columns, shape) { text == sheet.text_before(row * sheet.field_count) }
    }

    for field, column in columns {
      invariant every sheet: Sheet {
        if are_from(sheet, columns, shape) {
          text == sheet.text_before(row * sheet.field_count + field)
        }
      }

      cell = column.cell(row)
      if cell.size > shape.size - text.size { return none }
      text.extend(cell)
    }
  }

  if text.size == shape.size { text } else { none }
}
