// Compresses one sheet. Every field is coded with every other as its parent, so the costs that the
// tree is chosen by are real sizes in bytes, and not estimates.
//
// A block has this for each field in turn:
//
//   1 byte    0 if it has no parent, or else the parent's number plus one
//   a stream  the spelling of its distinct values
//   a stream  which value each row has
//
// A stream is a length in LEB128, and then that many bytes from a range coder.
import cursor
import ./column { Column }
import ./lanes
import ./range_coder { Decoder, Encoder }
import ./sheet { Sheet }
import ./spelling
import ./tree { Tree }
import ./values { Groups }

// What a decoder has to be told about a block.
pub data Shape { size: u32, row_count: u32, field_count: u8 }

pub fn Shape.of(sheet: Sheet) -> Shape {
  Shape {
    size: u32(sheet.text.size),
    row_count: u32(sheet.row_count()),
    field_count: u8(sheet.field_count),
  }
}

// `costs` is the table that `tree` was chosen from.
pub data Block { bytes: List<u8>, costs: List<List<Int>>, tree: Tree }

type Field { column: Column, spelling: List<u8> }

pub fn encode(sheet: Sheet) -> Block {
  fields = lanes.run(sheet.field_count, index => {
    column = sheet.column(index)
    Field { spelling: stream(spelling.encode(column.values)), column }
  })

  one_group = List.filled(sheet.row_count(), u32(0))
  costs = measure(fields, one_group)
  chosen = tree.choose(costs)
  rows = lanes.run(fields.size, index => {
    parent_ids = if chosen.parents[index] is some(parent) {
      fields[parent].column.ids[..]
    } else {
      one_group[..]
    }

    fields[index].encode_rows(Groups.new(parent_ids))
  })

  var bytes = List<u8>()
  for index, field in fields {
    bytes.push(u8(chosen.parents[index].map(parent => parent + 1) else 0))
    bytes.extend(field.spelling)
    bytes.extend(rows[index])
  }

  Block { bytes, costs, tree: chosen }
}

// Returns the size of each field's streams with each parent, as a `tree.Costs`.
fn measure(fields: [Field], one_group: [u32]) -> List<List<Int>> {
  by_parent = lanes.run(fields.size, parent => {
    groups = Groups.new(fields[parent].column.ids)
    List.filled_by(fields.size, index => {
      field = fields[index]
      if index == parent { field.cost(Groups.new(one_group)) } else { field.cost(groups) }
    })
  })

  List.filled_by(fields.size, index => by_parent.map(costs => costs[index]))
}

fn Field.cost(self, groups: Groups) -> Int { @spelling.size + @encode_rows(groups).size }

fn Field.encode_rows(self, groups: Groups) -> List<u8> {
  var encoder = Encoder.new()
  values.encode(edit encoder, @column.ids, @column.values.count(), groups)
  stream(encoder.finish())
}

fn stream(bytes: [u8]) -> List<u8> {
  var prefixed = List<u8>()
  cursor.put_length_prefixed(edit prefixed, bytes)
  prefixed
}

type StoredField { parent: Int?, spelling: [u8], rows: [u8] }

// Returns none if the bytes aren't a block of this shape. Whatever they are, the shape bounds the
// time and the memory that this takes.
pub fn decode(bytes: [u8], shape: Shape) -> List<u8>? {
  stored = try (read_fields(bytes, shape.field_count) catch _ { return none })
  chosen = try Tree.of(stored.map(field => field.parent))
  if stored.sum(field => spelling.decoded_size(field.spelling)) > shape.size { return none }
  dictionaries = lanes.run(stored.size, index => {
    spelling.decode(stored[index].spelling, shape.row_count, shape.size)
  })

  var columns = List<Column>()
  for dictionary in take dictionaries { columns.push(Column { values: try dictionary, ids: [] }) }
  one_group = List.filled(shape.row_count, u32(0))
  for index in chosen.order() {
    parent_ids = if chosen.parents[index] is some(parent) {
      columns[parent].ids[..]
    } else {
      one_group[..]
    }

    var decoder = Decoder.new(stored[index].rows)
    ids = try values.decode(edit decoder, columns[index].values.count(), Groups.new(parent_ids))
    columns[index].ids = ids
  }

  join(columns, shape)
}

fn read_fields(bytes: [u8], count: Int) -> List<StoredField>? {
  var input = cursor.new(bytes), fields = List<StoredField>()
  for _ in 0..count {
    link = input.u8()
    parent = if link == 0 { none } else { some(Int(link) - 1) }
    fields.push(StoredField {
      parent,
      spelling: input.length_prefixed(),
      rows: input.length_prefixed(),
    })
  }

  if input.is_at_end() { fields } else { none }
}

fn join(columns: [Column], shape: Shape) -> List<u8>? {
  var text = List<u8>()
  text.reserve_exact(shape.size)
  for row in 0..shape.row_count {
    for column in columns {
      cell = column.cell(row)
      if cell.size > shape.size - text.size { return none }
      text.extend(cell)
    }
  }

  if text.size == shape.size { text } else { none }
}
