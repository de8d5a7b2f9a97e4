// Codes one field of a block, by whichever method is cheaper with the parent that it's given.
//
// A field is written as two streams. The first spells out its distinct values, or its forms if it's
// coded by steps, and the second has the rows. A stream is a length in LEB128, and then that many
// bytes from a range coder.
import cursor
import ./column { Column, Dictionary, HashKey }
import ./house_numbers { Numbered }
import ./range_coder { Coded, Decoder, Encoder }
import ./spelling
import ./values { Groups }

pub type Method =
  | values  // each value from those seen with the parent's
  | steps   // each form in that way, and each number as a step along the street

// It holds all that's the same for every parent, so that a trial only has to code the rows.
pub type Field {
  pub readonly column: Column,
  spelling: Coded,
  numbered: Numbered?,
  form_spelling: Coded,
}

pub fn Field.new(take column: Column, key: HashKey) -> Field {
  numbered = Numbered.of(column, key)
  form_spelling = if numbered is some(found) { spell(found.forms) } else { Coded {} }
  Field { spelling: spell(column), column, numbered, form_spelling }
}

fn spell(column: Column) -> Coded { stream(spelling.encode(column.values)) }

pub fn stream(take coded: Coded) -> Coded {
  var bytes = List<u8>()
  cursor.put_length_prefixed(edit bytes, coded.bytes)
  Coded { bytes, costs: take coded.costs }
}

// `size` is how many bytes `Field.encode` returns for this method.
pub data Trial { method: Method, size: Int, draws_on_base: Bool = false }

pub fn Field.measure(self, groups: Groups) -> Trial {
  by_values = @spelling.bytes.size + @encode_rows(:values, groups, []).bytes.size
  if @numbered is not none {
    by_steps = @form_spelling.bytes.size + @encode_rows(:steps, groups, []).bytes.size
    if by_steps < by_values { return Trial { method: :steps, size: by_steps } }
  }

  Trial { method: :values, size: by_values }
}

// `method` has to be one that `measure` chose. The result has a cost for each row.
pub fn Field.encode(self, method: Method, groups: Groups) -> Coded {
  if method == :steps and @numbered is some(numbered) {
    @encode_after(@form_spelling, numbered.forms, method, groups)
  } else {
    @encode_after(@spelling, @column, method, groups)
  }
}

fn Field.encode_after(
  self,
  spelled: Coded,
  words: Column,
  method: Method,
  groups: Groups,
) -> Coded {
  var rows = @encode_rows(method, groups, shares(spelled.costs, words.ids))
  Coded { bytes: concat([spelled.bytes, rows.bytes]), costs: take rows.costs }
}

// Shares the cost of each word's spelling among the rows that have it. If its first row paid, the
// costliest addresses would be those that begin a town, and not the unusual ones.
fn shares(word_costs: [u32], ids: [u32]) -> List<u32> {
  var unpaid = copy word_costs, rows_left = Groups.new(ids).sizes
  ids.map(id => {
    share = unpaid[id] / rows_left[id]
    unpaid[id] -= share
    rows_left[id] -= 1
    share
  })
}

expect shares([10, 7], [0, 1, 0, 0]) == [3, 7, 3, 4]

// A trial passes no costs, which leaves the meter off.
fn Field.encode_rows(self, method: Method, groups: Groups, take costs: List<u32>) -> Coded {
  var encoder = Encoder.new()
  encoder.start_meter(costs)
  match method {
    :values => values.encode(edit encoder, @column.ids, @column.values.count(), groups)
    :steps => {
      some(Numbered { forms, numbers }) = @numbered else panic("the field has no numbers")
      values.encode(edit encoder, forms.ids, forms.values.count(), groups)
      _ = house_numbers.code(edit encoder, forms, groups, row => numbers[row], (_, _) => {})
    }
  }

  stream(encoder.finish())
}

// `words` is what the first stream spelled. Returns none if the rows make no sense, or if the
// column's cells would take more than `max_bytes`.
pub fn decode_rows(
  rows: [u8],
  method: Method,
  take words: Dictionary,
  groups: Groups,
  max_bytes: Int,
  key: HashKey,
) -> Column? {
  var decoder = Decoder.new(rows)
  ids = try values.decode(edit decoder, words.count(), groups)
  column = Column { values: words, ids }
  if method == :values {
    return if column.size() <= max_bytes { column } else { none }
  }

  var numbers = List.filled(column.ids.size, u32(0))
  is_whole = house_numbers.code(
    edit decoder,
    column,
    groups,
    _ => 0,
    (row, number) => { numbers[row] = number },
  )

  if is_whole { Numbered { forms: column, numbers }.column(max_bytes, key) } else { none }
}
