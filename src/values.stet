// Codes which value each row has, from the values that were already seen with its parent's value.
// One that's new beside that parent's value is coded from all of the field's values so far, so an
// unusual pair only costs more. The values' spellings are coded elsewhere.
import ./range_coder { Decoder, Encoder }
import ./tally { Tally }

// The rows, grouped by their parent's value. A field that has no parent has them all in one group.
pub type Groups { pub readonly ids: [u32], pub readonly sizes: List<u32> }

pub fn Groups.new(ids: [u32]) -> Groups {
  var sizes = List.filled(Int(ids.max() else 0) + 1, u32(0))
  for id in ids { sizes[id] += 1 }
  Groups { ids, sizes }
}

// Then a value that's new to its group is new to the field, and coding that too would make having
// no parent look dearer than having a useless one.
fn Groups.is_one(self) -> Bool { @sizes.size == 1 }

// No group can have more distinct values than the field does, which keeps the tallies compact.
fn capacities(groups: Groups, max_values: Int) -> List<u32> {
  groups.sizes.map(size => u32(min(Int(size), max_values)))
}

// `ids` has to number the values in the order of their first rows.
pub fn encode(edit encoder: Encoder, ids: [u32], value_count: Int, groups: Groups) {
  require ids.size == groups.ids.size

  slots = slots_in_groups(ids, value_count, groups)
  var by_parent = Tally.new(capacities(groups, value_count))
  var overall = Tally.new([u32(value_count)])
  for row, group in groups.ids {
    new_slot = by_parent.size(group)
    if by_parent.code(edit encoder, group, slots[row]) == new_slot and not groups.is_one() {
      _ = overall.code(edit encoder, 0, ids[row])
    }

    encoder.charge(row)
  }
}

// Returns each row's slot in its group. Visiting the rows a group at a time needs no hash table.
fn slots_in_groups(ids: [u32], value_count: Int, groups: Groups) -> List<u32> {
  // Slots are numbered on from one group to the next, so an earlier group's are all below `first`.
  var slots = List.filled(ids.size, u32(0)), numbers = List.filled(value_count, u32(0))
  var next = u32(1), start = 0
  rows = rows_by_group(groups)
  for size in groups.sizes {
    first = next
    for row in rows[start..start + size] {
      edit number = numbers[ids[row]]
      if number < first {
        number = next
        next += 1
      }

      slots[row] = number - first
    }

    start += size
  }

  slots
}

fn rows_by_group(groups: Groups) -> List<u32> {
  var end = u32(0)
  var places = groups.sizes.map(size => {
    end += size
    end - size
  })

  var rows = List.filled(groups.ids.size, u32(0))
  for row, group in groups.ids {
    rows[places[group]] = u32(row)
    places[group] += 1
  }

  rows
}

// Returns none if the bytes call for more values than there are.
pub fn decode(edit decoder: Decoder, value_count: Int, groups: Groups) -> List<u32>? {
  // Room for one more lets the tallies decode a value too many, which is then refused.
  room = capacities(groups, value_count + 1)
  var by_parent = Tally.new(room), overall = Tally.new([u32(value_count + 1)])
  var seen = List.filled(room.sum(size => Int(size)), u32(0))
  var ids = List.filled(groups.ids.size, u32(0))
  for row, group in groups.ids {
    new_slot = by_parent.size(group)
    slot = by_parent.code(edit decoder, group, 0)
    position = by_parent.position(group, slot)
    if slot == new_slot {
      id = if groups.is_one() { slot } else { overall.code(edit decoder, 0, 0) }
      if max(id, slot) >= value_count { return none }
      seen[position] = u32(id)
    }

    ids[row] = seen[position]
  }

  ids
}
