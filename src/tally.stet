// Counts the values that have been seen in each of many groups, and codes a value from its group's
// counts. A value is known by its slot, which is how many others the group had seen before it.
//
// Coding a slot takes up to three steps: whether it's the group's last one again, whether it's new
// to the group, and which of the others it is. The last one's count is held out of the group's
// Fenwick tree, so that a repeat takes constant time, and the third step wastes nothing on it.
import ./range_coder { Coder, Odds }

type Group {
  start: u32,  // where its entries begin
  size: u32 = 0,
  last: u32 = 0,
  others: u32 = 0,  // the sum of all its counts but the last one's
  history: u8 = 0,  // a bit for each recent value, which is set if it was a repeat
}

// `sum` is this slot's node of the Fenwick tree.
type Entry { count: u32 = 0, sum: u32 = 0 }

pub type Tally {
  groups: List<Group>,
  entries: List<Entry>,
  previous_group: Int = 0,
  repeat_odds: List<Odds>,
  new_odds: List<Odds>,
}

// Each group has room for as many distinct values as its capacity.
pub fn Tally.new(capacities: [u32]) -> Tally {
  var end = u32(0)
  groups = capacities.map(capacity => {
    end += capacity
    Group { start: end - capacity }
  })

  Tally {
    groups,
    entries: List.filled(end, Entry {}),
    repeat_odds: List.filled(repeat_contexts, Odds.new()),
    new_odds: List.filled(new_contexts, Odds.new()),
  }
}

// The number of distinct values in a group, which is the slot that a new one gets.
pub inline fn Tally.size(self, group: Int) -> Int { @groups[group].size }

// A number for a group's slot that no other group uses, and that's below the sum of the capacities.
pub inline fn Tally.position(self, group: Int, slot: Int) -> Int { @groups[group].start + slot }

// Codes a slot, and counts it.
pub inline fn Tally.code<C: Coder>(edit self, edit coder: C, group_id: Int, wanted: Int) -> Int {
  is_run = group_id == @previous_group
  @previous_group = group_id
  edit group = @groups[group_id]
  edit entries = @entries[group.start..]
  if group.size == 0 {
    group.size = 1
    entries[0].count = 1
    return 0
  }

  last_count = entries[group.last].count
  context = repeat_context(group, last_count, is_run)
  is_repeat = @repeat_odds[context].code(edit coder, wanted == group.last)
  group.history = (group.history <<% 1) | u8(is_repeat)
  if is_repeat {
    entries[group.last].count += 1
    return group.last
  }

  is_new =
    group.size == 1 or @new_odds[new_context(group, is_run)].code(edit coder, wanted == group.size)
  var slot = Int(group.size)
  if is_new {
    group.size += 1
    entries[slot].sum = u32(sum_before(entries, slot) - sum_before(entries, slot & (slot + 1)))
  } else {
    slot = if coder.point(group.others) is some(point) {
      slot_at(entries[..group.size], point)
    } else {
      wanted
    }

    coder.choose(sum_before(entries, slot), entries[slot].count, group.others)
    add(edit entries[..group.size], slot, -Int(entries[slot].count))
  }

  add(edit entries[..group.size], group.last, last_count)
  group.others = group.others - entries[slot].count + last_count
  group.last = u32(slot)
  entries[slot].count += 1
  slot
}

const ratio_levels = 32
const repeat_contexts = ratio_levels * 3 * 4 * 2
const new_contexts = ratio_levels * 4 * 2

// A repeat is likely if the last value is common in its group, or if the list is sorted, which
// shows as earlier repeats and as a run of rows in one group.
inline fn repeat_context(group: Group, last_count: u32, is_run: Bool) -> Int {
  share = if group.others == 0 {
    min(last_count.bit_width(), 7)
  } else {
    8 + (half_log2(group.others) - half_log2(last_count) + 8).clamp(0, ratio_levels - 9)
  }

  maturity = Int(group.others > 3) + Int(group.others > 31)
  ((share * 3 + maturity) * 4 + Int(group.history & 3)) * 2 + Int(is_run)
}

// A new value is likely if those so far have been seen only once or twice each.
inline fn new_context(group: Group, is_run: Bool) -> Int {
  repeats = min(half_log2(group.others) - half_log2(group.size - 1), ratio_levels - 1)
  maturity = min((group.size - 2).bit_width() / 2, 3)
  (repeats * 4 + maturity) * 2 + Int(is_run)
}

// Returns about twice the logarithm of a positive number.
inline fn half_log2(n: u32) -> Int {
  width = n.bit_width()
  2 * width + ((Int(n) << 2 >> width) & 1)
}

fn sum_before(entries: [Entry], slot: Int) -> Int {
  var sum = 0, end = slot
  while end > 0 {
    sum += entries[end - 1].sum
    end &= end - 1
  }

  sum
}

fn add(edit entries: [Entry], slot: Int, change: Int) {
  var node = slot
  while node < entries.size {
    entries[node].sum = u32(entries[node].sum + change)
    node |= node + 1
  }
}

// Returns the slot whose share of the sum has the point in it.
fn slot_at(entries: [Entry], point: Int) -> Int {
  var slot = 0, left = point
  for level in reverse 0..entries.size.bit_width() {
    next = slot + (1 << level)
    if next <= entries.size and entries[next - 1].sum <= left {
      left -= entries[next - 1].sum
      slot = next
    }
  }

  slot
}
