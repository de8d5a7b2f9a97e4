// Chooses each field's parent, so that the fields cost as little as possible in all.

// `costs[field][parent]` is what a field costs with that parent, and `costs[field][field]` is what
// it costs with none.
pub type Costs = [List<Int>]

pub type Tree { pub readonly parents: List<Int?>, depths: List<Int> }
  claim @depths.size == @parents.size

  // A parent is always nearer the root than its child, so no field depends on itself.
  claim every field, link in @parents {
    if link is some(parent) {
      0 <= parent < @depths.size and @depths[parent] < @depths[field]
    }
  }

// Returns none if a parent doesn't exist, or if some field would depend on itself.
pub fn Tree.of(parents: [Int?]) -> Tree? {
  claim if result is some(tree) { tree.parents == parents }

  depths = List.filled_by(parents.size, field => path_up(parents, field).size)
  is_ordered = every field, link in parents {
    link is not some(parent) or (0 <= parent < depths.size and depths[parent] < depths[field])
  }

  if is_ordered { Tree { parents: copy parents, depths } } else { none }
}

// Returns the fields in an order that has each parent before its children.
pub fn Tree.order(self) -> List<Int> {
  claim is_permutation(result, range_list(0, @parents.size))
  claim every at, field in result {
    if @parents[field] is some(parent) { result[..at].has(parent) }
  }

  ordered = List.filled_by(@parents.size, field => field).sorted_by(field => @depths[field])
  prove every field in 0..@parents.size { ordered.has(field) }
  prove every link in @parents {
    if link is some(parent) { ordered.has(parent) }
  }

  ordered
}

// Returns a field and its ancestors, up to the root or the first repeat.
fn path_up(parents: [Int?], field: Int) -> List<Int> {
  var path: List<Int> = [field], last = field
  while parents.get(last) is some(some(parent)) and not path.has(parent) {
    path.push(parent)
    last = parent
  }

  path
}

pub fn choose(costs: Costs) -> Tree {
  require costs.all(row => row.size == costs.size)

  // A field gets a parent only when that lowers its measured cost.
  claim result.parents.size == costs.size
  claim every field, link in result.parents {
    if link is some(parent) { costs[field][parent] < costs[field][field] }
  }

  // So the tree never makes a field cost more than it would in a list of its own.
  claim every field, link in result.parents { costs[field][link else field] <= costs[field][field] }

  proposed = cheapest_parents(costs)
  parents = List.filled_by(costs.size, field => if_cheaper(costs[field], field, proposed[field]))
  Tree.of(parents) else panic("the cheapest tree has a cycle")
}

fn if_cheaper(costs: [Int], field: Int, proposed: Int?) -> Int? {
  parent = try proposed
  if costs[parent] < costs[field] { parent } else { none }
}

// The algorithm of Chu, Liu and Edmonds. Each field takes its cheapest parent. If that makes a
// cycle, the cycle is merged into one field, and is then broken where it's cheapest to enter.
fn cheapest_parents(costs: Costs) -> List<Int?> {
  fields = List.filled_by(costs.size, field => field)
  var parents = fields.map(field => link_to(field, cheapest_in(fields, costs[field], field)))
  cycle = find_cycle(parents) else return parents
  outside = fields.filter(field => not cycle.has(field))
  merged = outside.size

  // Each way into the cycle is from a field outside it, or last of all from none.
  entries = List.filled_by(merged + 1, from => {
    offers = cycle.map(field => {
      parent = outside.get(from) else field
      extra_cost = costs[field][parent] - costs[field][parents[field] else field]
      Entry { field, parent, extra_cost }
    })

    offers.min_by(offer => offer.extra_cost) else panic("a cycle is empty")
  })

  exits = outside.map(field => cheapest_in(cycle, costs[field], cycle[0]))
  var smaller = List.filled_by(merged, i => {
    row = costs[outside[i]]
    outside.map(parent => row[parent]) + [row[exits[i]]]
  })

  smaller.push(entries.map(entry => entry.extra_cost))
  chosen = cheapest_parents(smaller)
  for i, field in outside {
    parents[field] = chosen[i].map(parent => outside.get(parent) else exits[i])
  }

  entry = entries[chosen[merged] else merged]
  parents[entry.field] = link_to(entry.field, entry.parent)
  parents
}

type Entry { field: Int, parent: Int, extra_cost: Int }

fn link_to(field: Int, parent: Int) -> Int? {
  if parent == field { none } else { parent }
}

// A tie goes to `preferred`.
fn cheapest_in(choices: [Int], costs: [Int], preferred: Int) -> Int {
  var best = preferred
  for choice in choices {
    if costs[choice] < costs[best] { best = choice }
  }

  best
}

fn find_cycle(parents: [Int?]) -> List<Int>? {
  for field in 0..parents.size {
    path = path_up(parents, field)
    if parents[path[path.size - 1]] == field { return path }
  }

  none
}
