import random

fn total(costs: Costs, parents: [Int?]) -> Int {
  var sum = 0
  for field, link in parents { sum += costs[field][link else field] }
  sum
}

// Tries every choice of parents, in which a field that names itself has none.
fn cheapest_by_trying_all(costs: Costs) -> Int {
  count = costs.size
  var best = Int.max_value()
  for choice in 0..count.pow(count) {
    parents = List.filled_by(count, field => choice / count.pow(field) % count)
    var sum = 0, is_tree = true
    for field, parent in parents {
      var top = field
      for _ in 0..count { top = parents[top] }
      if parents[top] != top { is_tree = false }
      sum += costs[field][parent]
    }

    if is_tree { best = min(best, sum) }
  }

  best
}

test "no other tree is cheaper" (seed: Int, spread: u8) {
  var rng = random.new(seed)
  count = rng.between(1, 5)
  costs = List.filled_by(count, field => List.filled_by(count, parent => {
    rng.below(Int(spread) + 2) * if parent == field { 3 } else { 1 }
  }))

  expect total(costs, choose(costs).parents) == cheapest_by_trying_all(costs)
}

test "of two fields that predict each other, only one gets a parent" {
  expect choose([[100, 60], [1, 50]]).parents == [none, 0]
  expect choose([[100, 40], [1, 50]]).parents == [1, none]
}

test "a parent that saves nothing isn't taken" {
  expect choose([[5, 5, 6], [5, 5, 5], [9, 7, 7]]).parents == [none, none, none]
  expect choose([]).parents == []
}

test "parents come before their children, in a wide list full of ties" (seed: Int) {
  var rng = random.new(seed)
  costs = List.filled_by(20, field => List.filled_by(20, parent => {
    if parent == field { 9 } else { rng.below(10) }
  }))

  tree = choose(costs)
  order = tree.order()
  expect order.sorted() == List.filled_by(20, field => field)
  for at, field in order {
    if tree.parents[field] is some(parent) { expect order[..at].has(parent) }
  }
}

test "cycles and missing parents are refused" {
  expect Tree.of([1, 2, none]) is not none
  expect Tree.of([0]) is none and Tree.of([1, 2, 1]) is none
  expect Tree.of([none, 2]) is none and Tree.of([none, -1]) is none
}
