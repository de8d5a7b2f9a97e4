import ./helpers { sample_list }

test "a sample has the rows that were asked for, each with every field" {
  count = each(0, 300)
  lines = sample_list(count, each(Order.all)).lines()
  expect lines.size == count + 1
  expect lines.all(line => line.split(',').count() == 8)
}

test "a walk takes each house once, up the odd side and down the even one" {
  street = Street { ..Street(0), houses: 7, step: 2 }
  expect List.filled_by(7, stop => street.number_at(stop)) == [1, 3, 5, 7, 6, 4, 2]
}
