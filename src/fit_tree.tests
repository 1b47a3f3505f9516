import random

test "an empty row has nothing that fits" {
  expect FitTree.new(each(0, 1, 16, 17)).first_at_least(1) is none
}

test "the last number is found, in rows that just fill or just overflow a level" {
  count = each(1, 16, 17, 256, 257, 4096, 4097)
  var tree = FitTree.new(count)
  tree.raise(count - 1, u32.max_value())
  expect tree.first_at_least(u32.max_value()) == count - 1
  tree.lower(count - 1, 5)
  expect tree.first_at_least(5) == count - 1 and tree.first_at_least(6) is none
}

test "it finds what a search from the left finds" (seed: u32) {
  count = each(3, 40, 300)
  var rng = random.new(seed), tree = FitTree.new(count), row = List.filled(count, u32(0))
  for _ in 0..300 {
    index = rng.below(count)
    value = u32(rng.below(100))
    if value > row[index] { tree.raise(index, value) } else { tree.lower(index, value) }
    row[index] = value

    needed = u32(1 + rng.below(100))
    expect tree.first_at_least(needed) == row.find_where(number => number >= needed)
    expect tree.get(index) == value
  }
}
