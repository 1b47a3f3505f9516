import ./report { rows_in }

test "a walk starts with a row for each owner up to the highest, so its table needn't grow" {
  var arena = Arena.new(1024, id: 0)
  highest = u8(each(0, 1, 128, 255))
  for owner in [0, highest, highest / 2] { _ = arena.allocate(arena.find_gap(1), 1, owner) }
  expect rows_in(Walk.start(arena, query: none).report) == Int(highest) + 1
}
