import census { CensusEnded, Heap, Total }
import ./helpers { break_header, finish, take_census }

test "a new heap has no census to cancel" {
  var heap = Heap.new(1024)
  expect heap.census_count() == 0
  expect heap.cancel_all_censuses() == 0
}

test "canceling all ends each census and search, and their cursors name no later one" {
  var heap = Heap.new(1024)
  _ = heap.allocate(10, 1)
  _ = heap.allocate(100, 2)
  mark = heap.mark()
  first = [heap.start_census(), heap.start_census(), heap.start_census(), heap.start_search(10)]
  expect heap.census_count() == 4
  _ = finish(edit heap, first[0])
  heap.cancel_census(first[1])
  expect heap.census_count() == 2
  expect heap.cancel_all_censuses() == 2
  expect heap.census_count() == 0 and heap.mark() == mark

  later = [heap.start_census(), heap.start_census()]
  for cursor in first {
    expect heap.advance(cursor, 1) fails CensusEnded {}
    expect heap.cancel_census(cursor) fails CensusEnded {}
    expect heap.position(cursor) fails CensusEnded {}
  }

  expect heap.allocate(1, 0).offset() == 176
  for cursor in later {
    expect finish(edit heap, cursor).live == Total { blocks: 2, bytes: 110 }
  }
}

fn lose_a_cursor(edit heap: Heap) {
  _ = heap.start_census()
  _ = heap.allocate(1 << 20, 0)
}

test "censuses whose cursors were lost are counted and canceled" {
  var heap = Heap.new(64 * 1024)
  _ = heap.allocate(10, 255)
  for _ in 0..1000 {
    expect lose_a_cursor(edit heap) fails census.OutOfMemory { size: 1_048_576 }
  }

  expect heap.census_count() == 1000
  expect heap.cancel_all_censuses() == 1000
  expect heap.census_count() == 0
}

test "canceling all keeps the count of erased headers, and mends none that's broken" {
  var heap = Heap.new(1024)
  break_header(edit heap, 0)
  _ = heap.start_census()
  _ = heap.allocate(10, 1)
  break_header(edit heap, 32)
  expect heap.cancel_all_censuses() == 1
  report = take_census(edit heap)
  expect report.erased_count == 1 and report.broken_headers.map(header => header.at) == [32]
}
