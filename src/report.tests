fn Report.count_block(edit self, owner: Owner, size: u32) {
  @count(0, Header { stamp: 1, owner, size })
}

test "blocks add up by owner, by size and by both" {
  var report = Report.new(Total { blocks: 5, bytes: 1000 }, Erasures {}, 255, query: none)
  report.count_block(0, 0)
  report.count_block(0, 100)
  report.count_block(255, 64)
  report.count_block(255, 127)

  expect report.by_owner(0) == Total { blocks: 2, bytes: 100 }
  expect report.by_owner(1) == Total {}
  expect report.by_size(7) == Total { blocks: 3, bytes: 291 }
  expect report.by_owner_and_size(255, 7) == Total { blocks: 2, bytes: 191 }
  expect report.unreadable() == Total { blocks: 1, bytes: 709 }
}

test "the largest class of one owner isn't mixed with the smallest of the next" {
  var report =
    Report.new(Total { blocks: 1, bytes: 0xffff_ffff }, Erasures {}, each(0, 3, 4), query: none)
  report.count_block(3, 0xffff_ffff)
  expect report.by_owner(3) == report.live and report.by_size(32) == report.live
  expect report.by_owner(4) == Total {}
}
