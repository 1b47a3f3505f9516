import census { Block, Heap, Mark, Total }
import ./helpers { finish, survivors_in, take_census }

const most_pages = 100

// Pages through the live blocks just as README.md says, and returns each page's offsets.
fn page_through(
  edit heap: Heap,
  limit: census.Limit,
  visit: fn(edit Heap, Block),
) -> List<List<Int>> {
  before: Mark? = none
  var after: Mark? = none, pages = List<List<Int>>()
  for _ in 0..most_pages {
    found = survivors_in(finish(edit heap, heap.start_search(limit, after, before)))
    pages.push(found.oldest.map(entry => entry.block.offset()))
    for entry in found.oldest { visit(edit heap, entry.block) }
    after = found.oldest.last()?.mark() else break
  }

  pages
}

fn suspect(edit heap: Heap, block: Block) {
  _ = heap.hand_over(block, 9) catch _ { panic("a listed block was refused") }
}

test "paging shows each block once, though each is handed over" {
  var heap = Heap.new(1024)
  for _ in 0..3 { _ = heap.allocate(10, 1) }
  expect page_through(edit heap, 2, suspect) == [[16, 48], [80], []]
  expect take_census(edit heap).by_owner(9) == Total { blocks: 3, bytes: 30 }
}
