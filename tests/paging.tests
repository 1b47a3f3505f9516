import census { Block, Heap, Mark, Total }
import ./helpers { handles_in, run_search, survivors_in, take_census }

const most_pages = 100

// Pages through the live blocks just as README.md says, and returns each page's offsets.
fn page_through<E>(
  edit heap: Heap,
  limit: census.Limit,
  visit: fn(edit Heap, Block) fails E,
) -> List<List<Int>> {
  before = heap.mark()
  var after: Mark? = none, pages = List<List<Int>>()
  for _ in 0..most_pages {
    found = survivors_in(run_search(edit heap, after, before, limit: limit))
    pages.push(found.oldest.map(entry => entry.block.offset()))
    for entry in found.oldest { visit(edit heap, entry.block) }
    after = found.oldest.last()?.mark() else break
  }

  pages
}

fn suspect(edit heap: Heap, block: Block) { _ = heap.hand_over(block, 9) }

test "paging shows each block once, though each is handed over" {
  var heap = Heap.new(1024)
  for _ in 0..3 { _ = heap.allocate(10, 1) }
  expect page_through(edit heap, 2, suspect) == [[16, 48], [80], []]
  expect take_census(edit heap).by_owner(9) == Total { blocks: 3, bytes: 30 }
}

type Action = keep | free | resize(u8) | hand_over | allocate(u8)

test "paging shows each block once and ends, whatever is done with those listed" (
  actions: [Action; 7],
) {
  var heap = Heap.new(4096), visits = 0
  offsets = List.filled_by(7, _ => heap.allocate(10, 1).offset())
  pages = page_through(edit heap, each(1, 2, 3, 7, 8), (edit paged, block) => {
    match actions[visits % 7] {
      :keep => {}
      :free => paged.free(block)
      :resize(size) => _ = paged.resize(block, size)
      :hand_over => _ = paged.hand_over(block, 9)
      :allocate(size) => _ = paged.allocate(size, 1)
    }

    visits += 1
  })

  expect pages.flat_map(page => page) == offsets and pages.last() == []
}

test "with no second mark, a block that's handed over is on a later page again" {
  var heap = Heap.new(1024)
  _ = heap.allocate(10, 1)
  listed = survivors_in(run_search(edit heap, limit: 1)).oldest[0]
  handed = heap.hand_over(listed.block, 9)
  expect handles_in(run_search(edit heap, after: listed.mark(), limit: 1)) == [handed]
}
