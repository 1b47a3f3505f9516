// A row of numbers that can find the first one that's large enough, in logarithmic time.
//
// It's a tree in which each node holds the largest of its 16 children. Siblings are stored side by
// side as a group, so that a few vector instructions can compare them all.

const group_size = 16

// The top group comes first, and each level follows the one above it. The last level is the row.
pub type FitTree { nodes: List<u32>, first_leaf: Size }

// Returns a row of `count` zeros.
pub fn FitTree.new(count: Size) -> FitTree {
  var first_leaf: Size = 0, level_size: Size = group_size
  while level_size < count {
    first_leaf += level_size
    level_size *= group_size
  }

  leaf_count = max(count, 1).round_up(group_size)
  FitTree { nodes: List.filled(first_leaf + leaf_count, u32(0)), first_leaf }
}

pub fn FitTree.get(self, index: Size) -> u32 { @nodes[@first_leaf + index] }

// Returns the index of the first number that's at least `needed`.
pub simd fn FitTree.first_at_least(self, needed: u32) -> Size? {
  require needed > 0

  var group: Size = 0
  loop {
    fitting = fitting_in(@nodes[group..group + group_size], needed)
    if fitting == 0 { return none }
    node = group + fitting.trailing_zeros()
    if node >= @first_leaf { return node - @first_leaf }
    group = (node + 1) * group_size
  }
}

// Sets a number to `value`, unless it's already larger.
pub fn FitTree.raise(edit self, index: Size, value: u32) {
  var node = @first_leaf + index
  while @nodes[node] < value {
    @nodes[node] = value
    if node < group_size { return }
    node = parent_of(node)
  }
}

// Sets a number to a value that's no larger than it was.
pub simd fn FitTree.lower(edit self, index: Size, value: u32) {
  require value <= @get(index)

  var node = @first_leaf + index, largest = value
  while @nodes[node] != largest {
    @nodes[node] = largest
    if node < group_size { return }
    group = node.round_down(group_size)
    largest = largest_in(@nodes[group..group + group_size])
    node = parent_of(node)
  }
}

fn parent_of(node: Size) -> Int { node / group_size - 1 }

// Returns a bit for each node in the group that's at least `needed`.
inline fn fitting_in(group: [u32], needed: u32) -> u32 {
  require group.size == group_size

  var fitting: u32 = 0
  for k in 0..group_size {
    fitting |= if group[k] >= needed { u32(1) << k } else { 0 }
  }

  fitting
}

inline fn largest_in(group: [u32]) -> u32 {
  require group.size == group_size

  var largest: u32 = 0
  for k in 0..group_size { largest = max(largest, group[k]) }
  largest
}
