// A row of numbers that can find the first one that's large enough, in logarithmic time.
//
// It's a tree in which each node holds the largest of its 16 children. Siblings are stored side by
// side as a group, so that a few vector instructions can compare them all.

part proofs/fit_tree

const group_size = 16

// The top group comes first, and each level follows the one above it. The last level is the row.
pub type FitTree { nodes: List<u32>, first_leaf: Size }
  claim is_level_start(@first_leaf), @nodes.size % group_size == 0
  claim @first_leaf < @nodes.size <= first_child_of(@first_leaf)
  claim every node in group_size..@nodes.size { @nodes[node] <= @nodes[node / group_size - 1] }
  claim every node in 0..@first_leaf { is_backed(@nodes, node) }

pub spec fn FitTree.size(self) -> Int { @nodes.size - @first_leaf }

// What `get` returns, or 0 outside the row.
pub spec fn FitTree.number(self, index: Int) -> Int {
  if 0 <= index < @size() { @nodes[@first_leaf + index] } else { 0 }
}

pub spec fn FitTree.differs_only_at(self, earlier: FitTree, index: Int) -> Bool {
  @size() == earlier.size()
    and every other: Size { other == index or @number(other) == earlier.number(other) }
}

// Returns a row of `count` zeros.
pub fn FitTree.new(count: Size) -> FitTree {
  claim result.size() >= count
  claim every index: Size { result.number(index) == 0 }

  var first_leaf: Size = 0, level_size: Size = group_size
  while level_size < count {
    invariant is_level_start(first_leaf), first_leaf % group_size == 0
    invariant first_leaf + level_size == first_child_of(first_leaf)

    first_leaf += level_size
    level_size *= group_size
  }

  leaf_count = max(count, 1).round_up(group_size)
  FitTree { nodes: List.filled(first_leaf + leaf_count, u32(0)), first_leaf }
}

pub fn FitTree.get(self, index: Size) -> u32 {
  claim result == @number(index)

  @nodes[@first_leaf + index]
}

// Returns the index of the first number that's at least `needed`.
pub simd fn FitTree.first_at_least(self, needed: u32) -> Size? {
  require needed > 0
  claim if result is some(found) { @number(found) >= needed }
  claim every index in 0..(result else @size()) { @number(index) < needed }

  var group: Size = 0
  spec var level = 0
  loop {
    invariant is_level_start(level), level <= @first_leaf
    invariant level <= group < first_child_of(level), group % group_size == 0
    invariant every node in level..group { @nodes[node] < needed }
    invariant group == 0 or any node in group..group + group_size { @nodes[node] >= needed }

    fitting = fitting_in(@nodes[group..group + group_size], needed)
    proof if group == 0 and fitting == 0 { top_bounds_all(self, needed, @nodes.size) }
    if fitting == 0 { return none }
    node = group + fitting.trailing_zeros()
    if node >= @first_leaf { return node - @first_leaf }
    proof levels_are_apart(level, @first_leaf)
    group = (node + 1) * group_size
    spec level = first_child_of(level)
  }
}

// Sets a number to `value`, unless it's already larger.
pub fn FitTree.raise(edit self, index: Size, value: u32) {
  claim @differs_only_at(old self, index), @number(index) == max((old self).number(index), value)

  var node = @first_leaf + index
  while @nodes[node] < value {
    invariant is_climbing(old self, @nodes, index, value, node)
    invariant node == @first_leaf + index or (old self).number(index) < value
    invariant needs_raising(@nodes, @first_leaf, node, value)

    @nodes[node] = value
    if node < group_size { return }
    node = parent_of(node)
  }
}

// Sets a number to a value that's no larger than it was.
pub simd fn FitTree.lower(edit self, index: Size, value: u32) {
  require value <= @get(index)
  claim @differs_only_at(old self, index), @number(index) == value

  var node = @first_leaf + index, largest = value
  while @nodes[node] != largest {
    invariant is_climbing(old self, @nodes, index, value, node)
    invariant node < @first_leaf or largest == value
    invariant needs_lowering(@nodes, @first_leaf, node, largest)

    @nodes[node] = largest
    if node < group_size { return }
    group = node.round_down(group_size)
    largest = largest_in(@nodes[group..group + group_size])
    node = parent_of(node)
  }
}

fn parent_of(node: Size) -> Int { node / group_size - 1 }

// Returns a bit for each node in the group that's at least `needed`.
inline fn fitting_in(group: [u32], needed: u32) -> u32 {
  require group.size == group_size
  claim result < 1 << group_size
  claim every k in 0..group_size { has_bit32(result, k) == (group[k] >= needed) }

  var fitting: u32 = 0
  for k in 0..group_size {
    fitting |= if group[k] >= needed { u32(1) << k } else { 0 }
  }

  fitting
}

inline fn largest_in(group: [u32]) -> u32 {
  require group.size == group_size
  claim group.has(result), every number in group { number <= result }

  var largest: u32 = 0
  for k in 0..group_size { largest = max(largest, group[k]) }
  largest
}
