// The tree's shape, for its proofs.

part of fit_tree

spec fn first_child_of(node: Int) -> Int { (node + 1) * group_size }

// Whether a node is the first of its level.
spec fn is_level_start(node: Int) -> Bool {
  node == 0 or (node > 0 and node % group_size == 0 and is_level_start(node / group_size - 1))
}

spec fn has_child(nodes: [u32], node: Int, value: Int) -> Bool {
  first = first_child_of(node)
  first >= 0
    and first + group_size <= nodes.size
    and any child in first..first + group_size { nodes[child] == value }
}

// Whether a node's number comes from one of its children. A node with no children has 0.
spec fn is_backed(nodes: [u32], node: Int) -> Bool {
  0 <= node < nodes.size and (nodes[node] == 0 or has_child(nodes, node, nodes[node]))
}

// A change has got from its leaf up to `node`, which it hasn't written yet.
spec fn is_climbing(earlier: FitTree, nodes: [u32], index: Int, value: Int, node: Int) -> Bool {
  changed = earlier.first_leaf + index
  nodes.size == earlier.nodes.size
    and (node == changed or 0 <= node < earlier.first_leaf <= changed < nodes.size)
    and every leaf in earlier.first_leaf..nodes.size {
      nodes[leaf] == if leaf == changed and leaf != node { value } else { earlier.nodes[leaf] }
    }
}

// The tree is right, except that `node` may have to go up to `value`.
spec fn needs_raising(nodes: [u32], first_leaf: Int, node: Int, value: Int) -> Bool {
  first_leaf <= nodes.size
    and (node >= first_leaf or has_child(nodes, node, value))
    and (every child in group_size..nodes.size {
      parent = child / group_size - 1
      nodes[child] <= nodes[parent] or (parent == node and nodes[child] <= value)
    })
    and every other in 0..first_leaf {
      is_backed(nodes, other) or (other == node and nodes[node] < value)
    }
}

// The tree is right, except that `node` may have to go down to `value`.
spec fn needs_lowering(nodes: [u32], first_leaf: Int, node: Int, value: Int) -> Bool {
  0 <= node < nodes.size
    and value <= nodes[node]
    and (node >= first_leaf or has_child(nodes, node, value))
    and (every child in group_size..nodes.size {
      parent = child / group_size - 1
      nodes[child] <= if parent == node { value } else { nodes[parent] }
    })
    and every other in 0..first_leaf { other == node or is_backed(nodes, other) }
}

proof fn levels_are_apart(upper: Int, lower: Int) {
  require is_level_start(upper), is_level_start(lower), upper < lower
  claim first_child_of(upper) <= lower

  if upper > 0 {
    levels_are_apart(upper / group_size - 1, lower / group_size - 1)
  }
}

proof fn top_bounds_all(tree: FitTree, limit: Int, end: Int) {
  require 0 <= end <= tree.nodes.size
  require every node in 0..group_size { tree.nodes[node] < limit }
  claim every node in 0..end { tree.nodes[node] < limit }

  if end > group_size { top_bounds_all(tree, limit, end - 1) }
}
