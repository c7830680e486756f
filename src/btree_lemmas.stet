// Facts that the B-tree's proofs rest on.
part of btree

spec fn entry_keys(entries: [Entry]) -> [Int] {
  entries.flat_map(entry => keys(entry.left) + [entry.key])
}

spec fn node_keys(node: Node) -> [Int] { entry_keys(node.entries) + keys(node.last) }

// The keys on the left of the child `at`, in it, and on its right.
spec fn keys_before(node: Node, at: Int) -> [Int] {
  if 0 <= at <= node.entries.size { entry_keys(node.entries[..at]) } else { [] }
}

spec fn keys_in(node: Node, at: Int) -> [Int] { keys(branch(node, at)) }

spec fn keys_past(node: Node, at: Int) -> [Int] {
  if not 0 <= at < node.entries.size { return [] }
  [node.entries[at].key] + entry_keys(node.entries[at + 1..]) + keys(node.last)
}

// The tree could be a child of a sound node whose children have this many levels.
spec fn fits(tree: Tree, order: Int, height: Int) -> Bool {
  levels(tree) == height and is_well_filled(tree, order) and is_sound_below(tree, order)
}

spec fn fits_outside(node: Node, from: Int, to: Int, order: Int, height: Int) -> Bool {
  every i in 0..=node.entries.size {
    if i < from or i > to { fits(branch(node, i), order, height) }
  }
}

proof fn around_child(node: Node, at: Int) {
  require 0 <= at <= node.entries.size
  claim node_keys(node) == keys_before(node, at) + keys_in(node, at) + keys_past(node, at)

  if at < node.entries.size {
    prove node.entries == node.entries[..at] + [node.entries[at]] + node.entries[at + 1..]
  }
}

proof fn around_key(node: Node, at: Int) {
  require 0 <= at < node.entries.size

  spec key = node.entries[at].key
  claim keys_before(node, at + 1) == keys_before(node, at) + keys_in(node, at) + [key]
  claim node_keys(node)
    == keys_before(node, at)
      + keys_in(node, at)
      + [key]
      + keys_in(node, at + 1)
      + keys_past(node, at + 1)

  around_child(node, at + 1)
  prove node.entries[..at + 1] == node.entries[..at] + [node.entries[at]]
}

proof fn outside_is_kept(was: Node, from: Int, to: Int, now: Node, new_to: Int, order: Int) {
  require keeps_outside(was, from, to, now, new_to)
  claim keys_before(now, from) == keys_before(was, from)
  claim keys_past(now, new_to) == keys_past(was, to)
  claim every i in 0..from { branch(now, i) == branch(was, i) }
  claim every i in new_to + 1..=now.entries.size { branch(now, i) == branch(was, i - new_to + to) }
}

proof fn sound_by_children(tree: Tree, order: Int, height: Int) {
  claim if tree is :node(node) {
    (is_sound_below(tree, order) and levels(tree) == height + 1)
      == every i in 0..=node.entries.size { fits(branch(node, i), order, height) }
  }

  if tree is :node(node) {
    prove branch(node, node.entries.size) == node.last
    prove every i in 0..node.entries.size { branch(node, i) == node.entries[i].left }
  }
}

// Joining two nodes, or cutting one in two, keeps the keys and the soundness of what's below.
proof fn join_keeps(left: Tree, key: Int, right: Tree, whole: Tree, order: Int) {
  require whole is :node(node) and is_join(left, key, right, node)
  claim keys(whole) == keys(left) + [key] + keys(right)
  claim count(whole) == count(left) + 1 + count(right) and levels(whole) == levels(right)
  claim is_sound_below(whole, order)
    == (is_sound_below(left, order)
      and is_sound_below(right, order)
      and levels(left) == levels(right))
}

// The search goes on in the child whose neighboring keys are on either side of the key.
proof fn search_child(node: Node, at: Int, operation: Operation) {
  require is_sorted(node_keys(node)) and 0 <= at <= node.entries.size
  require at == 0 or node.entries[at - 1].key < operation.key
  require at == node.entries.size or operation.key < node.entries[at].key
  claim is_sorted(keys_in(node, at))
  claim node_keys(node).has(operation.key) == keys_in(node, at).has(operation.key)
  claim keys_after(node_keys(node), operation)
    == keys_before(node, at) + keys_after(keys_in(node, at), operation) + keys_past(node, at)

  (front, middle, back) = (keys_before(node, at), keys_in(node, at), keys_past(node, at))
  around_child(node, at)
  sorted.sorted_parts(front + middle, back)
  sorted.sorted_parts(front, middle)
  if at > 0 {
    around_key(node, at - 1)
    prove front[front.size - 1] < operation.key
  }

  if at < node.entries.size { prove back[0] > operation.key }
  sorted.acts_within(front, middle, back, operation)
}

// The search ends at one of the node's own keys.
proof fn search_key(node: Node, at: Int, operation: Operation) {
  require is_sorted(node_keys(node))
  require 0 <= at < node.entries.size and node.entries[at].key == operation.key

  spec front = keys_before(node, at) + keys_in(node, at)
  spec back = keys_in(node, at + 1) + keys_past(node, at + 1)
  claim is_sorted(keys_in(node, at + 1)) and node_keys(node).has(operation.key)
  claim keys_after(node_keys(node), operation)
    == if operation.verb is :remove { front + back } else { node_keys(node) }

  around_key(node, at)
  prove node_keys(node) == front + [operation.key] + back
  sorted.acts_on_key(front, back, operation)
  sorted.sorted_parts(front + [operation.key], back)
  sorted.sorted_parts(keys_in(node, at + 1), keys_past(node, at + 1))
}
