// Facts that the B-tree's proofs rest on.
part of btree

spec fn entry_keys(entries: [Entry]) -> [Int] {
  entries.flat_map(entry => keys(entry.left) + [entry.key])
}

spec fn node_keys(node: Node) -> [Int] { entry_keys(node.entries) + keys(node.last) }

// The keys on the left of the child `at`, in it, and on its right.
spec fn keys_before(node: Node, at: Int) -> [Int] {
  if 0 <= at <= node.entries.size { entry_keys(node.entries[..at]) } else { [] }
}

spec fn keys_in(node: Node, at: Int) -> [Int] { keys(branch(node, at)) }

spec fn keys_past(node: Node, at: Int) -> [Int] {
  if not 0 <= at < node.entries.size { return [] }
  [node.entries[at].key] + entry_keys(node.entries[at + 1..]) + keys(node.last)
}

// The tree could be a child of a sound node whose children have this many levels.
spec fn fits(tree: Tree, order: Int, height: Int) -> Bool {
  levels(tree) == height and is_well_filled(tree, order) and is_sound_below(tree, order)
}

spec fn fits_outside(node: Node, from: Int, to: Int, order: Int, height: Int) -> Bool {
  every i in 0..=node.entries.size {
    if i < from or i > to { fits(branch(node, i), order, height) }
  }
}

proof fn around_child(node: Node, at: Int) {
  require 0 <= at <= node.entries.size
  claim node_keys(node) == keys_before(node, at) + keys_in(node, at) + keys_past(node, at)
}

proof fn around_key(node: Node, at: Int) {
  require 0 <= at < node.entries.size

  spec key = node.entries[at].key
  claim keys_before(node, at + 1) == keys_before(node, at) + keys_in(node, at) + [key]
  claim node_keys(node)
    == keys_before(node, at)
      + keys_in(node, at)
      + [key]
      + keys_in(node, at + 1)
      + keys_past(node, at + 1)
}

proof fn outside_is_kept(was: Node, from: Int, to: Int, now: Node, new_to: Int) {
  require keeps_outside(was, from, to, now, new_to)
  claim keys_before(now, from) == keys_before(was, from)
  claim keys_past(now, new_to) == keys_past(was, to)
  claim every i in 0..from { branch(now, i) == branch(was, i) }
  claim every i in new_to + 1..=now.entries.size { branch(now, i) == branch(was, i - new_to + to) }
}

proof fn sound_by_children(tree: Tree, order: Int, height: Int) {
  claim if tree is :node(node) {
    (is_sound_below(tree, order) and levels(tree) == height + 1)
      == every i in 0..=node.entries.size { fits(branch(node, i), order, height) }
  }
}

// Joining two nodes, or cutting one in two, keeps the keys and the soundness of what's below.
proof fn join_keeps(left: Tree, key: Int, right: Tree, whole: Tree, order: Int) {
  require whole is :node(node) and is_join(left, key, right, node)
  claim keys(whole) == keys(left) + [key] + keys(right)
  claim count(whole) == count(left) + 1 + count(right) and levels(whole) == levels(right)
  claim is_sound_below(whole, order)
    == (is_sound_below(left, order)
      and is_sound_below(right, order)
      and levels(left) == levels(right))
}

// The search goes on in the child whose neighboring keys are on either side of the key.
proof fn search_child(node: Node, at: Int, operation: Operation) {
  require is_sorted(node_keys(node)) and 0 <= at <= node.entries.size
  require at == 0 or node.entries[at - 1].key < operation.key
  require at == node.entries.size or operation.key < node.entries[at].key
  claim is_sorted(keys_in(node, at))
  claim node_keys(node).has(operation.key) == keys_in(node, at).has(operation.key)
  claim keys_after(node_keys(node), operation)
    == keys_before(node, at) + keys_after(keys_in(node, at), operation) + keys_past(node, at)

  (front, middle, back) = (keys_before(node, at), keys_in(node, at), keys_past(node, at))
  around_child(node, at)
  sorted.sorted_parts(front + middle, back)

  sorted.acts_within(front, middle, back, operation)
}

// The search ends at one of the node's own keys.
proof fn search_key(node: Node, at: Int, operation: Operation) {
  require is_sorted(node_keys(node))
  require 0 <= at < node.entries.size and node.entries[at].key == operation.key

  spec front = keys_before(node, at) + keys_in(node, at)
  spec back = keys_in(node, at + 1) + keys_past(node, at + 1)
  claim is_sorted(keys_in(node, at + 1)) and node_keys(node).has(operation.key)
  claim keys_after(node_keys(node), operation)
    == if operation.verb is :remove { front + back } else { node_keys(node) }

  around_key(node, at)
  sorted.acts_on_key(front, back, operation)
}

// An operation has run in the child `at`, which may have left it one key over or under its limits.
spec fn awaits_repair(tree: Tree, at: Int, order: Int) -> Bool {
  tree is :node(node)
    and 0 <= at <= node.entries.size
    and node.entries.size >= 1
    and levels(tree) >= 2
    and fits_outside(node, at, at, order, levels(tree) - 1)
    and levels(branch(node, at)) == levels(tree) - 1
    and is_sound_below(branch(node, at), order)
    and count(branch(node, at)) <= order
    and 2 * (count(branch(node, at)) + 2) >= order
}

// `after` has as many levels as `before`, and only its top node may need a repair.
spec fn is_mended(before: Tree, after: Tree, order: Int) -> Bool {
  levels(after) == levels(before)
    and is_sound_below(after, order)
    and -1 <= count(after) - count(before) <= 1
}

proof fn shift_keeps(was: Node, gap: Int, now: Node, order: Int) {
  require is_shift_right(was, gap, now)

  spec (left, right) = (branch(was, gap), branch(was, gap + 1))
  spec (new_left, new_right) = (branch(now, gap), branch(now, gap + 1))
  claim node_keys(now) == node_keys(was)
  claim count(new_left) == count(left) - 1 and count(new_right) == count(right) + 1
  claim levels(new_right) == levels(right)
  claim (is_sound_below(left, order)
      and is_sound_below(right, order)
      and levels(left) == levels(right))
    == (is_sound_below(new_left, order)
      and is_sound_below(new_right, order)
      and levels(new_left) == levels(new_right))

  around_key(was, gap)
  around_key(now, gap)
}

proof fn merge_keeps(was: Node, gap: Int, now: Node) {
  require is_merge(was, gap, now)
  claim node_keys(now) == node_keys(was)

  around_key(was, gap)
  around_child(now, gap)
}

// A node whose other children are kept is sound if its new children fit.
proof fn refits(before: Tree, from: Int, to: Int, after: Tree, new_to: Int, order: Int) {
  require before is :node(was)
    and after is :node(now)
    and keeps_outside(was, from, to, now, new_to)
    and fits_outside(was, from, to, order, levels(before) - 1)
    and every i in from..=new_to { fits(branch(now, i), order, levels(before) - 1) }
  claim levels(after) == levels(before) and is_sound_below(after, order)

  if before is :node(was) and after is :node(now) { outside_is_kept(was, from, to, now, new_to) }
  sound_by_children(after, order, levels(before) - 1)
}

// One split, borrow or merge is enough to cure a child, and it keeps the keys.
proof fn repair_cures(before: Tree, at: Int, action: Action, after: Tree, order: Int) {
  require order >= 3 and awaits_repair(before, at, order)
  require (action is :split(child) | :borrow(child, _) | :merge(child, _)) and child == at
  require performs(before, action, after, order)
  claim keys(after) == keys(before) and is_mended(before, after, order)

  :node(was) = before else return
  :node(now) = after else return
  gap = if action is :borrow(_, :left) | :merge(_, :left) { at - 1 } else { at }
  match action {
    :split(_) => {
      merge_keeps(now, at, was)
      refits(before, at, at, after, at + 1, order)
    }
    :merge(_, _) => {
      merge_keeps(was, gap, now)
      join_keeps(
        branch(was, gap),
        was.entries[gap].key,
        branch(was, gap + 1),
        branch(now, gap),
        order,
      )
      refits(before, gap, gap + 1, after, gap, order)
    }
    :borrow(_, sibling) => {
      if sibling is :left {
        shift_keeps(was, gap, now, order)
      } else {
        shift_keeps(now, gap, was, order)
      }

      refits(before, gap, gap + 1, after, gap + 1, order)
    }
    else => {}
  }
}

// Putting the branch that an operation has left in a child's place.
proof fn branch_replaced(before: Tree, at: Int, child: Tree, after: Tree, order: Int) {
  require replaces_branch(before, at, child, after)
  require is_sound_below(before, order) and count(before) >= 1 and levels(before) >= 2
  require before is :node(was) and is_mended(branch(was, at), child, order)
  claim awaits_repair(after, at, order) and levels(after) == levels(before)
  claim before is :node(was)
    and keys(after) == keys_before(was, at) + keys(child) + keys_past(was, at)
  claim before is :node(was) and if child == branch(was, at) { after == before }

  :node(was) = before else return
  :node(now) = after else return
  outside_is_kept(was, at, at, now, at)
}

// Putting a key in a leaf or taking one out.
proof fn extra_key(small: Tree, at: Int, large: Tree, order: Int) {
  require small is :node(smaller) and large is :node(larger) and has_extra_key(smaller, at, larger)
  claim small is :node(smaller)
    and large is :node(larger)
    and keys_before(smaller, at) == keys_before(larger, at)
    and keys_past(smaller, at) == keys_past(larger, at + 1)
    and keys(small) == keys_before(smaller, at) + keys_past(smaller, at)
    and keys(large) == keys_before(smaller, at) + [larger.entries[at].key] + keys_past(smaller, at)
  claim if is_sound_below(small, order) { is_mended(small, large, order) }
  claim if is_sound_below(large, order) { is_mended(large, small, order) }

  :node(smaller) = small else return
  :node(larger) = large else return
  around_child(smaller, at)
  around_key(larger, at)
  outside_is_kept(smaller, at, at, larger, at + 1)
  if is_sound_below(small, order) { refits(small, at, at, large, at + 1, order) }
}

proof fn successor_copied(before: Tree, at: Size, key: Int, after: Tree, order: Int) {
  require performs(before, :copy_successor(at, key), after, order) and is_sound_below(before, order)
  claim is_mended(before, after, order)
  claim before is :node(was)
    and after is :node(now)
    and keys_before(now, at + 1) == keys_before(was, at) + keys_in(was, at) + [key]
    and keys_past(now, at + 1) == keys_past(was, at + 1)
}

spec fn has_sibling(node: Node, at: Int, side: Side) -> Bool {
  other = if side is :left { at - 1 } else { at + 1 }
  0 <= at <= node.entries.size
    and 0 <= other <= node.entries.size
    and branch(node, at) is :node(_)
    and branch(node, other) is :node(_)
}

// Every node down the left edge has a key.
spec fn has_keys_on_left(tree: Tree) -> Bool {
  :node(node) = tree else return false
  node.entries.size > 0
    and (node.entries[0].left is :empty or has_keys_on_left(node.entries[0].left))
}

proof fn sound_has_keys(tree: Tree, order: Int) {
  require order >= 3 and count(tree) > 0 and is_sound_below(tree, order)
  claim has_keys_on_left(tree)

  if tree is :node(node) and node.entries[0].left is :node(_) {
    sound_has_keys(node.entries[0].left, order)
  }
}
