// The terms that the B-tree's claims use. They call none of the code that they judge.
part of btree

// The keys from left to right.
pub spec fn keys(tree: Tree) -> [Int] {
  :node(node) = tree else return []
  node.entries.flat_map(entry => keys(entry.left) + [entry.key]) + keys(node.last)
}

// The number of keys in the top node.
spec fn count(tree: Tree) -> Int {
  if tree is :node(node) { node.entries.size } else { 0 }
}

spec fn levels(tree: Tree) -> Int {
  claim result >= 0 and (result == 0) == (tree is :empty)

  :node(node) = tree else return 0
  1 + levels(node.last)
}

// A node has room for `order` children, and one that isn't the root uses at least half of it.
spec fn is_too_full(tree: Tree, order: Int) -> Bool { count(tree) + 1 > order }

spec fn is_too_empty(tree: Tree, order: Int) -> Bool {
  tree is :node(_) and 2 * (count(tree) + 1) < order
}

spec fn is_well_filled(tree: Tree, order: Int) -> Bool {
  not is_too_full(tree, order) and not is_too_empty(tree, order)
}

// All the leaves are at one depth, and every node below the top one is well filled.
spec fn is_sound_below(tree: Tree, order: Int) -> Bool {
  :node(node) = tree else return true
  is_well_filled(node.last, order)
    and is_sound_below(node.last, order)
    and every entry in node.entries {
      levels(entry.left) == levels(node.last)
        and is_well_filled(entry.left, order)
        and is_sound_below(entry.left, order)
    }
}

pub spec fn is_balanced(tree: Tree, order: Int) -> Bool {
  tree is :empty
    or (count(tree) >= 1 and not is_too_full(tree, order) and is_sound_below(tree, order))
}

spec fn branch(node: Node, at: Int) -> Tree {
  if 0 <= at < node.entries.size { node.entries[at].left } else { node.last }
}

// The children `from..=to` of `was` have become the children `from..=new_to` of `now`. All the
// keys and children outside those ranges are the same.
spec fn keeps_outside(was: Node, from: Int, to: Int, now: Node, new_to: Int) -> Bool {
  0 <= from <= to <= was.entries.size
    and from <= new_to
    and now.entries.size - new_to == was.entries.size - to
    and now.entries[..from] == was.entries[..from]
    and if to < was.entries.size {
      now.entries[new_to].key == was.entries[to].key
        and now.entries[new_to + 1..] == was.entries[to + 1..]
        and now.last == was.last
    }
}

spec fn replaces_branch(before: Tree, at: Int, child: Tree, after: Tree) -> Bool {
  before is :node(was)
    and after is :node(now)
    and keeps_outside(was, at, at, now, at)
    and branch(now, at) == child
}

// `whole` has the keys and children of `left`, then `key`, and then those of `right`.
spec fn is_join(left: Tree, key: Int, right: Tree, whole: Node) -> Bool {
  left is :node(front)
    and right is :node(back)
    and whole.entries == front.entries + [Entry { left: front.last, key }] + back.entries
    and whole.last == back.last
}
