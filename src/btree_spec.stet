// The terms that the B-tree's claims use. They call none of the code that they judge.
part of btree

// The keys from left to right.
pub spec fn keys(tree: Tree) -> [Int] {
  :node(node) = tree else return []
  node.entries.flat_map(entry => keys(entry.left) + [entry.key]) + keys(node.last)
}

// The number of keys in the top node.
spec fn count(tree: Tree) -> Int {
  if tree is :node(node) { node.entries.size } else { 0 }
}

spec fn levels(tree: Tree) -> Int {
  claim result >= 0 and (result == 0) == (tree is :empty)

  :node(node) = tree else return 0
  1 + levels(node.last)
}

// A node has room for `order` children, and one that isn't the root uses at least half of it.
spec fn is_too_full(tree: Tree, order: Int) -> Bool { count(tree) + 1 > order }

spec fn is_too_empty(tree: Tree, order: Int) -> Bool {
  tree is :node(_) and 2 * (count(tree) + 1) < order
}

spec fn is_well_filled(tree: Tree, order: Int) -> Bool {
  not is_too_full(tree, order) and not is_too_empty(tree, order)
}

// All the leaves are at one depth, and every node below the top one is well filled.
spec fn is_sound_below(tree: Tree, order: Int) -> Bool {
  :node(node) = tree else return true
  is_well_filled(node.last, order)
    and is_sound_below(node.last, order)
    and every entry in node.entries {
      levels(entry.left) == levels(node.last)
        and is_well_filled(entry.left, order)
        and is_sound_below(entry.left, order)
    }
}

pub spec fn is_balanced(tree: Tree, order: Int) -> Bool {
  tree is :empty
    or (count(tree) >= 1 and not is_too_full(tree, order) and is_sound_below(tree, order))
}

spec fn branch(node: Node, at: Int) -> Tree {
  if 0 <= at < node.entries.size { node.entries[at].left } else { node.last }
}

// The children `from..=to` of `was` have become the children `from..=new_to` of `now`. All the
// keys and children outside those ranges are the same.
spec fn keeps_outside(was: Node, from: Int, to: Int, now: Node, new_to: Int) -> Bool {
  0 <= from <= to <= was.entries.size
    and from <= new_to
    and now.entries.size - new_to == was.entries.size - to
    and now.entries[..from] == was.entries[..from]
    and if to < was.entries.size {
      now.entries[new_to].key == was.entries[to].key
        and now.entries[new_to + 1..] == was.entries[to + 1..]
        and now.last == was.last
    }
}

spec fn replaces_branch(before: Tree, at: Int, child: Tree, after: Tree) -> Bool {
  before is :node(was)
    and after is :node(now)
    and keeps_outside(was, at, at, now, at)
    and branch(now, at) == child
}

// `whole` has the keys and children of `left`, then `key`, and then those of `right`.
spec fn is_join(left: Tree, key: Int, right: Tree, whole: Node) -> Bool {
  left is :node(front)
    and right is :node(back)
    and whole.entries == front.entries + [Entry { left: front.last, key }] + back.entries
    and whole.last == back.last
}

// The last key of the child `gap` goes up to the parent, whose key `gap` comes down to the front of
// the next child. The branch between those two keys moves across too.
spec fn is_shift_right(was: Node, gap: Int, now: Node) -> Bool {
  keeps_outside(was, gap, gap + 1, now, gap + 1)
    and branch(was, gap) is :node(left)
    and branch(was, gap + 1) is :node(right)
    and branch(now, gap) is :node(new_left)
    and branch(now, gap + 1) is :node(new_right)
    and left.entries
      == new_left.entries + [Entry { left: new_left.last, key: now.entries[gap].key }]
    and new_right.entries == [Entry { left: left.last, key: was.entries[gap].key }] + right.entries
    and new_right.last == right.last
}

// The children on both sides of the key `gap`, and that key, become one child.
spec fn is_merge(was: Node, gap: Int, now: Node) -> Bool {
  keeps_outside(was, gap, gap + 1, now, gap)
    and branch(now, gap) is :node(whole)
    and is_join(branch(was, gap), was.entries[gap].key, branch(was, gap + 1), whole)
}

// There's a child at this position, and it would still be half full with one key less.
spec fn can_spare(node: Node, at: Int, order: Int) -> Bool {
  0 <= at <= node.entries.size and 2 * count(branch(node, at)) >= order
}

// The repair is called for by a child of `was`, and doing it gives `now`. The right sibling is only
// used if the left one won't do.
spec fn repairs(was: Node, action: Action, now: Node, order: Int) -> Bool {
  match action {
    :split(at) => is_too_full(branch(was, at), order)
      and is_merge(now, at, was)
      and count(branch(now, at)) == order / 2
    :borrow(at, :left) => is_too_empty(branch(was, at), order)
      and can_spare(was, at - 1, order)
      and is_shift_right(was, at - 1, now)
    :borrow(at, :right) => is_too_empty(branch(was, at), order)
      and not can_spare(was, at - 1, order)
      and can_spare(was, at + 1, order)
      and is_shift_right(now, at, was)
    :merge(at, sibling) => is_too_empty(branch(was, at), order)
      and not can_spare(was, at - 1, order)
      and not can_spare(was, at + 1, order)
      and (sibling is :left or at == 0)
      and is_merge(was, if sibling is :left { at - 1 } else { at }, now)
    else => false
  }
}

// `larger` is the leaf `smaller` with one more key, at the position `at`.
spec fn has_extra_key(smaller: Node, at: Int, larger: Node) -> Bool {
  keeps_outside(smaller, at, at, larger, at + 1)
    and branch(smaller, at) is :empty
    and branch(larger, at) is :empty
    and branch(larger, at + 1) is :empty
}

// The action is called for at the top of `before`, and doing it there gives `after`.
spec fn performs(before: Tree, action: Action, after: Tree, order: Int) -> Bool {
  :node(was) = before else {
    return match action {
      :missing => after is :empty
      :plant(key) => after is :node(root)
        and root.entries == [Entry { left: :empty, key }]
        and root.last is :empty
      else => false
    }
  }

  match action {
    :found | :missing => after == before
    :plant(_) => false
    :insert(at, key) =>
      after is :node(now) and has_extra_key(was, at, now) and now.entries[at].key == key
    :remove(at) => after is :node(now) and has_extra_key(now, at, was)
    :copy_successor(at, key) => after is :node(now)
      and keeps_outside(was, at, at + 1, now, at + 1)
      and keys(branch(was, at + 1)).first() == key
      and now.entries[at].key == key
      and branch(now, at) == branch(was, at)
      and branch(now, at + 1) == branch(was, at + 1)
    :split(_) | :borrow(_, _) | :merge(_, _) =>
      after is :node(now) and repairs(was, action, now, order)
    :split_root => is_too_full(before, order)
      and after is :node(root)
      and root.entries.size == 1
      and is_join(root.entries[0].left, root.entries[0].key, root.last, was)
      and count(root.entries[0].left) == order / 2
    :drop_root => count(before) == 0 and after == was.last
  }
}

// The action is performed at the end of the path, and the rest of the tree stays as it was.
spec fn performs_at(before: Tree, path: [Size], action: Action, after: Tree, order: Int) -> Bool {
  at = path.first() else return performs(before, action, after, order)
  before is :node(was)
    and after is :node(now)
    and keeps_outside(was, at, at, now, at)
    and performs_at(branch(was, at), path[1..], action, branch(now, at), order)
}

// Each scene's action leads to the next scene's tree, and the last one's leads to `end`.
spec fn leads_to(scenes: [Scene], end: Tree, order: Int) -> Bool {
  every i in 0..scenes.size {
    performs_at(
      scenes[i].tree,
      scenes[i].path,
      scenes[i].action,
      tree_at(scenes, end, i + 1),
      order,
    )
  }
}

spec fn tree_at(scenes: [Scene], end: Tree, i: Int) -> Tree {
  if 0 <= i < scenes.size { scenes[i].tree } else { end }
}

pub spec fn Film.start(self) -> Tree { tree_at(@scenes, @end, 0) }

// The film begins with `tree`, and ends with the right keys. If the operation has no effect, it
// ends with the very same tree, and its one scene says whether the key is there.
pub spec fn is_film_of(film: Film, tree: Tree, operation: Operation, order: Int) -> Bool {
  film.start() == tree
    and film.order == order
    and film.scenes.size > 0
    and keys(film.end) == keys_after(keys(tree), operation)
    and if has_no_effect(keys(tree), operation) {
      film.end == tree
        and film.scenes.size == 1
        and film.scenes[0].action == if keys(tree).has(operation.key) { :found } else { :missing }
    }
}

// The path is the way that a search goes from the root. It leaves each node between the keys on
// either side of `key`, and stops at the first node that has the key, or else at a leaf.
spec fn is_search_route(tree: Tree, key: Int, path: [Size]) -> Bool {
  :node(node) = tree else return path.is_empty()
  at = path.first()
    else return node.last is :empty or any entry in node.entries { entry.key == key }
  at <= node.entries.size
    and (at == 0 or node.entries[at - 1].key < key)
    and (at == node.entries.size or key < node.entries[at].key)
    and branch(node, at) is :node(_)
    and is_search_route(branch(node, at), key, path[1..])
}

// No scene says that a search is all there is to do.
spec fn only_acts(scenes: [Scene]) -> Bool {
  every scene in scenes { scene.action is not :found | :missing }
}
