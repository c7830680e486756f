// The terms that the AVL tree's claims use. They call none of the code that they judge.
part of avl

// The keys from left to right.
pub spec fn keys(tree: Tree) -> [Int] {
  :node(node) = tree else return []
  keys(node.left) + [node.key] + keys(node.right)
}

spec fn levels(tree: Tree) -> Int {
  claim result >= 0

  :node(node) = tree else return 0
  1 + max(levels(node.left), levels(node.right))
}

// How much taller the right branch is than the left.
spec fn tilt(tree: Tree) -> Int {
  :node(node) = tree else return 0
  levels(node.right) - levels(node.left)
}

pub spec fn is_balanced(tree: Tree) -> Bool {
  :node(node) = tree else return true
  -1 <= tilt(tree) <= 1 and is_balanced(node.left) and is_balanced(node.right)
}

// The way that a search goes from the root, until it reaches the key or an empty place.
spec fn search_route(tree: Tree, key: Int) -> [Side] {
  :node(node) = tree else return []
  if key < node.key { return [Side.left] + search_route(node.left, key) }
  if key > node.key { return [Side.right] + search_route(node.right, key) }
  []
}

// No scene says that a search is all there is to do.
spec fn only_acts(scenes: [Scene]) -> Bool {
  every scene in scenes { scene.action is not :found | :missing }
}

//     x                y
//    / \              / \
//   A   y     →      x   C
//      / \          / \
//     B   C        A   B
//
// Read backward, it's a right rotation.
spec fn is_left_rotation(before: Tree, after: Tree) -> Bool {
  before is :node(x)
    and x.right is :node(y)
    and after is :node(new_y)
    and new_y.left is :node(new_x)
    and new_x.key == x.key
    and new_y.key == y.key
    and new_x.left == x.left
    and new_x.right == y.left
    and new_y.right == y.right
}

// The action is called for at the top of `before`, and doing it there gives `after`.
spec fn performs(before: Tree, action: Action, after: Tree) -> Bool {
  :node(was) = before else {
    return match action {
      :missing => after is :empty
      :attach(key) => after is :node(leaf) and leaf.key == key and levels(after) == 1
      else => false
    }
  }

  // A repair begins at the lowest node that's out of balance.
  is_lowest = is_balanced(was.left) and is_balanced(was.right)
  if action is :rotate(_) | :begin_double(_) and not is_lowest { return false }

  match action {
    :found => after == before
    :missing | :attach(_) => false
    :unlink =>
      (was.left is :empty and after == was.right) or (was.right is :empty and after == was.left)
    :copy_successor(key) => after is :node(now)
      and was.left is :node(_)
      and keys(was.right).first() == key
      and now.key == key
      and now.left == was.left
      and now.right == was.right
    :rotate(:left) | :end_double(:left) =>
      tilt(before) == 2 and tilt(was.right) >= 0 and is_left_rotation(before, after)
    :rotate(:right) | :end_double(:right) =>
      tilt(before) == -2 and tilt(was.left) <= 0 and is_left_rotation(after, before)
    :begin_double(:left) => after is :node(now)
      and tilt(before) == -2
      and tilt(was.left) == 1
      and now.key == was.key
      and is_left_rotation(was.left, now.left)
      and now.right == was.right
    :begin_double(:right) => after is :node(now)
      and tilt(before) == 2
      and tilt(was.right) == -1
      and now.key == was.key
      and now.left == was.left
      and is_left_rotation(now.right, was.right)
  }
}

// The action is performed at the end of the path, and the rest of the tree stays as it was.
spec fn performs_at(before: Tree, path: [Side], action: Action, after: Tree) -> Bool {
  side = path.first() else return performs(before, action, after)
  :node(was) = before else return false
  :node(now) = after else return false
  now.key == was.key and match side {
    :left => now.right == was.right and performs_at(was.left, path[1..], action, now.left)
    :right => now.left == was.left and performs_at(was.right, path[1..], action, now.right)
  }
}

spec fn replaces_branch(before: Tree, side: Side, branch: Tree, after: Tree) -> Bool {
  before is :node(was) and after is :node(now) and now.key == was.key and match side {
    :left => now.left == branch and now.right == was.right
    :right => now.left == was.left and now.right == branch
  }
}

// Each scene's action leads to the next scene's tree, and the last one's leads to `end`.
spec fn leads_to(scenes: [Scene], end: Tree) -> Bool {
  every i in 0..scenes.size {
    performs_at(scenes[i].tree, scenes[i].path, scenes[i].action, tree_at(scenes, end, i + 1))
  }
}

// The two halves of a double rotation only come together, one straight after the other.
spec fn doubles_are_whole(scenes: [Scene]) -> Bool {
  every i, scene in scenes {
    match scene.action {
      :begin_double(_) => i + 1 < scenes.size and are_halves(scene, scenes[i + 1])
      :end_double(_) => i > 0 and are_halves(scenes[i - 1], scene)
      else => true
    }
  }
}

// They repair the same node, and turn in opposite directions.
spec fn are_halves(first: Scene, second: Scene) -> Bool {
  first.action is :begin_double(out)
    and second.action is :end_double(back)
    and out != back
    and first.path == second.path
}

spec fn tree_at(scenes: [Scene], end: Tree, i: Int) -> Tree {
  if 0 <= i < scenes.size { scenes[i].tree } else { end }
}

pub spec fn Film.start(self) -> Tree { tree_at(@scenes, @end, 0) }

// Comparing the key with the top node's tells which part of the tree the operation acts on.
proof fn search_step(tree: Tree, operation: Operation) {
  require is_sorted(keys(tree))
  claim if tree is :node(node) { is_sorted(keys(node.left)) and is_sorted(keys(node.right)) }
  claim if tree is :node(node) and operation.key < node.key {
    keys_after(keys(tree), operation)
        == keys_after(keys(node.left), operation) + [node.key] + keys(node.right)
      and keys(tree).has(operation.key) == keys(node.left).has(operation.key)
  }

  claim if tree is :node(node) and operation.key > node.key {
    keys_after(keys(tree), operation)
        == keys(node.left) + [node.key] + keys_after(keys(node.right), operation)
      and keys(tree).has(operation.key) == keys(node.right).has(operation.key)
  }

  claim if tree is :node(node) and operation.key == node.key {
    keys(tree).has(operation.key)
      and keys_after(keys(tree), operation)
        == if operation.verb is :remove { keys(node.left) + keys(node.right) } else { keys(tree) }
  }

  if tree is :node(node) {
    (left, right) = (keys(node.left), keys(node.right))
    if operation.key < node.key {
      sorted.acts_within([], left, [node.key] + right, operation)
    } else if operation.key > node.key {
      sorted.acts_within(left + [node.key], right, [], operation)
    } else {
      sorted.acts_on_key(left, right, operation)
    }
  }
}
