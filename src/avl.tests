import random
import ./operation { Verb }

fn grown(keys: [Int]) -> Tree {
  var tree = Tree.empty
  for key in keys { tree = tree.run(Operation { verb: :add, key }).end }
  tree
}

// Writes a tree as "(left key right)", with a leaf as its key and a missing child as a dot.
fn sketch(tree: Tree) -> Text {
  :node(node) = tree else return "."
  if node.left is :empty and node.right is :empty { return "{node.key}" }
  "({sketch(node.left)} {node.key} {sketch(node.right)})"
}

fn moves(film: Film) -> List<(List<Side>, Action)> {
  film.scenes.map(scene => (scene.path, scene.action))
}

fn sketches(film: Film) -> List<Text> {
  film.scenes.map(scene => sketch(scene.tree)) + [sketch(film.end)]
}

// Measures the tree afresh, and expects each node to be in balance on the way.
fn checked_height(tree: Tree) -> Int {
  :node(node) = tree else return 0
  (left, right) = (checked_height(node.left), checked_height(node.right))
  expect (left - right).abs() <= 1
  1 + max(left, right)
}

fn listed(tree: Tree) -> List<Int> {
  :node(node) = tree else return []
  listed(node.left) + [node.key] + listed(node.right)
}

test "a straight line takes one rotation" {
  film = grown([1, 2]).run(Operation { verb: :add, key: 3 })
  expect moves(film) == [([:right, :right], :attach(3)), ([], :rotate(:left))]
  expect sketches(film) == ["(. 1 2)", "(. 1 (. 2 3))", "(1 2 3)"]
}

test "a zigzag takes two rotations, with a pause at each" {
  film = grown([5, 3, 6, 1]).run(Operation { verb: :add, key: 2 })
  expect moves(film)[1..] == [([:left], :begin_double(:left)), ([:left], :end_double(:right))]
  expect sketches(film)[1..] == ["(((. 1 2) 3 .) 5 6)", "(((1 2 .) 3 .) 5 6)", "((1 2 3) 5 6)"]
}

test "a search, or adding a key again, only looks" {
  tree = grown([2, 1, 3])
  film = tree.run(Operation { verb: each(:find, :add), key: 3 })
  expect moves(film) == [([:right], :found)] and film.end == tree
  expect moves(tree.run(Operation { verb: :find, key: 0 })) == [([:left, :left], :missing)]
}

test "a node with one child is replaced by it" {
  film = grown([2, 1, 3, 4]).run(Operation { verb: :remove, key: 3 })
  expect moves(film) == [([:right], :unlink)] and sketch(film.end) == "(1 2 4)"
}

test "a node with two children takes its successor's key" {
  film = grown([2, 1, 4, 3]).run(Operation { verb: :remove, key: 2 })
  expect moves(film) == [([], :copy_successor(3)), ([:right, :left], :unlink)]
  expect sketches(film) == ["(1 2 (3 4 .))", "(1 3 (3 4 .))", "(1 3 4)"]
}

test "a level child takes a single rotation, which only a removal can call for" {
  film = grown([2, 1, 4, 3, 5]).run(Operation { verb: :remove, key: 1 })
  expect moves(film) == [([:left], :unlink), ([], :rotate(:left))]
  expect sketch(film.end) == "((. 2 3) 4 5)"
}

test "one removal can need a repair at each of several levels" {
  film = grown([8, 5, 11, 3, 7, 10, 12, 2, 4, 6, 9, 1]).run(Operation { verb: :remove, key: 12 })
  expect moves(film)
    == [([:right, :right], :unlink), ([:right], :rotate(:right)), ([], :rotate(:right))]
}

test "removing an absent key changes nothing" {
  tree = grown(each<List<Int>>([], [2, 4, 6]))
  film = tree.run(Operation { verb: :remove, key: each(1, 3, 7) })
  expect film.end == tree and film.scenes.map(scene => scene.action) == [:missing]
}

test "any keys make a balanced tree, in sorted order" (keys: List<Int>) {
  tree = grown(keys)
  expect listed(tree) == Set.of(keys).keys().sorted()
  expect checked_height(tree) == tree.height()
}

test "the tree agrees with a set, and stays balanced" (seed: u8) {
  var rng = random.new(seed), tree = Tree.empty, model = Set<Int>()
  for _ in 0..200 {
    operation = Operation { verb: Verb.all[rng.below(3)], key: rng.below(60) }
    tree = tree.run(operation).end
    if operation.verb is :add { _ = model.add(operation.key) }
    if operation.verb is :remove { _ = model.swap_remove(operation.key) }
    expect listed(tree) == model.keys().sorted() and checked_height(tree) == tree.height()
  }
}
