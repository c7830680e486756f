import random
import ./operation { Verb }

type SmallOrder = Int where 3 <= it <= 8

fn grown(keys: [Int], order: Order = 3) -> Tree {
  var tree = Tree.empty
  for key in keys { tree = tree.run(Operation { verb: :add, key }, order).end }
  tree
}

// Writes each node in brackets, with its children between its keys.
fn sketch(tree: Tree) -> Text {
  :node(node) = tree else return ""
  words = node.entries.flat_map(entry => [sketch(entry.left), "{entry.key}"]) + [sketch(node.last)]
  "[{words.filter(word => not word.is_empty()).join(" ")}]"
}

fn moves(film: Film) -> List<(List<Size>, Action)> {
  film.scenes.map(scene => (scene.path, scene.action))
}

fn sketches(film: Film) -> List<Text> {
  film.scenes.map(scene => sketch(scene.tree)) + [sketch(film.end)]
}

// Measures the tree, and expects each node to meet Knuth's conditions on the way.
fn checked_height(tree: Tree, order: Order, is_root: Bool = true) -> Int {
  :node(node) = tree else return 0
  children = node.entries.map(entry => entry.left) + [node.last]
  expect (if is_root { 2 } else { order.ceil_div(2) }) <= children.size <= order
  heights = children.map(child => checked_height(child, order, false))
  expect heights.min() == heights.max()
  1 + heights[0]
}

fn listed(tree: Tree) -> List<Int> {
  :node(node) = tree else return []
  node.entries.flat_map(entry => listed(entry.left) + [entry.key]) + listed(node.last)
}

test "the first key plants a root" {
  film = Tree.empty.run(Operation { verb: :add, key: 7 }, 3)
  expect moves(film) == [([], :plant(7))] and sketch(film.end) == "[7]"
}

test "a split can climb all the way to the root, with a pause at each level" {
  film = grown([1, 2, 3, 4, 5, 6]).run(Operation { verb: :add, key: 7 }, 3)
  expect moves(film) == [([2], :insert(2, 7)), ([], :split(2)), ([], :split_root)]
  expect sketches(film) == [
    "[[1] 2 [3] 4 [5 6]]",
    "[[1] 2 [3] 4 [5 6 7]]",
    "[[1] 2 [3] 4 [5] 6 [7]]",
    "[[[1] 2 [3]] 4 [[5] 6 [7]]]",
  ]
}

test "of two middle keys, the larger goes up" {
  expect sketch(grown([1, 2, 3, 4], order: 4)) == "[[1 2] 3 [4]]"
}

test "a search, or adding a key again, only looks" {
  tree = grown([1, 2, 3])
  film = tree.run(Operation { verb: each(:find, :add), key: 3 }, 3)
  expect moves(film) == [([1], :found)] and film.end == tree
  expect moves(tree.run(Operation { verb: :find, key: 2 }, 3)) == [([], :found)]
  expect moves(tree.run(Operation { verb: :find, key: 0 }, 3)) == [([0], :missing)]
}

test "any keys make a valid tree, in sorted order" (keys: List<Int>, order: SmallOrder) {
  tree = grown(keys, order)
  expect listed(tree) == Set.of(keys).keys().sorted()
  _ = checked_height(tree, order)
}

fn removal(keys: [Int], key: Int, order: Order = 3) -> Film {
  grown(keys, order).run(Operation { verb: :remove, key }, order)
}

test "a leaf that's too empty borrows, from its left sibling if both could lend" {
  film = removal([2, 3, 4, 5, 6, 7, 1], 4)
  expect moves(film) == [([1], :remove(0)), ([], :borrow(1, :left))]
  expect sketches(film) == ["[[1 2] 3 [4] 5 [6 7]]", "[[1 2] 3 [] 5 [6 7]]", "[[1] 2 [3] 5 [6 7]]"]
}

test "it borrows from the right rather than merge with the left" {
  film = removal([1, 2, 3, 4, 5, 6], 3)
  expect moves(film).last() == ([], :borrow(1, :right))
  expect sketch(film.end) == "[[1] 2 [4] 5 [6]]"
}

test "a merge can climb all the way to the root, with a pause at each level" {
  film = removal([1, 2, 3, 4, 5, 6, 7], 3)
  expect moves(film)[1..] == [([0], :merge(1, :left)), ([], :merge(0, :right)), ([], :drop_root)]
  expect sketches(film)[1..] == [
    "[[[1] 2 []] 4 [[5] 6 [7]]]",
    "[[[1 2]] 4 [[5] 6 [7]]]",
    "[[[1 2] 4 [5] 6 [7]]]",
    "[[1 2] 4 [5] 6 [7]]",
  ]
}

test "an inner node that borrows takes a branch along with the key" {
  film = removal([1, 2, 3, 4, 5, 6, 7, 8, 9], 1)
  expect moves(film).last() == ([], :borrow(0, :right))
  expect sketch(film.end) == "[[[2 3] 4 [5]] 6 [[7] 8 [9]]]"
}

test "a key in an inner node is overwritten by its successor" {
  film = removal([1, 2, 3, 4, 5, 6], 3, order: 5)
  expect moves(film) == [([], :copy_successor(0, 4)), ([1], :remove(0))]
  expect sketches(film) == ["[[1 2] 3 [4 5 6]]", "[[1 2] 4 [4 5 6]]", "[[1 2] 4 [5 6]]"]
}

test "removing the last key leaves an empty tree" {
  expect sketches(removal([7], 7)) == ["[7]", "[]", ""]
}

test "removing an absent key changes nothing" {
  keys = each<List<Int>>([], [2, 4, 6])
  film = removal(keys, each(1, 3, 7))
  expect film.end == grown(keys) and film.scenes.map(scene => scene.action) == [:missing]
}

test "the tree agrees with a set, and stays valid" (seed: u8, order: SmallOrder) {
  var rng = random.new(seed), tree = Tree.empty, model = Set<Int>()
  for _ in 0..200 {
    operation = Operation { verb: Verb.all[rng.below(3)], key: rng.below(60) }
    tree = tree.run(operation, order).end
    if operation.verb is :add { _ = model.add(operation.key) }
    if operation.verb is :remove { _ = model.swap_remove(operation.key) }
    expect listed(tree) == model.keys().sorted()
    _ = checked_height(tree, order)
  }
}
