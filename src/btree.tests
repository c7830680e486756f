type SmallOrder = Int where 3 <= it <= 8

fn grown(keys: [Int], order: Order = 3) -> Tree {
  var tree = Tree.empty
  for key in keys { tree = tree.run(Operation { verb: :add, key }, order).end }
  tree
}

// Writes each node in brackets, with its children between its keys.
fn sketch(tree: Tree) -> Text {
  :node(node) = tree else return ""
  words = node.entries.flat_map(entry => [sketch(entry.left), "{entry.key}"]) + [sketch(node.last)]
  "[{words.filter(word => not word.is_empty()).join(" ")}]"
}

fn moves(film: Film) -> List<(List<Size>, Action)> {
  film.scenes.map(scene => (scene.path, scene.action))
}

fn sketches(film: Film) -> List<Text> {
  film.scenes.map(scene => sketch(scene.tree)) + [sketch(film.end)]
}

// Measures the tree, and expects each node to meet Knuth's conditions on the way.
fn checked_height(tree: Tree, order: Order, is_root: Bool = true) -> Int {
  :node(node) = tree else return 0
  children = node.entries.map(entry => entry.left) + [node.last]
  expect (if is_root { 2 } else { order.ceil_div(2) }) <= children.size <= order
  heights = children.map(child => checked_height(child, order, false))
  expect heights.min() == heights.max()
  1 + heights[0]
}

fn listed(tree: Tree) -> List<Int> {
  :node(node) = tree else return []
  node.entries.flat_map(entry => listed(entry.left) + [entry.key]) + listed(node.last)
}

test "the first key plants a root" {
  film = Tree.empty.run(Operation { verb: :add, key: 7 }, 3)
  expect moves(film) == [([], :plant(7))] and sketch(film.end) == "[7]"
}

test "a split can climb all the way to the root, with a pause at each level" {
  film = grown([1, 2, 3, 4, 5, 6]).run(Operation { verb: :add, key: 7 }, 3)
  expect moves(film) == [([2], :insert(2, 7)), ([], :split(2)), ([], :split_root)]
  expect sketches(film) == [
    "[[1] 2 [3] 4 [5 6]]",
    "[[1] 2 [3] 4 [5 6 7]]",
    "[[1] 2 [3] 4 [5] 6 [7]]",
    "[[[1] 2 [3]] 4 [[5] 6 [7]]]",
  ]
}

test "of two middle keys, the larger goes up" {
  expect sketch(grown([1, 2, 3, 4], order: 4)) == "[[1 2] 3 [4]]"
}

test "a search, or adding a key again, only looks" {
  tree = grown([1, 2, 3])
  film = tree.run(Operation { verb: each(:find, :add), key: 3 }, 3)
  expect moves(film) == [([1], :look)] and film.end == tree
  expect moves(tree.run(Operation { verb: :find, key: 2 }, 3)) == [([], :look)]
  expect moves(tree.run(Operation { verb: :find, key: 0 }, 3)) == [([0], :look)]
}

test "any keys make a valid tree, in sorted order" (keys: List<Int>, order: SmallOrder) {
  tree = grown(keys, order)
  expect listed(tree) == Set.of(keys).keys().sorted()
  _ = checked_height(tree, order)
}
