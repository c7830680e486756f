// Puts the B-tree's scenes into words.
import ./branch { Branch, Route }
import ./btree { Action, Film, Order, Scene, max_keys, min_keys, separator }
import ./operation { Operation }
import ./side { Side }
import ./still { Mood, Still }
import ./totals

pub fn introduction(order: Order) -> Still {
  exception = if min_keys(order) > 1 { ", though the root may hold 1" } else { "" }
  limits = "A node holds {min_keys(order)} to {max_keys(order)} keys{exception}."
  still.introduction(:btree(:empty), "{limits} All leaves are on one level.")
}

// Returns what to show when this many scenes have been played.
pub fn still_at(film: Film, operation: Operation, played: Size) -> Still {
  done = film.scenes.first_items(played)
  var shown = if film.scenes.get(played) is some(scene) {
    describe(scene, operation, film.order)
  } else {
    ending(film, operation)
  }

  if done.last() is some(previous) {
    shown.moved_keys = moved_keys(previous, operation, film.order)
  }

  shown
}

fn ending(film: Film, operation: Operation) -> Still {
  repairs = [
    (totals.splits_in(film), "split"),
    (totals.merges_in(film), "merge"),
    (totals.borrows_in(film), "borrow"),
    (film.scenes.count(scene => scene.action is :drop_root), "dropped root"),
  ]
  near = film.scenes[film.scenes.size - 1].path
  still.settled(:btree(film.scenes[0].tree), :btree(film.end), near, operation, repairs)
}

fn describe(scene: Scene, operation: Operation, order: Order) -> Still {
  tree = Branch.btree(scene.tree)
  node = tree.at(scene.path)
  (headline, sentence) = match scene.action {
    :found => return still.found(tree, scene.path, operation)
    :missing => return still.missing(tree, scene.path, operation, dead_end(node))
    :plant(key) => ("Plant a root", "The tree is empty, so {key} starts its first node.")
    :insert(_, key) =>
      ("Insert {key}", "The search ends in the leaf {node.label()}, so {key} goes in there.")
    :remove(at) => removal(node.own_keys()[at], operation)
    :copy_successor(at, key) => (
      "Copy the successor, {key}",
      "{node.own_keys()[at]} separates two branches, so it can't just go. The next larger key, {key}, takes its place.",
    )
    :split(at) => split(node.at([at]), order, "its parent")
    :split_root => split(node, order, "a new root")
    :borrow(at, sibling) => borrow(node, at, sibling, order)
    :merge(at, sibling) => merge(node, at, sibling, order)
    :drop_root => ("Drop the root", root_drop(node))
  }

  // A repair is made in a parent, but it's the child that's in trouble.
  var focus = scene.path, partners = List<Route>()
  if scene.action is :split(at) | :borrow(at, _) | :merge(at, _) { focus.push(at) }
  if scene.action is :borrow(at, sibling) | :merge(at, sibling) {
    partners.push(scene.path + [neighbor(at, sibling)])
  }

  if scene.action is :copy_successor(at, _) {
    partners.push(tree.leftmost_below(scene.path + [at + 1]))
  }

  mood: Mood = if scene.action.is_repair() { :repairing } else { :searching }
  (trouble, clue) = diagnosis(node, scene.action, order)
  Still { tree, mood, focus, partners, headline, sentence, trouble, clue }
}

// What the quiz says before a repair. It's worded from the tree, and not from the cure.
fn diagnosis(node: Branch, action: Action, order: Order) -> (Text, Text) {
  match action {
    :split(at) => (excess(node.at([at]), order), "")
    :split_root => (excess(node, order), "")
    :borrow(at, _) | :merge(at, _) => (
      shortage(node.at([at]), order),
      "{neighbor_size(node, at, :left)} {neighbor_size(node, at, :right)}",
    )
    else => ("", "")
  }
}

fn neighbor_size(parent: Branch, at: Size, side: Side) -> Text {
  children = parent.children()
  sibling = children.get(neighbor(at, side)) else return "It has no {side.name} neighbor."
  "Its {side.name} neighbor has {sibling.own_keys().size.with_noun("key")}."
}

fn dead_end(leaf: Branch) -> Text {
  if leaf.is_empty() { "The tree is empty." } else { "The search ends in the leaf {leaf.label()}." }
}

fn removal(key: Int, operation: Operation) -> (Text, Text) {
  name = if key == operation.key { "{key}" } else { "The old {key}" }
  ("Take out {key}", "{name} is in a leaf, so it can simply go.")
}

fn split(node: Branch, order: Order, destination: Str) -> (Text, Text) {
  middle = middle_key(node, order)
  (
    "Split at {middle}",
    "{excess(node, order)} So it splits in two, and {middle} goes up to {destination}.",
  )
}

fn excess(node: Branch, order: Order) -> Text {
  "{node.label()} is too full: the most is {max_keys(order)} keys."
}

fn shortage(node: Branch, order: Order) -> Text {
  "{node.label()} is too empty: it needs {min_keys(order).with_noun("key")}."
}

fn borrow(parent: Branch, at: Size, sibling: Side, order: Order) -> (Text, Text) {
  (down, up) = (separator_key(parent, at, sibling), lent_key(parent, at, sibling))
  lender = parent.at([neighbor(at, sibling)])
  handover = if lender.height() > 1 { " A branch moves across too." } else { "" }
  (
    "Borrow from the {sibling.name}",
    "{shortage(parent.at([at]), order)} {lender.label()} can spare one, so {up} goes up and {down} comes down.{handover}",
  )
}

fn merge(parent: Branch, at: Size, sibling: Side, order: Order) -> (Text, Text) {
  other = parent.at([neighbor(at, sibling)])
  down = separator_key(parent, at, sibling)
  (
    "Merge with the {sibling.name}",
    "{shortage(parent.at([at]), order)} No neighbor can spare one, so it joins {other.label()}, and {down} comes down between them.",
  )
}

fn root_drop(root: Branch) -> Text {
  child = root.at([0])
  if child.is_empty() {
    return "The root is too empty: its last key has gone, and so the tree is empty."
  }

  "The root is too empty: it has no keys. Its only child, {child.label()}, becomes the root."
}

fn moved_keys(scene: Scene, operation: Operation, order: Order) -> List<Int> {
  node = Branch.btree(scene.tree).at(scene.path)
  match scene.action {
    :found => [operation.key]
    :missing | :remove(_) => []
    :plant(key) | :insert(_, key) | :copy_successor(_, key) => [key]
    :split(at) => [middle_key(node.at([at]), order)]
    :split_root => [middle_key(node, order)]
    :borrow(at, sibling) => [separator_key(node, at, sibling), lent_key(node, at, sibling)]
    :merge(at, sibling) => [separator_key(node, at, sibling)]
    :drop_root => node.at([0]).own_keys()
  }
}

fn neighbor(at: Size, sibling: Side) -> Int {
  if sibling is :left { at - 1 } else { at + 1 }
}

fn middle_key(node: Branch, order: Order) -> Int { node.own_keys()[order / 2] }

fn separator_key(parent: Branch, at: Size, sibling: Side) -> Int {
  parent.own_keys()[separator(at, sibling)]
}

fn lent_key(parent: Branch, at: Size, sibling: Side) -> Int {
  keys = parent.at([neighbor(at, sibling)]).own_keys()
  keys[if sibling is :left { keys.size - 1 } else { 0 }]
}
