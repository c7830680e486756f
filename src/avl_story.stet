// Puts the AVL tree's scenes into words.
import ./avl { Film, Node, Scene }
import ./branch { Branch, Route }
import ./operation { Operation }
import ./side { Side }
import ./still { Mood, Still }
import ./totals

pub fn introduction() -> Still {
  still.introduction(:avl(:empty), "A node's two sides may differ in height by 1 level at most.")
}

// Returns what to show when this many scenes have been played.
pub fn still_at(film: Film, operation: Operation, played: Size) -> Still {
  done = film.scenes.first_items(played)
  var shown = if film.scenes.get(played) is some(scene) {
    describe(scene, operation)
  } else {
    ending(film, operation)
  }

  if done.last() is some(previous) { shown.moved_keys = moved_keys(previous) }
  shown
}

fn ending(film: Film, operation: Operation) -> Still {
  repairs = [(totals.rotations_in(film), "rotation")]
  near = route_of(film.scenes[film.scenes.size - 1].path)
  still.settled(:avl(film.scenes[0].tree), :avl(film.end), near, operation, repairs)
}

fn describe(scene: Scene, operation: Operation) -> Still {
  (tree, focus) = (Branch.avl(scene.tree), route_of(scene.path))
  (headline, sentence) = match scene.action {
    :found => return still.found(tree, focus, operation)
    :missing => return still.missing(tree, focus, operation, empty_place(scene, operation.key))
    :attach(key) => ("Attach {key}", "{empty_place(scene, key)} It goes there as a new leaf.")
    :unlink => unlinking(site(scene), operation)
    :copy_successor(key) => (
      "Copy the successor, {key}",
      "{site(scene).key} has two children, so it can't just be unlinked. The next larger key, {key}, takes its place.",
    )
    :rotate(toward) => rotation(scene, toward)
    :begin_double(toward) => first_of_two(scene, toward)
    :end_double(toward) => second_of_two(site(scene), toward)
  }

  mood: Mood = if scene.action.is_repair() { :repairing } else { :searching }
  var partners = turning_nodes(scene).map(path => route_of(path)).filter(route => route != focus)
  if scene.action is :copy_successor(_) { partners.push(tree.leftmost_below(focus + [1])) }
  (trouble, clue) = diagnosis(scene)
  Still { tree, mood, focus, partners, headline, sentence, trouble, clue }
}

// What the quiz says before a rotation. It's worded from the tree, and not from the cure.
fn diagnosis(scene: Scene) -> (Text, Text) {
  if scene.action is not :rotate(_) | :begin_double(_) { return ("", "") }
  tall: Side = if site(scene).lean(:left) > 0 { :left } else { :right }
  child = site(scene).child(tall).top()
  balance = match child.lean(:right) {
    -1 => "leans left (-1)"
    0 => "is level (0)"
    1 => "leans right (+1)"
    else => panic("a repair begins at the lowest node that's out of balance")
  }

  (imbalance(scene, tall), "Its taller child, {child.key}, {balance}.")
}

fn empty_place(scene: Scene, key: Int) -> Text {
  side = scene.path.last() else return "The tree is empty."
  parent = node_at(scene.tree, scene.path[..scene.path.size - 1]).key
  "{key} is {if side is :left { "less" } else { "greater" }} than {parent}, which has no {side.name} child."
}

fn unlinking(node: Node, operation: Operation) -> (Text, Text) {
  name = if node.key == operation.key { "{node.key}" } else { "The old {node.key}" }
  sentence = match (node.left, node.right) {
    (:node(child), _) | (_, :node(child)) =>
      "{name} has just one child, {child.key}, which takes its place."
    else => "{name} is a leaf, so it can simply go."
  }

  ("Unlink {node.key}", sentence)
}

// A node's ancestors can be out of balance on its account, so this says why it goes first.
fn imbalance(scene: Scene, tall: Side) -> Text {
  ancestors = List.filled_by(scene.path.size, depth => node_at(scene.tree, scene.path[..depth]))
  rank = if ancestors.any(node => node.lean(:left).abs() > 1) { "the lowest node " } else { "" }
  "{site(scene).key} is {rank}out of balance: its {tall.name} side is 2 levels taller."
}

fn rise(node: Node, toward: Side) -> Text {
  riser = node.child(toward.other()).top()
  handover = if riser.child(toward) is :node(inner) { " and adopts {inner.key}" } else { "" }
  "{riser.key} rises, and {node.key} goes down to its {toward.name}{handover}."
}

fn rotation(scene: Scene, toward: Side) -> (Text, Text) {
  node = site(scene)
  (
    "Rotate {toward.name} at {node.key}",
    "{imbalance(scene, toward.other())} So {rise(node, toward)}",
  )
}

fn first_of_two(scene: Scene, toward: Side) -> (Text, Text) {
  child = site(scene).child(toward).top()
  riser = child.child(toward.other()).top()
  (
    "Rotate {toward.name} at {child.key} (1/2)",
    "{imbalance(scene, toward)} But {child.key} leans the other way, so first {riser.key} rises above it.",
  )
}

fn second_of_two(node: Node, toward: Side) -> (Text, Text) {
  (
    "Rotate {toward.name} at {node.key} (2/2)",
    "{node.key} is still out of balance, but the zigzag is now straight. So {rise(node, toward)}",
  )
}

// The paths of the two nodes that trade places in a rotation.
fn turning_nodes(scene: Scene) -> List<List<Side>> {
  match scene.action {
    :rotate(toward) | :end_double(toward) => [scene.path, scene.path + [toward.other()]]
    :begin_double(toward) => [scene.path + [toward], scene.path + [toward, toward.other()]]
    :found | :missing | :attach(_) | :unlink | :copy_successor(_) => []
  }
}

fn moved_keys(scene: Scene) -> List<Int> {
  match scene.action {
    :found => [site(scene).key]
    :attach(key) | :copy_successor(key) => [key]
    else => turning_nodes(scene).map(path => node_at(scene.tree, path).key)
  }
}

fn site(scene: Scene) -> Frozen<Node> { node_at(scene.tree, scene.path) }

fn node_at(tree: avl.Tree, path: [Side]) -> Frozen<Node> {
  if path is [side, ..] { node_at(tree.top().child(side), path[1..]) } else { tree.top() }
}

fn route_of(path: [Side]) -> Route {
  path.map(side => if side is :left { 0 } else { 1 })
}
