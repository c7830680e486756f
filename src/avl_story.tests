import random
import ./operation { Verb }
import ./plain { Plain, Step }

// The caption at each pause of an operation on the tree that these additions make.
fn captions(keys: [Int], verb: Verb, key: Int) -> List<Text> {
  operation = Operation { verb, key }
  film = plain.grown(keys).films(operation).avl
  List.filled_by(film.scenes.size + 1, at => plain.caption_of(still_at(film, operation, at)))
}

test "a double rotation is told in two halves" {
  expect captions([30, 10], :add, 20) == [
    "Attach 20: 20 is greater than 10, which has no right child. It goes there as a new leaf.",
    "Rotate left at 10 (1/2): 30 is out of balance: its left side is 2 levels taller. But 10 leans the other way, so first 20 rises above it.",
    "Rotate right at 30 (2/2): 30 is still out of balance, but the zigzag is now straight. So 20 rises, and 30 goes down to its right.",
    "Balanced: Added 20 with 2 rotations. 3 keys on 2 levels.",
  ]
}

test "when several nodes are out of balance, it says that the lowest goes first" {
  expect captions([1, 2, 3, 4], :add, 5)[1]
    .starts_with("Rotate left at 3: 3 is the lowest node out of balance")
}

test "a removal by way of the successor" {
  expect captions([4, 2, 5, 1, 3], :remove, 4) == [
    "Copy the successor, 5: 4 has two children, so it can't just be unlinked. The next larger key, 5, takes its place.",
    "Unlink 5: The old 5 is a leaf, so it can simply go.",
    "Rotate right at 5: 5 is out of balance: its left side is 2 levels taller. So 2 rises, and 5 goes down to its right and adopts 3.",
    "Balanced: Removed 4 with 1 rotation. 4 keys on 3 levels.",
  ]
  expect captions([1, 2], :remove, 1)[0]
    == "Unlink 1: 1 has just one child, 2, which takes its place."
}

test "an operation that changes nothing says so" {
  expect captions([5], :remove, 3) == [
    "3 isn't here: 3 is less than 5, which has no left child. There's nothing to remove, so nothing changes.",
    "Balanced: Nothing changed. 1 key on 1 level.",
  ]
  expect captions([], :find, 3)[0] == "3 isn't here: The tree is empty."
  expect captions([5, 6], :add, 6)[0]
    == "Found 6: The search reaches 6 after looking at 2 nodes. A key is only kept once, so nothing changes."
}

// The rest of this file works out every caption and highlight from the trees before and after its
// step, without looking at what the scene was recorded as.
const side_names: List<Text> = ["left", "right"]

fn above(route: Route) -> Route { route[..route.size - 1] }

fn seen_empty_place(tree: Plain, key: Int) -> Text {
  if tree.is_empty() { return "The tree is empty." }
  parent = tree.at(above(tree.place_for(key))).keys[0]
  if key < parent {
    return "{key} is less than {parent}, which has no left child."
  }

  "{key} is greater than {parent}, which has no right child."
}

fn seen_unlink(before: Plain, after: Plain) -> Step {
  key = plain.first_odd_key(before.listed(), after.listed())
  focus = before.route_to(key)
  name = if after.listed().has(key) { "The old {key}" } else { "{key}" }
  sentence = match after.at(focus).keys {
    [heir] => "{name} has just one child, {heir}, which takes its place."
    else => "{name} is a leaf, so it can simply go."
  }

  Step { headline: "Unlink {key}", sentence, focus }
}

fn seen_imbalance(tree: Plain, focus: Route) -> Text {
  node = tree.at(focus)
  has_others = List.filled_by(focus.size, depth => tree.at(focus[..depth]).tilt().abs()).has(2)
  rank = if has_others { "the lowest node " } else { "" }
  taller = if node.tilt() < 0 { "left" } else { "right" }
  "{node.keys[0]} is {rank}out of balance: its {taller} side is {node.tilt().abs()} levels taller."
}

// The tree with the node at the end of `route` sunk to its side `down`, and nothing else changed.
fn turned(tree: Plain, route: [Size], down: Size) -> Plain {
  var changed = copy tree
  if route is [first, ..] {
    changed.children[first] = turned(tree.children[first], route[1..], down)
    return changed
  }

  var riser = copy tree.children[1 - down]
  changed.children[1 - down] = riser.children[down]
  riser.children[down] = changed
  riser
}

fn seen_rotation(before: Plain, after: Plain, is_second_half: Bool) -> Step {
  top = plain.route_to_change(before, after)
  (sinker, riser) = (before.at(top).keys[0], after.at(top).keys[0])
  down = if sinker < riser { 0 } else { 1 }
  turn = "Rotate {side_names[down]} at {sinker}"
  expect after == turned(before, top, down)

  // Only the first half of a double rotation turns a node that's in balance.
  if before.at(top).tilt().abs() < 2 {
    focus = above(top)
    expect before.at(focus).tilt() * before.at(top).tilt() == -2
    return Step {
      headline: "{turn} (1/2)",
      sentence: "{seen_imbalance(before, focus)} But {sinker} leans the other way, so first {riser} rises above it.",
      mood: :repairing,
      focus,
      partners: [top, before.route_to(riser)],
      moves: [sinker, riser],
    }
  }

  expect before.at(top).tilt().abs() == 2
  had = before.at(top).children.flat_map(child => child.keys)
  has = after.at(top + [down]).children.flat_map(child => child.keys)
  handover = has.filter(key => not had.has(key)).map(key => " and adopts {key}").join("")
  (headline, reason) = if is_second_half {
    ("{turn} (2/2)", "{sinker} is still out of balance, but the zigzag is now straight.")
  } else {
    (turn, seen_imbalance(before, top))
  }

  Step {
    headline,
    sentence: "{reason} So {riser} rises, and {sinker} goes down to its {side_names[down]}{handover}.",
    mood: :repairing,
    focus: top,
    partners: [before.route_to(riser)],
    moves: [sinker, riser],
  }
}

fn seen_step(before: Plain, after: Plain, operation: Operation, is_second_half: Bool) -> Step {
  (had, has, key) = (before.listed(), after.listed(), operation.key)
  if after == before {
    if had.has(key) { return plain.found_step(before, operation) }
    return plain.missing_step(before.place_for(key), seen_empty_place(before, key), operation)
  }

  if has == had { return seen_rotation(before, after, is_second_half) }
  if has.size < had.size { return seen_unlink(before, after) }
  if has.size > had.size {
    sentence = "{seen_empty_place(before, key)} It goes there as a new leaf."
    return Step { headline: "Attach {key}", sentence, focus: after.route_to(key), moves: [key] }
  }

  successor = plain.first_odd_key(has, had)
  Step {
    headline: "Copy the successor, {successor}",
    sentence: "{key} has two children, so it can't just be unlinked. The next larger key, {successor}, takes its place.",
    focus: before.route_to(key),
    partners: [before.route_to(successor)],
    moves: [successor],
  }
}

// Returns the captions that it checked.
fn check_story(operations: [Operation]) -> Text {
  var told = ""
  for films in plain.filmed(operations, 3) {
    (film, operation) = (films.avl, films.operation)
    pictures = film.scenes.map(scene => Plain.of(:avl(scene.tree))) + [Plain.of(:avl(film.end))]
    var steps = List<Step>()
    for at in 1..pictures.size {
      is_second_half = steps.last() is some(previous) and previous.headline.ends_with("(1/2)")
      steps.push(seen_step(pictures[at - 1], pictures[at], operation, is_second_half))
    }

    rotations = steps.filter(step => step.mood is :repairing).map(_ => "rotation")
    ending = plain.closing(pictures[0], pictures[steps.size], operation, rotations)
    stills = List.filled_by(pictures.size + 1, played => still_at(film, operation, played))
    plain.expect_told(stills, pictures, steps, ending)
    for still in stills { told.add("{plain.caption_of(still)}\n") }
  }

  told
}

fn check_rise_and_fall(seed: u8) -> Text {
  var rng = random.new(seed)
  check_story(plain.rise_and_fall(edit rng, 60))
}

test "every word and highlight is true of the trees before and after its step" (seed: u8) {
  _ = check_rise_and_fall(seed)
}

test "so it is when additions and removals are mixed at random" (seed: u8) {
  var rng = random.new(seed)
  _ = check_story(plain.mixed(edit rng, 150, percents: (60, 60)))
}

test "that check meets every kind of caption" {
  told = check_rise_and_fall(0) + check_rise_and_fall(1)
  phrases: List<Text> = [
    "left side is 2 levels taller. So",
    "right side is 2 levels taller. So",
    "left side is 2 levels taller. But",
    "right side is 2 levels taller. But",
    "the lowest node",
    "left and adopts",
    "right and adopts",
    "The old",
    "just one child",
    "only kept once",
    "no left child. There's nothing",
    "no right child. There's nothing",
    "isn't here: The tree is empty",
  ]
  expect phrases.filter(phrase => not told.contains(phrase)) == []
}
