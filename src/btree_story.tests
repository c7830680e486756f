import random
import ./operation { Verb }
import ./plain { Plain, Step }

// The caption at each pause of an operation on the tree that these additions make.
fn captions(keys: [Int], verb: Verb, key: Int, order: Order = 3) -> List<Text> {
  operation = Operation { verb, key }
  film = plain.grown(keys, order).films(operation).btree
  List.filled_by(film.scenes.size + 1, at => plain.caption_of(still_at(film, operation, at)))
}

test "a split names the key that goes up" {
  expect captions([1, 2, 3, 4, 5, 6], :add, 7) == [
    "Insert 7: The search ends in the leaf [5 6], so 7 goes in there.",
    "Split at 6: [5 6 7] is too full: the most is 2 keys. So it splits in two, and 6 goes up to its parent.",
    "Split at 4: [2 4 6] is too full: the most is 2 keys. So it splits in two, and 4 goes up to a new root.",
    "Balanced: Added 7 with 2 splits. 7 keys on 3 levels.",
  ]
}

test "a removal by way of the successor, a merge and a lower root" {
  expect captions([1, 2, 3, 4, 5], :remove, 3, order: 5) == [
    "Copy the successor, 4: 3 separates two branches, so it can't just go. The next larger key, 4, takes its place.",
    "Take out 4: The old 4 is in a leaf, so it can simply go.",
    "Merge with the left: [5] is too empty: it needs 2 keys. No neighbor can spare one, so it joins [1 2], and 4 comes down between them.",
    "Drop the root: The root is too empty: it has no keys. Its only child, [1 2 4 5], becomes the root.",
    "Balanced: Removed 3 with 1 merge and 1 dropped root. 4 keys on 1 level.",
  ]
}

test "a borrow between inner nodes mentions the branch that moves" {
  expect captions([1, 2, 3, 4, 5, 6, 7, 8, 9], :remove, 1)[2]
    == "Borrow from the right: [ ] is too empty: it needs 1 key. [6 8] can spare one, so 6 goes up and 4 comes down. A branch moves across too."
}

test "an operation that changes nothing says so" {
  expect captions([5], :find, 3)[0] == "3 isn't here: The search ends in the leaf [5]."
  expect captions([], :remove, 3) == [
    "3 isn't here: The tree is empty. There's nothing to remove, so nothing changes.",
    "Balanced: Nothing changed. 0 keys on 0 levels.",
  ]
}

// The rest of this file works out every caption and highlight from the trees before and after its
// step, without looking at what the scene was recorded as.
fn seen_search(tree: Plain, operation: Operation) -> Step {
  if tree.listed().has(operation.key) { return plain.found_step(tree, operation) }
  if tree.is_empty() {
    return plain.missing_step([], "The tree is empty.", operation)
  }

  place = tree.place_for(operation.key)
  leaf = place[..place.size - 1]
  plain.missing_step(leaf, "The search ends in the leaf {tree.at(leaf).bracketed()}.", operation)
}

fn seen_split(tree: Plain, focus: Route, risen: Int, order: Order) -> Step {
  node = tree.at(focus)
  expect node.children.size == order + 1
  destination = if focus.is_empty() { "a new root" } else { "its parent" }
  Step {
    headline: "Split at {risen}",
    sentence: "{node.bracketed()} is too full: the most is {order - 1} keys. So it splits in two, and {risen} goes up to {destination}.",
    mood: :repairing,
    focus,
    moves: [risen],
  }
}

fn seen_drop(before: Plain, after: Plain) -> Step {
  expect before.children == [after]
  reason = if after.is_empty() {
    "its last key has gone, and so the tree is empty."
  } else {
    "it has no keys. Its only child, {after.bracketed()}, becomes the root."
  }

  sentence = "The root is too empty: {reason}"
  Step { headline: "Drop the root", sentence, mood: :repairing, focus: [], moves: after.keys }
}

// A split, borrow or merge below the root, which shows in the keys of a parent.
fn seen_repair(before: Plain, after: Plain, order: Order) -> Step {
  top = plain.route_to_change(before, after)
  (was, now) = (before.at(top), after.at(top))
  if now.keys.size > was.keys.size {
    risen = plain.first_odd_key(now.keys, was.keys)
    expect now.keys == (was.keys + [risen]).sorted()
    return seen_split(before, before.route_to(risen), risen, order)
  }

  // The two children are those on either side of the key that comes down.
  sunk = plain.first_odd_key(was.keys, now.keys)
  gap = was.keys.count(key => key < sunk)
  is_right_short = was.children[gap + 1].keys.size < was.children[gap].keys.size
  (at, other, side) = if is_right_short { (gap + 1, gap, "left") } else { (gap, gap + 1, "right") }
  (short, partner, fewest) = (was.children[at], was.children[other], order.ceil_div(2) - 1)
  expect short.keys.size == fewest - 1
  shortage = "{short.bracketed()} is too empty: it needs {fewest.with_noun("key")}."
  (focus, partners): (Route, List<Route>) = (top + [at], [top + [other]])
  others = was.keys.filter(key => key != sunk)
  if now.keys.size < was.keys.size {
    expect now.keys == others
    sentence = "{shortage} No neighbor can spare one, so it joins {partner.bracketed()}, and {sunk} comes down between them."
    return Step {
      headline: "Merge with the {side}",
      sentence,
      mood: :repairing,
      focus,
      partners,
      moves: [sunk],
    }
  }

  risen = now.keys[gap]
  expect now.keys == (others + [risen]).sorted()
  gains_branch = now.children[at].listed().size > short.listed().size + 1
  handover = if gains_branch { " A branch moves across too." } else { "" }
  Step {
    headline: "Borrow from the {side}",
    sentence: "{shortage} {partner.bracketed()} can spare one, so {risen} goes up and {sunk} comes down.{handover}",
    mood: :repairing,
    focus,
    partners,
    moves: [sunk, risen],
  }
}

fn seen_step(before: Plain, after: Plain, operation: Operation, order: Order) -> Step {
  (had, has, key) = (before.listed(), after.listed(), operation.key)
  if after == before { return seen_search(before, operation) }
  if before.is_empty() {
    sentence = "The tree is empty, so {key} starts its first node."
    return Step { headline: "Plant a root", sentence, focus: [], moves: [key] }
  }

  if after.levels() > before.levels() { return seen_split(before, [], after.keys[0], order) }
  if after.levels() < before.levels() { return seen_drop(before, after) }
  if has == had { return seen_repair(before, after, order) }

  focus = plain.route_to_change(before, after)
  if has.size > had.size {
    sentence = "The search ends in the leaf {before.at(focus).bracketed()}, so {key} goes in there."
    return Step { headline: "Insert {key}", sentence, focus, moves: [key] }
  }

  if has.size < had.size {
    gone = plain.first_odd_key(had, has)
    name = if has.has(gone) { "The old {gone}" } else { "{gone}" }
    sentence = "{name} is in a leaf, so it can simply go."
    return Step { headline: "Take out {gone}", sentence, focus }
  }

  successor = plain.first_odd_key(has, had)
  Step {
    headline: "Copy the successor, {successor}",
    sentence: "{key} separates two branches, so it can't just go. The next larger key, {successor}, takes its place.",
    focus,
    partners: [before.route_to(successor)],
    moves: [successor],
  }
}

// Each repair's headline, and its name in the closing sentence.
const repair_names: List<(Text, Text)> = [
  ("Split", "split"),
  ("Merge", "merge"),
  ("Borrow", "borrow"),
  ("Drop", "dropped root"),
]

// Returns the captions that it checked.
fn check_story(operations: [Operation], order: Order) -> Text {
  var told = ""
  for films in plain.filmed(operations, order) {
    (film, operation) = (films.btree, films.operation)
    pictures = film.scenes.map(scene => Plain.of(:btree(scene.tree))) + [Plain.of(:btree(film.end))]
    steps = List.filled_by(
      film.scenes.size,
      at => seen_step(pictures[at], pictures[at + 1], operation, order),
    )
    var repairs = List<Str>()
    for (word, name) in repair_names {
      repairs.grow_by(steps.count(step => step.headline.starts_with(word)), name)
    }

    ending = plain.closing(pictures[0], pictures[steps.size], operation, repairs)
    stills = List.filled_by(pictures.size + 1, played => still_at(film, operation, played))
    plain.expect_told(stills, pictures, steps, ending)
    for still in stills { told.add("{plain.caption_of(still)}\n") }
  }

  told
}

fn check_rise_and_fall(seed: u8, order: Order) -> Text {
  var rng = random.new(seed)
  check_story(plain.rise_and_fall(edit rng, 15 * order), order)
}

test "every word and highlight is true of the trees before and after its step" (seed: u8) {
  _ = check_rise_and_fall(seed, each(3, 4, 5, 6))
}

test "so it is when additions and removals are mixed at random" (seed: u8) {
  var rng = random.new(seed)
  _ = check_story(plain.mixed(edit rng, 160, percents: (100, 0)), each(3, 4, 5, 6))
}

test "that check meets every kind of caption, in each order" {
  order = each(3, 4, 5, 6)
  told = check_rise_and_fall(0, order) + check_rise_and_fall(1, order)
  phrases: List<Text> = [
    "its parent",
    "a new root",
    "Borrow from the left",
    "Borrow from the right",
    "A branch moves",
    "Merge with the left",
    "Merge with the right",
    "becomes the root",
    "last key has gone",
    "The old",
    "only kept once",
    "]. There's nothing",
    "isn't here: The tree is empty",
  ]
  expect phrases.filter(phrase => not told.contains(phrase)) == []
}
