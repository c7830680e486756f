import random
import ./operation { Verb }
import ./trees { Trees }

// The caption at each pause of an operation on the tree that these additions make.
fn captions(keys: [Int], verb: Verb, key: Int, order: Order = 3) -> List<Text> {
  var trees = Trees.new(order)
  for added in keys { trees = trees.after(Operation { verb: :add, key: added }) }
  films = trees.films(Operation { verb, key })
  List.filled_by(films.btree.scenes.size + 1, played => {
    shown = still_at(films.btree, films.operation, played)
    "{shown.headline}: {shown.sentence}"
  })
}

test "a split names the key that goes up" {
  expect captions([1, 2, 3, 4, 5, 6], :add, 7) == [
    "Insert 7: The search ends in the leaf [5 6], so 7 goes in there.",
    "Split at 6: [5 6 7] is too full: the most is 2 keys. So it splits in two, and 6 goes up to its parent.",
    "Split at 4: [2 4 6] is too full: the most is 2 keys. So it splits in two, and 4 goes up to a new root.",
    "Balanced: Added 7 with 2 splits. 7 keys on 3 levels.",
  ]
}

test "a removal by way of the successor, a merge and a lower root" {
  expect captions([1, 2, 3, 4, 5], :remove, 3, order: 5) == [
    "Copy the successor, 4: 3 separates two branches, so it can't just go. The next larger key, 4, takes its place.",
    "Take out 4: The old 4 is in a leaf, so it can simply go.",
    "Merge with the left: [5] is too empty: it needs 2 keys. No neighbor can spare one, so it joins [1 2], and 4 comes down between them.",
    "Drop the root: The root is too empty: it has no keys. Its only child, [1 2 4 5], becomes the root.",
    "Balanced: Removed 3 with 1 merge and 1 dropped root. 4 keys on 1 level.",
  ]
}

test "a borrow between inner nodes mentions the branch that moves" {
  expect captions([1, 2, 3, 4, 5, 6, 7, 8, 9], :remove, 1)[2]
    == "Borrow from the right: [ ] is too empty: it needs 1 key. [6 8] can spare one, so 6 goes up and 4 comes down. A branch moves across too."
}

test "an operation that changes nothing says so" {
  expect captions([5], :find, 3)[0] == "3 isn't here: The search ends in the leaf [5]."
  expect captions([], :remove, 3) == [
    "3 isn't here: The tree is empty. There's nothing to remove, so nothing changes.",
    "Balanced: Nothing changed. 0 keys on 0 levels.",
  ]
}

// Works out, from the two pictures alone, what became of the highlighted node. Returns the headline
// and a phrase that the caption should have.
fn observed(before: Branch, after: Branch, focus: Route) -> (Text, Text) {
  at = focus.last() else {
    if after.height() < before.height() { return ("Drop the root", "too empty") }
    return ("Split at {after.own_keys()[0]}", " {after.own_keys()[0]} goes up to a new root")
  }

  parent = focus[..focus.size - 1]
  (was, now) = (before.at(parent).own_keys(), after.at(parent).own_keys())
  (up, down) = (now.filter(key => not was.has(key)), was.filter(key => not now.has(key)))
  side = if at > 0 and down.has(was[at - 1]) { "left" } else { "right" }
  match (up, down) {
    ([risen], []) => ("Split at {risen}", " {risen} goes up to its parent")
    ([], [sunk]) => ("Merge with the {side}", " {sunk} comes down between")
    ([risen], [sunk]) => ("Borrow from the {side}", " {risen} goes up and {sunk} comes down")
    else => panic("that was no repair")
  }
}

test "the repair that's named is the one between this picture and the next" (seed: u8) {
  order = each(3, 4, 5)
  var rng = random.new(seed), trees = Trees.new(order)
  for turn in 0..160 {
    operation = Operation {
      verb: if rng.below(160) > turn { :add } else { :remove },
      key: rng.below(50),
    }

    film = trees.films(operation).btree
    for played in 0..film.scenes.size {
      (shown, next) = (still_at(film, operation, played), still_at(film, operation, played + 1))
      if shown.mood is not :repairing { continue }
      (headline, phrase) = observed(shown.tree, next.tree, shown.focus)
      expect shown.headline == headline and shown.sentence.contains(phrase)

      children = shown.tree.at(shown.focus).children().size
      fewest = if shown.focus.is_empty() { 2 } else { order.ceil_div(2) }
      expect children == if shown.sentence.contains("too full") { order + 1 } else { fewest - 1 }
    }

    trees = trees.after(operation)
  }
}
