import random
import ./operation { Verb }
import ./trees { Trees }

// The caption at each pause of an operation on the tree that these additions make.
fn captions(keys: [Int], verb: Verb, key: Int) -> List<Text> {
  var trees = Trees.new(3)
  for added in keys { trees = trees.after(Operation { verb: :add, key: added }) }
  films = trees.films(Operation { verb, key })
  List.filled_by(films.avl.scenes.size + 1, played => {
    shown = still_at(films.avl, films.operation, played)
    "{shown.headline}: {shown.sentence}"
  })
}

test "a double rotation is told in two halves" {
  expect captions([30, 10], :add, 20) == [
    "Attach 20: 20 is greater than 10, which has no right child. It goes there as a new leaf.",
    "Rotate left at 10 (1/2): 30 is out of balance: its left side is 2 levels taller. But 10 leans the other way, so first 20 rises above it.",
    "Rotate right at 30 (2/2): 30 is still out of balance, but the zigzag is now straight. So 20 rises, and 30 goes down to its right.",
    "Balanced: Added 20 with 2 rotations. 3 keys on 2 levels.",
  ]
}

test "when several nodes are out of balance, it says that the lowest goes first" {
  expect captions([1, 2, 3, 4], :add, 5)[1]
    .starts_with("Rotate left at 3: 3 is the lowest node out of balance")
}

test "a removal by way of the successor" {
  expect captions([4, 2, 5, 1, 3], :remove, 4) == [
    "Copy the successor, 5: 4 has two children, so it can't just be unlinked. The next larger key, 5, takes its place.",
    "Unlink 5: The old 5 is a leaf, so it can simply go.",
    "Rotate right at 5: 5 is out of balance: its left side is 2 levels taller. So 2 rises, and 5 goes down to its right and adopts 3.",
    "Balanced: Removed 4 with 1 rotation. 4 keys on 3 levels.",
  ]
  expect captions([1, 2], :remove, 1)[0]
    == "Unlink 1: 1 has just one child, 2, which takes its place."
}

test "an operation that changes nothing says so" {
  expect captions([5], :remove, 3) == [
    "3 isn't here: 3 is less than 5, which has no left child. There's nothing to remove, so nothing changes.",
    "Balanced: Nothing changed. 1 key on 1 level.",
  ]
  expect captions([], :find, 3)[0] == "3 isn't here: The tree is empty."
  expect captions([5, 6], :add, 6)[0]
    == "Found 6: The search reaches 6 after looking at 2 nodes. A key is only kept once, so nothing changes."
}

fn all_keys(tree: Branch) -> List<Int> {
  (tree.own_keys() + tree.children().flat_map(child => all_keys(child))).sorted()
}

// Maps each key to its parent's, and the side of it that it's on.
fn parents(tree: Branch) -> Map<Int, (Int, Text)> {
  var found = Map<Int, (Int, Text)>()
  for at, child in tree.children() {
    if child.own_keys() is [key] {
      found[key] = (tree.own_keys()[0], if at == 0 { "left" } else { "right" })
    }

    for key, parent in parents(child) { found[key] = parent }
  }

  found
}

test "the rotation that's named is the one between this picture and the next" (seed: u8) {
  var rng = random.new(seed), trees = Trees.new(3)
  for _ in 0..150 {
    operation = Operation {
      verb: if rng.below(5) < 3 { :add } else { :remove },
      key: rng.below(50),
    }

    film = trees.films(operation).avl
    for played in 0..film.scenes.size {
      (shown, next) = (still_at(film, operation, played), still_at(film, operation, played + 1))
      (before, after) = (parents(shown.tree), parents(next.tree))

      // In a rotation, a node's child becomes its parent. Copying a successor can look like that,
      // since nodes are only known by their keys here, but a rotation also keeps all the keys.
      keeps_keys = all_keys(shown.tree) == all_keys(next.tree)
      turns = after.filter_map((key, (parent, side)) => {
        if keeps_keys and before.get(parent)?.0 == key { some((key, parent, side)) } else { none }
      })

      expect turns.size == if shown.mood is :repairing { 1 } else { 0 }
      for (sinker, riser, side) in turns {
        expect "{shown.headline} ".starts_with("Rotate {side} at {sinker} ")
        expect shown.sentence.contains(" {riser} rises") and next.moved_keys == [sinker, riser]

        troubled = shown.tree.at(shown.focus)
        expect (troubled.children()[0].height() - troubled.children()[1].height()).abs() == 2
        expect shown.sentence.starts_with("{troubled.label()} is ")
      }
    }

    trees = trees.after(operation)
  }
}
