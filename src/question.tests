import random
import ./examiner
import ./history { History }
import ./plain
import ./quiz { Spot }
import ./samples
import ./trees { TreeKind }

test "the tour asks about every kind of repair" {
  (tree, expected) = each<(TreeKind, List<Int>)>(
    (:avl, [2, 3, 4, 2, 1, 2, 4]),
    (:btree, [2, 2, 2, 2, 1, 2, 3, 3, 4]),
  )
  var digits = List<Int>()
  tour = History.new(3).replaced(0, 0, samples.tour())
  for at in 0..tour.size() {
    for scene in 0..=tour.films(at).scene_count() {
      if tour.question(Spot { at, scene, tree }) is some(asked) { digits.push(asked.right_digit) }
    }
  }

  expect digits == expected
}

test "each repair has one question, whose answer is what then happens to the tree" (seed: u16) {
  check_questions(seed)
}

// Halfway through that double rotation, the node's child is out of balance too.
test "a rotation that comes straight after a double one is asked about" { check_questions(41987) }

fn check_questions(seed: u16) {
  var rng = random.new(seed)
  (operations, order) = (plain.rise_and_fall(edit rng, 25), each(3, 4, 5, 6))
  lesson = History.new(order).replaced(0, 0, operations)
  for at, films in plain.filmed(operations, order) {
    for scene in 0..=films.scene_count() {
      for tree in TreeKind.all {
        expect lesson.question(Spot { at, scene, tree })
          == examiner.exercise_at(films, tree, scene)?.question
      }
    }
  }
}
