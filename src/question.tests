import random
import ./examiner
import ./plain
import ./samples

test "the tour asks about every kind of repair" {
  (tree, expected) = each<(TreeKind, List<Int>)>(
    (:avl, [2, 3, 4, 2, 1, 2, 4]),
    (:btree, [2, 2, 2, 2, 1, 2, 3, 3, 4]),
  )
  var digits = List<Int>()
  for films in plain.filmed(samples.tour(), 3) {
    for scene in 0..=films.scene_count() {
      if question_at(films, tree, scene) is some(asked) { digits.push(asked.right_digit) }
    }
  }

  expect digits == expected
}

test "each repair has one question, whose answer is what then happens to the tree" (seed: u16) {
  var rng = random.new(seed)
  for films in plain.filmed(plain.rise_and_fall(edit rng, 25), each(3, 4, 5, 6)) {
    for scene in 0..=films.scene_count() {
      for tree in TreeKind.all {
        expect question_at(films, tree, scene) == examiner.exercise_at(films, tree, scene)?.question
      }
    }
  }
}
