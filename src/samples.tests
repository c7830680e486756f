import ./avl_story
import ./btree_story

test "the tour shows every kind of repair" {
  history = History.new(3).replaced(0, 0, tour())
  var captions = ""
  for at in 0..history.size() {
    films = history.films(at)
    for played in 0..films.scene_count() {
      captions.add("{avl_story.still_at(films.avl, films.operation, played).headline}\n")
      captions.add("{btree_story.still_at(films.btree, films.operation, played).headline}\n")
    }
  }

  expect captions.contains(
    each(
      "Rotate left",
      "Rotate right",
      "(1/2)",
      "Copy the successor",
      "Split",
      "Borrow from the left",
      "Borrow from the right",
      "Merge with the left",
      "Merge with the right",
      "Drop the root",
      "isn't here",
    )
  )
}

test "random keys are always new" (seed: u8) {
  var history = History.new(3), rng = random.new(seed)
  for _ in 0..12 {
    history = history.replaced(history.size(), history.size(), random_additions(history, edit rng))
  }

  expect Set.of(history.operations.map(operation => operation.key)).size == 120
}
