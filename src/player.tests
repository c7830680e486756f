// Adding 3 takes two scenes, since it needs a rotation and a split. The others take one.
fn three_additions() -> Player {
  var player = Player.new()
  player.replace(0, 0, [1, 2, 3].map(key => Operation { verb: :add, key }))
  player
}

fn place(player: Player) -> (Int, Int) { (player.at, player.scene) }

test "stepping visits every pause, in both directions, and stops at the ends" {
  var player = three_additions()
  pauses = [(0, 0), (0, 1), (1, 0), (1, 1), (2, 0), (2, 1), (2, 2)]
  for pause in pauses {
    expect place(player) == pause
    player.step_forward()
  }

  for pause in reverse pauses {
    expect place(player) == pause
    player.step_back()
  }

  expect place(player) == (0, 0)
}

test "a jump past either end stops there" {
  var player = three_additions()
  player.go_to(3)
  expect place(player) == (2, 2)
  player.go_to(-5)
  expect place(player) == (0, 0)
}

test "with no operations, there's nowhere to go" {
  var player = Player.new()
  player.step_forward()
  player.step_back()
  player.go_to(each(-1, 0, 1))
  expect place(player) == (0, 0) and player.films() is none
}

// Adding 3 and adding 5 each ask about both trees. Only the AVL tree's second answer is incorrect.
fn four_answers() -> Player {
  var player = Player.new()
  player.toggle_quiz()
  player.replace(0, 0, [1, 2, 3, 4, 5].map(key => Operation { verb: :add, key }))
  for digit in [1, 2] {
    player.skip_to_repair()
    expect player.answer(:avl, digit) and player.answer(:btree, 2)
  }

  player
}

fn score(player: Player) -> (Int, Int)? {
  player.quiz.map(quiz => (quiz.correct_count(), quiz.answers.size))
}

test "only a choice in an open question counts, and only once" {
  var player = three_additions()
  player.skip_to_repair()
  expect not player.answer(:avl, 1) and score(player) is none
  player.toggle_quiz()
  expect not player.answer(:avl, each(0, 5)) and not player.answer(:btree, 4)
  expect player.answer(:avl, 4) and not player.answer(:avl, 1)
  player.step_back()
  expect not player.answer(:btree, 2) and score(player) == (0, 1)
}

test "a change forgets the answers from its place onward" {
  (from, expected) = each((2, (0, 0)), (3, (2, 2)), (4, (2, 2)), (5, (3, 4)))
  var player = four_answers()
  player.replace(from, from, [Operation { verb: :find, key: 1 }])
  expect score(player) == expected
}

test "a new order forgets the B-tree's answers, and turning the quiz off forgets them all" {
  var player = four_answers()
  player.next_order()
  expect score(player) == (1, 2)
  player.toggle_quiz()
  player.toggle_quiz()
  expect score(player) == (0, 0)
}

test "a tree's totals are held back until its last question in the operation is answered or past" {
  var player = Player.new()
  expect player.totals(:avl) is none and player.totals(:btree) is none

  // Removing 1 takes two merges, and no rotation.
  additions = List.filled_by(7, at => Operation { verb: :add, key: at + 1 })
  player.replace(0, 0, additions + [Operation { verb: :remove, key: 1 }])
  player.go_to(7)
  whole = Totals { rotations: 4, splits: 4, merges: 2 }
  expect player.totals(:btree) == whole

  player.toggle_quiz()
  expect player.totals(:btree) is none and player.totals(:avl) == whole
  player.step_forward()
  expect player.answer(:btree, 4) and player.totals(:btree) is none
  player.step_forward()
  expect player.totals(:btree) is none

  var skipper = copy player
  skipper.step_forward()
  expect skipper.totals(:btree) == whole

  expect player.answer(:btree, 1) and player.totals(:btree) == whole
  player.go_to(7)
  expect player.totals(:btree) == whole
}
