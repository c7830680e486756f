// Adding 3 takes two scenes, since it needs a rotation and a split. The others take one.
fn three_additions() -> Player {
  var player = Player.new()
  player.replace(0, 0, [1, 2, 3].map(key => Operation { verb: :add, key }))
  player
}

fn place(player: Player) -> (Int, Int) { (player.at, player.scene) }

test "stepping visits every pause, in both directions, and stops at the ends" {
  var player = three_additions()
  pauses = [(0, 0), (0, 1), (1, 0), (1, 1), (2, 0), (2, 1), (2, 2)]
  for pause in pauses {
    expect place(player) == pause
    player.step_forward()
  }

  for pause in reverse pauses {
    expect place(player) == pause
    player.step_back()
  }

  expect place(player) == (0, 0)
}

test "a jump past either end stops there" {
  var player = three_additions()
  player.go_to(3)
  expect place(player) == (2, 2)
  player.go_to(-5)
  expect place(player) == (0, 0)
}

test "with no operations, there's nowhere to go" {
  var player = Player.new()
  player.step_forward()
  player.step_back()
  player.go_to(each(-1, 0, 1))
  expect place(player) == (0, 0) and player.films() is none
}
