// The pictures and captions, as they're drawn in the panels.
import random
import ./avl_story
import ./btree_story
import ./keyboard { adding, down, end, home, left, ordering, spelled }
import ./plain { OfferedOrder, Zeros }
import ./reader { colored, expect_panel, panel_cells }
import ./student { Student, frame_after, screen_after }

test "before the first operation, each panel gives its tree's rule" {
  expect screen_after("").contains("differ in") and screen_after("").contains("holds 1 to 2 keys.")
  expect screen_after("o").contains("holds 1 to 3 keys.")
  expect screen_after("oo").contains("holds 2 to 4 keys, though")
  expect screen_after("ooo").contains("holds 2 to 5 keys, though")
}

test "a pause highlights the node in trouble, and names its cure" {
  frame = frame_after("a1 2 3\r{down}{down} ")
  expect colored(frame, :red, reverse: true) == ["1", "[1 2 3]"]
  expect colored(frame, :yellow) == ["2"]
  expect frame.text().contains("Rotate left at 1") and frame.text().contains("Split at 2")
}

test "the keys that just moved are marked" {
  expect colored(frame_after("a1 2 3\r{end}"), :green) == ["2", "2", "1", "Balanced", "Balanced"]
}

test "a search lights up its way and its end" {
  frame = frame_after("a1 2 3\rf4\r")
  expect colored(frame, :cyan, reverse: true) == ["[3]", "○"]
  expect colored(frame, :cyan).has("└─┐")
}

test "a tree that finishes first waits for the other" {
  screen = screen_after("{adding(3)}r1\r ")
  expect screen.contains("Removed 1 with no repairs") and screen.contains("Merge with the right")
}

test "a successor is marked before it's copied" {
  expect colored(frame_after("{adding(7)}r4\r"), :yellow) == ["5", "[5]"]
}

test "folded branches are explained, if there's room" {
  expect screen_after("{adding(30)}{end}").contains("△n: n keys folded away")
  expect not screen_after("{adding(5)}{end}").contains("△")
}

test "the node in trouble is on screen, however much is folded away" (seed: u8) {
  var rng = random.new(seed)
  var user = Student.new((rng.between(30, 130), rng.between(12, 45)), u64(seed))
  removals = List.filled_by(12, _ => "{rng.between(1, 99)}").join(" ")
  _ = user.press("{"o".repeat(rng.below(4))}{"g".repeat(rng.between(1, 15))}r{removals}\r")
  loop {
    frame = user.press("n")
    if user.app.player.is_at_end() { break }

    films = user.app.player.films() else panic("there are operations")
    stills = [
      avl_story.still_at(films.avl, films.operation, user.app.player.scene),
      btree_story.still_at(films.btree, films.operation, user.app.player.scene),
    ].filter(still => still.mood is :repairing)
    expect colored(frame, :red, reverse: true).sorted()
      == stills.map(still => still.tree.at(still.focus).label()).sorted()
    expect stills.all(still => frame.text().contains(still.headline))
  }
}

test "a node that's too full and too wide for its panel is shown whole" {
  frame = frame_after("ooo1000000 1000001 1000002 1000003 1000004 1000005\r{end}{left}")
  expect frame.text().contains("Split at 1000003")
  expect colored(frame, :red, reverse: true)
    == ["1000001", "[1000000 1000001 1000002 1000003", "1000004 1000005]"]
}

test "at every pause, each panel has a true picture of its own tree, and its caption" (
  seed: u8,
  order: OfferedOrder,
  zeros: Zeros,
) {
  var rng = random.new(seed), user = Student.new()
  operations = plain.lengthened(plain.rise_and_fall(edit rng, 12), zeros)
  var keys = "{ordering(order)}{spelled(operations, "\r")}{home}"
  for films in plain.filmed(operations, order) {
    is_roomy = rng.below(2) == 0
    user.resize(if is_roomy { (80, 24) } else { (rng.between(30, 130), rng.between(12, 45)) })
    for played in 0..=films.scene_count() {
      frame = user.press(keys)
      (avl_cells, btree_cells) =
        (panel_cells(frame, "AVL tree"), panel_cells(frame, "B-tree of order {order}"))
      expect_panel(avl_cells, avl_story.still_at(films.avl, films.operation, played), is_roomy)
      expect_panel(
        btree_cells,
        btree_story.still_at(films.btree, films.operation, played),
        is_roomy,
      )
      keys = " "
    }
  }
}

test "a headline that takes two rows is kept before its sentence" {
  keys = "a10000000000000 20000000000000 30000000000000\rr20000000000000\r"
  rows = panel_cells(frame_after(keys, (35, 17)), "AVL tree").map(row => reader.text_of(row))
  expect rows[3].trim() == "Copy the successor," and rows[4].starts_with(" 30000000000000 ")
}

test "the widest node that there can be is shown whole on a standard screen" {
  keys = List.filled_by(6, at => "{Int.min_value() + at}").join(" ")
  frame = frame_after("oooa{keys}\r{end}{left}")
  rows = panel_cells(frame, "B-tree of order 6").map(row => row.filter(cell => cell.style.reverse))
  expect rows.map(row => reader.text_of(row)).join(" ").trim() == "[{keys}]"
}
