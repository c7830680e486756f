// Which panels are on show, and where.
import extra/tui { Frame }
import ./keyboard { adding }
import ./student { Student, frame_after, screen_after }

fn has_stacked_panels(frame: Frame) -> Bool {
  not frame.text().lines().any(line => line.contains("AVL") and line.contains("B-tree"))
}

test "the panels are stacked on a narrow or a tall screen" {
  (size, is_stacked) = each(((80, 24), false), ((50, 30), true), ((120, 50), true))
  expect has_stacked_panels(frame_after("a1\r", size)) == is_stacked
}

test "opening the prompt doesn't rearrange the panels at 39 rows" {
  expect has_stacked_panels(frame_after("t", (100, 39)))
  expect has_stacked_panels(frame_after("ta", (100, 39)))
}

test "only the screen's size decides how the panels are arranged" {
  var user = Student.new()
  _ = user.press(each("", "u", "t", "tp", "ta", "te", "ti", "ta.\r"))
  for columns in [30, 69, 70, 130] {
    for rows in 12..=50 {
      user.resize((columns, rows))
      expect has_stacked_panels(user.look()) == (columns < 70 or rows >= 39)
    }
  }
}

test "Tab gives each tree the whole screen in turn" {
  (tabs, titles) = each((1, (true, false)), (2, (false, true)), (3, (true, true)))
  screen = screen_after(adding(4) + "\t".repeat(tabs))
  expect (screen.contains("AVL"), screen.contains("B-tree")) == titles
}
