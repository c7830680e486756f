// Moving through the history, by hand or by itself.
import ./keyboard { adding, down, end, home, left, page_down, page_up, right, up }
import ./student { Student, screen_after }

test "the keys move through the steps and the operations" {
  (keys, expected) = each(
    ("", "Add 1 · step 1 of 1 · operation 1 of 30"),
    (" {right}", "Add 2 · step 1 of 1"),
    ("{down}{down} ", "Add 3 · step 2 of 2"),
    ("{down}{down}\r", "Add 3 · done"),
    ("{down}{left}", "Add 1 · done"),
    ("{end}", "Add 30 · done"),
    ("{end}{up}{page_up}", "Add 19 · step 1"),
    ("{end}{home}{page_down}", "Add 11 · step 1"),
  )
  expect screen_after(adding(30) + keys).contains(expected)
}

test "the timeline follows the operation on show" {
  row = screen_after(adding(40) + page_down + page_down).lines()[1]
  expect row.starts_with("…") and row.contains("+20 [+21] +22") and row.ends_with("…")
}

test "n skips to the next repair in either tree, or to the end" {
  (keys, expected) =
    each(("n", "Add 3 · step 2"), ("nn", "Add 5 · step 2"), ("nnn", "Add 5 · done"))
  expect screen_after(adding(5) + keys).contains(expected)
  expect screen_after("n") == screen_after("")
}

test "p plays until a key is pressed, or the history ends" {
  var user = Student.new()
  var headings = List<Text>()
  for keys in ["a1 2 3\rp", "", "x", "", "p", "", "", ""] {
    _ = user.press(keys)
    user.wait(2s)
    headings.push(user.look().text().cut_text(" · operation").0.trim())
  }

  expect headings == [
    "Add 2 · step 1 of 1",
    "Add 2 · done",
    "Add 2 · done",
    "Add 2 · done",
    "Add 3 · step 2 of 2",
    "Add 3 · done",
    "Add 3 · done",
    "Add 3 · done",
  ]
  expect not user.app.is_playing and user.app.player.history.size() == 3
}
