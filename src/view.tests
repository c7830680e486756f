// A Session runs the view with no terminal.

const escape = "\x1b"

// Returns the screen after these keys are typed.
fn frame_after(keys: Str, size: (Int, Int) = (80, 24)) -> Frame {
  var app = App.new(), session = ui.Session.new(size)
  session.send_keys(keys, uses_alt: false)
  session.render((edit provider) => with ui.View = edit provider { show(edit app) })
}

fn screen_after(keys: Str) -> Text { frame_after(keys).text() }

test "a letter chooses the verb, and each key on the line is an operation" {
  expect screen_after("a1 2\rf2\rr1\rd-3\r").contains("+1 +2 ?2 ×1 ×-3")
}

test "a number by itself is added, unless a letter changes that" {
  expect screen_after("12\r12r\r").contains("+12 ×12")
}

test "the prompt can be corrected or canceled" {
  expect screen_after("a123\x7f").contains("Add: 12")
  expect screen_after("a1\ra2{escape}a3\r").contains("+1 +3")
}

test "a mistake is named, and stays on the prompt" {
  screen = screen_after("a7 1.5\r")
  expect screen.contains("1.5 isn't one") and screen.contains("Add: 7 1.5")
  expect not screen.contains("+7")
}

test "keys can be pasted" {
  expect screen_after("{escape}[200~3,\n4{escape}[201~\r").contains("+3 +4")
}

test "the end of a long line stays in view" {
  expect screen_after("a{"10 ".repeat(50)}987").contains("10 987")
}
