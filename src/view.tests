// The screen as a whole, at any size, including one that's too small.
import random
import extra/tui { Frame }
import ./avl_story
import ./btree_story
import ./keyboard {
  down, end, escape, home, left, ordering, page_down, page_up, pasting, printable, right, spelled,
  up,
}
import ./plain { OfferedOrder, Zeros }
import ./reader { colored, expect_panel, panel_cells, prompt_text }
import ./student { Student, frame_after, screen_after }

const readme: [u8] = embed "../README.md"

fn words_on(frame: Frame) -> Text { frame.text().words().list().join(" ") }

// Expects as much of the request for room as fits, and nothing else.
fn expect_request_for_room(frame: Frame) {
  (whole, shown) = ("30by12isneededtoshowthetrees.", frame.text().words().list().join(""))
  expect shown == whole or (shown.strip_suffix("…") is some(front) and whole.starts_with(front))
  if frame.columns >= 19 { expect words_on(frame).starts_with("30 by 12 is needed") }
  expect frame.cursor is none
}

test "the example in README.md runs as shown" {
  screen = frame_after("a1 2 3 4 5 6 7\rr4\r  ", (80, 15)).text()
  expect readme.contains("```text\n{screen.trim_end()}\n```")
}

test "a screen that's too small only asks for room, and then the pause and the line are back" {
  var user = Student.new()
  _ = user.press("a1 2 3\rnf9")
  user.resize((60, 10))
  expect words_on(user.look()) == "30 by 12 is needed to show the trees."

  _ = user.press("8\rx")
  user.resize((30, 12))
  frame = user.look()
  expect frame.text().contains("Rotate left at 1")
  expect colored(frame, :red, reverse: true) == ["1", "[1 2 3]"]
  expect user.app.player.history.size() == 3 and prompt_text(frame) == "Find: 9"

  user.resize((29, 24))
  expect words_on(user.look()) == "30 by 12 is needed to show the trees."
  _ = user.press("q")
  expect user.has_quit()
}

test "on a screen of any size, each tree shows its highlighted node, or none is drawn" (
  seed: u16,
  order: OfferedOrder,
  zeros: Zeros,
) {
  var rng = random.new(seed), user = Student.new()
  operations = plain.lengthened(plain.rise_and_fall(edit rng, 12), zeros)
  moves = "n".repeat(rng.below(6)) + " ".repeat(rng.below(3))
  (tabs, prompt) = (rng.below(3), ["", "e", "f9", "a.\r"][rng.below(4)])
  _ = user.press("{ordering(order)}a{spelled(operations)}\r{moves}{"\t".repeat(tabs)}{prompt}")
  films = user.app.player.films() else panic("there are operations")
  avl_still = avl_story.still_at(films.avl, films.operation, user.app.player.scene)
  btree_still = btree_story.still_at(films.btree, films.operation, user.app.player.scene)
  for columns in [rng.between(1, 28), 29, 30, rng.between(31, 69), 70, rng.between(71, 130)] {
    for rows in [1, rng.between(2, 10), 11, 12, 13, rng.between(14, 45)] {
      user.resize((columns, rows))
      frame = user.look()
      if columns < 30 or rows < 12 {
        expect_request_for_room(frame)
        continue
      }

      if tabs != 2 {
        expect_panel(panel_cells(frame, "AVL tree"), avl_still, is_roomy: false)
      }

      if tabs != 1 {
        expect_panel(panel_cells(frame, "B-tree of order {order}"), btree_still, is_roomy: false)
      }
    }
  }
}

test "on a screen that's too small, playing stops, q quits, and nothing else has any effect" {
  // What's typed, and the keys that give the screen that should come back.
  (before, after) = each(("tn", "tn"), ("tp", "t "), ("t?", "t?"), ("u", "u"), ("tea.\r", "tea.\r"))
  var user = Student.new()
  _ = user.press(before)

  named: List<Text> = [
    "\r",
    "\n",
    "\t",
    "\x08",
    "\x7f",
    escape,
    down,
    end,
    page_down,
    pasting("5q"),
  ]
  for key in printable.filter(key => key is not "q" | "Q") + named {
    // The key arrives before the smaller screen has been drawn.
    user.resize((29, 11))
    expect_request_for_room(user.press(key))
    user.resize((80, 24))
    user.wait(step_time)
    expect user.look().text() == screen_after(after) and not user.has_quit()
  }

  user.resize((29, 11))
  _ = user.press("q")
  expect user.has_quit()
}

test "no keys, on a screen of any size, cause a panic" (seed: u8) {
  keys: List<Text> = [
    "a",
    "f",
    "r",
    "e",
    "i",
    "x",
    "u",
    "n",
    "p",
    "g",
    "t",
    "o",
    "z",
    "m",
    "?",
    "\t",
    " ",
    " ",
    "\r",
    "\r",
    "\x7f",
    "é",
    "-",
    "1",
    "2",
    "50",
    "-9223372036854775808\r",
    escape,
    up,
    down,
    left,
    right,
    home,
    end,
    page_up,
    page_down,
  ]
  var rng = random.new(seed), user = Student.new(seed: u64(seed))
  for _ in 0..60 {
    if rng.below(5) == 0 { user.resize((rng.between(1, 100), rng.between(1, 40))) }
    _ = user.press(keys[rng.below(keys.size)])
  }
}
