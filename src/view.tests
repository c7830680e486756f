import random
import extra/tui { Frame }
import ./avl_story
import ./btree_story
import ./keyboard {
  adding, delete, down, end, escape, home, left, ordering, page_down, page_up, pasting, printable,
  right, spelled, up,
}
import ./plain { OfferedOrder, Zeros }
import ./reader { Row, colored, panel_cells, prompt_text }
import ./still { Still }
import ./student { Student, expect_outcome, frame_after, screen_after, timeline_after }

test "Backspace may arrive as Ctrl-H, and Enter as a line feed" {
  expect timeline_after("a12\x08\r") == "[+1]"
  expect timeline_after("1\n2\n3\r") == "+1  +2 [+3]"
}

test "with Caps Lock on, the verbs and the commands work as ever" {
  expect_outcome("A5 6\rR4\r", "+5 +6 ×4", keys: [5, 6])
  expect_outcome("{each("A5 6R5F6", pasting("A5 6R5F6"))}\r", "+5 +6 ×5 ?6", keys: [6])
  expect screen_after("ADD 5\r").contains("Not a key: DD ")

  played = screen_after("TPR4\r")
  expect played.contains("Remove 4 · step 1 of 1 · operation 17 of 17")
  expect not played.contains("Playing")
}

// What a student could tell apart after these keys, but for the case of a word that they typed.
fn outcome_of(before: Str, size: (Int, Int), keys: Str) -> (Text, Player, Bool) {
  var user = Student.new((80, 12))
  _ = user.press(before)
  user.resize(size)
  screen = user.press(keys).text()
  (screen.lower_ascii(), user.app.player, user.has_quit())
}

test "each capital does just what its small letter does, wherever it's typed or pasted" {
  // The last of these is at a question, with an incorrect answer to go back to.
  before = each("t", "tp", "t?", "ta", "ta1", "te", "ztn11n")
  size = each((50, 12), (20, 8))
  for code in u8('a')..='z' {
    letter = "{Char(code)}"
    for keys in [letter, "{letter}4\r", "{pasting("{letter}4")}\r"] {
      expect outcome_of(before, size, keys.upper_ascii()) == outcome_of(before, size, keys)
    }
  }
}

test "the keys move through the steps and the operations" {
  (keys, expected) = each(
    ("", "Add 1 · step 1 of 1 · operation 1 of 30"),
    (" {right}", "Add 2 · step 1 of 1"),
    ("{down}{down} ", "Add 3 · step 2 of 2"),
    ("{down}{down}\r", "Add 3 · done"),
    ("{down}{left}", "Add 1 · done"),
    ("{end}", "Add 30 · done"),
    ("{end}{up}{page_up}", "Add 19 · step 1"),
    ("{end}{home}{page_down}", "Add 11 · step 1"),
  )
  expect screen_after(adding(30) + keys).contains(expected)
}

test "the timeline follows the operation on show" {
  row = screen_after(adding(40) + page_down + page_down).lines()[1]
  expect row.starts_with("…") and row.contains("+20 [+21] +22") and row.ends_with("…")
}

test "a new operation goes at the end, even from an earlier one" {
  expect screen_after("a1 2\r{home}r1\r").contains("+1  +2 [×1]")
}

test "a pause highlights the node in trouble, and names its cure" {
  frame = frame_after("a1 2 3\r{down}{down} ")
  expect colored(frame, :red, reverse: true) == ["1", "[1 2 3]"]
  expect colored(frame, :yellow) == ["2"]
  expect frame.text().contains("Rotate left at 1") and frame.text().contains("Split at 2")
}

test "the keys that just moved are marked" {
  expect colored(frame_after("a1 2 3\r{end}"), :green) == ["2", "2", "1", "Balanced", "Balanced"]
}

test "a search lights up its way and its end" {
  frame = frame_after("a1 2 3\rf4\r")
  expect colored(frame, :cyan, reverse: true) == ["[3]", "○"]
  expect colored(frame, :cyan).has("└─┐")
}

test "a tree that finishes first waits for the other" {
  screen = screen_after("{adding(3)}r1\r ")
  expect screen.contains("Removed 1 with no repairs") and screen.contains("Merge with the right")
}

test "the panels are stacked on a narrow or a tall screen" {
  (size, is_stacked) = each(((80, 24), false), ((50, 30), true), ((120, 50), true))
  expect has_stacked_panels(frame_after("a1\r", size)) == is_stacked
}

fn has_stacked_panels(frame: Frame) -> Bool {
  not frame.text().lines().any(line => line.contains("AVL") and line.contains("B-tree"))
}

test "opening the prompt doesn't rearrange the panels at 39 rows" {
  expect has_stacked_panels(frame_after("t", (100, 39)))
  expect has_stacked_panels(frame_after("ta", (100, 39)))
}

test "only the screen's size decides how the panels are arranged" {
  var user = Student.new()
  _ = user.press(each("", "u", "t", "tp", "ta", "te", "ti", "ta.\r"))
  for columns in [30, 69, 70, 130] {
    for rows in 12..=50 {
      user.resize((columns, rows))
      expect has_stacked_panels(user.look()) == (columns < 70 or rows >= 39)
    }
  }
}

test "a successor is marked before it's copied" {
  expect colored(frame_after("{adding(7)}r4\r"), :yellow) == ["5", "[5]"]
}

test "folded branches are explained, if there's room" {
  expect screen_after("{adding(30)}{end}").contains("△n: n keys folded away")
  expect not screen_after("{adding(5)}{end}").contains("△")
}

test "an earlier operation can be given another key or verb, or become several" {
  expect screen_after("a1 2 3\r{down}e").contains("In place of operation 2, add: 2")
  expect timeline_after("a1 2 3\r{down}e\x7f9\r") == "+1 [+9] +3"
  expect timeline_after("a1 2 3\r{down}er 1\r") == "+1 [×2] ×1  +3"
}

test "after a change, the later screens are as if it had been typed that way" {
  steps = " ".repeat(each(0..14))
  expect screen_after("a1 2 3 4\rr2\r{home}e\x7f9\r{steps}")
    == screen_after("a9 2 3 4\rr2\r{home}{steps}")
}

test "an operation can be inserted or cut" {
  expect timeline_after("a1 2\r{down}if1\r") == "+1 [?1] +2"
  expect timeline_after("i5\r") == "[+5]"
  expect timeline_after("a1 2 3\r{down}x") == "+1 [+3]"
  expect screen_after("a1 2\r{down}x").contains("Add 1 · done · operation 1 of 1")
  expect screen_after("a1\rx") == screen_after("")
}

test "an edit that's canceled or emptied changes nothing" {
  expect screen_after("a1 2\r {each("e7{escape}", "e\x7f\r", "i\r")}") == screen_after("a1 2\r ")
}

test "each change can be undone, latest first" {
  changes = "a1 2 3\r{down}xe4 5\ri6\r"
  (undos, expected) =
    each(("", "+1 [+6] +34  +5"), ("u", "+1 [+34] +5"), ("uuu", "+1 [+2] +3"), ("uuuu", ""))
  expect timeline_after(changes + undos) == expected
}

test "it says when there's nothing to work on" {
  (key, verb) = each(("e", "change"), ("x", "cut"), ("u", "undo"))
  expect screen_after(key).contains("There's nothing to {verb} yet.")
}

test "before the first operation, each panel gives its tree's rule" {
  expect screen_after("").contains("differ in") and screen_after("").contains("holds 1 to 2 keys.")
  expect screen_after("o").contains("holds 1 to 3 keys.")
  expect screen_after("oo").contains("holds 2 to 4 keys, though")
  expect screen_after("ooo").contains("holds 2 to 5 keys, though")
}

test "the history is run again for each order of B-tree" {
  screen = screen_after("{adding(4)}{end}oo\r")
  expect screen.contains("order 5") and screen.contains("[1 2 3 4]") and screen.contains("[+4]")
  expect screen_after("{adding(4)}oooo") == screen_after(adding(4))
}

test "Tab gives each tree the whole screen in turn" {
  (tabs, titles) = each((1, (true, false)), (2, (false, true)), (3, (true, true)))
  screen = screen_after(adding(4) + "\t".repeat(tabs))
  expect (screen.contains("AVL"), screen.contains("B-tree")) == titles
}

test "g grows the trees by ten keys" {
  expect screen_after("gg").contains("done · operation 20 of 20")
    and screen_after("gg").contains("20 keys")
}

test "the tour takes the place of the history, until it's undone" {
  expect screen_after("a1 2\rot") == screen_after("t")
  expect timeline_after("t").starts_with("[+90] +50") and timeline_after("a1 2\rtu") == "[+1] +2"
}

test "undoing the tour brings back the order too, and any other undo leaves it alone" {
  keys = "ooa1 2 3 4 5\rtou{end}"
  screen = screen_after(keys)
  expect screen.contains("order 5") and ["[3]", "[1 2]", "[4 5]"].all(node => screen.contains(node))
  expect screen == screen_after("ooa1 2 3 4 5\r{end}")
  expect screen_after("{keys}ou") == screen_after("ooo")
}

test "n skips to the next repair in either tree, or to the end" {
  (keys, expected) =
    each(("n", "Add 3 · step 2"), ("nn", "Add 5 · step 2"), ("nnn", "Add 5 · done"))
  expect screen_after(adding(5) + keys).contains(expected)
  expect screen_after("n") == screen_after("")
}

test "p plays until a key is pressed, or the history ends" {
  var user = Student.new()
  var headings = List<Text>()
  for keys in ["a1 2 3\rp", "", "x", "", "p", "", "", ""] {
    _ = user.press(keys)
    user.wait(step_time)
    headings.push(user.look().text().cut_text(" · operation").0.trim())
  }

  expect headings == [
    "Add 2 · step 1 of 1",
    "Add 2 · done",
    "Add 2 · done",
    "Add 2 · done",
    "Add 3 · step 2 of 2",
    "Add 3 · done",
    "Add 3 · done",
    "Add 3 · done",
  ]
  expect not user.app.is_playing and user.app.player.history.size() == 3
}

test "the help fits a standard screen, and any key closes it" {
  screen = screen_after("t?")
  expect screen.contains("add, find or remove keys") and screen.contains("a search or a removal")
  expect screen_after("t?x") == screen_after("t")
}

test "the key that stops playing, or closes the help, can begin a line" {
  played = screen_after("tp123\r")
  expect played.contains("Add 123 · step 1 of 1 · operation 17 of 17")
  expect not played.contains("Playing")

  helped = screen_after("tp123\r?r50\r")
  expect helped.contains("Remove 50 · step 1") and helped.contains("operation 18 of 18")
  expect not helped.contains("Keys and symbols")
}

test "while playing or in the help, a key does its usual job just if that's to open the prompt" {
  // What's typed, and the keys that reach the same pause without playing or the help.
  (busy, idle) = each(("tp", "t "), ("t?", "t"))
  named: List<Text> = ["\r", "\t", "\x7f", delete, escape, up, down, left, right, home, end, "é"]
  for key in printable + named {
    usual = frame_after(idle + key, (50, 12))
    opens_prompt = usual.cursor is not none
    expect opens_prompt == "0123456789-afrdeiAFRDEI".contains(key)
    expect frame_after(busy + key, (50, 12)).text()
      == if opens_prompt { usual.text() } else { frame_after(idle, (50, 12)).text() }
  }
}

test "the help scrolls on a short screen" {
  expect not frame_after("?", (80, 16)).text().contains("a search or a removal")
  expect frame_after("?{page_down}", (80, 16)).text().contains("a search or a removal")
}

test "the node in trouble is on screen, however much is folded away" (seed: u8) {
  var rng = random.new(seed)
  var user = Student.new((rng.between(30, 130), rng.between(12, 45)), u64(seed))
  removals = List.filled_by(12, _ => "{rng.between(1, 99)}").join(" ")
  _ = user.press("{"o".repeat(rng.below(4))}{"g".repeat(rng.between(1, 15))}r{removals}\r")
  loop {
    frame = user.press("n")
    if user.app.player.is_at_end() { break }

    films = user.app.player.films() else panic("there are operations")
    stills = [
      avl_story.still_at(films.avl, films.operation, user.app.player.scene),
      btree_story.still_at(films.btree, films.operation, user.app.player.scene),
    ].filter(still => still.mood is :repairing)
    expect colored(frame, :red, reverse: true).sorted()
      == stills.map(still => still.tree.at(still.focus).label()).sorted()
    expect stills.all(still => frame.text().contains(still.headline))
  }
}

fn words_on(frame: Frame) -> Text { frame.text().words().list().join(" ") }

test "a screen that's too small only asks for room, and then the pause and the line are back" {
  var user = Student.new()
  _ = user.press("a1 2 3\rnf9")
  user.resize((60, 10))
  expect words_on(user.look()) == "30 by 12 is needed to show the trees."

  _ = user.press("8\rx")
  user.resize((30, 12))
  frame = user.look()
  expect frame.text().contains("Rotate left at 1")
  expect colored(frame, :red, reverse: true) == ["1", "[1 2 3]"]
  expect user.app.player.history.size() == 3 and prompt_text(frame) == "Find: 9"

  user.resize((29, 24))
  expect words_on(user.look()) == "30 by 12 is needed to show the trees."
  _ = user.press("q")
  expect user.has_quit()
}

// Expects as much of the request for room as fits, and nothing else.
fn expect_request_for_room(frame: Frame) {
  (whole, shown) = ("30by12isneededtoshowthetrees.", frame.text().words().list().join(""))
  expect shown == whole or (shown.strip_suffix("…") is some(front) and whole.starts_with(front))
  if frame.columns >= 19 { expect words_on(frame).starts_with("30 by 12 is needed") }
  expect frame.cursor is none
}

test "on a screen of any size, each tree shows its highlighted node, or none is drawn" (
  seed: u16,
  order: OfferedOrder,
  zeros: Zeros,
) {
  var rng = random.new(seed), user = Student.new()
  operations = plain.lengthened(plain.rise_and_fall(edit rng, 12), zeros)
  moves = "n".repeat(rng.below(6)) + " ".repeat(rng.below(3))
  (tabs, prompt) = (rng.below(3), ["", "e", "f9", "a.\r"][rng.below(4)])
  _ = user.press("{ordering(order)}a{spelled(operations)}\r{moves}{"\t".repeat(tabs)}{prompt}")
  films = user.app.player.films() else panic("there are operations")
  avl_still = avl_story.still_at(films.avl, films.operation, user.app.player.scene)
  btree_still = btree_story.still_at(films.btree, films.operation, user.app.player.scene)
  for columns in [rng.between(1, 28), 29, 30, rng.between(31, 69), 70, rng.between(71, 130)] {
    for rows in [1, rng.between(2, 10), 11, 12, 13, rng.between(14, 45)] {
      user.resize((columns, rows))
      frame = user.look()
      if columns < 30 or rows < 12 {
        expect_request_for_room(frame)
        continue
      }

      if tabs != 2 {
        expect_panel(panel_cells(frame, "AVL tree"), avl_still, is_roomy: false)
      }

      if tabs != 1 {
        expect_panel(panel_cells(frame, "B-tree of order {order}"), btree_still, is_roomy: false)
      }
    }
  }
}

test "on a screen that's too small, playing stops, q quits, and nothing else has any effect" {
  // What's typed, and the keys that give the screen that should come back.
  (before, after) = each(("tn", "tn"), ("tp", "t "), ("t?", "t?"), ("u", "u"), ("tea.\r", "tea.\r"))
  var user = Student.new()
  _ = user.press(before)

  named: List<Text> = [
    "\r",
    "\n",
    "\t",
    "\x08",
    "\x7f",
    escape,
    down,
    end,
    page_down,
    pasting("5q"),
  ]
  for key in printable.filter(key => key is not "q" | "Q") + named {
    // The key arrives before the smaller screen has been drawn.
    user.resize((29, 11))
    expect_request_for_room(user.press(key))
    user.resize((80, 24))
    user.wait(step_time)
    expect user.look().text() == screen_after(after) and not user.has_quit()
  }

  user.resize((29, 11))
  _ = user.press("q")
  expect user.has_quit()
}

test "a node that's too full and too wide for its panel is shown whole" {
  frame = frame_after("ooo1000000 1000001 1000002 1000003 1000004 1000005\r{end}{left}")
  expect frame.text().contains("Split at 1000003")
  expect colored(frame, :red, reverse: true)
    == ["1000001", "[1000000 1000001 1000002 1000003", "1000004 1000005]"]
}

// Expects a true picture, and below it the caption. On a small screen, either may end in "…".
fn expect_panel(rows: [Row], still: Still, is_roomy: Bool) {
  first_word = still.headline.cut(' ').0
  start = rows.find_where(
    row => row[1].style.bold
      and not row[1].style.reverse
      and reader.text_of(row).starts_with(" {first_word} ")
  ) else panic("there's no headline")
  reader.expect_picture(rows[..start], still)

  // The sentence gives up all its rows before the focus loses a key.
  if reader.text_of(rows[start - 1]).contains("…") { expect start == rows.size - 1 }

  caption = rows[start..].map(row => copy reader.text_of(row).trim()).join(" ")
  whole = "{still.headline} {still.sentence}"
  expect if caption.strip_suffix("…") is some(front) {
    whole.starts_with(front.trim_end())
  } else {
    caption == whole
  }

  if is_roomy {
    expect not rows.any(row => reader.text_of(row).contains("…"))
  }
}

test "at every pause, each panel has a true picture of its own tree, and its caption" (
  seed: u8,
  order: OfferedOrder,
  zeros: Zeros,
) {
  var rng = random.new(seed), user = Student.new()
  operations = plain.lengthened(plain.rise_and_fall(edit rng, 12), zeros)
  var keys = "{ordering(order)}{spelled(operations, "\r")}{home}"
  for films in plain.filmed(operations, order) {
    is_roomy = rng.below(2) == 0
    user.resize(if is_roomy { (80, 24) } else { (rng.between(30, 130), rng.between(12, 45)) })
    for played in 0..=films.scene_count() {
      frame = user.press(keys)
      (avl_cells, btree_cells) =
        (panel_cells(frame, "AVL tree"), panel_cells(frame, "B-tree of order {order}"))
      expect_panel(avl_cells, avl_story.still_at(films.avl, films.operation, played), is_roomy)
      expect_panel(
        btree_cells,
        btree_story.still_at(films.btree, films.operation, played),
        is_roomy,
      )
      keys = " "
    }
  }
}

test "a headline that takes two rows is kept before its sentence" {
  keys = "a10000000000000 20000000000000 30000000000000\rr20000000000000\r"
  rows = panel_cells(frame_after(keys, (35, 17)), "AVL tree").map(row => reader.text_of(row))
  expect rows[3].trim() == "Copy the successor," and rows[4].starts_with(" 30000000000000 ")
}

test "the widest node that there can be is shown whole on a standard screen" {
  keys = List.filled_by(6, at => "{Int.min_value() + at}").join(" ")
  frame = frame_after("oooa{keys}\r{end}{left}")
  rows = panel_cells(frame, "B-tree of order 6").map(row => row.filter(cell => cell.style.reverse))
  expect rows.map(row => reader.text_of(row)).join(" ").trim() == "[{keys}]"
}

test "no keys, on a screen of any size, cause a panic" (seed: u8) {
  keys: List<Text> = [
    "a",
    "f",
    "r",
    "e",
    "i",
    "x",
    "u",
    "n",
    "p",
    "g",
    "t",
    "o",
    "z",
    "m",
    "?",
    "\t",
    " ",
    " ",
    "\r",
    "\r",
    "\x7f",
    "é",
    "-",
    "1",
    "2",
    "50",
    "-9223372036854775808\r",
    escape,
    up,
    down,
    left,
    right,
    home,
    end,
    page_up,
    page_down,
  ]
  var rng = random.new(seed), user = Student.new(seed: u64(seed))
  for _ in 0..60 {
    if rng.below(5) == 0 { user.resize((rng.between(1, 100), rng.between(1, 40))) }
    _ = user.press(keys[rng.below(keys.size)])
  }
}
