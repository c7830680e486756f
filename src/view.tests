import random
import extra/tui { Frame }
import ./avl_story
import ./btree_story
import ./keyboard {
  adding, delete, down, end, escape, home, left, letter_of, ordering, page_down, page_up, pasting,
  printable, right, spelled, up,
}
import ./operation { Operation, Verb }
import ./plain { OfferedOrder, Plain, Zeros }
import ./reader { Row, colored, panel_cells }
import ./still { Still }
import ./student { Student, frame_after, screen_after }

test "a letter chooses the verb, and each key on the line is an operation" {
  expect screen_after("a1 2\rf2\rr1\rd-3\r").contains("+1  +2  ?2  ×1 [×-3]")
}

test "a number by itself is added, and a letter before the first key changes the verb" {
  expect screen_after("12\rar12\r").contains("+12 [×12]")
}

test "a letter is the verb of the keys after it, and one u undoes the whole line" {
  expect_outcome("a1 2 3r2\r", "+1 +2 +3 ×2", keys: [1, 3])
  expect screen_after("a1 2 3r2\r{end}u") == screen_after("")
}

test "a pasted line may have several verbs" {
  line = pasting("10 20 r10 f 20,30 ra-5")
  expect_outcome("{line}\r", "+10 +20 ×10 ?20 ?30 +-5", keys: [-5, 20])
}

test "a letter after the last key refuses the line, until Backspace takes it back" {
  expect screen_after("a7 r\r").contains("key is missing") and timeline_after("a7 r\r") == ""
  expect_outcome("a7 r\r\x7f\r", "+7", keys: [7])
}

test "a letter changes the verb of the key that e offers, until that's altered" {
  expect_outcome("a1 2 3\r{end}ef\r", "+1 +2 ?3", keys: [1, 2])
  expect_outcome("a1 2 3\r{end}ef\re\x7f2r1\r", "+1 +2 ?2 ×1", keys: [2])
}

test "a key that comes straight after e and a letter replaces the offered one" {
  (keys, first, left_over) = each<(Text, Text, List<Int>)>(
    ("er5", "×5", [2, 3]),
    ("er56", "×56", [2, 3]),
    ("ef-5", "?-5", [2, 3]),
    ("erf5", "?5", [2, 3]),
    ("ea7 r2", "+7 ×2", [2, 3, 7]),
    ("e{pasting("a7 r2")}", "+7 ×2", [2, 3, 7]),
  )
  expect_outcome("a1 2 3\r{keys}\r", "{first} +2 +3", keys: left_over)
  expect_outcome("a1 2 3\r{keys}\ru", "+1 +2 +3", keys: [1, 2, 3])
}

test "Enter, a separator or Backspace keeps the offered key, and so does a digit with no letter" {
  expect_outcome("a1 2 3\rer\r", "×1 +2 +3", keys: [2, 3])
  expect_outcome("a1 2 3\re5\r", "+15 +2 +3", keys: [2, 3, 15])
  expect_outcome("a1 2 3\rer 5\r", "×1 ×5 +2 +3", keys: [2, 3])
  expect_outcome("a1 2 3\rer\t5\r", "×1 ×5 +2 +3", keys: [2, 3])
  expect_outcome("a1 2 3\re r5\r", "+1 ×5 +2 +3", keys: [1, 2, 3])
  expect_outcome("a12 2 3\rer\x7f5\r", "×15 +2 +3", keys: [2, 3])
}

test "Tab separates keys on the prompt, and only changes the trees on show once that's closed" {
  expect_outcome("a1\t2\t3\r", "+1 +2 +3", keys: [1, 2, 3])
  expect_outcome("10\t\t-20\r", "+10 +-20", keys: [-20, 10])
  (both, one) = (screen_after("a1\t2\t3\r"), screen_after("a1\t2\t3\r\t"))
  expect both.contains("AVL") and both.contains("B-tree")
  expect one.contains("AVL") and not one.contains("B-tree")
}

test "the prompt shows where the verb changes, and a title that suits the keys on show" {
  (keys, columns, expected) = each<(Text, Int, Text)>(
    ("a1 2 3r2", 80, "Add: 1 2 3 remove: 2"),
    ("a1 , r f 2a", 80, "Add: 1 find: 2 add:"),
    ("a1\re f2", 80, "In place of operation 1, add: 1 find: 2"),
    ("a100 200 300 400 500r1 2", 30, "Add: … 400 500 remove: 1 2"),
    ("a1r100 200 300 400 500f6", 30, "Remove: … 400 500 find: 6"),
    ("a1234567890123456r5", 30, "Remove: … 5"),
  )
  expect prompt_text(frame_after(keys, (columns, 24))) == expected
}

test "the prompt can be corrected or canceled" {
  expect screen_after("a123\x7f").contains("Add: 12")
  expect screen_after("a1\ra2{escape}a3\r").contains("+1 [+3]")
}

test "Backspace may arrive as Ctrl-H, and Enter as a line feed" {
  expect timeline_after("a12\x08\r") == "[+1]"
  expect timeline_after("1\n2\n3\r") == "+1  +2 [+3]"
}

test "a mistake is named, and stays on the prompt" {
  screen = screen_after("a7 1.5\r")
  expect screen.contains("Not a key: 1.5 (keys are whole numbers") and screen.contains("Add: 7 1.5")
  expect not screen.contains("+7")
}

test "add 5 is refused, and doesn't remove 5" {
  refused = frame_after("a4 5 6\radd 5\r")
  expect refused.text().contains("Not a key: dd") and prompt_text(refused) == "Add: dd 5"
  expect_outcome("a4 5 6\radd 5\r{escape}", "+4 +5 +6", keys: [4, 5, 6])
}

test "with Caps Lock on, the verbs and the commands work as ever" {
  expect_outcome("A5 6\rR4\r", "+5 +6 ×4", keys: [5, 6])
  expect_outcome("{each("A5 6R5F6", pasting("A5 6R5F6"))}\r", "+5 +6 ×5 ?6", keys: [6])
  expect screen_after("ADD 5\r").contains("Not a key: DD ")

  played = screen_after("TPR4\r")
  expect played.contains("Remove 4 · step 1 of 1 · operation 17 of 17")
  expect not played.contains("Playing")
}

// What a student could tell apart after these keys, but for the case of a word that they typed.
fn outcome_of(before: Str, size: (Int, Int), keys: Str) -> (Text, Player, Bool) {
  var user = Student.new((80, 12))
  _ = user.press(before)
  user.resize(size)
  screen = user.press(keys).text()
  (screen.lower_ascii(), user.app.player, user.has_quit())
}

test "each capital does just what its small letter does, wherever it's typed or pasted" {
  // The last of these is at a question, with an incorrect answer to go back to.
  before = each("t", "tp", "t?", "ta", "ta1", "te", "ztn11n")
  size = each((50, 12), (20, 8))
  for code in u8('a')..='z' {
    letter = "{Char(code)}"
    for keys in [letter, "{letter}4\r", "{pasting("{letter}4")}\r"] {
      expect outcome_of(before, size, keys.upper_ascii()) == outcome_of(before, size, keys)
    }
  }
}

// Types the keys and then End. Expects these operations on the timeline, and `keys` in both trees.
fn expect_outcome(typed: Str, operations: Str, keys: [Int]) {
  var user = Student.new()
  row = user.press(typed + end).text().lines()[1].replace("[", " ").replace("]", " ")
  expect row.words().list().join(" ") == operations

  films = user.app.player.films() else panic("there are no operations")
  expect Plain.of(:avl(films.avl.end)).listed() == keys
  expect Plain.of(:btree(films.btree.end)).listed() == keys
}

test "any character that's no digit, separator, a, f or r refuses the line, typed or pasted" {
  (opening, is_pasted) = (each("a", "d", "e ", "i"), each(false, true))
  var user = Student.new((80, 12))
  _ = user.press("a4 5\r")
  before = copy user.app.player
  for code in u8(33)..127 {
    if code is '0'..='9' | ',' | 'a' | 'f' | 'r' | 'A' | 'F' | 'R' { continue }
    for word in ["{Char(code)}", "1{Char(code)}2"] {
      line = "{word} 5"
      keys = if is_pasted { pasting(line) } else { line }
      user.sees("{opening}{keys}\r", ["Not a key: {word} "])
      expect user.app.player == before
      _ = user.press(escape)
    }
  }
}

test "a mistake is named on a narrow screen, where it may have scrolled off the prompt" {
  expect frame_after("a1 x3 {"1000 ".repeat(20)}\r", (45, 24)).text().contains("x3")
}

test "keys can be pasted" {
  expect screen_after("{pasting("3,\n4")}\r").contains("[+3] +4")
}

test "a paste clears the last refusal, so that the prompt's hints show" {
  expect screen_after("u{pasting("5")}").lines()[23].contains("Esc cancel")
}

test "pasting keys gives the screen that typing them does, whatever came before" (seed: u16) {
  var rng = random.new(seed)
  commands: List<Text> = ["u", "x", "e", "i", "r", "t", "o", "7", ".", " ", "\r", "\x7f", escape]
  before = List.filled_by(rng.below(6), _ => commands[rng.below(commands.size)]).join("")
  line = List.filled_by(rng.between(1, 3), _ => any_key(edit rng)).join(", ")
  expect screen_after(before + pasting(line)) == screen_after(before + line)
}

test "the end of a long line stays in view" {
  expect screen_after("a{"10 ".repeat(50)}987").contains("10 987")
}

// The row above the hints.
fn prompt_text(frame: Frame) -> Text { frame.text().lines()[frame.rows - 2].trim() }

test "the key that's being edited is shown whole on a narrow screen" {
  columns = each(30, 40)
  expect prompt_text(frame_after("r123456789\re", (columns, 24))).ends_with(": 123456789")
}

const number_bytes = ascii_set("-0123456789")
const between_numbers = ascii_set(" ,:[]+?")

// The numbers that a student would take to be whole, since no "…" touches them.
fn whole_numbers(row: Str) -> List<Text> {
  words = row.replace("×", " ").split_in(between_numbers)
  words
    .filter(word => not word.is_empty() and word.trim_chars(number_bytes).is_empty())
    .map(word => copy word)
}

// A key of any length and either sign.
fn any_key(edit rng: random.Rng) -> Text {
  "{(Int.max_value() - rng.below(1 << 62)) / Int(10).pow(rng.below(19)) * (1 - 2 * rng.below(2))}"
}

// Expects the verb and the last keys on the line, with "…" if there are more.
fn expect_prompt(frame: Frame, verb: Verb, line: [Text]) {
  (title, after_title) = prompt_text(frame).cut(':')
  shown = whole_numbers(after_title else "")
  expect shown == line.last_items(shown.size)
  expect title.lower_ascii().ends_with(verb.name)
  expect prompt_text(frame).contains("…") == (shown.size < line.size)
  expect frame.cursor is some((column, _)) and column < frame.columns

  // The last key is never hidden if it would fit after the verb.
  if line.last() is some(last) and " Remove: … {last} _".char_count() <= frame.columns {
    expect shown.last() == last
  }
}

test "outside the panels, no part of a key passes for a whole one" (seed: u16) {
  var rng = random.new(seed), user = Student.new((80, 12))
  (entered, verb) = (any_key(edit rng), Verb.all[rng.below(3)])
  typed = List.filled_by(rng.below(6), _ => any_key(edit rng))
  opening = each("a", "i", "e")
  _ = user.press("r{entered}\r{opening}{letter_of(verb)} {typed.join(" ")}{each("", " ")}")
  for columns in 30..=100 {
    user.resize((columns, 12))
    frame = user.look()
    expect_prompt(frame, verb, if opening == "e" { [entered] + typed } else { typed })

    // The heading's other numbers count the steps and the operations.
    for row in frame.text().lines()[..2] {
      expect whole_numbers(row).all(number => number == entered or number == "1")
    }
  }
}

fn any_verb(edit rng: random.Rng) -> Verb { Verb.all[rng.below(3)] }

fn any_operations(edit rng: random.Rng) -> List<Operation> {
  List.filled_by(rng.between(1, 12), _ => {
    key = any_key(edit rng).to_int() else panic("it's a key")
    Operation { verb: any_verb(edit rng), key: if rng.below(2) == 0 { key % 100 } else { key } }
  })
}

const separators: List<Text> = [" ", ",", "\t"]

fn any_separator(edit rng: random.Rng) -> Text { separators[rng.below(separators.size)] }

fn any_gap(edit rng: random.Rng) -> Text {
  List.filled_by(rng.below(3), _ => any_separator(edit rng)).join("")
}

// The verb's letter, with any spaces around it, and perhaps after a letter that doesn't count.
fn any_spelling(edit rng: random.Rng, verb: Verb) -> Text {
  verbs = if rng.below(3) == 0 { [any_verb(edit rng), verb][..] } else { [verb][..] }
  any_gap(edit rng) + verbs.map(one => "{letter_of(one)}{any_gap(edit rng)}").join("")
}

// One of the ways to write the operations on a prompt to add.
fn any_line(edit rng: random.Rng, operations: [Operation]) -> Text {
  var line = "", verb = Verb.add
  for operation in operations {
    has_letter = operation.verb != verb or rng.below(3) == 0
    line.add(
      if has_letter {
        any_spelling(edit rng, operation.verb)
      } else {
        any_separator(edit rng) + any_gap(edit rng)
      }
    )
    line.add("{operation.key}")
    verb = operation.verb
  }

  line + any_gap(edit rng)
}

test "Enter runs just the line's operations, however they're written, or else none" (seed: u16) {
  var rng = random.new(seed), user = Student.new()
  operations = any_operations(edit rng)
  (line, letter) = (any_line(edit rng, operations), any_spelling(edit rng, any_verb(edit rng)))
  user.sees("a{each(line + letter, pasting(line + letter))}\r", ["key is missing"])
  expect user.app.player == Player.new()

  _ = user.press("\x7f\r")
  expect user.app.player.history.operations == operations and user.app.prompt is none
}

test "after e, a line's keys are never joined to the offered one, or to each other" (seed: u16) {
  var rng = random.new(seed)
  (offered, first) = (any_operations(edit rng)[0], any_operations(edit rng)[0])
  rest = any_operations(edit rng)
  letters = List.filled_by(rng.below(3), _ => any_verb(edit rng))
  gap = each("", any_separator(edit rng))
  opening = letters.map(verb => letter_of(verb)).join("") + gap
  line = "{opening}{spelled([first])}a{any_line(edit rng, rest)}"
  var user = Student.new()
  _ = user.press("{spelled([offered])}\re{each(line, pasting(line))}\r")

  // The offered key stays just if a separator comes before the line's first key.
  kept = Operation { verb: letters.last() else offered.verb, key: offered.key }
  expect user.app.player.history.operations == [kept].first_items(gap.size) + [first] + rest
}

test "on an open prompt, each separator does just what a space does" (seed: u16) {
  var rng = random.new(seed)
  pieces: List<Text> = [" ", " ", "1", "-", ".", "a", "r", "\x7f"]
  line = List.filled_by(rng.below(10), _ => pieces[rng.below(pieces.size)]).join("")
  keys = "a1 2\r{["a", "d", "e", "i", "7"][rng.below(5)]}{line}{each("", "\r")}"
  expect screen_after(keys.replace(" ", any_separator(edit rng))) == screen_after(keys)
}

// Reads the prompt as a student would: each whole key has the last verb that's named before it.
fn operations_on_show(frame: Frame) -> List<Operation> {
  var operations = List<Operation>(), verb: Verb? = none
  for word in prompt_text(frame).lower_ascii().words() {
    if word.strip_suffix(":") is some(name) { verb = Verb.from_name(name) }
    if word.to_int() is some(key) {
      operations.push(Operation { verb: verb else panic("{key} has no verb"), key })
    }
  }

  operations
}

test "however far the line has scrolled, each key on show has its own verb" (seed: u16) {
  var rng = random.new(seed), user = Student.new((80, 12))
  operations = any_operations(edit rng)
  letter = if rng.below(3) == 0 { any_spelling(edit rng, any_verb(edit rng)) } else { "" }
  opening = ["a", "i", "e\x7f"][rng.below(3)]
  _ = user.press("a1\r{opening}{any_line(edit rng, operations)}{letter}")
  for columns in List.filled_by(71, at => 30 + at) + [400] {
    user.resize((columns, 12))
    frame = user.look()
    shown = operations_on_show(frame)
    expect shown == operations.last_items(shown.size)
    expect prompt_text(frame).contains("…") == (shown.size < operations.size)
    expect frame.cursor is some((column, _)) and column < columns
    if columns >= 45 { expect not shown.is_empty() }
    if columns == 400 { expect shown == operations }
  }
}

test "a refused word is named whole, if it takes no more than half the row" (seed: u16) {
  var rng = random.new(seed), user = Student.new((80, 12))
  mistake = "{any_key(edit rng)}{each(".5", "é", "-", "0".repeat(19))}"
  var line = List.filled_by(rng.below(8), _ => any_key(edit rng))
  line.insert(rng.below(line.size + 1), mistake)
  _ = user.press("a{line.join(" ")}\r")
  for columns in max(30, 2 * mistake.char_count())..=100 {
    user.resize((columns, 12))
    expect user.look().text().lines()[11].words().has(mistake)
  }
}

test "the keys move through the steps and the operations" {
  (keys, expected) = each(
    ("", "Add 1 · step 1 of 1 · operation 1 of 30"),
    (" {right}", "Add 2 · step 1 of 1"),
    ("{down}{down} ", "Add 3 · step 2 of 2"),
    ("{down}{down}\r", "Add 3 · done"),
    ("{down}{left}", "Add 1 · done"),
    ("{end}", "Add 30 · done"),
    ("{end}{up}{page_up}", "Add 19 · step 1"),
    ("{end}{home}{page_down}", "Add 11 · step 1"),
  )
  expect screen_after(adding(30) + keys).contains(expected)
}

test "the timeline follows the operation on show" {
  row = screen_after(adding(40) + page_down + page_down).lines()[1]
  expect row.starts_with("…") and row.contains("+20 [+21] +22") and row.ends_with("…")
}

test "a new operation goes at the end, even from an earlier one" {
  expect screen_after("a1 2\r{home}r1\r").contains("+1  +2 [×1]")
}

test "a pause highlights the node in trouble, and names its cure" {
  frame = frame_after("a1 2 3\r{down}{down} ")
  expect colored(frame, :red, reverse: true) == ["1", "[1 2 3]"]
  expect colored(frame, :yellow) == ["2"]
  expect frame.text().contains("Rotate left at 1") and frame.text().contains("Split at 2")
}

test "the keys that just moved are marked" {
  expect colored(frame_after("a1 2 3\r{end}"), :green) == ["2", "2", "1", "Balanced", "Balanced"]
}

test "a search lights up its way and its end" {
  frame = frame_after("a1 2 3\rf4\r")
  expect colored(frame, :cyan, reverse: true) == ["[3]", "○"]
  expect colored(frame, :cyan).has("└─┐")
}

test "a tree that finishes first waits for the other" {
  screen = screen_after("{adding(3)}r1\r ")
  expect screen.contains("Removed 1 with no repairs") and screen.contains("Merge with the right")
}

test "the panels are stacked on a narrow or a tall screen" {
  (size, is_stacked) = each(((80, 24), false), ((50, 30), true), ((120, 50), true))
  expect has_stacked_panels(frame_after("a1\r", size)) == is_stacked
}

fn has_stacked_panels(frame: Frame) -> Bool {
  not frame.text().lines().any(line => line.contains("AVL") and line.contains("B-tree"))
}

test "opening the prompt doesn't rearrange the panels at 39 rows" {
  expect has_stacked_panels(frame_after("t", (100, 39)))
  expect has_stacked_panels(frame_after("ta", (100, 39)))
}

test "only the screen's size decides how the panels are arranged" {
  var user = Student.new()
  _ = user.press(each("", "u", "t", "tp", "ta", "te", "ti", "ta.\r"))
  for columns in [30, 69, 70, 130] {
    for rows in 12..=50 {
      user.resize((columns, rows))
      expect has_stacked_panels(user.look()) == (columns < 70 or rows >= 39)
    }
  }
}

test "a successor is marked before it's copied" {
  expect colored(frame_after("{adding(7)}r4\r"), :yellow) == ["5", "[5]"]
}

test "folded branches are explained, if there's room" {
  expect screen_after("{adding(30)}{end}").contains("△n: n keys folded away")
  expect not screen_after("{adding(5)}{end}").contains("△")
}

fn timeline_after(keys: Str) -> Text { screen_after(keys).lines()[1].trim() }

test "an earlier operation can be given another key or verb, or become several" {
  expect screen_after("a1 2 3\r{down}e").contains("In place of operation 2, add: 2")
  expect timeline_after("a1 2 3\r{down}e\x7f9\r") == "+1 [+9] +3"
  expect timeline_after("a1 2 3\r{down}er 1\r") == "+1 [×2] ×1  +3"
}

test "after a change, the later screens are as if it had been typed that way" {
  steps = " ".repeat(each(0..14))
  expect screen_after("a1 2 3 4\rr2\r{home}e\x7f9\r{steps}")
    == screen_after("a9 2 3 4\rr2\r{home}{steps}")
}

test "an operation can be inserted or cut" {
  expect timeline_after("a1 2\r{down}if1\r") == "+1 [?1] +2"
  expect timeline_after("i5\r") == "[+5]"
  expect timeline_after("a1 2 3\r{down}x") == "+1 [+3]"
  expect screen_after("a1 2\r{down}x").contains("Add 1 · done · operation 1 of 1")
  expect screen_after("a1\rx") == screen_after("")
}

test "an edit that's canceled or emptied changes nothing" {
  expect screen_after("a1 2\r {each("e7{escape}", "e\x7f\r", "i\r")}") == screen_after("a1 2\r ")
}

test "each change can be undone, latest first" {
  changes = "a1 2 3\r{down}xe4 5\ri6\r"
  (undos, expected) =
    each(("", "+1 [+6] +34  +5"), ("u", "+1 [+34] +5"), ("uuu", "+1 [+2] +3"), ("uuuu", ""))
  expect timeline_after(changes + undos) == expected
}

test "it says when there's nothing to work on" {
  (key, verb) = each(("e", "change"), ("x", "cut"), ("u", "undo"))
  expect screen_after(key).contains("There's nothing to {verb} yet.")
}

test "before the first operation, each panel gives its tree's rule" {
  expect screen_after("").contains("differ in") and screen_after("").contains("holds 1 to 2 keys.")
  expect screen_after("o").contains("holds 1 to 3 keys.")
  expect screen_after("oo").contains("holds 2 to 4 keys, though")
  expect screen_after("ooo").contains("holds 2 to 5 keys, though")
}

test "the history is run again for each order of B-tree" {
  screen = screen_after("{adding(4)}{end}oo\r")
  expect screen.contains("order 5") and screen.contains("[1 2 3 4]") and screen.contains("[+4]")
  expect screen_after("{adding(4)}oooo") == screen_after(adding(4))
}

test "Tab gives each tree the whole screen in turn" {
  (tabs, titles) = each((1, (true, false)), (2, (false, true)), (3, (true, true)))
  screen = screen_after(adding(4) + "\t".repeat(tabs))
  expect (screen.contains("AVL"), screen.contains("B-tree")) == titles
}

test "g grows the trees by ten keys" {
  expect screen_after("gg").contains("done · operation 20 of 20")
    and screen_after("gg").contains("20 keys")
}

test "the tour takes the place of the history, until it's undone" {
  expect screen_after("a1 2\rot") == screen_after("t")
  expect timeline_after("t").starts_with("[+90] +50") and timeline_after("a1 2\rtu") == "[+1] +2"
}

test "undoing the tour brings back the order too, and any other undo leaves it alone" {
  keys = "ooa1 2 3 4 5\rtou{end}"
  screen = screen_after(keys)
  expect screen.contains("order 5") and ["[3]", "[1 2]", "[4 5]"].all(node => screen.contains(node))
  expect screen == screen_after("ooa1 2 3 4 5\r{end}")
  expect screen_after("{keys}ou") == screen_after("ooo")
}

test "n skips to the next repair in either tree, or to the end" {
  (keys, expected) =
    each(("n", "Add 3 · step 2"), ("nn", "Add 5 · step 2"), ("nnn", "Add 5 · done"))
  expect screen_after(adding(5) + keys).contains(expected)
  expect screen_after("n") == screen_after("")
}

test "p plays until a key is pressed, or the history ends" {
  var user = Student.new()
  var headings = List<Text>()
  for keys in ["a1 2 3\rp", "", "x", "", "p", "", "", ""] {
    _ = user.press(keys)
    user.wait(step_time)
    headings.push(user.look().text().cut_text(" · operation").0.trim())
  }

  expect headings == [
    "Add 2 · step 1 of 1",
    "Add 2 · done",
    "Add 2 · done",
    "Add 2 · done",
    "Add 3 · step 2 of 2",
    "Add 3 · done",
    "Add 3 · done",
    "Add 3 · done",
  ]
  expect not user.app.is_playing and user.app.player.history.size() == 3
}

test "the help fits a standard screen, and any key closes it" {
  screen = screen_after("t?")
  expect screen.contains("add, find or remove keys") and screen.contains("a search or a removal")
  expect screen_after("t?x") == screen_after("t")
}

test "the key that stops playing, or closes the help, can begin a line" {
  played = screen_after("tp123\r")
  expect played.contains("Add 123 · step 1 of 1 · operation 17 of 17")
  expect not played.contains("Playing")

  helped = screen_after("tp123\r?r50\r")
  expect helped.contains("Remove 50 · step 1") and helped.contains("operation 18 of 18")
  expect not helped.contains("Keys and symbols")
}

test "while playing or in the help, a key does its usual job just if that's to open the prompt" {
  // What's typed, and the keys that reach the same pause without playing or the help.
  (busy, idle) = each(("tp", "t "), ("t?", "t"))
  named: List<Text> = ["\r", "\t", "\x7f", delete, escape, up, down, left, right, home, end, "é"]
  for key in printable + named {
    usual = frame_after(idle + key, (50, 12))
    opens_prompt = usual.cursor is not none
    expect opens_prompt == "0123456789-afrdeiAFRDEI".contains(key)
    expect frame_after(busy + key, (50, 12)).text()
      == if opens_prompt { usual.text() } else { frame_after(idle, (50, 12)).text() }
  }
}

test "the help scrolls on a short screen" {
  expect not frame_after("?", (80, 16)).text().contains("a search or a removal")
  expect frame_after("?{page_down}", (80, 16)).text().contains("a search or a removal")
}

test "the node in trouble is on screen, however much is folded away" (seed: u8) {
  var rng = random.new(seed)
  var user = Student.new((rng.between(30, 130), rng.between(12, 45)), u64(seed))
  removals = List.filled_by(12, _ => "{rng.between(1, 99)}").join(" ")
  _ = user.press("{"o".repeat(rng.below(4))}{"g".repeat(rng.between(1, 15))}r{removals}\r")
  loop {
    frame = user.press("n")
    if user.app.player.is_at_end() { break }

    films = user.app.player.films() else panic("there are operations")
    stills = [
      avl_story.still_at(films.avl, films.operation, user.app.player.scene),
      btree_story.still_at(films.btree, films.operation, user.app.player.scene),
    ].filter(still => still.mood is :repairing)
    expect colored(frame, :red, reverse: true).sorted()
      == stills.map(still => still.tree.at(still.focus).label()).sorted()
    expect stills.all(still => frame.text().contains(still.headline))
  }
}

fn words_on(frame: Frame) -> Text { frame.text().words().list().join(" ") }

test "a screen that's too small only asks for room, and then the pause and the line are back" {
  var user = Student.new()
  _ = user.press("a1 2 3\rnf9")
  user.resize((60, 10))
  expect words_on(user.look()) == "30 by 12 is needed to show the trees."

  _ = user.press("8\rx")
  user.resize((30, 12))
  frame = user.look()
  expect frame.text().contains("Rotate left at 1")
  expect colored(frame, :red, reverse: true) == ["1", "[1 2 3]"]
  expect user.app.player.history.size() == 3 and prompt_text(frame) == "Find: 9"

  user.resize((29, 24))
  expect words_on(user.look()) == "30 by 12 is needed to show the trees."
  _ = user.press("q")
  expect user.has_quit()
}

// Expects as much of the request for room as fits, and nothing else.
fn expect_request_for_room(frame: Frame) {
  (whole, shown) = ("30by12isneededtoshowthetrees.", frame.text().words().list().join(""))
  expect shown == whole or (shown.strip_suffix("…") is some(front) and whole.starts_with(front))
  if frame.columns >= 19 { expect words_on(frame).starts_with("30 by 12 is needed") }
  expect frame.cursor is none
}

test "on a screen of any size, each tree shows its highlighted node, or none is drawn" (
  seed: u16,
  order: OfferedOrder,
  zeros: Zeros,
) {
  var rng = random.new(seed), user = Student.new()
  operations = plain.lengthened(plain.rise_and_fall(edit rng, 12), zeros)
  moves = "n".repeat(rng.below(6)) + " ".repeat(rng.below(3))
  (tabs, prompt) = (rng.below(3), ["", "e", "f9", "a.\r"][rng.below(4)])
  _ = user.press("{ordering(order)}a{spelled(operations)}\r{moves}{"\t".repeat(tabs)}{prompt}")
  films = user.app.player.films() else panic("there are operations")
  avl_still = avl_story.still_at(films.avl, films.operation, user.app.player.scene)
  btree_still = btree_story.still_at(films.btree, films.operation, user.app.player.scene)
  for columns in [rng.between(1, 28), 29, 30, rng.between(31, 69), 70, rng.between(71, 130)] {
    for rows in [1, rng.between(2, 10), 11, 12, 13, rng.between(14, 45)] {
      user.resize((columns, rows))
      frame = user.look()
      if columns < 30 or rows < 12 {
        expect_request_for_room(frame)
        continue
      }

      if tabs != 2 {
        expect_panel(panel_cells(frame, "AVL tree"), avl_still, is_roomy: false)
      }

      if tabs != 1 {
        expect_panel(panel_cells(frame, "B-tree of order {order}"), btree_still, is_roomy: false)
      }
    }
  }
}

test "on a screen that's too small, playing stops, q quits, and nothing else has any effect" {
  // What's typed, and the keys that give the screen that should come back.
  (before, after) = each(("tn", "tn"), ("tp", "t "), ("t?", "t?"), ("u", "u"), ("tea.\r", "tea.\r"))
  var user = Student.new()
  _ = user.press(before)

  named: List<Text> = [
    "\r",
    "\n",
    "\t",
    "\x08",
    "\x7f",
    escape,
    down,
    end,
    page_down,
    pasting("5q"),
  ]
  for key in printable.filter(key => key is not "q" | "Q") + named {
    // The key arrives before the smaller screen has been drawn.
    user.resize((29, 11))
    expect_request_for_room(user.press(key))
    user.resize((80, 24))
    user.wait(step_time)
    expect user.look().text() == screen_after(after) and not user.has_quit()
  }

  user.resize((29, 11))
  _ = user.press("q")
  expect user.has_quit()
}

test "a node that's too full and too wide for its panel is shown whole" {
  frame = frame_after("ooo1000000 1000001 1000002 1000003 1000004 1000005\r{end}{left}")
  expect frame.text().contains("Split at 1000003")
  expect colored(frame, :red, reverse: true)
    == ["1000001", "[1000000 1000001 1000002 1000003", "1000004 1000005]"]
}

// Expects a true picture, and below it the caption. On a small screen, either may end in "…".
fn expect_panel(rows: [Row], still: Still, is_roomy: Bool) {
  first_word = still.headline.cut(' ').0
  start = rows.find_where(
    row => row[1].style.bold
      and not row[1].style.reverse
      and reader.text_of(row).starts_with(" {first_word} ")
  ) else panic("there's no headline")
  reader.expect_picture(rows[..start], still)

  // The sentence gives up all its rows before the focus loses a key.
  if reader.text_of(rows[start - 1]).contains("…") { expect start == rows.size - 1 }

  caption = rows[start..].map(row => copy reader.text_of(row).trim()).join(" ")
  whole = "{still.headline} {still.sentence}"
  expect if caption.strip_suffix("…") is some(front) {
    whole.starts_with(front.trim_end())
  } else {
    caption == whole
  }

  if is_roomy {
    expect not rows.any(row => reader.text_of(row).contains("…"))
  }
}

test "at every pause, each panel has a true picture of its own tree, and its caption" (
  seed: u8,
  order: OfferedOrder,
  zeros: Zeros,
) {
  var rng = random.new(seed), user = Student.new()
  operations = plain.lengthened(plain.rise_and_fall(edit rng, 12), zeros)
  var keys = "{ordering(order)}{spelled(operations, "\r")}{home}"
  for films in plain.filmed(operations, order) {
    is_roomy = rng.below(2) == 0
    user.resize(if is_roomy { (80, 24) } else { (rng.between(30, 130), rng.between(12, 45)) })
    for played in 0..=films.scene_count() {
      frame = user.press(keys)
      (avl_cells, btree_cells) =
        (panel_cells(frame, "AVL tree"), panel_cells(frame, "B-tree of order {order}"))
      expect_panel(avl_cells, avl_story.still_at(films.avl, films.operation, played), is_roomy)
      expect_panel(
        btree_cells,
        btree_story.still_at(films.btree, films.operation, played),
        is_roomy,
      )
      keys = " "
    }
  }
}

test "a headline that takes two rows is kept before its sentence" {
  keys = "a10000000000000 20000000000000 30000000000000\rr20000000000000\r"
  rows = panel_cells(frame_after(keys, (35, 17)), "AVL tree").map(row => reader.text_of(row))
  expect rows[3].trim() == "Copy the successor," and rows[4].starts_with(" 30000000000000 ")
}

test "the widest node that there can be is shown whole on a standard screen" {
  keys = List.filled_by(6, at => "{Int.min_value() + at}").join(" ")
  frame = frame_after("oooa{keys}\r{end}{left}")
  rows = panel_cells(frame, "B-tree of order 6").map(row => row.filter(cell => cell.style.reverse))
  expect rows.map(row => reader.text_of(row)).join(" ").trim() == "[{keys}]"
}

test "no keys, on a screen of any size, cause a panic" (seed: u8) {
  keys: List<Text> = [
    "a",
    "f",
    "r",
    "e",
    "i",
    "x",
    "u",
    "n",
    "p",
    "g",
    "t",
    "o",
    "z",
    "m",
    "?",
    "\t",
    " ",
    " ",
    "\r",
    "\r",
    "\x7f",
    "é",
    "-",
    "1",
    "2",
    "50",
    "-9223372036854775808\r",
    escape,
    up,
    down,
    left,
    right,
    home,
    end,
    page_up,
    page_down,
  ]
  var rng = random.new(seed), user = Student.new(seed: u64(seed))
  for _ in 0..60 {
    if rng.below(5) == 0 { user.resize((rng.between(1, 100), rng.between(1, 40))) }
    _ = user.press(keys[rng.below(keys.size)])
  }
}
