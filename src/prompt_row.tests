// How a line and its refusal are shown, at every width.
import random
import ./keyboard { letter_of }
import ./lines { any_key, any_line, any_operations, any_spelling, any_verb }
import ./operation { Operation }
import ./reader { prompt_text }
import ./student { Student, frame_after, screen_after }

const number_bytes = ascii_set("-0123456789")
const between_numbers = ascii_set(" ,:[]+?")

// The numbers that a student would take to be whole, since no "…" touches them.
fn whole_numbers(row: Str) -> List<Text> {
  words = row.replace("×", " ").split_in(between_numbers)
  words
    .filter(word => not word.is_empty() and word.trim_chars(number_bytes).is_empty())
    .map(word => copy word)
}

// Expects the verb and the last keys on the line, with "…" if there are more.
fn expect_prompt(frame: Frame, verb: Verb, line: [Text]) {
  (title, after_title) = prompt_text(frame).cut(':')
  shown = whole_numbers(after_title else "")
  expect shown == line.last_items(shown.size)
  expect title.lower_ascii().ends_with(verb.name)
  expect prompt_text(frame).contains("…") == (shown.size < line.size)
  expect frame.cursor is some((column, _)) and column < frame.columns

  // The last key is never hidden if it would fit after the verb.
  if line.last() is some(last) and " Remove: … {last} _".char_count() <= frame.columns {
    expect shown.last() == last
  }
}

// Reads the prompt as a student would: each whole key has the last verb that's named before it.
fn operations_on_show(frame: Frame) -> List<Operation> {
  var operations = List<Operation>(), verb: Verb? = none
  for word in prompt_text(frame).lower_ascii().words() {
    if word.strip_suffix(":") is some(name) { verb = Verb.from_name(name) }
    if word.to_int() is some(key) {
      operations.push(Operation { verb: verb else panic("{key} has no verb"), key })
    }
  }

  operations
}

test "the prompt shows where the verb changes, and a title that suits the keys on show" {
  (keys, columns, expected) = each<(Text, Int, Text)>(
    ("a1 2 3r2", 80, "Add: 1 2 3 remove: 2"),
    ("a1 , r f 2a", 80, "Add: 1 find: 2 add:"),
    ("a1\re f2", 80, "In place of operation 1, add: 1 find: 2"),
    ("a100 200 300 400 500r1 2", 30, "Add: … 400 500 remove: 1 2"),
    ("a1r100 200 300 400 500f6", 30, "Remove: … 400 500 find: 6"),
    ("a1234567890123456r5", 30, "Remove: … 5"),
  )
  expect prompt_text(frame_after(keys, (columns, 24))) == expected
}

test "a mistake is named on a narrow screen, where it may have scrolled off the prompt" {
  expect frame_after("a1 x3 {"1000 ".repeat(20)}\r", (45, 24)).text().contains("x3")
}

test "the end of a long line stays in view" {
  expect screen_after("a{"10 ".repeat(50)}987").contains("10 987")
}

test "the key that's being edited is shown whole on a narrow screen" {
  columns = each(30, 40)
  expect prompt_text(frame_after("r123456789\re", (columns, 24))).ends_with(": 123456789")
}

test "outside the panels, no part of a key passes for a whole one" (seed: u16) {
  var rng = random.new(seed), user = Student.new((80, 12))
  (entered, verb) = (any_key(edit rng), Verb.all[rng.below(3)])
  typed = List.filled_by(rng.below(6), _ => any_key(edit rng))
  opening = each("a", "i", "e")
  _ = user.press("r{entered}\r{opening}{letter_of(verb)} {typed.join(" ")}{each("", " ")}")
  for columns in 30..=100 {
    user.resize((columns, 12))
    frame = user.look()
    expect_prompt(frame, verb, if opening == "e" { [entered] + typed } else { typed })

    // The heading's other numbers count the steps and the operations.
    for row in frame.text().lines()[..2] {
      expect whole_numbers(row).all(number => number == entered or number == "1")
    }
  }
}

test "however far the line has scrolled, each key on show has its own verb" (seed: u16) {
  var rng = random.new(seed), user = Student.new((80, 12))
  operations = any_operations(edit rng)
  letter = if rng.below(3) == 0 { any_spelling(edit rng, any_verb(edit rng)) } else { "" }
  opening = ["a", "i", "e\x7f"][rng.below(3)]
  _ = user.press("a1\r{opening}{any_line(edit rng, operations)}{letter}")
  for columns in List.filled_by(71, at => 30 + at) + [400] {
    user.resize((columns, 12))
    frame = user.look()
    shown = operations_on_show(frame)
    expect shown == operations.last_items(shown.size)
    expect prompt_text(frame).contains("…") == (shown.size < operations.size)
    expect frame.cursor is some((column, _)) and column < columns
    if columns >= 45 { expect not shown.is_empty() }
    if columns == 400 { expect shown == operations }
  }
}

test "a refused word is named whole, if it takes no more than half the row" (seed: u16) {
  var rng = random.new(seed), user = Student.new((80, 12))
  mistake = "{any_key(edit rng)}{each(".5", "é", "-", "0".repeat(19))}"
  var line = List.filled_by(rng.below(8), _ => any_key(edit rng))
  line.insert(rng.below(line.size + 1), mistake)
  _ = user.press("a{line.join(" ")}\r")
  for columns in max(30, 2 * mistake.char_count())..=100 {
    user.resize((columns, 12))
    expect user.look().text().lines()[11].words().has(mistake)
  }
}
