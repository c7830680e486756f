// What a line on the prompt means: first for a Prompt alone, and then as a student types it.
import random
import ./keyboard { down, end, escape, letter_of, pasting, spelled }
import ./lines { any_key, any_line, any_operations, any_separator, any_spelling, any_verb }
import ./player { Player }
import ./reader { prompt_text }
import ./student { Student, expect_outcome, frame_after, screen_after, timeline_after }

fn keys_in(typed: Str) -> List<Int> {
  var prompt = Prompt.new(:add)
  prompt.append(typed)
  prompt.operations().map(operation => operation.key)
}

// Types the keys, in which "<" is Backspace, and returns the operations as the timeline has them.
fn after(take prompt: Prompt, keys: Str) -> Text {
  var line = prompt
  for char in keys.chars {
    if char == '<' { line.backspace() } else { line.append("{char}") }
  }

  line.operations().map(operation => "{operation.verb.sign}{operation.key}").join(" ")
}

test "keys are separated by spaces, commas or lines" {
  expect keys_in(" 5,-3\r\n007\t 5 ") == [5, -3, 7, 5]
  expect keys_in("1,000") == [1, 0]
  expect keys_in(" , ").is_empty()
}

test "any key can be typed" (key: Int) { expect keys_in("{key}") == [key] }

test "a word that isn't a key refuses the whole line" {
  word = each("-", "1-2", "1.5", "é", "9223372036854775808", "-9223372036854775809")
  expect keys_in("4 {word} 6") fails NotAKey { word }
}

test "Backspace takes back a letter in one press, and leaves the line as it was before it" {
  (keys, expected) = each(
    ("7r<8", "+78"),
    ("7 r <8", "+7 +8"),
    ("7 rf<8", "+7 +8"),
    ("7r8<9", "+7 ×9"),
    ("7r8<<<f9", "?9"),
    ("r<<9", "×9"),
  )
  expect after(Prompt.new(:add), keys) == expected
}

test "a letter only changes an offered key's verb if nothing else was typed first" {
  (keys, expected) = each(
    ("fr", "×3"),
    ("f4", "?4"),
    ("f+4", "?4"),
    ("f.<4", "?4"),
    (" r1", "+3 ×1"),
    ("4r1", "+34 ×1"),
    ("<3r1", "+3 ×1"),
  )
  expect after(Prompt.offering(Operation { verb: :add, key: 3 }), keys) == expected
}

test "a letter chooses the verb, and each key on the line is an operation" {
  expect screen_after("a1 2\rf2\rr1\rd-3\r").contains("+1  +2  ?2  ×1 [×-3]")
}

test "a number by itself is added, and a letter before the first key changes the verb" {
  expect screen_after("12\rar12\r").contains("+12 [×12]")
}

test "a letter is the verb of the keys after it, and one u undoes the whole line" {
  expect_outcome("a1 2 3r2\r", "+1 +2 +3 ×2", keys: [1, 3])
  expect screen_after("a1 2 3r2\r{end}u") == screen_after("")
}

test "a pasted line may have several verbs" {
  line = pasting("10 20 r10 f 20,30 ra-5")
  expect_outcome("{line}\r", "+10 +20 ×10 ?20 ?30 +-5", keys: [-5, 20])
}

test "a letter after the last key refuses the line, until Backspace takes it back" {
  expect screen_after("a7 r\r").contains("key is missing") and timeline_after("a7 r\r") == ""
  expect_outcome("a7 r\r\x7f\r", "+7", keys: [7])
}

test "a letter changes the verb of the key that e offers, until that's altered" {
  expect_outcome("a1 2 3\r{end}ef\r", "+1 +2 ?3", keys: [1, 2])
  expect_outcome("a1 2 3\r{end}ef\re\x7f2r1\r", "+1 +2 ?2 ×1", keys: [2])
}

test "a key that comes straight after e and a letter replaces the offered one" {
  (keys, first, left_over) = each<(Text, Text, List<Int>)>(
    ("er5", "×5", [2, 3]),
    ("er56", "×56", [2, 3]),
    ("ef-5", "?-5", [2, 3]),
    ("erf5", "?5", [2, 3]),
    ("ea7 r2", "+7 ×2", [2, 3, 7]),
    ("e{pasting("a7 r2")}", "+7 ×2", [2, 3, 7]),
  )
  expect_outcome("a1 2 3\r{keys}\r", "{first} +2 +3", keys: left_over)
  expect_outcome("a1 2 3\r{keys}\ru", "+1 +2 +3", keys: [1, 2, 3])
}

test "Enter, a separator or Backspace keeps the offered key, and so does a digit with no letter" {
  expect_outcome("a1 2 3\rer\r", "×1 +2 +3", keys: [2, 3])
  expect_outcome("a1 2 3\re5\r", "+15 +2 +3", keys: [2, 3, 15])
  expect_outcome("a1 2 3\rer 5\r", "×1 ×5 +2 +3", keys: [2, 3])
  expect_outcome("a1 2 3\rer\t5\r", "×1 ×5 +2 +3", keys: [2, 3])
  expect_outcome("a1 2 3\re r5\r", "+1 ×5 +2 +3", keys: [1, 2, 3])
  expect_outcome("a12 2 3\rer\x7f5\r", "×15 +2 +3", keys: [2, 3])
}

test "Tab separates keys on the prompt, and only changes the trees on show once that's closed" {
  expect_outcome("a1\t2\t3\r", "+1 +2 +3", keys: [1, 2, 3])
  expect_outcome("10\t\t-20\r", "+10 +-20", keys: [-20, 10])
  (both, one) = (screen_after("a1\t2\t3\r"), screen_after("a1\t2\t3\r\t"))
  expect both.contains("AVL") and both.contains("B-tree")
  expect one.contains("AVL") and not one.contains("B-tree")
}

test "the prompt can be corrected or canceled" {
  expect screen_after("a123\x7f").contains("Add: 12")
  expect screen_after("a1\ra2{escape}a3\r").contains("+1 [+3]")
}

test "a prompt that's canceled doesn't leave its place to the next one" {
  keys = "a1 2 3\r{down}e{escape}7"
  expect prompt_text(frame_after(keys)) == "Add: 7"
  expect_outcome("{keys}\r", "+1 +2 +3 +7", keys: [1, 2, 3, 7])
}

test "a mistake is named, and stays on the prompt" {
  screen = screen_after("a7 1.5\r")
  expect screen.contains("Not a key: 1.5 (keys are whole numbers") and screen.contains("Add: 7 1.5")
  expect not screen.contains("+7")
}

test "add 5 is refused, and doesn't remove 5" {
  refused = frame_after("a4 5 6\radd 5\r")
  expect refused.text().contains("Not a key: dd") and prompt_text(refused) == "Add: dd 5"
  expect_outcome("a4 5 6\radd 5\r{escape}", "+4 +5 +6", keys: [4, 5, 6])
}

test "any character that's no digit, separator, a, f or r refuses the line, typed or pasted" {
  (opening, is_pasted) = (each("a", "d", "e ", "i"), each(false, true))
  var user = Student.new((80, 12))
  _ = user.press("a4 5\r")
  before = copy user.app.player
  for code in u8(33)..127 {
    if code is '0'..='9' | ',' | 'a' | 'f' | 'r' | 'A' | 'F' | 'R' { continue }
    for word in ["{Char(code)}", "1{Char(code)}2"] {
      line = "{word} 5"
      keys = if is_pasted { pasting(line) } else { line }
      user.sees("{opening}{keys}\r", ["Not a key: {word} "])
      expect user.app.player == before
      _ = user.press(escape)
    }
  }
}

test "keys can be pasted" {
  expect screen_after("{pasting("3,\n4")}\r").contains("[+3] +4")
}

test "a paste clears the last refusal, so that the prompt's hints show" {
  expect screen_after("u{pasting("5")}").lines()[23].contains("Esc cancel")
}

test "pasting keys gives the screen that typing them does, whatever came before" (seed: u16) {
  var rng = random.new(seed)
  commands: List<Text> = ["u", "x", "e", "i", "r", "t", "o", "7", ".", " ", "\r", "\x7f", escape]
  before = List.filled_by(rng.below(6), _ => commands[rng.below(commands.size)]).join("")
  line = List.filled_by(rng.between(1, 3), _ => any_key(edit rng)).join(", ")
  expect screen_after(before + pasting(line)) == screen_after(before + line)
}

test "Enter runs just the line's operations, however they're written, or else none" (seed: u16) {
  var rng = random.new(seed), user = Student.new()
  operations = any_operations(edit rng)
  (line, letter) = (any_line(edit rng, operations), any_spelling(edit rng, any_verb(edit rng)))
  user.sees("a{each(line + letter, pasting(line + letter))}\r", ["key is missing"])
  expect user.app.player == Player.new()

  _ = user.press("\x7f\r")
  expect user.app.player.history.operations == operations and user.app.prompt is none
}

test "after e, a line's keys are never joined to the offered one, or to each other" (seed: u16) {
  var rng = random.new(seed)
  (offered, first) = (any_operations(edit rng)[0], any_operations(edit rng)[0])
  rest = any_operations(edit rng)
  letters = List.filled_by(rng.below(3), _ => any_verb(edit rng))
  gap = each("", any_separator(edit rng))
  opening = letters.map(verb => letter_of(verb)).join("") + gap
  line = "{opening}{spelled([first])}a{any_line(edit rng, rest)}"
  var user = Student.new()
  _ = user.press("{spelled([offered])}\re{each(line, pasting(line))}\r")

  // The offered key stays just if a separator comes before the line's first key.
  kept = Operation { verb: letters.last() else offered.verb, key: offered.key }
  expect user.app.player.history.operations == [kept].first_items(gap.size) + [first] + rest
}

test "on an open prompt, each separator does just what a space does" (seed: u16) {
  var rng = random.new(seed)
  pieces: List<Text> = [" ", " ", "1", "-", ".", "a", "r", "\x7f"]
  line = List.filled_by(rng.below(10), _ => pieces[rng.below(pieces.size)]).join("")
  keys = "a1 2\r{["a", "d", "e", "i", "7"][rng.below(5)]}{line}{each("", "\r")}"
  expect screen_after(keys.replace(" ", any_separator(edit rng))) == screen_after(keys)
}
