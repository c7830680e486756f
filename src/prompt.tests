fn keys_in(typed: Str) -> List<Int> {
  var prompt = Prompt.new(:add)
  prompt.append(typed)
  prompt.operations().map(operation => operation.key)
}

test "keys are separated by spaces, commas or lines" {
  expect keys_in(" 5,-3\r\n007\t 5 ") == [5, -3, 7, 5]
  expect keys_in("1,000") == [1, 0]
  expect keys_in(" , ").is_empty()
}

test "any key can be typed" (key: Int) { expect keys_in("{key}") == [key] }

test "a word that isn't a key refuses the whole line" {
  word = each("-", "1-2", "1.5", "é", "9223372036854775808", "-9223372036854775809")
  expect keys_in("4 {word} 6") fails NotAKey { word }
}

// Types the keys, in which "<" is Backspace, and returns the operations as the timeline has them.
fn after(take prompt: Prompt, keys: Str) -> Text {
  var line = prompt
  for char in keys.chars {
    if char == '<' { line.backspace() } else { line.append("{char}") }
  }

  line.operations().map(operation => "{operation.verb.sign}{operation.key}").join(" ")
}

test "Backspace takes back a letter in one press, and leaves the line as it was before it" {
  (keys, expected) = each(
    ("7r<8", "+78"),
    ("7 r <8", "+7 +8"),
    ("7 rf<8", "+7 +8"),
    ("7r8<9", "+7 ×9"),
    ("7r8<<<f9", "?9"),
    ("r<<9", "×9"),
  )
  expect after(Prompt.new(:add), keys) == expected
}

test "a letter only changes an offered key's verb if nothing else was typed first" {
  (keys, expected) = each(
    ("fr", "×3"),
    ("f4", "?4"),
    ("f+4", "?4"),
    ("f.<4", "?4"),
    (" r1", "+3 ×1"),
    ("4r1", "+34 ×1"),
    ("<3r1", "+3 ×1"),
  )
  expect after(Prompt.offering(Operation { verb: :add, key: 3 }), keys) == expected
}
