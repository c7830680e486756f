fn keys_in(typed: Str) -> List<Int> {
  var prompt = Prompt.new(:add)
  prompt.append(typed)
  prompt.operations().map(operation => operation.key)
}

test "keys are separated by spaces, commas or lines" {
  expect keys_in(" 5,-3\r\n007\t 5 ") == [5, -3, 7, 5]
  expect keys_in(" , ").is_empty()
}

test "any key can be typed" (key: Int) { expect keys_in("{key}") == [key] }

test "a word that isn't a key refuses the whole line" {
  word = each("-", "1-2", "1.5", "é", "9223372036854775808", "-9223372036854775809")
  expect keys_in("4 {word} 6") fails NotAKey { word }
}
