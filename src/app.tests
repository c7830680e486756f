// Changing the operations or the order, and undoing that.
import ./keyboard { adding, down, end, escape, home }
import ./student { screen_after, timeline_after }

test "a new operation goes at the end, even from an earlier one" {
  expect screen_after("a1 2\r{home}r1\r").contains("+1  +2 [×1]")
}

test "an earlier operation can be given another key or verb, or become several" {
  expect screen_after("a1 2 3\r{down}e").contains("In place of operation 2, add: 2")
  expect timeline_after("a1 2 3\r{down}e\x7f9\r") == "+1 [+9] +3"
  expect timeline_after("a1 2 3\r{down}er 1\r") == "+1 [×2] ×1  +3"
}

test "after a change, the later screens are as if it had been typed that way" {
  steps = " ".repeat(each(0..14))
  expect screen_after("a1 2 3 4\rr2\r{home}e\x7f9\r{steps}")
    == screen_after("a9 2 3 4\rr2\r{home}{steps}")
}

test "an operation can be inserted or cut" {
  expect timeline_after("a1 2\r{down}if1\r") == "+1 [?1] +2"
  expect timeline_after("i5\r") == "[+5]"
  expect timeline_after("a1 2 3\r{down}x") == "+1 [+3]"
  expect screen_after("a1 2\r{down}x").contains("Add 1 · done · operation 1 of 1")
  expect screen_after("a1\rx") == screen_after("")
}

test "an edit that's canceled or emptied changes nothing" {
  expect screen_after("a1 2\r {each("e7{escape}", "e\x7f\r", "i\r")}") == screen_after("a1 2\r ")
}

test "each change can be undone, latest first" {
  changes = "a1 2 3\r{down}xe4 5\ri6\r"
  (undos, expected) =
    each(("", "+1 [+6] +34  +5"), ("u", "+1 [+34] +5"), ("uuu", "+1 [+2] +3"), ("uuuu", ""))
  expect timeline_after(changes + undos) == expected
}

test "it says when there's nothing to work on" {
  (key, verb) = each(("e", "change"), ("x", "cut"), ("u", "undo"))
  expect screen_after(key).contains("There's nothing to {verb} yet.")
}

test "the history is run again for each order of B-tree" {
  screen = screen_after("{adding(4)}{end}oo\r")
  expect screen.contains("order 5") and screen.contains("[1 2 3 4]") and screen.contains("[+4]")
  expect screen_after("{adding(4)}oooo") == screen_after(adding(4))
}

test "g grows the trees by ten keys" {
  expect screen_after("gg").contains("done · operation 20 of 20")
    and screen_after("gg").contains("20 keys")
}

test "the tour takes the place of the history, until it's undone" {
  expect screen_after("a1 2\rot") == screen_after("t")
  expect timeline_after("t").starts_with("[+90] +50") and timeline_after("a1 2\rtu") == "[+1] +2"
}

test "undoing the tour brings back the order too, and any other undo leaves it alone" {
  keys = "ooa1 2 3 4 5\rtou{end}"
  screen = screen_after(keys)
  expect screen.contains("order 5") and ["[3]", "[1 2]", "[4 5]"].all(node => screen.contains(node))
  expect screen == screen_after("ooa1 2 3 4 5\r{end}")
  expect screen_after("{keys}ou") == screen_after("ooo")
}
