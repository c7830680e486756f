// Which keys mean the same, and which do their job while playing or in the help.
import ./keyboard { delete, down, end, escape, home, left, pasting, printable, right, up }
import ./player { Player }
import ./student { Student, expect_outcome, frame_after, screen_after, timeline_after }

// What a student could tell apart after these keys, but for the case of a word that they typed.
fn outcome_of(before: Str, size: (Int, Int), keys: Str) -> (Text, Player, Bool) {
  var user = Student.new((80, 12))
  _ = user.press(before)
  user.resize(size)
  screen = user.press(keys).text()
  (screen.lower_ascii(), user.app.player, user.has_quit())
}

test "Backspace may arrive as Ctrl-H, and Enter as a line feed" {
  expect timeline_after("a12\x08\r") == "[+1]"
  expect timeline_after("1\n2\n3\r") == "+1  +2 [+3]"
}

test "with Caps Lock on, the verbs and the commands work as ever" {
  expect_outcome("A5 6\rR4\r", "+5 +6 ×4", keys: [5, 6])
  expect_outcome("{each("A5 6R5F6", pasting("A5 6R5F6"))}\r", "+5 +6 ×5 ?6", keys: [6])
  expect screen_after("ADD 5\r").contains("Not a key: DD ")

  played = screen_after("TPR4\r")
  expect played.contains("Remove 4 · step 1 of 1 · operation 17 of 17")
  expect not played.contains("Playing")
}

test "each capital does just what its small letter does, wherever it's typed or pasted" {
  // The last of these is at a question, with an incorrect answer to go back to.
  before = each("t", "tp", "t?", "ta", "ta1", "te", "ztn11n")
  size = each((50, 12), (20, 8))
  for code in u8('a')..='z' {
    letter = "{Char(code)}"
    for keys in [letter, "{letter}4\r", "{pasting("{letter}4")}\r"] {
      expect outcome_of(before, size, keys.upper_ascii()) == outcome_of(before, size, keys)
    }
  }
}

test "the key that stops playing, or closes the help, can begin a line" {
  played = screen_after("tp123\r")
  expect played.contains("Add 123 · step 1 of 1 · operation 17 of 17")
  expect not played.contains("Playing")

  helped = screen_after("tp123\r?r50\r")
  expect helped.contains("Remove 50 · step 1") and helped.contains("operation 18 of 18")
  expect not helped.contains("Keys and symbols")
}

test "while playing or in the help, a key does its usual job just if that's to open the prompt" {
  // What's typed, and the keys that reach the same pause without playing or the help.
  (busy, idle) = each(("tp", "t "), ("t?", "t"))
  named: List<Text> = ["\r", "\t", "\x7f", delete, escape, up, down, left, right, home, end, "é"]
  for key in printable + named {
    usual = frame_after(idle + key, (50, 12))
    opens_prompt = usual.cursor is not none
    expect opens_prompt == "0123456789-afrdeiAFRDEI".contains(key)
    expect frame_after(busy + key, (50, 12)).text()
      == if opens_prompt { usual.text() } else { frame_after(idle, (50, 12)).text() }
  }
}
