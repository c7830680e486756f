// The quiz as a student meets it.
import extra/tui { Frame }
import ./keyboard { down, end, escape, home, left, pasting, right, up }
import ./reader { colored, panel_cells, text_of }
import ./student { Student }

fn let_it_play(edit user: Student) {
  for _ in 0..10 {
    user.wait(2s)
    _ = user.look()
  }
}

// Goes to the end by Space, and expects these digits to be the answers to all that's asked.
fn answer_all(edit user: Student, digits: Str) {
  var given = 0
  while not user.app.player.is_at_end() {
    if user.press(" ").text().contains("Answer first") {
      _ = user.press(digits[given..given + 1])
      given += 1
    }
  }

  expect given == digits.size
}

// All that's in the AVL tree's panel, as one line.
fn avl_words(frame: Frame) -> Text {
  panel_cells(frame, "AVL tree").map(row => copy text_of(row).trim()).join(" ")
}

test "z is in the opening hints and the help, and shows the score at once" {
  var user = Student.new()
  expect not user.look().text().contains("score")
  user.sees("", ["z quiz", "q quit"])
  user.sees("z", ["score 0/0"])
  user.sees("?", ["turn the quiz on or off", "go to the next incorrect answer"])
}

test "a question holds the pause until each tree has had its answer" {
  var user = Student.new()
  heading = "Add 3 · step 2 · score 0/0 · operation 3 of 3"
  user.sees("za1 2 3\rn", [heading, "1-4 answer"])
  for key in [" ", right, "\r", "n", "p"] {
    user.sees(key, [heading, "Answer first: press 1 to 4."])
    expect not user.app.is_playing
  }

  for key in ["7", "5", "0"] { user.sees(key, [heading, "{key} isn't a choice (1 to 4)."]) }
  user.sees("1", ["step 2 · score 1/1", "Correct", "Rotate left at 1", "1-3 answer"])
  user.sees(" 4", ["step 2 · score 1/1", "4 isn't a choice (1 to 3)."])
  user.sees("3", ["step 2 · score 1/2", "Incorrect: you chose to send 3 up", "Split at 2"])
  user.sees(" ", ["done · score 1/2", "[2]", "1   3", "[1]   [3]"])
}

test "Enter and playing stop at a question, unless its tree is hidden or it's answered" {
  // Only the B-tree has a repair in the last operation.
  (keys, progress) = each(("", "step 2"), ("\t", "done"), ("\t\t", "step 2"), (" 4{left}", "done"))
  var user = Student.new()
  _ = user.press("za1 2 3\rr1\r{keys}{each("\r", "p")}")
  let_it_play(edit user)
  user.sees("", ["Remove 1 · {progress} ·"])
  expect not user.app.is_playing
}

test "a hidden tree asks nothing until it's shown" {
  var user = Student.new()
  _ = user.press("zt\t\t")
  answer_all(edit user, "222212334")
  user.sees("\t{home}", ["score 9/9"])
  answer_all(edit user, "2342124")
  user.sees("", ["score 16/16"])
}

test "a cut forgets the later answers, and undo doesn't bring them back" {
  var user = Student.new()
  user.sees("za1 2 3 4 5\rn12n22", ["score 3/4"])
  user.sees("a6\r", ["score 3/4"])
  user.sees("{up}{up}x", ["score 2/2", "+3 [+5]"])
  user.sees("u", ["score 2/2"])
  user.sees("n", ["score 2/2 · operation 5 of 6", "1-4 answer"])
  user.sees("12", ["score 4/4"])
}

test "a tour forgets every answer, and so does undoing it" {
  var user = Student.new()
  user.sees("za1 2 3\rn12t", ["score 0/0"])
  user.sees("n22", ["score 2/2"])
  user.sees("u", ["score 0/0"])
}

test "a question that's skipped can be answered later" {
  var user = Student.new()
  user.sees("za1 2 3 4\rn{down}", ["Add 4 · step 1 · score 0/0"])
  user.sees("{left}{left}12", ["Add 3 · step 2 · score 2/2"])
}

test "a digit doesn't answer from the help, on the prompt or in a paste" {
  var user = Student.new((30, 12))
  asking = user.press("za1 2 3\rn").text()
  expect user.press("?1").text() == asking
  for (keys, line) in [(pasting("1"), "Add: 1"), ("f1", "Find: 1"), ("?-1", "Add: -1")] {
    user.sees(keys, [line])
    expect user.press(escape).text() == asking
  }
}

test "a question highlights its node alone, and the B-tree's waits with its cure hidden" {
  var user = Student.new()
  frame = user.press("za1 2 3\rn")
  expect colored(frame, :red, reverse: true) == ["1", "[1 2 3]"]
  expect colored(frame, :yellow).is_empty() and colored(frame, :green).is_empty()
  expect not frame.text().contains("Rotate left at") and not frame.text().contains("Split")
  user.sees("", ["1 is out of balance", "4 right then left", "Waiting for the AVL tree"])
  user.sees("1", ["Rotate left at 1", "Which key goes up?", "1) 1  2) 2  3) 3"])
  expect colored(user.look(), :yellow) == ["2"]
}

test "the choices can be read on the smallest screen, and z brings the cures back" {
  var user = Student.new((30, 12))
  user.sees("za1 2 3\rn", ["Out of balance", "1 left  2 right", "3 left-right  4 right-left"])
  expect colored(user.look(), :red, reverse: true) == ["1", "[1 2 3]"]
  user.sees("z", ["step 2 of 2", "Rotate left at 1", "Split at 2"])

  var other = Student.new((30, 12))
  expect user.look().runs() == other.press("a1 2 3\rn").runs()
  expect user.press("z13z").runs() == other.look().runs()
}

test "a double rotation is one question, and looks the same when it's revisited" {
  var user = Student.new()
  _ = user.press("za3 1 2\rp")
  let_it_play(edit user)
  user.sees("", ["step 2 · score 0/0 · operation 3", "1-4 answer"])
  user.sees("32", ["score 2/2", "Rotate left at 1 (1/2)"])
  answered = user.look()
  expect answered.text().count("Correct") == 2
  user.sees(" ", ["Rotate right at 3 (2/2)"])
  expect user.app.asked() is none and user.press(left).runs() == answered.runs()
  user.sees("4", ["Add: 4", "score 2/2"])
}

test "a taller child that's level calls for a single rotation" {
  (digit, verdict) = each(("1", "Correct"), ("4", "Incorrect: you chose to rotate right then left"))
  var user = Student.new()
  question = avl_words(user.press("za2 1 4 3 5\rr1\rn"))
  expect question.contains("2 is out of balance")
  expect question.contains("Its taller child, 4, is level (0).")
  expect avl_words(user.press(digit)).contains("{verdict} Rotate left at 2")
}

test "a node that's too empty comes with its neighbors' sizes, and neither is marked" {
  var user = Student.new()
  line = "a1010 1020 1030 1040 1050 1060 1070 1080 1090 1100 r1040"
  user.sees("ooz{line}\r{end}{left}", ["left neighbor has 2 keys", "right neighbor has 4 keys"])
  frame = user.look()
  expect colored(frame, :red, reverse: true) == ["[1050]"] and colored(frame, :yellow).is_empty()
  user.sees("2", ["Correct", "Borrow from the right", "score 1/1"])
}

test "a node with two middle keys comes with the rule that picks one" {
  (digit, verdict) = each(("3", "Correct"), ("2", "Incorrect"))
  var user = Student.new()
  user.sees("oza1 2 3\ra4\rn", [
    "[1 2 3 4] is too full",
    "Of two middle keys, prefer the",
    "larger.",
  ])
  user.sees(digit, [verdict])

  var other = Student.new()
  other.sees("za2 1\ra3\rn", ["[1 2 3] is too full", "Which key goes up?"])
  expect not other.look().text().contains("middle")
}

test "a node that's too empty comes with the order of its cures, tie or no tie" {
  (line, on_right, digit) =
    each(("1 2 3 4 5", "has 1 key.", "3"), ("1 2 3 4 5 6", "has 2 keys.", "2"))
  var user = Student.new()
  user.sees("za{line}\rr3\rn", [
    "[ ] is too empty",
    "left neighbor has 1 key.",
    "neighbor {on_right}",
  ])
  user.sees("", ["Prefer a borrow to a merge, then", "left to right."])
  user.resize((30, 12))
  user.sees("", ["1 borrow L", "2 borrow R", "3 merge L", "4 merge R"])
  user.sees(digit, ["Correct"])
}

test "the widest node's choices, and then its verdict, fit a standard screen" {
  var user = Student.new()
  keys = List.filled_by(6, at => "{Int.min_value() + at}")
  _ = user.press("zoooa{keys.join(" ")}\r{end}{left}1")
  for at, key in keys { user.sees("", ["{at + 1}) {key}"]) }
  user.sees("1", ["Incorrect: you chose", "{keys[0]} up", "a new root."])
}

test "m goes to a mistake, a new order keeps the AVL tree's answers, and z forgets them" {
  var user = Student.new()
  user.sees("za1 2 3 4 5\rn12n22{home}m", ["step 2 · score 3/4 · operation 5", "Rotate left at 3"])
  user.sees("m", ["step 2 · score 3/4 · operation 5", "Incorrect: you chose to rotate right"])
  user.sees("o", ["score 1/2"])
  user.sees("{home}n", ["Rotate left at 1", "Correct"])
  user.sees("n", ["[1 2 3 4] is too full", "1-4 answer"])
  user.sees("3", ["score 2/3"])
  user.sees("zz", ["score 0/0", "[1 2 3 4] is too full", "1-4 answer"])
  user.sees("m", ["There's no incorrect answer."])
}

test "m takes the mistakes on show in the history's order, and wraps around" {
  var user = Student.new()

  // The AVL tree's answers are wrong in operations 7 and 3, and the B-tree's in operation 5.
  user.sees("za1 2 3 4 5 6 7\r{down.repeat(6)}n42{home}n42n11", ["score 3/6"])
  for (keys, at) in [("m", 7), ("m", 3), ("m", 5), ("\tm", 7), ("m", 3), ("m", 7), ("\tm", 5)] {
    user.sees(keys, ["step 2 · score 3/6 · operation {at}"])
  }

  user.sees("om", ["There's no incorrect answer in this tree."])
  expect user.press("z").text() == user.press("m").text()
}
