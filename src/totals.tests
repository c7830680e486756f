// The totals as a student meets them.
import ./keyboard { adding, counting, down, end, escape, home, left, pasting, up }
import ./reader { totals_on }
import ./student { Student }

// Types the keys, and expects these totals in the panels on show.
fn Student.counts(edit self, keys: Str, totals: [Text]) {
  expect totals_on(@press(keys).text()) == totals
}

test "the totals run through the whole operation on show, and no further" {
  var user = Student.new()
  user.counts("", ["", ""])
  user.counts("a1 2 3 4 5 6 7r4\r", ["0 rotations", "0 splits · 0 borrows · 0 merges"])
  for key in [end, left, left, left, left, left] {
    user.counts(key, ["4 rotations", "4 splits · 0 borrows · 2 merges"])
  }

  user.sees("", ["Remove 4 · step 1 of"])
  user.counts(up, ["4 rotations", "4 splits · 0 borrows · 0 merges"])
  user.counts(up, ["3 rotations", "2 splits · 0 borrows · 0 merges"])
}

test "a double rotation counts as two, and an operation with no effect costs nothing" {
  var user = Student.new()
  user.sees("a3 1 2 f1 r9 a2\r{down}{down}", ["step 1 of 3 · operation 3"])
  for keys in ["", end, "a"] {
    user.counts(keys, ["2 rotations", "1 split · 0 borrows · 0 merges"])
  }
}

test "the totals follow a tour, a new order, Tab and undo" {
  var user = Student.new()
  user.counts("t{end}", ["10 rotations", "4 splits · 2 borrows · 3 merges"])
  user.counts("o", ["10 rotations", "2 splits · 1 borrow · 1 merge"])
  user.counts("\t", ["10 rotations"])
  user.counts("\t", ["2 splits · 1 borrow · 1 merge"])
  user.counts("u", [""])
}

test "the totals follow a cut, and its undo" {
  var user = Student.new()
  user.counts("a1 2 3 4 5\r{end}", ["2 rotations", "2 splits · 0 borrows · 0 merges"])
  user.counts("{up}{up}x{end}", ["1 rotation", "1 split · 0 borrows · 0 merges"])
  user.counts("u{end}", ["2 rotations", "2 splits · 0 borrows · 0 merges"])
}

test "the totals follow an edit in a long history, and its undo" {
  // The history keeps its states in blocks, and these are on either side of a boundary.
  at = each(128, 129)
  var user = Student.new((100, 30))
  user.sees("{adding(300)}{down.repeat(at - 1)}", ["operation {at} of 300"])
  for (keys, count, rotations) in [("er\r", 299, 290), ("u", 300, 291)] {
    user.counts(keys + end, ["{rotations} rotations", "288 splits · 0 borrows · 0 merges"])
    films = user.app.player.films() else panic("there are operations")
    expect films.avl.end.key_count() == count and films.btree.end.key_count() == count
    expect user.look().text().count("{count} keys") == 2
  }
}

test "200 keys are added and removed" {
  var user = Student.new()
  line = pasting("a{counting(200)}") + pasting("r{counting(200)}")
  user.counts("{line}\r{end}", ["285 rotations", "190 splits · 2 borrows · 190 merges"])
}

test "on the smallest screen, the totals take no room from the picture or the caption" {
  var user = Student.new((30, 12))
  expect user.press("a1 2 3 4 5 6 7r4\r{end}").text().lines() == [
    " Remove 4 · done · operation …",
    "… +2  +3  +4  +5  +6  +7 [×4]",
    "╭ AVL tree ──────────────────╮",
    "│            6⁺¹             │",
    "│ Balanced                 … │",
    "╰ 4 rotations ───────────────╯",
    "╭ B-tree of order 3 ─────────╮",
    "│            [2 5]           │",
    "│         ┌────┼────┐        │",
    "│ Balanced                 … │",
    "╰ S 4 · B 0 · M 2 ───────────╯",
    " ←→ step  ↑↓ revisit  a add  …",
  ]
}

test "at any size, the totals are in their own border, in words if those fit" {
  var user = Student.new()
  _ = user.press("a1 2 3 4 5 6 7r4\r{end}{each("", "a")}")
  for columns in [30, 34, 35, 69, 70, 71, 130] {
    btree_totals = if columns < 35 { "S 4 · B 0 · M 2" } else { "4 splits · 0 borrows · 2 merges" }
    for rows in 12..=45 {
      user.resize((columns, rows))
      user.counts("", ["4 rotations", btree_totals])
    }
  }
}

test "in the quiz, the totals don't tell a single rotation from a double one" {
  (line, digit, rotations) = each(("1 2 3", "1", "1 rotation"), ("1 3 2", "4", "2 rotations"))
  (before, split) = ("0 splits · 0 borrows · 0 merges", "1 split · 0 borrows · 0 merges")
  var user = Student.new()
  user.counts("za{line}\r{down}", ["0 rotations", before])
  for keys in [down, " ", "a", escape] { user.counts(keys, ["", split]) }
  for keys in [digit, left, "zz{end}"] { user.counts(keys, [rotations, split]) }
  user.counts("{home}{down}{down}", ["", split])
  user.counts("z", [rotations, split])
}

test "nor do they tell a borrow from a merge" {
  (line, digit, repairs) = each(
    ("1 2 3", "4", "1 split · 0 borrows · 1 merge"),
    ("1 2 3 4", "2", "1 split · 1 borrow · 0 merges"),
  )
  var user = Student.new()
  for keys in ["z\t\ta{line}\rr1\r", " "] { user.counts(keys, [""]) }
  user.counts(digit, [repairs])
}
