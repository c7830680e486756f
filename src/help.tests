// The help, when it lies over the trees.
import extra/tui { Frame }
import ./keyboard { adding, counting, end, escape, page_down, pasting }
import ./reader { text_of, totals_on }
import ./student { Student, frame_after, screen_after }

// The text that can be seen in the panels' bottom borders, outside the help.
fn beside_help(frame: Frame, bottoms: [Int]) -> List<Text> {
  rows = reader.cells_of(frame)
  top = rows.find_where(row => text_of(row).contains("╭ Keys")) else panic("there's no help")
  from = text_of(rows[top]).cut_text("╭ Keys").0.char_count()
  width = rows[top][from..].find_where(cell => cell.char == '╮') else panic("it has no side")
  height = rows[top..].find_where(row => row[from].char == '╰') else panic("it has no end")
  seen = bottoms.map(at => if top <= at <= top + height {
    "{text_of(rows[at][..from])}─{text_of(rows[at][from + width + 1..])}"
  } else {
    text_of(rows[at])
  })

  pieces = seen.join("").replace("╰", "─").replace("╯", "─").split_text("─").list()
  pieces.filter(piece => not piece.is_empty()).map(piece => copy piece)
}

test "the help fits a standard screen, and any key closes it" {
  screen = screen_after("t?")
  expect screen.contains("add, find or remove keys") and screen.contains("a search or a removal")
  expect screen_after("t?x") == screen_after("t")
}

test "the help is as large as it's worked out to be, with none of its lines wrapped" {
  rows = reader.panel_cells(frame_after("?", (200, 60)), "Keys and symbols")
  expect (rows[0].size + 2, rows.size + 2) == (dialog_columns, dialog_rows)
}

test "the help scrolls on a short screen" {
  expect not frame_after("?", (80, 16)).text().contains("a search or a removal")
  expect frame_after("?{page_down}", (80, 16)).text().contains("a search or a removal")
}

test "the help never covers part of a panel's totals, and leaves those below it alone" {
  var user = Student.new()
  _ = user.press("{pasting("a{counting(200)}")}\r{end}{each("", "\t", "\t\t")}")
  wordings: List<Text> = [
    " 192 rotations ",
    " R 192 ",
    " 190 splits · 0 borrows · 0 merges ",
    " S 190 · B 0 · M 0 ",
  ]
  for columns in [30, 70, 73] + List.filled_by(20, at => 77 + 4 * at) {
    for rows in [12, 25, 26, 39] {
      user.resize((columns, rows))
      usual = user.look().text().lines().map(line => copy line)
      bottoms = List.filled_by(rows, at => at).filter(at => usual[at].starts_with("╰"))
      frame = user.press("?")
      expect beside_help(frame, bottoms).all(piece => wordings.has(piece))
      if rows >= 26 and columns >= 71 { expect frame.text().lines()[rows - 2] == usual[rows - 2] }
      _ = user.press(escape)
    }
  }
}

test "totals that fit to the left of the help stay on show" {
  var user = Student.new((130, 45))
  user.sees("t{end}?", ["╰ 10 rotations ─", "╰ 4 splits · 2 borrows · 3 merges ─"])
}

test "no piece of the B-tree's totals sticks out to the right of the help" {
  var user = Student.new()
  frame = user.press("{adding(200)}r{counting(200)}\r{end}?")
  expect frame.text().lines()[22].ends_with("╯────╯") and beside_help(frame, [22]).is_empty()
  expect totals_on(user.press("?").text())[1] == "190 splits · 2 borrows · 190 merges"

  // On a wide screen, they'd fit in the columns that the AVL tree's totals get.
  _ = user.press("?")
  for columns in 140..160 {
    user.resize((columns, 24))
    expect beside_help(user.look(), [22]) == [" 285 rotations "]
  }
}
