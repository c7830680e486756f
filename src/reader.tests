// Reads a picture off the screen as a student would, by following its lines down from the top node,
// and expects all that it finds to be true of the tree. It uses none of the code that draws.
import extra/tui { Frame, Style }
import ./branch { Route }
import ./plain { Plain }
import ./still { Still }

pub data Cell { char: Char, style: Style }
pub type Row = List<Cell>

pub fn cells_of(frame: Frame) -> List<Row> {
  frame.runs().map(runs => {
    var row: Row =
      runs.flat_map(run => run.text.char_list().map(char => Cell { char, style: run.style }))
    row.grow_to(frame.columns, Cell { char: ' ', style: Style {} })
    row
  })
}

pub fn text_of(cells: [Cell]) -> Text { cells.map(cell => "{cell.char}").join("") }

// The pieces of text that are drawn in a color, from the top of the screen down.
pub fn colored(frame: Frame, color: tui.Color, reverse: Bool = false) -> List<Text> {
  runs = frame.runs().flat_map(row => row)
  runs
    .filter(run => run.style.color == color and run.style.reverse == reverse)
    .map(run => "{run.text.trim_end()}")
}

// The cells inside the border of the panel that has this title.
pub fn panel_cells(frame: Frame, title: Str) -> List<Row> {
  rows = cells_of(frame)
  for top, row in rows {
    for first, cell in row {
      if cell.char != '╭' or not text_of(row[first..]).starts_with("╭ {title} ") { continue }
      width = row[first..].find_where(other => other.char == '╮') else panic("a panel has no side")
      height = rows[top..].find_where(other => other[first].char == '╰') else panic("it has no end")
      return rows[top + 1..top + height].map(other => copy other[first + 1..first + width])
    }
  }

  panic("there's no panel for the {title}")
}

// The row above the hints.
pub fn prompt_text(frame: Frame) -> Text { frame.text().lines()[frame.rows - 2].trim() }

// What's written in each panel's bottom border, with the AVL tree's first.
pub fn totals_on(screen: Str) -> List<Text> {
  borders = screen.split_text("╰").list()
  borders[1..].map(rest => copy rest.cut_text("╯").0.replace("─", "").trim())
}

fn goes_up(cell: Cell) -> Bool { cell.char is '│' | '┼' | '┴' | '┘' | '└' }
fn goes_down(cell: Cell) -> Bool { cell.char is '│' | '┼' | '┬' | '┐' | '┌' }
fn goes_left(cell: Cell) -> Bool { cell.char is '─' | '┼' | '┴' | '┬' | '┘' | '┐' }
fn goes_right(cell: Cell) -> Bool { cell.char is '─' | '┼' | '┴' | '┬' | '└' | '┌' }

// The cells `from..to` of a row.
data Mark { row: Int, from: Int, to: Int }

// Each part of the picture is rubbed out once it's read, so that nothing counts twice, and anything
// that's left over is noticed.
type Reader { rows: List<Row>, still: Still, tree: Plain, is_filled_by_top_node: Bool = false }

fn Reader.rub_out(edit self, mark: Mark) -> Row {
  cells = copy @rows[mark.row][mark.from..mark.to]
  for at in mark.from..mark.to { @rows[mark.row][at].char = ' ' }
  cells
}

// The word, or the keys in brackets, that covers a column.
fn Reader.label_at(self, row: Int, column: Int) -> Mark {
  cells = @rows[row]
  if cells[..=column].find_last_where(cell => cell.char == '[') is some(open) {
    length = cells[open..].find_where(cell => cell.char == ']') else panic("a node has no end")
    if open + length >= column { return Mark { row, from: open, to: open + length + 1 } }
  }

  expect cells[column].char != ' '
  before = cells[..column].find_last_where(cell => cell.char == ' ') else -1
  length = cells[column..].find_where(cell => cell.char == ' ') else (cells.size - column)
  Mark { row, from: before + 1, to: column + length }
}

table factor(tilt: Int) -> Str {
  -2   => "⁻²"
  -1   => "⁻¹"
  0    => ""
  1    => "⁺¹"
  2    => "⁺²"
  else => "too steep"
}

// Returns the node's label, and what follows it.
fn Reader.name(self, node: Plain) -> (Text, Text) {
  if node.is_empty() { return ("○", "") }
  if @still.tree is :avl(_) {
    ("{node.keys[0]}", factor(node.tilt()))
  } else {
    (node.bracketed(), "")
  }
}

fn Reader.expect_highlights(self, cells: [Cell], route: Route, label: Str) {
  is_focus = route == @still.focus and @still.mood is not :settled
  is_partner = @still.partners.has(route)
  color: tui.Color = if @still.mood is :repairing { :red } else { :cyan }
  reversed = cells.filter(cell => cell.style.reverse)
  expect text_of(reversed) == if is_focus { label } else { "" }
  expect reversed.all(cell => cell.style.color == color)
  expect text_of(cells.filter(cell => cell.style.underline)) == if is_partner { label } else { "" }

  words = label.trim_chars(ascii_set("[]")).words().list()
  moved = @tree.at(route).keys.filter(
    key => @still.moved_keys.has(key) and words.has("{key}") and not is_focus and not is_partner
  )
  green = cells.split_where(cell => cell.style.color != :green).filter(run => not run.is_empty())
  expect green.map(run => text_of(run)) == moved.map(key => "{key}")
}

// Checks the node whose label is `cells` and ends at `mark`, and reads all that hangs from it.
fn Reader.read_node(edit self, cells: [Cell], mark: Mark, route: Route) {
  node = copy @tree.at(route)
  if cells[0].char == '△' {
    expect text_of(cells) == "△{node.listed().size}" and not leads_to(route, @still.focus)
    return
  }

  (whole, suffix) = @name(node)
  var label = whole
  if text_of(cells).strip_suffix(" …]") is some(front) {
    // Keys are only left out of a node that has every row to itself.
    expect whole.starts_with("{front} ") and @is_filled_by_top_node
    label = text_of(cells)
  }

  expect text_of(cells) == "{label}{suffix}"
  @expect_highlights(cells, route, label)

  // Only the node in trouble has any red, and that includes its balance factor.
  is_troubled = route == @still.focus and @still.mood is :repairing
  expect cells.all(cell => (cell.style.color == :red) == is_troubled)

  // An empty place is only drawn if a search ends there.
  children = List
    .filled_by(node.children.size, at => route + [at])
    .filter(child => not @tree.at(child).is_empty() or child == @still.focus)
  if not children.is_empty() and mark.row + 1 < @rows.size { @read_children(mark, children) }
}

fn leads_to(route: Route, goal: Route) -> Bool { goal.first_items(route.size) == route }

fn Reader.read_children(edit self, parent: Mark, children: [Route]) {
  (row, line) = (parent.row + 1, copy @rows[parent.row + 1])
  under = line[parent.from..parent.to].find_where(goes_up) else panic("a node has no line")
  stem = parent.from + under
  var first = stem, last = stem
  while goes_left(line[first]) {
    first -= 1
    expect goes_right(line[first])
  }

  while goes_right(line[last]) {
    last += 1
    expect goes_left(line[last])
  }

  columns = List.filled_by(last + 1 - first, at => first + at)
  ends = columns.filter(column => goes_down(line[column]))
  is_gathered = ends.size == 1 and children.size > 2
  expect is_gathered or ends.size == children.size
  expect columns.count(column => goes_up(line[column])) == 1
  if @still.tree is :avl(_) {
    for at, end in ends {
      expect if children[at].last() == 0 { end < stem } else { end > stem }
    }
  }

  // Just the way to the child that the search went to is lit.
  taken = children.find_where(child => @still.mood is :searching and leads_to(child, @still.focus))
  expect columns.filter(column => line[column].style.color == :cyan) == columns.filter(
    column => taken is some(at) and min(stem, ends[at]) <= column <= max(stem, ends[at])
  )

  _ = @rub_out(Mark { row, from: first, to: last + 1 })
  if row + 1 == @rows.size { return }
  for at, end in ends {
    mark = @label_at(row + 1, end)
    cells = @rub_out(mark)
    if is_gathered {
      expect text_of(cells) == "△{children.sum(child => @tree.at(child).listed().size)}"
      expect not children.any(child => leads_to(child, @still.focus))
    } else {
      @read_node(cells, mark, children[at])
    }
  }
}

// The top node has its rows to itself, and may be wrapped. Returns it as one line, and its last
// row.
fn Reader.read_top_label(edit self, first_row: Int) -> (Row, Mark) {
  var label = Row()
  for row in first_row..@rows.size {
    from =
      @rows[row].find_where(cell => cell.char != ' ') else panic("a row of the top node is blank")
    last = @rows[row].find_last_where(cell => cell.char != ' ') else from
    mark = Mark { row, from, to: last + 1 }
    label.append(@rub_out(mark))
    if label[0].char != '[' or label[label.size - 1].char == ']' { return (label, mark) }
    label.push(Cell {
      char: ' ',
      style: if label[0].style.reverse { label[0].style } else { Style {} },
    })
  }

  panic("the top node has no end")
}

// Returns the route to the node that has all the keys but those that "⋮ N more" counts.
fn Reader.read_cut(edit self) -> Route {
  note = text_of(@rub_out(Mark { row: 0, from: 0, to: @rows[0].size })).replace("⋮", " ")
  [number, "more"] = note.words().list() else panic("the cut says {note}")
  hidden = number.to_int() else panic("the cut says {note}")
  for depth in 1..=@still.focus.size {
    route = @still.focus[..depth]
    if @tree.at(route).listed().size + hidden == @tree.listed().size { return route }
  }

  panic("no node on the way to the focus has {hidden} keys outside it")
}

// Expects a picture of the still's tree that shows its focus, and nothing that's false.
pub fn expect_picture(rows: [Row], still: Still) {
  var reader = Reader { rows, still, tree: Plain.of(still.tree) }
  is_cut = text_of(rows[0]).contains("⋮")
  route = if is_cut { reader.read_cut() } else { Route() }
  (label, mark) = reader.read_top_label(first_row: if is_cut { 1 } else { 0 })

  // The "⋮" gives way if the focus needs its row.
  reader.is_filled_by_top_node = not is_cut and mark.row + 1 == rows.size
  reader.read_node(label, mark, if reader.is_filled_by_top_node { still.focus } else { route })

  rest = reader.rows.map(cells => text_of(cells)).join("")
  expect rest.trim() is "" | "△n: n keys folded away"
}

// Expects a true picture, and below it the caption. On a small screen, either may end in "…".
pub fn expect_panel(rows: [Row], still: Still, is_roomy: Bool) {
  first_word = still.headline.cut(' ').0
  start = rows.find_where(
    row => row[1].style.bold
      and not row[1].style.reverse
      and text_of(row).starts_with(" {first_word} ")
  ) else panic("there's no headline")
  expect_picture(rows[..start], still)

  // The sentence gives up all its rows before the focus loses a key.
  if text_of(rows[start - 1]).contains("…") { expect start == rows.size - 1 }

  caption = rows[start..].map(row => copy text_of(row).trim()).join(" ")
  whole = "{still.headline} {still.sentence}"
  expect if caption.strip_suffix("…") is some(front) {
    whole.starts_with(front.trim_end())
  } else {
    caption == whole
  }

  if is_roomy { expect not rows.any(row => text_of(row).contains("…")) }
}
