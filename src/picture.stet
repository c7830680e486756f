// Draws a tree on the cells of a frame.
import extra/tui { Color, Frame, Style }
import ./branch { Route }
import ./folding
import ./layout { Extent, Sprig }
import ./still { Mood, Still }
import ./wrapping

const dim = Style { dim: true }
const legend = "△n: n keys folded away"
const around_keys = ascii_set("[ ]")

// The highlights use reverse video, underlining and bold, so that they differ without color too.
pub const partner_style = Style { color: :yellow, bold: true, underline: true }
pub const moved_style = Style { color: :green, bold: true }
pub fn focus_style(mood: Mood) -> Style { Style { color: color(mood), bold: true, reverse: true } }

pub table color(mood: Mood) -> Color {
  :searching => :cyan
  :repairing => :red
  :settled   => :green
}

pub fn focus_rows(still: Still, columns: Size) -> Int {
  wrapping.wrap(still.tree.at(still.focus).label(), columns, Size.largest()).size
}

// The rows that the focus takes, with one above it for "⋮" and one below for its lines.
pub fn least_rows(still: Still, columns: Size) -> Int { focus_rows(still, columns) + 2 }

// The focus stays in view, however small the frame is.
pub fn draw(edit frame: Frame, still: Still) {
  var sprig = folding.fold(still.tree, wanted_routes(still), frame.columns, frame.rows)
  Extent { span, rows } = arrange_within(edit sprig, frame.columns)
  (focus_column, focus_row) = position(sprig, still.focus)
  stem = if span.width() <= frame.columns {
    (frame.columns - span.width()) / 2 - span.first
  } else {
    frame.columns / 2 - focus_column
  }

  is_cut = not sprig.route.is_empty()
  top = min(if is_cut { 1 } else { 0 }, frame.rows - 1 - focus_row)
  if is_cut {
    draw_cut(edit frame, still.tree.key_count() - sprig.branch.key_count(), stem, top - 1)
  }

  draw_sprig(edit frame, still, sprig, stem, top)
  if not sprig.folded_routes().is_empty() and top + rows + 2 < frame.rows {
    frame.put((frame.columns - tui.display_width(legend)) / 2, top + rows + 1, legend, dim)
  }
}

// Once an operation is over, the result of its last repair is in the focus and its children.
fn wanted_routes(still: Still) -> List<Route> {
  var routes = [still.focus] + still.partners
  if still.mood is :settled {
    for at, child in still.tree.at(still.focus).children() {
      if not child.is_empty() { routes.push(copy still.focus + [at]) }
    }
  }

  routes
}

// Returns the column of a node's stem and its last row, counted from the sprig's own.
fn position(sprig: Sprig, route: Route) -> (Int, Int) {
  if route == sprig.route { return (0, sprig.label_rows() - 1) }
  child = sprig.children.first_where(child => leads_to(child, route))
    else panic("the focus was folded away")
  (column, row) = position(child, route)
  (child.offset + column, sprig.label_rows() + 1 + row)
}

fn leads_to(sprig: Sprig, route: Route) -> Bool {
  route.first_items(sprig.route.size) == sprig.route
}

// Says that the top of the tree is left out, on whichever side of the stem has more room.
fn draw_cut(edit frame: Frame, hidden_keys: Int, stem: Int, row: Int) {
  note = "{hidden_keys} more"
  frame.put(stem, row, "⋮", dim)
  frame.put(if stem > frame.columns / 2 { stem - 1 - note.size } else { stem + 2 }, row, note, dim)
}

// Spreads the nodes out if there's room.
fn arrange_within(edit sprig: Sprig, columns: Size) -> Extent {
  for gap in [3, 2] {
    extent = sprig.arrange(gap)
    if extent.span.width() <= columns { return extent }
  }

  sprig.arrange(1)
}

fn draw_sprig(edit frame: Frame, still: Still, sprig: Sprig, stem: Int, top: Int) {
  var row = top
  for line in sprig.label.split('\n') {
    draw_label(edit frame, still, sprig, line, stem + sprig.span(line).first, row)
    row += 1
  }

  draw_lines(edit frame, still, sprig, stem, row)
  for child in sprig.children {
    draw_sprig(edit frame, still, child, stem + child.offset, row + 1)
  }
}

// Draws one line of a node's label.
fn draw_label(edit frame: Frame, still: Still, sprig: Sprig, line: Str, column: Int, row: Int) {
  if sprig.is_folded { return frame.put(column, row, line, dim) }
  is_troubled = still.mood is :repairing and sprig.route == still.focus
  factor_style = if is_troubled { Style { color: color(:repairing), bold: true } } else { dim }
  frame.put(column + tui.display_width(line), row, sprig.superscript, factor_style)
  if sprig.route == still.focus and still.mood is not :settled {
    return frame.put(column, row, line, focus_style(still.mood))
  }

  if still.partners.has(sprig.route) { return frame.put(column, row, line, partner_style) }
  frame.put(column, row, line, Style {})

  var key_column = column
  for word in line.split_in(around_keys) {
    if word.to_int() is some(key) and still.moved_keys.has(key) {
      frame.put(key_column, row, word, moved_style)
    }

    key_column += word.size + 1
  }
}

// The lines that a search went down are drawn in its color.
fn draw_lines(edit frame: Frame, still: Still, sprig: Sprig, stem: Int, row: Int) {
  leftmost = sprig.children.first() else return
  (first, last) = (min(leftmost.offset, 0), max(sprig.children[sprig.children.size - 1].offset, 0))
  searched =
    sprig.children.first_where(child => still.mood is :searching and leads_to(child, still.focus))
  for column in first..=last {
    has_child = sprig.children.any(child => child.offset == column)
    glyph = junction(up: column == 0, down: has_child, left: column > first, right: column < last)
    is_lit = searched is some(child) and min(child.offset, 0) <= column <= max(child.offset, 0)
    frame.put(
      stem + column,
      row,
      glyph,
      if is_lit { Style { color: color(:searching) } } else { dim },
    )
  }
}

table junction(up: Bool, down: Bool, left: Bool, right: Bool) -> Str {
  true  | true  | true  | true  => "┼"
  true  | true  | _     | _     => "│"
  true  | false | true  | true  => "┴"
  true  | false | true  | false => "┘"
  true  | false | false | _     => "└"
  false | true  | true  | true  => "┬"
  false | true  | true  | false => "┐"
  false | true  | false | _     => "┌"
  false | false | _     | _     => "─"
}
