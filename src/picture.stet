// Draws a tree on the cells of a frame.
import extra/tui { Frame, Style }
import ./branch { Branch, Route }
import ./folding
import ./layout { Sprig, rows_per_level }

const dim = Style { dim: true }

// The node at `focus` stays in view, however small the frame is.
pub fn draw(edit frame: Frame, tree: Branch, focus: Route) {
  var sprig = folding.fold(tree, [focus], frame.columns, frame.rows)
  span = arrange_within(edit sprig, frame.columns).span
  (focus_column, focus_row) = position(sprig, focus)
  stem = if span.width() <= frame.columns {
    (frame.columns - span.width()) / 2 - span.first
  } else {
    frame.columns / 2 - focus_column
  }

  is_cut = not sprig.route.is_empty()
  top = min(if is_cut { 1 } else { 0 }, frame.rows - 1 - focus_row)
  if is_cut {
    draw_cut(edit frame, tree.key_count() - sprig.branch.key_count(), stem, top - 1)
  }

  draw_sprig(edit frame, sprig, stem, top)
}

// Returns the column of a node's stem and its row, counted from the sprig's own.
fn position(sprig: Sprig, route: Route) -> (Int, Int) {
  if route == sprig.route { return (0, 0) }
  child = sprig.children.first_where(child => child.route == route[..child.route.size])
    else panic("the focus was folded away")
  (column, row) = position(child, route)
  (child.offset + column, rows_per_level + row)
}

// Says that the top of the tree is left out, on whichever side of the stem has more room.
fn draw_cut(edit frame: Frame, hidden_keys: Int, stem: Int, row: Int) {
  note = "{hidden_keys} more"
  frame.put(stem, row, "⋮", dim)
  frame.put(if stem > frame.columns / 2 { stem - 1 - note.size } else { stem + 2 }, row, note, dim)
}

// Spreads the nodes out if there's room.
fn arrange_within(edit sprig: Sprig, columns: Size) -> layout.Extent {
  for gap in [3, 2] {
    extent = sprig.arrange(gap)
    if extent.span.width() <= columns { return extent }
  }

  sprig.arrange(1)
}

fn draw_sprig(edit frame: Frame, sprig: Sprig, stem: Int, row: Int) {
  frame.put(stem + sprig.span().first, row, sprig.label, Style { dim: sprig.is_folded })
  frame.put(stem + sprig.span().first + tui.display_width(sprig.label), row, sprig.superscript, dim)
  draw_lines(edit frame, sprig, stem, row + 1)
  for child in sprig.children {
    draw_sprig(edit frame, child, stem + child.offset, row + rows_per_level)
  }
}

fn draw_lines(edit frame: Frame, sprig: Sprig, stem: Int, row: Int) {
  leftmost = sprig.children.first() else return
  (first, last) = (min(leftmost.offset, 0), max(sprig.children[sprig.children.size - 1].offset, 0))
  for column in first..=last {
    has_child = sprig.children.any(child => child.offset == column)
    glyph = junction(up: column == 0, down: has_child, left: column > first, right: column < last)
    frame.put(stem + column, row, glyph, dim)
  }
}

table junction(up: Bool, down: Bool, left: Bool, right: Bool) -> Str {
  true  | true  | true  | true  => "┼"
  true  | true  | _     | _     => "│"
  true  | false | true  | true  => "┴"
  true  | false | true  | false => "┘"
  true  | false | false | _     => "└"
  false | true  | true  | true  => "┬"
  false | true  | true  | false => "┐"
  false | true  | false | _     => "┌"
  false | false | _     | _     => "─"
}
