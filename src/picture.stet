// Draws a tree on the cells of a frame.
import extra/tui { Frame, Style }
import ./branch { Branch }
import ./layout { Sprig, rows_per_level }

const dim = Style { dim: true }

pub fn draw(edit frame: Frame, tree: Branch) {
  var sprig = Sprig.whole(tree, [])
  span = arrange_within(edit sprig, frame.columns).span
  draw_sprig(edit frame, sprig, (frame.columns - span.width()) / 2 - span.first, 0)
}

// Spreads the nodes out if there's room.
fn arrange_within(edit sprig: Sprig, columns: Size) -> layout.Extent {
  for gap in [3, 2] {
    extent = sprig.arrange(gap)
    if extent.span.width() <= columns { return extent }
  }

  sprig.arrange(1)
}

fn draw_sprig(edit frame: Frame, sprig: Sprig, stem: Int, row: Int) {
  frame.put(stem + sprig.span().first, row, sprig.label, Style {})
  frame.put(stem + sprig.span().first + tui.display_width(sprig.label), row, sprig.superscript, dim)
  draw_lines(edit frame, sprig, stem, row + 1)
  for child in sprig.children {
    draw_sprig(edit frame, child, stem + child.offset, row + rows_per_level)
  }
}

fn draw_lines(edit frame: Frame, sprig: Sprig, stem: Int, row: Int) {
  leftmost = sprig.children.first() else return
  (first, last) = (min(leftmost.offset, 0), max(sprig.children[sprig.children.size - 1].offset, 0))
  for column in first..=last {
    has_child = sprig.children.any(child => child.offset == column)
    glyph = junction(up: column == 0, down: has_child, left: column > first, right: column < last)
    frame.put(stem + column, row, glyph, dim)
  }
}

table junction(up: Bool, down: Bool, left: Bool, right: Bool) -> Str {
  true  | true  | true  | true  => "┼"
  true  | true  | _     | _     => "│"
  true  | false | true  | true  => "┴"
  true  | false | true  | false => "┘"
  true  | false | false | _     => "└"
  false | true  | true  | true  => "┬"
  false | true  | true  | false => "┐"
  false | true  | false | _     => "┌"
  false | false | _     | _     => "─"
}
