// Places a tree's nodes in columns, packing its branches as closely as their outlines allow.
import extra/tui
import ./branch { Branch, Route }
import ./wrapping

// How far to one side an AVL node's only child goes, so that you can tell which child it is.
const lone_child_offset = 2

// A node as it's drawn. Its *stem* is the column where lines meet it.
pub data Sprig {
  branch: Branch,
  route: Route,
  // It has a line break wherever it's been wrapped.
  label: Text,
  superscript: Text = "",
  is_folded: Bool = true,
  children: List<Sprig> = [],
  // The column of its stem, counted from its parent's.
  offset: Int = 0,
}

// The first and last columns that something covers, counted from a stem.
pub data Span { first: Int, last: Int }

// The columns and the number of rows that a whole sprig covers.
pub data Extent { span: Span, rows: Size }

pub fn Span.width(self) -> Int { @last - @first + 1 }

fn Span.shifted(self, by: Int) -> Span { Span { first: @first + by, last: @last + by } }

fn Span.joined(self, other: Span) -> Span {
  Span { first: min(@first, other.first), last: max(@last, other.last) }
}

// A whole branch as one triangle, with its number of keys.
pub fn Sprig.folded(branch: Branch, take route: Route) -> Sprig {
  Sprig { branch, route, label: "△{branch.key_count()}" }
}

pub fn Sprig.whole(branch: Branch, route: Route) -> Sprig {
  var sprig = Sprig.folded(branch, route)
  sprig.open_all()
  sprig
}

// Shows the top node, with its children folded.
fn Sprig.open(edit self) {
  if not @is_folded { return }
  (@is_folded, @label, @superscript) = (false, @branch.label(), @branch.superscript())
  for at, child in @branch.children() {
    if not child.is_empty() { @children.push(Sprig.folded(child, @route + [at])) }
  }
}

fn Sprig.open_all(edit self) {
  @open()
  for edit child in @children { child.open_all() }
}

// Shows every node on a route from the tree's root, even if it ends at an empty place.
pub fn Sprig.open_way_to(edit self, route: Route) {
  @open()
  if route.size == @route.size { return }

  next = route[..@route.size + 1]
  at = @children.count(child => child.route[..] < next)
  if at == @children.size or @children[at].route != next {
    @children.insert(at, Sprig.folded(@branch.at(next[@route.size..]), copy next))
  }

  @children[at].open_way_to(route)
}

pub fn Sprig.folded_routes(self) -> List<Route> {
  if @is_folded { [@route] } else { @children.flat_map(child => child.folded_routes()) }
}

// Spreads the node's own text over as many of the rows as it needs.
pub fn Sprig.wrap_label(edit self, columns: Size, rows: Size) {
  room = max(columns - tui.display_width(@superscript), 0)
  @label = wrapping.wrap(@label, room, rows).join("\n")
}

// Puts one triangle in place of all the node's children. It isn't a branch, so it can't be opened.
pub fn Sprig.gather_children(edit self) {
  count = @children.sum(child => child.branch.key_count())
  @children.truncate(1)
  @children[0].label = "△{count}"
}

pub fn Sprig.label_rows(self) -> Int { @label.split('\n').count() }

// The columns that one line of the node's own text covers.
pub fn Sprig.span(self, line: Str) -> Span {
  width = tui.display_width(line)
  first = -(width / 2)
  Span { first, last: first + width + tui.display_width(@superscript) - 1 }
}

// Sets every node's offset, leaving `gap` blank columns between neighbors.
pub fn Sprig.arrange(edit self, gap: Size) -> Extent {
  rows = @outline(gap)
  var span = rows[0]
  for row in rows { span = span.joined(row) }
  Extent { span, rows: rows.size }
}

// Like `arrange`, but returns the span of each row.
fn Sprig.outline(edit self, gap: Size) -> List<Span> {
  own = @label.split('\n').map(line => @span(line))
  if @children.is_empty() { return own }

  var below = List<Span>()
  for edit child in @children {
    rows = child.outline(gap)
    child.offset = 0
    for row in 0..min(rows.size, below.size) {
      child.offset = max(child.offset, below[row].last + 1 + gap - rows[row].first)
    }

    for row, span in rows {
      placed = span.shifted(child.offset)
      if row < below.size { below[row] = below[row].joined(placed) } else { below.push(placed) }
    }
  }

  stem = @stem_over_children()
  for edit child in @children { child.offset -= stem }
  var lines = Span { first: 0, last: 0 }
  for child in @children {
    lines = lines.joined(Span { first: child.offset, last: child.offset })
  }

  own + [lines] + below.map(span => span.shifted(-stem))
}

// Returns the column for this node's stem, counted from its first child's.
fn Sprig.stem_over_children(self) -> Int {
  if @branch is :avl(_) and @children is [child] {
    return if child.route.last() == 0 { lone_child_offset } else { -lone_child_offset }
  }

  // With an odd number of children, it's straight above the middle one.
  count = @children.size
  (@children[(count - 1) / 2].offset + @children[count / 2].offset) / 2
}
