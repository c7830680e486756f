// Chooses what to show of a tree that's too large for its panel.
import ./branch { Branch, Route }
import ./layout { Sprig }

// Returns as much of the tree as fits, unfolding what's nearest to the `wanted` nodes first. The
// first of those is always there, and is wrapped if it's too wide. The result starts below the root
// if the way down to them is too long.
pub fn fold(tree: Branch, wanted: [Route], columns: Size, rows: Size) -> Sprig {
  if tree.key_count() <= columns * rows {
    var whole = Sprig.whole(tree, [])
    for route in wanted { whole.open_way_to(route) }
    if fits(edit whole, columns, rows) { return whole }
  }

  var sprig = skeleton(tree, wanted, columns, rows)
  if not fits(edit sprig, columns, rows) { sprig = skeleton(tree, wanted[..1], columns, rows) }
  sprig.wrap_label(columns, rows)

  // A B-tree node's children can be too wide for the panel even when they're all folded.
  if sprig.children.size > 2 and sprig.arrange(gap: 1).span.width() > columns {
    sprig.gather_children()
    return sprig
  }

  var waiting = sprig.folded_routes()
  while waiting.find_min_by(route => distance(route, wanted)) is some(nearest) {
    route = waiting.remove(nearest)
    var trial = sprig
    trial.open_way_to(route)
    if fits(edit trial, columns, rows) {
      sprig = trial
      waiting.append(
        sprig.folded_routes().filter(folded => shared_steps(folded, route) == route.size)
      )
    }
  }

  sprig
}

// Returns just the way to the wanted nodes, from as high up as fits, with all the rest folded.
fn skeleton(tree: Branch, wanted: [Route], columns: Size, rows: Size) -> Sprig {
  var sprig = Sprig.folded(tree, [])
  for route in wanted { sprig.open_way_to(route) }
  while not fits(edit sprig, columns, rows) {
    lower = sprig.children.first_where(child => {
      wanted.all(route => shared_steps(route, child.route) == child.route.size)
    }) else break

    sprig = copy lower
  }

  sprig
}

// A sprig that starts below the root needs a row above it, to say so.
fn fits(edit sprig: Sprig, columns: Size, rows: Size) -> Bool {
  extent = sprig.arrange(gap: 1)
  extent.span.width() <= columns and extent.rows + min(sprig.route.size, 1) <= rows
}

fn shared_steps(a: Route, b: Route) -> Size {
  var steps: Size = 0
  while steps < a.size and steps < b.size and a[steps] == b[steps] { steps += 1 }
  steps
}

// The number of lines between a node and the nearest wanted one.
fn distance(route: Route, wanted: [Route]) -> Int {
  wanted.map(other => route.size + other.size - 2 * shared_steps(route, other)).min()
    else panic("no node is wanted")
}
