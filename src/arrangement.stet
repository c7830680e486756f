// Where the panels go: side by side or one above the other, unless only one is on show.
import extra/term_ui as ui
import ./app { App }
import ./trees { TreeKind }

// Two panels side by side need this many columns to be worth reading.
const narrowest_pair = 70

// From this many rows, stacked panels are deep enough, and each tree gets the whole width.
const roomy_stack = 36

// With fewer rows than this, only one of two stacked panels can have two rows of choices. That's
// the B-tree's, unless it gives way.
const shortest_even_stack = 10

// The room for both panels. It includes the prompt's row, so that opening the prompt doesn't
// rearrange them.
pub data Area { columns: Size, rows: Size }

// One panel's part of the area, including its border. `left` is the number of columns before it.
pub data Slot { tree: TreeKind, columns: Size, rows: Size, left: Size, is_at_bottom: Bool }

// Calls `panel` for each tree on show, in the slot that it gets.
pub fn Area.lay_out(self, app: App, panel: fn(Slot)) {
  shown = TreeKind.all.filter(tree => app.zoom.shows(tree))
  if @columns < narrowest_pair or @rows >= roomy_stack {
    gives_way = @rows < shortest_even_stack and app.is_asking(:avl)
    stacked(shown, if gives_way { :fixed(@rows / 2) } else { :fill }, panel)
  } else {
    side_by_side(shown, panel)
  }
}

fn stacked(shown: [TreeKind], btree_height: ui.Length, panel: fn(Slot)) {
  ui.column(
    height: :fill,
    () => for tree in shown {
      ui.with_size(height: if tree is :btree { btree_height } else { :fill }, (columns, rows) => {
        panel(Slot { tree, columns, rows, left: 0, is_at_bottom: shown.last() == tree })
      })
    },
  )
}

fn side_by_side(shown: [TreeKind], panel: fn(Slot)) {
  var left: Size = 0
  ui.row(
    height: :fill,
    () => for tree in shown {
      ui.with_size((columns, rows) => {
        panel(Slot { tree, columns, rows, left, is_at_bottom: true })
        left += columns
      })
    },
  )
}
