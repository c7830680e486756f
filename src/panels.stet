// The two trees' panels, each with a picture and a caption.
import extra/term_ui as ui
import extra/tui { Run, Style }
import ./app { Zoom }
import ./avl_story
import ./branch { Branch }
import ./btree { Order, max_keys, min_keys }
import ./btree_story
import ./picture
import ./player { Player }
import ./still { Still }

// Two panels side by side need this many columns to be worth reading.
const narrowest_pair = 70

// From this many rows, stacked panels are deep enough, and each tree gets the whole width.
const roomy_stack = 36

// The room includes the prompt's row, so that opening the prompt doesn't rearrange the panels.
pub fn show(player: Player, zoom: Zoom, columns: Size, rows: Size) {
  if columns < narrowest_pair or rows >= roomy_stack {
    ui.column(height: :fill, () => panels(player, zoom))
  } else {
    ui.row(height: :fill, () => panels(player, zoom))
  }
}

fn panels(player: Player, zoom: Zoom) {
  (avl_still, btree_still) = match player.films() {
    some(films) => (
      avl_story.still_at(films.avl, films.operation, player.scene),
      btree_story.still_at(films.btree, films.operation, player.scene),
    )
    none => (
      introduction(:avl(:empty), "A node's two sides may differ in height by 1 level at most."),
      introduction(:btree(:empty), btree_rule(player.history.order())),
    )
  }

  if zoom is not :btree { panel("AVL tree", avl_still) }
  if zoom is not :avl {
    panel("B-tree of order {player.history.order()}", btree_still)
  }
}

fn introduction(tree: Branch, rule: Str) -> Still {
  Still { tree, mood: :settled, focus: [], headline: "The rule to keep", sentence: rule }
}

fn btree_rule(order: Order) -> Text {
  exception = if min_keys(order) > 1 { ", though the root may hold 1" } else { "" }
  "A node holds {min_keys(order)} to {max_keys(order)} keys{exception}. All leaves are on one level."
}

fn panel(title: Str, still: Still) {
  color = picture.color(still.mood)
  border = if still.mood is :repairing { Style { color } } else { Style { dim: true } }
  ui.panel(title, width: :fill, height: :fill, border_style: border, children: () => {
    ui.with_size((columns, rows) => {
      ui.canvas((edit frame) => picture.draw(edit frame, still))

      // In a short panel, the caption is cut to leave room for the focus.
      ui.column(
        height: :at_most(max(rows - picture.least_rows(still, columns), 1)),
        padding: (1, 0),
        children: () => caption(still),
      )
    })
  })
}

// This is one piece of text, so that it's cut from its end, and the headline is the last to go.
fn caption(still: Still) {
  style = Style { color: picture.color(still.mood), bold: true }
  ui.styled_text([Run { text: still.headline, style }, Run { text: "\n{still.sentence}" }])
}
