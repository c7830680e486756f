// The two trees' panels, each with a picture, a caption and the totals of its repairs.
import extra/term_ui as ui
import extra/tui { Style }
import ./app { App }
import ./arrangement { Area, Slot }
import ./avl_story
import ./border
import ./branch { Branch }
import ./btree { Order, max_keys, min_keys }
import ./btree_story
import ./caption { Caption, Room }
import ./help
import ./picture
import ./player { Player }
import ./still { Still }
import ./trees { TreeKind }

// The columns, or the rows, that a panel's border takes.
const borders = 2

pub fn show(app: App, area: Area) {
  area.lay_out(app, slot => {
    panel(app, slot, if app.shows_help { help.clear_columns(area, slot) } else { slot.columns })
  })
}

fn still_of(player: Player, tree: TreeKind) -> Still {
  match (tree, player.films()) {
    (:avl, some(films)) => avl_story.still_at(films.avl, films.operation, player.scene)
    (:btree, some(films)) => btree_story.still_at(films.btree, films.operation, player.scene)
    (:avl, none) =>
      introduction(:avl(:empty), "A node's two sides may differ in height by 1 level at most.")
    (:btree, none) => introduction(:btree(:empty), btree_rule(player.history.order()))
  }
}

fn introduction(tree: Branch, rule: Str) -> Still {
  Still { tree, mood: :settled, focus: [], headline: "The rule to keep", sentence: rule }
}

fn btree_rule(order: Order) -> Text {
  exception = if min_keys(order) > 1 { ", though the root may hold 1" } else { "" }
  "A node holds {min_keys(order)} to {max_keys(order)} keys{exception}. All leaves are on one level."
}

// The totals have to fit in the first `clear_columns` of the bottom border.
fn panel(app: App, slot: Slot, clear_columns: Size) {
  (tree, still) = (slot.tree, still_of(app.player, slot.tree))
  room = Room.new(still, max(slot.columns - borders, 0), max(slot.rows - borders, 0))
  (shown, words) = contents(app, tree, still, room)
  color = picture.color(shown.mood)
  style = if shown.mood is :repairing { Style { color } } else { Style { dim: true } }
  name = border.title(tree, app.player.history.order(), words.tag)
  ui.panel(name, width: :fill, height: :fill, border_style: style, children: () => {
    ui.canvas((edit frame) => picture.draw(edit frame, shown))
    ui.column(
      height: :at_most(words.most_rows),
      padding: (caption.margin, 0),
      children: () => ui.styled_text(words.runs),
    )
    bottom_border(app, tree, clear_columns)
  })
}

// A panel has no title at the bottom, so this floats the totals over the row below its caption.
fn bottom_border(app: App, tree: TreeKind, columns: Size) {
  totals = app.player.totals(tree) else return
  text = border.fitted_totals(totals, tree, columns - borders - 2 * caption.margin) else return
  ui.overlay(:below, () => ui.label(" {text} "))
}

fn contents(app: App, tree: TreeKind, still: Still, room: Room) -> (Still, Caption) {
  question = app.player.question(tree) else return (still, caption.usual(still, room))
  if app.player.given_answer(tree) is some(answer) {
    (still, caption.marked(still, question.problem, answer, room))
  } else if app.is_asking(tree) {
    hidden = still.without_cure(question.problem.title)
    (hidden, caption.asking(hidden, question.problem, room))
  } else {
    hidden = still.without_cure("Waiting for the AVL tree")
    (hidden, caption.usual(hidden, room))
  }
}
