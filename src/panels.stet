// The two trees' panels, each with a picture, a caption and the totals of its repairs.
import extra/term_ui as ui
import extra/tui { Style }
import ./app { App }
import ./avl_story
import ./border
import ./branch { Branch }
import ./btree { Order, max_keys, min_keys }
import ./btree_story
import ./caption { Caption, Room }
import ./help
import ./picture
import ./still { Still }
import ./trees { TreeKind }

// Two panels side by side need this many columns to be worth reading.
const narrowest_pair = 70

// From this many rows, stacked panels are deep enough, and each tree gets the whole width.
const roomy_stack = 36

// With fewer rows than this, only one of two stacked panels can have two rows of choices. That's
// the B-tree's, unless it gives way.
const shortest_even_stack = 10

// The columns, or the rows, that a panel's border takes.
const borders = 2

// The room for both panels. It includes the prompt's row, so that opening the prompt doesn't
// rearrange them.
data Area { columns: Size, rows: Size }

fn Area.is_stacked(self) -> Bool { @columns < narrowest_pair or @rows >= roomy_stack }

// The columns, from its left end, in which the help can't cut across a panel's bottom border.
fn Area.clear_of_help(self, app: App, tree: TreeKind) -> Size {
  is_upper = app.zoom is :both and @is_stacked() and tree is :avl
  is_right = app.zoom is :both and not @is_stacked() and tree is :btree
  if not app.shows_help or (@rows >= help.dialog_rows and not is_upper) { return @columns }
  if is_right { 0 } else { max(@columns - help.dialog_columns, 0) / 2 }
}

pub fn show(app: App, columns: Size, rows: Size) {
  area = Area { columns, rows }
  if area.is_stacked() {
    gives_way = rows < shortest_even_stack and app.is_asking(:avl)
    ui.column(
      height: :fill,
      () => panels(app, area, if gives_way { :fixed(rows / 2) } else { :fill }),
    )
  } else {
    ui.row(height: :fill, () => panels(app, area, :fill))
  }
}

fn panels(app: App, area: Area, btree_height: ui.Length) {
  player = app.player
  (avl_still, btree_still) = match player.films() {
    some(films) => (
      avl_story.still_at(films.avl, films.operation, player.scene),
      btree_story.still_at(films.btree, films.operation, player.scene),
    )
    none => (
      introduction(:avl(:empty), "A node's two sides may differ in height by 1 level at most."),
      introduction(:btree(:empty), btree_rule(player.history.order())),
    )
  }

  if app.zoom.shows(:avl) {
    ui.with_size((columns, rows) => panel(app, area, :avl, avl_still, columns, rows))
  }

  if app.zoom.shows(:btree) {
    ui.with_size(
      height: btree_height,
      (columns, rows) => panel(app, area, :btree, btree_still, columns, rows),
    )
  }
}

fn introduction(tree: Branch, rule: Str) -> Still {
  Still { tree, mood: :settled, focus: [], headline: "The rule to keep", sentence: rule }
}

fn btree_rule(order: Order) -> Text {
  exception = if min_keys(order) > 1 { ", though the root may hold 1" } else { "" }
  "A node holds {min_keys(order)} to {max_keys(order)} keys{exception}. All leaves are on one level."
}

fn panel(app: App, area: Area, tree: TreeKind, still: Still, columns: Size, rows: Size) {
  room = Room.new(still, max(columns - borders, 0), max(rows - borders, 0))
  (shown, words) = contents(app, tree, still, room)
  color = picture.color(shown.mood)
  style = if shown.mood is :repairing { Style { color } } else { Style { dim: true } }
  name = border.title(tree, app.player.history.order(), words.tag)
  ui.panel(name, width: :fill, height: :fill, border_style: style, children: () => {
    ui.canvas((edit frame) => picture.draw(edit frame, shown))
    ui.column(
      height: :at_most(words.most_rows),
      padding: (caption.margin, 0),
      children: () => ui.styled_text(words.runs),
    )
    bottom_border(app, tree, min(columns, area.clear_of_help(app, tree)))
  })
}

// A panel has no title at the bottom, so this floats the totals over the row below its caption.
fn bottom_border(app: App, tree: TreeKind, columns: Size) {
  totals = app.player.totals(tree) else return
  text = border.fitted_totals(totals, tree, columns - borders - 2 * caption.margin) else return
  ui.overlay(:below, () => ui.label(" {text} "))
}

fn contents(app: App, tree: TreeKind, still: Still, room: Room) -> (Still, Caption) {
  question = app.player.question(tree) else return (still, caption.usual(still, room))
  if app.player.given_answer(tree) is some(answer) {
    (still, caption.marked(still, question.problem, answer, room))
  } else if app.is_asking(tree) {
    hidden = still.without_cure(question.problem.title)
    (hidden, caption.asking(hidden, question.problem, room))
  } else {
    hidden = still.without_cure("Waiting for the AVL tree")
    (hidden, caption.usual(hidden, room))
  }
}
