// Draws the two trees' panels, each with a picture, a caption and the totals of its repairs.
import extra/term_ui as ui
import extra/tui { Style }
import ./app { App }
import ./arrangement { Area, Slot }
import ./border
import ./caption
import ./contents
import ./help
import ./picture
import ./trees { Films, TreeKind }

// The columns, or the rows, that a panel's border takes.
const borders = 2

pub fn show(app: App, area: Area) {
  films = app.player.films()
  area.lay_out(app, slot => {
    clear_columns = if app.shows_help { help.clear_columns(area, slot) } else { slot.columns }
    panel(app, films, slot, clear_columns)
  })
}

// The totals have to fit in the first `clear_columns` of the bottom border.
fn panel(app: App, films: Films?, slot: Slot, clear_columns: Size) {
  (columns, rows) = (max(slot.columns - borders, 0), max(slot.rows - borders, 0))
  (shown, words) = contents.choose(app, films, slot.tree, columns, rows)
  color = picture.color(shown.mood)
  style = if shown.mood is :repairing { Style { color } } else { Style { dim: true } }
  name = border.title(slot.tree, app.player.history.order(), words.tag)
  ui.panel(name, width: :fill, height: :fill, border_style: style, children: () => {
    ui.canvas((edit frame) => picture.draw(edit frame, shown))
    ui.column(
      height: :at_most(words.most_rows),
      padding: (caption.margin, 0),
      children: () => ui.styled_text(words.runs),
    )
    bottom_border(app, slot.tree, clear_columns)
  })
}

// A panel has no title at the bottom, so this floats the totals over the row below its caption.
fn bottom_border(app: App, tree: TreeKind, columns: Size) {
  totals = app.player.totals(tree) else return
  text = border.fitted_totals(totals, tree, columns - borders - 2 * caption.margin) else return
  ui.overlay(:below, () => ui.label(" {text} "))
}
