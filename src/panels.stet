// The two trees' panels, each with a picture and a caption.
import extra/term_ui as ui
import extra/tui { Style }
import ./avl_story
import ./btree_story
import ./picture
import ./still { Still }
import ./trees { Films }

// Two panels side by side need this many columns to be worth reading.
const narrowest_pair = 70

// From this many rows, stacked panels are deep enough, and each tree gets the whole width.
const roomy_stack = 36

pub fn show(films: Films, played: Size) {
  ui.with_size((columns, rows) => {
    if columns < narrowest_pair or rows >= roomy_stack {
      ui.column(height: :fill, () => both(films, played))
    } else {
      ui.row(height: :fill, () => both(films, played))
    }
  })
}

fn both(films: Films, played: Size) {
  panel("AVL tree", avl_story.still_at(films.avl, films.operation, played))
  panel(
    "B-tree of order {films.btree.order}",
    btree_story.still_at(films.btree, films.operation, played),
  )
}

fn panel(title: Str, still: Still) {
  color = picture.color(still.mood)
  border = if still.mood is :repairing { Style { color } } else { Style { dim: true } }
  ui.panel(title, width: :fill, height: :fill, border_style: border, children: () => {
    ui.canvas((edit frame) => picture.draw(edit frame, still))
    ui.column(padding: (1, 0), children: () => {
      ui.label(still.headline, Style { color, bold: true })
      ui.text(still.sentence)
    })
  })
}
