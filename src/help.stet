// The keys and the symbols, in brief at the bottom of the screen and in full on request.
import extra/term_ui as ui
import extra/tui { Run, Style }
import ./app { App }
import ./arrangement { Area, Slot }
import ./picture

const bold = Style { bold: true }
const dim = Style { dim: true }

// A key and what it does.
type Hint = (Text, Text)

const first_hints: List<Hint> = [
  ("t", "take the tour"),
  ("a", "add keys"),
  ("g", "add random keys"),
  ("z", "quiz"),
  ("?", "help"),
  ("q", "quit"),
]

const main_hints: List<Hint> = [
  ("←→", "step"),
  ("↑↓", "revisit"),
  ("a", "add"),
  ("f", "find"),
  ("r", "remove"),
  ("e", "edit"),
  ("?", "help"),
  ("q", "quit"),
]

// These follow the digits that answer.
const question_hints: List<Hint> = [
  ("←", "back"),
  ("↓", "skip"),
  ("m", "mistakes"),
  ("z", "end the quiz"),
  ("?", "help"),
  ("q", "quit"),
]

const prompt_hints: List<Hint> = [
  ("Enter", "go"),
  ("Space", "another key"),
  ("a f r", "add, find or remove"),
  ("Esc", "cancel"),
]

const all_keys: List<Hint> = [
  ("a  f  r", "add, find or remove keys, after all the operations"),
  ("→ Space  ←", "one step forward, or back"),
  ("Enter  n", "finish this operation, or skip to the next repair"),
  ("p", "play by itself, until you press a key"),
  ("↑ ↓", "previous or next operation (also PgUp PgDn Home End)"),
  ("e  i  x", "edit this operation, insert one before it, or cut it"),
  ("u", "undo the last change to the operations"),
  ("t  g", "start the tour, or grow the trees by ten random keys"),
  ("o", "change the B-tree's order: the most children a node has"),
  ("z", "turn the quiz on or off: name each repair by a digit"),
  ("m", "in the quiz, go to the next incorrect answer"),
  ("Tab", "show one tree, the other, or both"),
  ("q", "quit"),
]

// A symbol as it's drawn, and what it means.
const symbols: List<(Text, Style, Text)> = [
  ("30", picture.focus_style(:searching), "where a search ends"),
  ("30", picture.focus_style(:repairing), "out of balance, too full or too empty"),
  ("30", picture.partner_style, "also takes part in this step"),
  ("30", picture.moved_style, "just placed, moved or found"),
  ("30⁺¹", Style {}, "the right side's height minus the left's, unless 0"),
  ("△12  ⋮", dim, "12 keys folded away, or more levels above"),
  ("+ ? ×", Style {}, "an addition, a search or a removal"),
]

const key_columns = 12
const meaning_columns = widest(all_keys.map(key => key.1) + symbols.map(symbol => symbol.2))

// The size of the help when it needn't wrap or scroll. It has a border all round, a blank column on
// each side, and a line between the keys and the symbols.
const dialog_columns = key_columns + meaning_columns + 4
const dialog_rows = all_keys.size + symbols.size + 3

fn widest(texts: [Text]) -> Size { texts.map(text => tui.display_width(text)).max() else 0 }

pub fn hints(app: App) {
  if app.is_playing { return ui.label(" Playing. Press any key to pause.", dim) }
  shown = if app.prompt is not none {
    prompt_hints
  } else if app.asked() is some((_, question)) {
    [("1-{question.last_digit}", "answer")] + question_hints
  } else if app.player.history.size() == 0 {
    first_hints
  } else {
    main_hints
  }

  var runs = List<Run>()
  for (key, meaning) in shown {
    runs.extend([Run { text: " {key} ", style: bold }, Run { text: "{meaning} ", style: dim }])
  }

  ui.styled_text(runs, wraps: false)
}

pub fn dialog() {
  ui.dialog("help", "Keys and symbols", width: :at_most(dialog_columns), children: () => {
    for (key, meaning) in all_keys { explain(key, bold, meaning) }
    ui.separator()
    for (symbol, style, meaning) in symbols { explain(symbol, style, meaning) }
  })
}

// The columns of a panel's bottom border, from its left end, that the help can't cut across. The
// help is in the middle of the screen, so it's above the last border if it fits in the area. One
// that's taller because it wraps is as wide as the screen, so it hides a border whole or not at
// all.
pub fn clear_columns(area: Area, slot: Slot) -> Size {
  if slot.is_at_bottom and area.rows >= dialog_rows { return slot.columns }
  help_left = (area.columns - dialog_columns) / 2
  (help_left - slot.left).clamp(0, slot.columns)
}

fn explain(symbol: Str, style: Style, meaning: Str) {
  ui.row(() => {
    ui.styled_text([Run { text: symbol, style }], width: :fixed(key_columns))
    ui.text(meaning, width: :fill)
  })
}
