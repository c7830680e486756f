// Chooses a panel's words for the room that it has.
import extra/tui { Run, Style }
import ./choices
import ./picture
import ./question { Problem }
import ./quiz { Answer }
import ./still { Still }

// The blank columns on each side of a caption.
pub const margin = 1

pub data Caption {
  // This is one piece of text, so that it's cut from its end, and the headline is the last to go.
  runs: List<Run>,
  most_rows: Size,
  // What goes in the panel's title, because there's no row for it.
  tag: Text = "",
}

// The columns for a caption, and the rows that leave the focus with its lines, or else by itself.
pub data Room { columns: Size, rows: Size, tight_rows: Size }

pub fn Room.new(still: Still, columns: Size, rows: Size) -> Room {
  Room {
    columns: max(columns - 2 * margin, 0),
    rows: max(rows - picture.least_rows(still, columns), 1),
    tight_rows: max(rows - picture.focus_rows(still, columns), 1),
  }
}

fn Room.holds(self, caption: Caption) -> Bool {
  tui.wrap(caption.runs, @columns).size <= caption.most_rows
}

// In a short panel, it's cut to leave room for the focus.
pub fn usual(still: Still, room: Room) -> Caption {
  Caption { runs: under_headline(still, [still.sentence]), most_rows: room.rows }
}

// A choice mustn't be cut off, so this takes the fullest wording that fits. The rule for ties only
// gets rows that the clue and the choices don't need.
pub fn asking(still: Still, problem: Problem, room: Room) -> Caption {
  keys = still.tree.at(still.focus).own_keys()
  (menus, rule) = (choices.menus(problem, keys, room.columns), choices.tie_rule(problem, keys))
  (whole, most_rows) = ("{still.trouble} {still.clue}", room.tight_rows)
  wordings = [
    Caption {
      runs: under_headline(still, [whole.trim_end(), rule, menus.full]),
      most_rows: room.rows,
    },
    Caption { runs: under_headline(still, [still.clue, rule, menus.full]), most_rows },
    Caption { runs: under_headline(still, [still.clue, menus.full]), most_rows },
    Caption { runs: under_headline(still, [still.clue, rule, menus.short]), most_rows },
    Caption { runs: under_headline(still, [still.clue, menus.short]), most_rows },
    Caption { runs: under_headline(still, [menus.short]), most_rows },
    Caption { runs: [Run { text: menus.short }], most_rows, tag: still.headline },
  ]
  if wordings.first_where(wording => room.holds(wording)) is some(fullest) { return fullest }
  Caption { runs: [Run { text: menus.one_row }], most_rows, tag: still.headline }
}

// The verdict only takes a row if that costs the usual caption nothing.
pub fn marked(still: Still, problem: Problem, answer: Answer, room: Room) -> Caption {
  choice = choices.chosen(problem, still.tree.at(still.focus).own_keys(), answer.digit)
  (mark, detail) = if answer.is_correct {
    (Run { text: "Correct", style: Style { color: :green, bold: true } }, "\n")
  } else {
    (
      Run { text: "Incorrect", style: Style { color: :red, bold: true } },
      ": you chose to {choice}\n",
    )
  }

  unmarked = usual(still, room)
  whole = Caption { runs: [mark, Run { text: detail }] + unmarked.runs, most_rows: room.tight_rows }
  if room.holds(whole) { whole } else { Caption { ..unmarked, tag: mark.text } }
}

fn under_headline(still: Still, paragraphs: [Str]) -> List<Run> {
  style = Style { color: picture.color(still.mood), bold: true }
  text = paragraphs.filter(paragraph => not paragraph.is_empty()).join("\n")
  [Run { text: still.headline, style }, Run { text: "\n{text}" }]
}
