// Chooses a panel's words for the room that it has.
import extra/tui { Run, Style }
import ./choices { Menu }
import ./picture
import ./question { Problem }
import ./quiz { Answer }
import ./still { Still }

// The blank columns on each side of a caption.
pub const margin = 1

pub data Caption {
  // This is one piece of text, so that it's cut from its end, and the headline is the last to go.
  runs: List<Run>,
  most_rows: Size,
  // What goes in the panel's title, because there's no row for it.
  tag: Text = "",
}

// The columns for a caption, and the rows that leave the focus with its lines, or else by itself.
pub data Room { columns: Size, rows: Size, tight_rows: Size }

pub fn Room.new(still: Still, columns: Size, rows: Size) -> Room {
  Room {
    columns: max(columns - 2 * margin, 0),
    rows: max(rows - picture.least_rows(still, columns), 1),
    tight_rows: max(rows - picture.focus_rows(still, columns), 1),
  }
}

fn Room.holds(self, caption: Caption) -> Bool {
  tui.wrap(caption.runs, @columns).size <= caption.most_rows
}

// In a short panel, it's cut to leave room for the focus.
pub fn usual(still: Still, room: Room) -> Caption {
  Caption { runs: under_headline(still, [still.sentence]), most_rows: room.rows }
}

// How much a question says of the node in trouble.
type Facts = trouble_and_clue | clue | nothing

// A question's wordings, fullest first, so each row shows what gives way next. The rule for ties
// only gets rows that the clue and the choices don't need, so it may come back as they shorten.
table Wording      | facts: Facts      | has_tie_rule: Bool | menu: Menu | has_headline: Bool {
  whole            | :trouble_and_clue | true               | :full      | true
  without_trouble  | :clue             | true               | :full      | true
  without_rule     | :clue             | false              | :full      | true
  short_with_rule  | :clue             | true               | :short     | true
  short            | :clue             | false              | :short     | true
  without_clue     | :nothing          | false              | :short     | true
  without_headline | :nothing          | false              | :short     | false
  one_row          | :nothing          | false              | :one_row   | false
}

// A choice mustn't be cut off, so this takes the fullest wording that fits.
pub fn asking(still: Still, problem: Problem, room: Room) -> Caption {
  keys = still.tree.at(still.focus).own_keys()
  for wording in Wording.all {
    caption = wording.caption(still, problem, keys, room)
    if room.holds(caption) { return caption }
  }

  Wording.one_row.caption(still, problem, keys, room)
}

fn Wording.caption(self, still: Still, problem: Problem, keys: [Int], room: Room) -> Caption {
  menu = @menu.text(problem, keys, room.columns)

  // The rows above and below the focus give way before anything but the trouble does.
  most_rows = if self is :whole { room.rows } else { room.tight_rows }
  if not @has_headline {
    return Caption { runs: [Run { text: menu }], most_rows, tag: still.headline }
  }

  facts = match @facts {
    :trouble_and_clue => "{still.trouble} {still.clue}"
    :clue => still.clue
    :nothing => ""
  }

  rule = if @has_tie_rule { choices.tie_rule(problem, keys) } else { "" }
  Caption { runs: under_headline(still, [facts.trim_end(), rule, menu]), most_rows }
}

// The verdict only takes a row if that costs the usual caption nothing.
pub fn marked(still: Still, problem: Problem, answer: Answer, room: Room) -> Caption {
  choice = choices.chosen(problem, still.tree.at(still.focus).own_keys(), answer.digit)
  (mark, detail) = if answer.is_correct {
    (Run { text: "Correct", style: Style { color: :green, bold: true } }, "\n")
  } else {
    (
      Run { text: "Incorrect", style: Style { color: :red, bold: true } },
      ": you chose to {choice}\n",
    )
  }

  unmarked = usual(still, room)
  whole = Caption { runs: [mark, Run { text: detail }] + unmarked.runs, most_rows: room.tight_rows }
  if room.holds(whole) { whole } else { Caption { ..unmarked, tag: mark.text } }
}

fn under_headline(still: Still, paragraphs: [Str]) -> List<Run> {
  style = Style { color: picture.color(still.mood), bold: true }
  text = paragraphs.filter(paragraph => not paragraph.is_empty()).join("\n")
  [Run { text: still.headline, style }, Run { text: "\n{text}" }]
}
