// The row that shows the prompt, as in "Add: 1 2 3 remove: 2".
import extra/tui { Frame, Run, Style }
import ./operation { Verb }
import ./prompt { Prompt }
import ./wrapping

// The columns that the longest key takes on the prompt, with "… " before it and a space after.
const room_for_any_key = 23
const room_for_any_verb = " remove: ".size

const bold = Style { bold: true }

// A line that's too long scrolls, so that its end stays in view. The title has the verb of the
// first keys on show, which needn't be the one that the line opened with. `current` is the position
// of the operation on show.
pub fn draw(edit frame: Frame, prompt: Prompt, current: Size) {
  clauses = prompt.clauses
  var first = clauses.size - 1, keys = clauses[first].text[..], later = List<Run>()

  // A change of verb is shown as long as the key before it fits too.
  while first > 0 {
    earlier = clauses[first - 1]
    runs = [Run { text: " {clauses[first].verb.name}: ", style: bold }, Run { text: keys }] + later
    shortest = "{title(prompt, current, earlier.verb, frame.columns)}… {last_word(earlier.text)}"
    if tui.display_width(shortest) + tui.row_width(runs) >= frame.columns { break }
    (first, keys, later) = (first - 1, earlier.text.trim_end(), runs)
  }

  heading = title(prompt, current, clauses[first].verb, frame.columns)
  room = max(frame.columns - heading.size - tui.row_width(later) - 1, 0)
  typed = wrapping.last_keys(if first > 0 { "… {keys}" } else { keys }, room)
  row = [Run { text: heading, style: bold }, Run { text: typed }] + later
  frame.put_row(0, 0, row)
  frame.cursor = (tui.row_width(row), 0)
}

// The place in the history is left out if it would crowd out the keys.
fn title(prompt: Prompt, current: Size, verb: Verb, columns: Size) -> Text {
  short = " {verb.title}: "
  long = match prompt.place {
    :last => return short
    :before_current => " Before operation {current + 1}, {verb.name}: "
    :instead_of_current => " In place of operation {current + 1}, {verb.name}: "
  }

  for_keys = min(prompt.clauses.sum(clause => clause.text.size), room_for_any_key)
  for_verb = if prompt.clauses.size > 1 { room_for_any_verb } else { 0 }
  if long.size + for_keys + for_verb < columns { long } else { short }
}

fn last_word(text: Str) -> Str {
  (front, last) = text.trim_end().cut_last(' ')
  last else front
}
