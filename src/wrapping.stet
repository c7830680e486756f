// Fits a node's label, a line of keys or a question's choices into fewer columns than it has.
import extra/tui

// Stands for the keys that there's no row for, and closes the node.
const more_keys = " …]"

// Puts as many whole items on each line as fit, with `gap` between them.
pub fn pack(items: [Str], gap: Str, columns: Size) -> List<Text> {
  var lines = List<Text>()
  for item in items {
    if edit lines.last() is some(line) and line.size + gap.size + item.size <= columns {
      line.add(gap)
      line.add(item)
    } else {
      lines.push(item)
    }
  }

  lines
}

// Breaks only between keys, since part of a key would read as another key. Whatever is left out is
// marked by "…".
pub fn wrap(label: Str, columns: Size, rows: Size) -> List<Text> {
  var lines = pack(label.words().list(), " ", columns)
  if 0 < rows < lines.size {
    lines.truncate(rows)
    lines[rows - 1] = cut_short(lines[rows - 1], columns)
  }

  lines.map(line => tui.truncate(line, columns))
}

fn cut_short(line: Str, columns: Size) -> Text {
  marked = "{line}{more_keys}"
  if tui.display_width(marked) <= columns { return marked }
  (front, some(_)) = line.cut_last(' ') else return marked
  cut_short(front, columns)
}

// Returns as many of a line's last keys as fit, after "… " if there are more. If not even one fits,
// the "…" touches what's left of it.
pub fn last_keys(line: Str, columns: Size) -> Text {
  if line.size <= columns { return line }
  end = line.last_bytes(max(columns - 1, 0))
  if end.cut(' ') is (_, some(keys)) and not keys.is_blank() { "… {keys}" } else { "…{end}" }
}
