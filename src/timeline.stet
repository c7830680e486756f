// The row that lists the operations around the one on show.
import extra/tui { Frame, Run, Style }
import ./operation { Operation }

// The mark at either end, when there are more operations that way.
const more = "…"

pub fn draw(edit frame: Frame, operations: [Operation], current: Size) {
  if operations.is_empty() { return }
  (from, to) = window(operations, current, frame.columns - 2 * tui.display_width(more))
  var runs: List<Run> = [Run { text: if from > 0 { more } else { "" } }]

  // The brackets mark the current one even where there's no color. Only it can be too wide to fit.
  room = max(frame.columns - tui.row_width(runs), 0)
  bracketed = tui.truncate("[{label(operations[current])}]", room)
  for at in from..to {
    runs.push(
      if at == current {
        Run { text: bracketed, style: Style { bold: true, reverse: true } }
      } else {
        Run { text: " {label(operations[at])} ", style: Style { dim: at > current } }
      }
    )
  }

  if to < operations.size { runs.push(Run { text: more }) }
  frame.put_row(0, 0, runs)
}

fn label(operation: Operation) -> Text { "{operation.verb.sign}{operation.key}" }

fn width(operation: Operation) -> Int { tui.display_width(label(operation)) + 2 }

// Returns the range of operations that fits, with the current one as near its middle as can be.
fn window(operations: [Operation], current: Size, columns: Int) -> (Size, Size) {
  var from = current, to = current + 1, room = columns - width(operations[current])
  loop {
    shown = to - from
    if from > 0 and width(operations[from - 1]) <= room {
      from -= 1
      room -= width(operations[from])
    }

    if to < operations.size and width(operations[to]) <= room {
      room -= width(operations[to])
      to += 1
    }

    if to - from == shown { return (from, to) }
  }
}
