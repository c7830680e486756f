// What the screen shows.
import extra/term_ui as ui
import extra/tui { Frame, Run, Style }
import ./app { App }
import ./controls
import ./help
import ./panels
import ./player { Player }
import ./prompt { Prompt }
import ./timeline
import ./wrapping

// Long enough to read the captions.
const step_time = 2s

// The columns that the longest key takes on the prompt, with "… " before it and a space after.
const room_for_any_key = 23

const bold = Style { bold: true }
const dim = Style { dim: true }

pub fn show(edit app: App) {
  ui.intercept_keys(event => controls.handle(edit app, event))
  if app.is_playing and ui.every("play", step_time) { app.play_one_step() }

  heading(app.player)
  ui.canvas(height: :fixed(1), (edit frame) => {
    timeline.draw(edit frame, app.player.history.operations, app.player.at)
  })

  ui.with_size((columns, rows) => {
    panels.show(app.player, app.zoom, columns, rows)
    if app.prompt is some(prompt) {
      ui.canvas(height: :fixed(1), (edit frame) => draw_prompt(edit frame, app, prompt))
    }
  })

  if app.notice.is_empty() {
    help.hints(app)
  } else {
    ui.label(" {app.notice}", Style { color: :red })
  }

  if app.shows_help { help.dialog() }
}

fn heading(player: Player) {
  films = player.films() else return ui.label(" Search Trees in Slow Motion", bold)
  progress = if player.is_finished() {
    "done"
  } else {
    "step {player.scene + 1} of {films.scene_count()}"
  }

  ui.styled_text(
    runs: [
      Run { text: " {films.operation.verb.title} {films.operation.key}", style: bold },
      Run { text: " · {progress}" },
      Run { text: " · operation {player.at + 1} of {player.history.size()}", style: dim },
    ],
    wraps: false,
  )
}

// The place in the history is left out if it would crowd out the keys.
fn prompt_title(app: App, prompt: Prompt, columns: Size) -> Text {
  short = " {prompt.verb.title}: "
  title = match app.place {
    :last => return short
    :before_current => " Before operation {app.player.at + 1}, {prompt.verb.name}: "
    :instead_of_current => " In place of operation {app.player.at + 1}, {prompt.verb.name}: "
  }

  if title.size + min(prompt.text.size, room_for_any_key) < columns { title } else { short }
}

// A line that's too long scrolls, so that its end stays in view.
fn draw_prompt(edit frame: Frame, app: App, prompt: Prompt) {
  title = prompt_title(app, prompt, frame.columns)
  typed = wrapping.last_keys(prompt.text, max(frame.columns - title.size - 1, 0))
  frame.put_row(0, 0, [Run { text: title, style: bold }, Run { text: typed }])
  frame.cursor = (title.size + tui.display_width(typed), 0)
}
