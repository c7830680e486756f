// What the screen shows.
import extra/term_ui as ui
import extra/tui { Run, Style }
import ./app { App }
import ./arrangement { Area }
import ./controls
import ./help
import ./panels
import ./player { Player }
import ./prompt_row
import ./timeline

// Long enough to read the captions.
const step_time = 2s

// The smallest screen on which each panel has a row for its highlighted node, with the prompt open.
const least_columns = 30
const least_rows = 12

const bold = Style { bold: true }
const dim = Style { dim: true }

pub fn show(edit app: App) {
  ui.with_size((columns, rows) => {
    if columns < least_columns or rows < least_rows {
      ask_for_room(edit app)
    } else {
      show_trees(edit app)
    }
  })
}

// The size comes first, since it's the last thing that should be cut off.
fn ask_for_room(edit app: App) {
  ui.intercept_keys(controls.handle_without_room)
  app.is_playing = false
  ui.text("{least_columns} by {least_rows} is needed to show the trees.")
}

fn show_trees(edit app: App) {
  ui.intercept_keys(event => controls.handle(edit app, event))
  if app.is_playing and ui.every("play", step_time) { app.play_one_step() }

  heading(app.player)
  ui.canvas(height: :fixed(1), (edit frame) => {
    timeline.draw(edit frame, app.player.history.operations, app.player.at)
  })

  ui.with_size((columns, rows) => {
    panels.show(app, Area { columns, rows })
    if app.prompt is some(prompt) {
      ui.canvas(height: :fixed(1), (edit frame) => {
        prompt_row.draw(edit frame, prompt, app.player.at)
      })
    }
  })

  if app.notice.is_empty() {
    help.hints(app)
  } else {
    ui.label(" {app.notice}", Style { color: :red })
  }

  if app.shows_help { help.dialog() }
}

fn heading(player: Player) {
  score = Run {
    text: player.quiz.map(quiz => " · score {quiz.correct_count()}/{quiz.answers.size}") else "",
  }

  title = Run { text: " Search Trees in Slow Motion", style: bold }
  films = player.films() else return ui.styled_text([title, score], wraps: false)
  progress = if player.is_finished() {
    "done"
  } else if player.quiz is not none {
    // The total would tell a single rotation from a double one, or a borrow from a merge.
    "step {player.scene + 1}"
  } else {
    "step {player.scene + 1} of {films.scene_count()}"
  }

  ui.styled_text(
    runs: [
      Run { text: " {films.operation.verb.title} {films.operation.key}", style: bold },
      Run { text: " · {progress}" },
      score,
      Run { text: " · operation {player.at + 1} of {player.history.size()}", style: dim },
    ],
    wraps: false,
  )
}
