// Someone at the keyboard, for tests that type and read the screen by turns.
import extra/term_ui as ui
import extra/tui { Frame }
import ./app { App }
import ./view

pub data Student { app: App, session: ui.Session }

pub fn Student.new(size: (Int, Int) = (80, 24)) -> Student {
  Student { app: App.new(seed: 1), session: ui.Session.new(size) }
}

// Returns the screen after these keys.
pub fn Student.press(edit self, keys: Str) -> Frame {
  @session.send_keys(keys, uses_alt: false)
  @session.render((edit provider) => with ui.View = edit provider { view.show(edit @app) })
}

// Types the keys, and expects all of these texts on the screen.
pub fn Student.sees(edit self, keys: Str, texts: [Str]) {
  screen = @press(keys).text()
  for text in texts { expect screen.contains(text) }
}
