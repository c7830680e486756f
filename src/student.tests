// Someone at the keyboard. Every test of the screen types through a Student, except those in
// main.tests, which run the real event loop.
import extra/term_ui as ui
import extra/tui { Frame }
import ./app { App }
import ./keyboard { end }
import ./plain { Plain }
import ./view

pub type Student { pub readonly app: App, session: ui.Session }

// The seed chooses the keys that `g` adds.
pub fn Student.new(size: (Int, Int) = (80, 24), seed: u64 = 1) -> Student {
  Student { app: App.new(seed), session: ui.Session.new(size) }
}

// Returns the screen after these keys.
pub fn Student.press(edit self, keys: Str) -> Frame {
  @session.send_keys(keys, uses_alt: false)
  @session.render((edit provider) => with ui.View = edit provider { view.show(edit @app) })
}

pub fn Student.look(edit self) -> Frame { @press("") }

// Types the keys, and expects all of these texts on the screen.
pub fn Student.sees(edit self, keys: Str, texts: [Str]) {
  screen = @press(keys).text()
  for text in texts { expect screen.contains(text) }
}

// Neither of these draws the screen, so the next key may arrive before that's done.
pub fn Student.resize(edit self, size: (Int, Int)) { @session.resize(size) }
pub fn Student.wait(edit self, time: Duration) { @session.advance(time) }

pub fn Student.has_quit(self) -> Bool { @session.has_quit() }

// Returns the screen after these keys are typed on a fresh start.
pub fn frame_after(keys: Str, size: (Int, Int) = (80, 24)) -> Frame {
  var user = Student.new(size)
  user.press(keys)
}

pub fn screen_after(keys: Str) -> Text { frame_after(keys).text() }

pub fn timeline_after(keys: Str) -> Text { screen_after(keys).lines()[1].trim() }

// Types the keys and then End. Expects these operations on the timeline, and `keys` in both trees.
pub fn expect_outcome(typed: Str, operations: Str, keys: [Int]) {
  var user = Student.new()
  row = user.press(typed + end).text().lines()[1].replace("[", " ").replace("]", " ")
  expect row.words().list().join(" ") == operations

  films = user.app.player.films() else panic("there are no operations")
  expect Plain.of(:avl(films.avl.end)).listed() == keys
  expect Plain.of(:btree(films.btree.end)).listed() == keys
}
