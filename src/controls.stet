// What each key on the keyboard does.
import extra/term_ui as ui
import extra/tui { Event, Key }
import ./app { App }
import ./bursts
import ./prompt { verb_for }

// The number of operations that Page Up and Page Down skip.
const page_size = 10

// Returns whether the event was taken. Ctrl-C, Ctrl-Z and Ctrl-L are left to the event loop.
pub fn handle(edit app: App, event: Event) -> Bool {
  match event {
    // Some terminals send these for Backspace and Enter.
    :key(:char('h'), :ctrl) => return handle(edit app, :key(:backspace, :plain))
    :key(:char('j'), :ctrl) => return handle(edit app, :key(:enter, :plain))
    // These scroll the help, on a screen that's too short for it.
    :key(:page_up | :page_down, _) if app.shows_help => return false
    :key(key, :plain) if (app.is_playing or app.shows_help) and not opens_prompt(app, small(key)) =>
      app.interrupt()
    :key(key, :plain) => {
      app.interrupt()
      if app.prompt is none { press(edit app, small(key)) } else { press_at_prompt(edit app, key) }
    }
    :paste(text) if bursts.keys_in(text) is some(keys) => for key in keys {
      _ = handle(edit app, key)
    }
    :paste(text) => {
      app.interrupt()
      app.type_text(text)
    }
    else => return false
  }

  true
}

// The same, on a screen that's too small to show what a key would do.
pub fn handle_without_room(event: Event) -> Bool {
  if event is not :key(:char('q' | 'Q'), :plain) { return false }
  ui.quit()
  true
}

// Caps Lock never changes what a key does. Only the prompt gets the capital, to name it as typed.
fn small(key: Key) -> Key {
  if key is :char(char) { :char(char.lower_ascii()) } else { key }
}

// The rest of a line may be typed straight after one of these, so it mustn't be lost.
fn opens_prompt(app: App, key: Key) -> Bool {
  if key is :char('0'..='9') { return app.asked() is none }
  key is :char('-' | 'a' | 'f' | 'r' | 'd' | 'e' | 'i')
}

fn press(edit app: App, key: Key) {
  match key {
    :char(' ' | 'n' | 'p') | :right | :enter if app.asked() is some((_, question)) =>
      app.notice = "Answer first: press 1 to {question.last_digit}."
    :char(char) if char.to_digit(10) is some(digit) and app.asked() is not none => app.answer(digit)
    :char(' ') | :right => app.player.step_forward()
    :backspace | :left => app.player.step_back()
    :enter => app.finish()
    :char('n') => app.player.skip_to_repair()
    :char('p') => app.play_one_step()
    :up => app.player.go_to(app.player.at - 1)
    :down => app.player.go_to(app.player.at + 1)
    :page_up => app.player.go_to(app.player.at - page_size)
    :page_down => app.player.go_to(app.player.at + page_size)
    :home => app.player.go_to(0)
    :end => app.player.go_to(app.player.history.size())
    :char('e') => app.ask_to_change()
    :char('i') => app.ask_to_insert()
    :char('x') | :delete => app.cut_current()
    :char('u') => app.undo()
    :char('g') => app.grow()
    :char('t') => app.start_tour()
    :char('o') => app.player.next_order()
    :char('z') => app.player.toggle_quiz()
    :char('m') => app.go_to_mistake()
    :tab => app.next_zoom()
    :char('?') | :char('h') => app.shows_help = true
    :char('q') => ui.quit()
    :char(digit) if digit is '0'..='9' | '-' => app.type_text("{digit}")
    :char('d') => app.ask(:remove)
    :char(letter) => if verb_for(letter) is some(verb) { app.ask(verb) }
    else => {}
  }
}

fn press_at_prompt(edit app: App, key: Key) {
  edit prompt = app.prompt else return
  match key {
    :enter => app.submit()
    :escape => app.prompt = none
    :backspace => prompt.backspace()
    :tab => prompt.append("\t")
    :char(char) => prompt.append("{char}")
    else => {}
  }
}
