// Carries out each key's command, or else hands the key to the prompt.
import extra/term_ui as ui
import extra/tui { Event, Key }
import ./app { App }
import ./bursts
import ./keymap

// Returns whether the event was taken. Ctrl-C, Ctrl-Z and Ctrl-L are left to the event loop.
pub fn handle(edit app: App, event: Event) -> Bool {
  match event {
    // These scroll the help, on a screen that's too short for it.
    :key(:page_up | :page_down, _) if app.shows_help => return false
    :paste(text) if bursts.keys_in(text) is some(keys) => for key in keys {
      _ = handle(edit app, key)
    }
    :paste(text) => {
      app.interrupt()
      app.type_text(text)
    }
    else => press(edit app, keymap.key_of(event) else return false)
  }

  true
}

// The same, on a screen that's too small to show what a key would do.
pub fn handle_without_room(event: Event) -> Bool {
  if keymap.command_in(event) is not some(:quit) { return false }
  ui.quit()
  true
}

fn press(edit app: App, key: Key) {
  was_busy = app.is_playing or app.shows_help
  app.interrupt()
  if app.prompt is not none { return press_at_prompt(edit app, key) }

  var command = keymap.command_for(key) else return
  if command is :digit(digit) and app.asked() is not none { command = :answer(digit) }
  if was_busy and not command.opens_prompt { return }
  if command.waits_for_answer and app.asked() is some((_, question)) {
    app.notice = "Answer first: press 1 to {question.last_digit}."
  } else {
    carry_out(edit app, command)
  }
}

fn carry_out(edit app: App, command: keymap.Command) {
  match command {
    :verb(verb) => app.ask(verb)
    :ask_to_remove => app.ask(:remove)
    :ask_to_change => app.ask_to_change()
    :ask_to_insert => app.ask_to_insert()
    :digit(digit) => app.type_text("{digit}")
    :minus => app.type_text("-")
    :answer(digit) => app.answer(digit)
    :step_forward => app.player.step_forward()
    :finish => app.finish()
    :skip_to_repair => app.player.skip_to_repair()
    :play => app.play_one_step()
    :step_back => app.player.step_back()
    :go_by(count) => app.player.go_to(app.player.at + count)
    :go_to_start => app.player.go_to(0)
    :go_to_end => app.player.go_to(app.player.history.size())
    :go_to_mistake => app.go_to_mistake()
    :cut => app.cut_current()
    :undo => app.undo()
    :grow => app.grow()
    :start_tour => app.start_tour()
    :next_order => app.player.next_order()
    :toggle_quiz => app.player.toggle_quiz()
    :next_zoom => app.next_zoom()
    :help => app.shows_help = true
    :quit => ui.quit()
  }
}

// The prompt gets a capital as it was typed, so that a refusal can name the word.
fn press_at_prompt(edit app: App, key: Key) {
  edit prompt = app.prompt else return
  match key {
    :enter => app.submit()
    :escape => app.prompt = none
    :backspace => prompt.backspace()
    :tab => prompt.append("\t")
    :char(char) => prompt.append("{char}")
    else => {}
  }
}
