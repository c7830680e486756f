// The state of the interface, and what a student can do to it. It knows nothing about the screen.
import ./operation { Verb }
import ./player { Player }
import ./prompt { Prompt }

pub type App {
  pub player: Player,
  pub prompt: Prompt? = none,
  // Why the last key press was refused, if it was.
  pub notice: Text = "",
}

pub fn App.new() -> App { App { player: Player.new() } }

pub fn App.ask(edit self, verb: Verb, text: Str = "") { @prompt = Prompt.new(verb, text) }

// Carries out what's on the prompt. A mistake leaves the prompt open, to be corrected.
pub fn App.submit(edit self) {
  prompt = @prompt else return
  operations = prompt.operations() catch e {
    @notice = "A key is a whole number that fits in 64 bits, and {e.word} isn't one."
    return
  }

  @prompt = none
  end = @player.history.size()
  if not operations.is_empty() { @player.replace(end, end, operations) }
}
