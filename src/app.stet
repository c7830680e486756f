// The state of the interface, and what a student can do to it. It knows nothing about the screen.
import ./operation { Operation, Verb }
import ./prompt { Prompt }

pub type App {
  pub readonly operations: List<Operation> = [],
  pub prompt: Prompt? = none,
  // Why the last key press was refused, if it was.
  pub notice: Text = "",
}

pub fn App.new() -> App { App {} }

pub fn App.ask(edit self, verb: Verb, text: Str = "") { @prompt = Prompt.new(verb, text) }

// Carries out what's on the prompt. A mistake leaves the prompt open, to be corrected.
pub fn App.submit(edit self) {
  prompt = @prompt else return
  operations = prompt.operations() catch e {
    @notice = "A key is a whole number that fits in 64 bits, and {e.word} isn't one."
    return
  }

  @prompt = none
  @operations.append(operations)
}
