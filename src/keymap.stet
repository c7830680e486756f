// Which command each key on the keyboard gives, and all that depends on which command it is.
import extra/tui { Event, Key }
import ./operation { Verb }

// - `opens_prompt`: it does its job even if it stops the playing or closes the help, since the rest
//   of a line may be typed straight after it.
// - `waits_for_answer`: it's refused while a question is being asked.
// - `is_urgent`: the event loop has to see its key by itself, and never in a bundle (bursts.stet).
//   That's so for any command that quits, starts a timer or opens a dialog. The loop keeps those,
//   and only starts one afresh if it has seen the view without it.
pub table Command | opens_prompt: Bool | waits_for_answer: Bool | is_urgent: Bool {
  verb(Verb)      | true               | false                  | false
  ask_to_remove   | true               | false                  | false
  ask_to_change   | true               | false                  | false
  ask_to_insert   | true               | false                  | false
  digit(Int)      | true               | false                  | false
  minus           | true               | false                  | false
  answer(Int)     | false              | false                  | false  // what a digit means at a question
  step_forward    | false              | true                   | false
  finish          | false              | true                   | false
  skip_to_repair  | false              | true                   | false
  play            | false              | true                   | true
  step_back       | false              | false                  | false
  go_by(Int)      | false              | false                  | false
  go_to_start     | false              | false                  | false
  go_to_end       | false              | false                  | false
  go_to_mistake   | false              | false                  | false
  cut             | false              | false                  | false
  undo            | false              | false                  | false
  grow            | false              | false                  | false
  start_tour      | false              | false                  | false
  next_order      | false              | false                  | false
  toggle_quiz     | false              | false                  | false
  next_zoom       | false              | false                  | false
  help            | false              | false                  | true
  quit            | false              | false                  | true
}

// The number of operations that Page Up and Page Down skip.
const page_size = 10

// Returns the key that was pressed, unless it's one of the event loop's, such as Ctrl-C.
pub fn key_of(event: Event) -> Key? {
  match event {
    :key(key, :plain) => key
    // Some terminals send these for Backspace and Enter.
    :key(:char('h'), :ctrl) => :backspace
    :key(:char('j'), :ctrl) => :enter
    else => none
  }
}

// A capital gives the same command as its small letter. Nothing else has to allow for Caps Lock.
pub fn command_for(key: Key) -> Command? {
  match if key is :char(char) { Key.char(char.lower_ascii()) } else { key } {
    :char('a') => :verb(:add)
    :char('f') => :verb(:find)
    :char('r') => :verb(:remove)
    // It's no verb on an open prompt, or else "add 5" would remove 5.
    :char('d') => :ask_to_remove
    :char('e') => :ask_to_change
    :char('i') => :ask_to_insert
    :char(other) if other.to_digit(10) is some(digit) => :digit(digit)
    :char('-') => :minus
    :char(' ') | :right => :step_forward
    :enter => :finish
    :char('n') => :skip_to_repair
    :char('p') => :play
    :backspace | :left => :step_back
    :up => :go_by(-1)
    :down => :go_by(1)
    :page_up => :go_by(-page_size)
    :page_down => :go_by(page_size)
    :home => :go_to_start
    :end => :go_to_end
    :char('m') => :go_to_mistake
    :char('x') | :delete => :cut
    :char('u') => :undo
    :char('g') => :grow
    :char('t') => :start_tour
    :char('o') => :next_order
    :char('z') => :toggle_quiz
    :tab => :next_zoom
    :char('?' | 'h') => :help
    :char('q') => :quit
    else => none
  }
}

pub fn command_in(event: Event) -> Command? { command_for(try key_of(event)) }
