// The line on which a student types the keys to add, find or remove.
import ./keymap
import ./operation { Operation, Verb }

// A verb, and the keys that are typed after it. The text never begins with a space.
pub data Clause { verb: Verb, text: Text = "" }

// Where the operations on the prompt will go in the history.
pub type Place = last | before_current | instead_of_current

// What has become of a key that was offered to be changed.
type Offer =
  | untouched   // nothing has been typed yet
  | after_verb  // only verbs have, so a key that comes next takes its place
  | over        // it's now like any other text on the line, or none was offered

pub type Prompt {
  pub readonly place: Place,
  // Only the last can be empty, since a verb that has no key yet gives way to the next one.
  pub readonly clauses: List<Clause>,
  offer: Offer = :over,
} where clauses.size > 0

pub data NotAKey { word: Text }
pub data KeyMissing {}

pub fn Prompt.new(verb: Verb, place: Place = :last) -> Prompt {
  Prompt { place, clauses: [Clause { verb }] }
}

// A prompt to change the operation on show, which begins as that operation.
pub fn Prompt.offering(operation: Operation) -> Prompt {
  clause = Clause { verb: operation.verb, text: "{operation.key}" }
  Prompt { place: :instead_of_current, clauses: [clause], offer: :untouched }
}

// Takes what's typed or pasted.
pub fn Prompt.append(edit self, typed: Str) {
  for char in typed.chars {
    if keymap.command_for(:char(char)) is some(:verb(verb)) { @choose(verb) } else { @write(char) }
  }
}

fn Prompt.choose(edit self, verb: Verb) {
  if @offer is :untouched { @offer = :after_verb }
  edit last = @clauses[@clauses.size - 1]
  if last.text.is_empty() or @offer is :after_verb {
    last.verb = verb
  } else {
    @clauses.push(Clause { verb })
  }
}

// A wrong character is kept, so that "1.5" is refused at Enter and not quietly read as 15.
fn Prompt.write(edit self, char: Char) {
  replaces_offer = replace(edit @offer, :over) is :after_verb
  edit text = @clauses[@clauses.size - 1].text
  match char {
    ' ' | ',' | '\t' | '\r' | '\n' => if not text.is_empty() { text.push(' ') }
    _ if replaces_offer => text = "{char}"
    else => text.push_char(char)
  }
}

// Takes back the last character, or else the verb that has none after it.
pub fn Prompt.backspace(edit self) {
  @offer = :over
  if @clauses[@clauses.size - 1].text.pop() is none and @clauses.size > 1 { _ = @clauses.pop() }
}

// Returns an operation for each key on the line. One mistake refuses them all.
pub fn Prompt.operations(self) -> List<Operation> {
  var operations = List<Operation>()
  for at, clause in @clauses {
    if at > 0 and clause.text.is_empty() { fail KeyMissing {} }
    for word in clause.text.words() {
      key = word.to_int() else fail NotAKey { word }
      operations.push(Operation { verb: clause.verb, key })
    }
  }

  operations
}
