// The line on which a student types the keys to add, find or remove.
import ./operation { Operation, Verb }

pub type Prompt { pub verb: Verb, pub readonly text: Text = "" }
pub data NotAKey { word: Text }

const separators = ascii_set(" ,\t\r\n")

pub fn Prompt.new(verb: Verb, text: Str = "") -> Prompt { Prompt { verb, text } }

// Whatever is pasted is kept, so that "1.5" is refused at Enter and not quietly read as 15.
pub fn Prompt.append(edit self, typed: Str) { @text.add(typed.split_in(separators).join(" ")) }

pub fn Prompt.backspace(edit self) { _ = @text.pop() }

// Returns an operation for each key on the line. One bad word refuses them all.
pub fn Prompt.operations(self) -> List<Operation> {
  var operations = List<Operation>()
  for word in @text.words() {
    key = word.to_int() else fail NotAKey { word }
    operations.push(Operation { verb: @verb, key })
  }

  operations
}
