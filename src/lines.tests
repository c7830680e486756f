// Random keys and operations, and the many ways to write them on the prompt.
import random
import ./keyboard { letter_of }
import ./operation { Operation, Verb }

const separators: List<Text> = [" ", ",", "\t"]

// A key of any length and either sign.
pub fn any_key(edit rng: random.Rng) -> Text {
  "{(Int.max_value() - rng.below(1 << 62)) / Int(10).pow(rng.below(19)) * (1 - 2 * rng.below(2))}"
}

pub fn any_verb(edit rng: random.Rng) -> Verb { Verb.all[rng.below(3)] }

pub fn any_operations(edit rng: random.Rng) -> List<Operation> {
  List.filled_by(rng.between(1, 12), _ => {
    key = any_key(edit rng).to_int() else panic("it's a key")
    Operation { verb: any_verb(edit rng), key: if rng.below(2) == 0 { key % 100 } else { key } }
  })
}

pub fn any_separator(edit rng: random.Rng) -> Text { separators[rng.below(separators.size)] }

fn any_gap(edit rng: random.Rng) -> Text {
  List.filled_by(rng.below(3), _ => any_separator(edit rng)).join("")
}

// The verb's letter, with any spaces around it, and perhaps after a letter that doesn't count.
pub fn any_spelling(edit rng: random.Rng, verb: Verb) -> Text {
  verbs = if rng.below(3) == 0 { [any_verb(edit rng), verb][..] } else { [verb][..] }
  any_gap(edit rng) + verbs.map(one => "{letter_of(one)}{any_gap(edit rng)}").join("")
}

// One of the ways to write the operations on a prompt to add.
pub fn any_line(edit rng: random.Rng, operations: [Operation]) -> Text {
  var line = "", verb = Verb.add
  for operation in operations {
    has_letter = operation.verb != verb or rng.below(3) == 0
    line.add(
      if has_letter {
        any_spelling(edit rng, operation.verb)
      } else {
        any_separator(edit rng) + any_gap(edit rng)
      }
    )
    line.add("{operation.key}")
    verb = operation.verb
  }

  line + any_gap(edit rng)
}
