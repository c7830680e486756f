// Puts a question's choices into words.
import ./question { Problem }

data Choice { name: Text, short_name: Text }

const rotations: List<Choice> = [
  Choice { name: "rotate left", short_name: "left" },
  Choice { name: "rotate right", short_name: "right" },
  Choice { name: "left then right", short_name: "left-right" },
  Choice { name: "right then left", short_name: "right-left" },
]

const refills: List<Choice> = [
  Choice { name: "borrow from the left", short_name: "borrow L" },
  Choice { name: "borrow from the right", short_name: "borrow R" },
  Choice { name: "merge with the left", short_name: "merge L" },
  Choice { name: "merge with the right", short_name: "merge R" },
]

// Three ways to offer the choices. The last takes one row of the narrowest panel.
pub type Menu = full | short | one_row

// `keys` are those of the node in trouble.
pub fn Menu.text(self, problem: Problem, keys: [Int], columns: Size) -> Text {
  match (problem, self) {
    (:out_of_balance, :full) => full_menu(rotations, columns)
    (:out_of_balance, :short) => in_rows(["Rotate:"] + short_items(rotations), columns)
    (:out_of_balance, :one_row) => "1 L  2 R  3 L-R  4 R-L"
    (:too_empty, :full) => full_menu(refills, columns)
    (:too_empty, :short) => in_rows(short_items(refills), columns)
    (:too_empty, :one_row) => "Borrow 1L 2R  Merge 3L 4R"
    (:too_full, :full) => "Which key goes up?\n{in_rows(key_items(keys), columns)}"
    (:too_full, :short) => in_rows(["Goes up?"] + key_items(keys), columns)
    (:too_full, :one_row) =>
      "Which goes up? {List.filled_by(keys.size, at => "{at + 1}").join(" ")}"
  }
}

// How to pick among choices that are all sound. It's the same for every such question in a B-tree
// of this order, tie or no tie, so it doesn't tell the answer.
pub fn tie_rule(problem: Problem, keys: [Int]) -> Str {
  match problem {
    :too_full if keys.size % 2 == 0 => "Of two middle keys, prefer the larger."
    :too_empty => "Prefer a borrow to a merge, then left to right."
    :too_full | :out_of_balance => ""
  }
}

// The words that follow "you chose to".
pub fn chosen(problem: Problem, keys: [Int], digit: Int) -> Text {
  match problem {
    :out_of_balance => "rotate {rotations[digit - 1].name.trim_prefix("rotate ")}"
    :too_full => "send {keys[digit - 1]} up"
    :too_empty => refills[digit - 1].name
  }
}

fn full_menu(choices: [Choice], columns: Size) -> Text {
  "Which repair comes next?\n{in_rows(numbered(choices.map(one => one.name)), columns)}"
}

fn short_items(choices: [Choice]) -> List<Text> { numbered(choices.map(one => one.short_name)) }

// The bracket tells a digit from a key.
fn key_items(keys: [Int]) -> List<Text> { List.filled_by(keys.size, at => "{at + 1}) {keys[at]}") }

fn numbered(names: [Text]) -> List<Text> {
  List.filled_by(names.size, at => "{at + 1} {names[at]}")
}

// A row only breaks between items, so that a digit stays with its choice.
fn in_rows(items: [Text], columns: Size) -> Text {
  var rows = List<Text>()
  for item in items {
    if edit rows.last() is some(row) and row.size + 2 + item.size <= columns {
      row.add("  {item}")
    } else {
      rows.push(item)
    }
  }

  rows.join("\n")
}
