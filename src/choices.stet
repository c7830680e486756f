// Puts a question's choices into words.
import ./question { Problem }
import ./wrapping

// Each table lists the choices in the order of their digits.
table Rotation | full: Str         | short: Str   | deed: Str {
  left         | "rotate left"     | "left"       | "rotate left"
  right        | "rotate right"    | "right"      | "rotate right"
  left_right   | "left then right" | "left-right" | "rotate left then right"
  right_left   | "right then left" | "right-left" | "rotate right then left"
}

table Refill   | full: Str               | short: Str {
  borrow_left  | "borrow from the left"  | "borrow L"
  borrow_right | "borrow from the right" | "borrow R"
  merge_left   | "merge with the left"   | "merge L"
  merge_right  | "merge with the right"  | "merge R"
}

// Three ways to offer the choices. The last takes one row of the narrowest panel.
pub type Menu = full | short | one_row

// `keys` are those of the node in trouble.
pub fn Menu.text(self, problem: Problem, keys: [Int], columns: Size) -> Text {
  match (problem, self) {
    (:out_of_balance, :full) => full_menu(Rotation.all.map(one => one.full), columns)
    (:out_of_balance, :short) =>
      in_rows(["Rotate:"] + numbered(Rotation.all.map(one => one.short)), columns)
    (:out_of_balance, :one_row) => "1 L  2 R  3 L-R  4 R-L"
    (:too_empty, :full) => full_menu(Refill.all.map(one => one.full), columns)
    (:too_empty, :short) => in_rows(numbered(Refill.all.map(one => one.short)), columns)
    (:too_empty, :one_row) => "Borrow 1L 2R  Merge 3L 4R"
    (:too_full, :full) => "Which key goes up?\n{in_rows(key_items(keys), columns)}"
    (:too_full, :short) => in_rows(["Goes up?"] + key_items(keys), columns)
    (:too_full, :one_row) =>
      "Which goes up? {List.filled_by(keys.size, at => "{at + 1}").join(" ")}"
  }
}

// How to pick among choices that are all sound. It's the same for every such question in a B-tree
// of this order, tie or no tie, so it doesn't tell the answer.
pub fn tie_rule(problem: Problem, keys: [Int]) -> Str {
  match problem {
    :too_full if keys.size % 2 == 0 => "Of two middle keys, prefer the larger."
    :too_empty => "Prefer a borrow to a merge, then left to right."
    :too_full | :out_of_balance => ""
  }
}

// The words that follow "you chose to".
pub fn chosen(problem: Problem, keys: [Int], digit: Int) -> Text {
  match problem {
    :out_of_balance => Rotation.all[digit - 1].deed
    :too_full => "send {keys[digit - 1]} up"
    :too_empty => Refill.all[digit - 1].full
  }
}

fn full_menu(names: [Str], columns: Size) -> Text {
  "Which repair comes next?\n{in_rows(numbered(names), columns)}"
}

// The bracket tells a digit from a key.
fn key_items(keys: [Int]) -> List<Text> { List.filled_by(keys.size, at => "{at + 1}) {keys[at]}") }

fn numbered(names: [Str]) -> List<Text> { List.filled_by(names.size, at => "{at + 1} {names[at]}") }

// A row only breaks between items, so that a digit stays with its choice.
fn in_rows(items: [Text], columns: Size) -> Text {
  wrapping.pack(items.map(item => item[..]), "  ", columns).join("\n")
}
