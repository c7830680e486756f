// What a terminal sends for each key, and the keys that spell a paste or some operations.
import ./operation { Operation, Verb }

pub const escape = "\x1b"
pub const up = "\x1b[A"
pub const down = "\x1b[B"
pub const right = "\x1b[C"
pub const left = "\x1b[D"
pub const home = "\x1b[H"
pub const end = "\x1b[F"
pub const page_up = "\x1b[5~"
pub const page_down = "\x1b[6~"
pub const delete = "\x1b[3~"

// Every printable character in ASCII.
pub const printable: List<Text> = List.filled_by(95, at => "{Char(u8(32 + at))}")

// A terminal with bracketed paste puts these marks around a paste.
pub const paste_start = "\x1b[200~"
pub const paste_end = "\x1b[201~"

pub fn pasting(text: Str) -> Text { "{paste_start}{text}{paste_end}" }

pub fn letter_of(verb: Verb) -> Text { verb.name[..1] }

// Each operation with its own letter, as in "a1r2", and with `ending` after each one.
pub fn spelled(operations: [Operation], ending: Str = "") -> Text {
  operations.map(operation => "{letter_of(operation.verb)}{operation.key}{ending}").join("")
}

// The numbers from 1 to `count`, with spaces between them.
pub fn counting(count: Int) -> Text { List.filled_by(count, at => "{at + 1}").join(" ") }

pub fn adding(count: Int) -> Text { "a{counting(count)}\r" }

// The keys that choose this order of B-tree on a fresh start.
pub fn ordering(order: Int) -> Text { "o".repeat(order - 3) }
