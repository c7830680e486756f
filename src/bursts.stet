// Keys that arrive together, as a paste does in a terminal without paste marks.
//
// The event loop copies the state and runs the whole view for each event, though it only paints
// once for all that it has read. So a run of keys is handed to it as one event: a paste with a tag.
import screen_io { ScreenIo }
import extra/term_ui as ui
import extra/tui { Event, InputParser }
import ./keymap

// Unicode keeps this character for a program's own use, so ordinary text doesn't have it. A real
// paste that does begin with it can't be told from a bundle, so the rest of it is run as keys.
const tag = "\u{FDD0}"
const opening = "\x1b[200~" + tag
const closing = "\x1b[201~"

// Bundling a run this long at most doubles its size.
const shortest_run = opening.size + closing.size

// The keys that may go in a bundle: those of one byte that don't give an urgent command.
const can_wait = ascii_set_where(
  byte => byte is ' '..='~' | '\t' | '\r' | '\n' and not parsed([byte]).any(is_urgent)
)

fn is_urgent(key: Event) -> Bool {
  keymap.command_in(key) is some(command) and command.is_urgent
}

pub shared port Input = Bundler { bundle }

// Its parser follows the event loop's, to tell a key from a byte of a real paste or a sequence.
pub type Bundler { parser: InputParser }

pub fn Bundler.new(options: ui.Options) -> Bundler {
  Bundler { parser: InputParser.new(options.max_paste_bytes) }
}

fn Bundler.bundle(edit self, bytes: [u8]) -> List<u8> {
  var bundled = List<u8>(), at = 0
  while at < bytes.size {
    is_between_keys = not @parser.is_waiting() and @parser.bytes_to_end_paste() is none
    run = bytes[at..if is_between_keys { bytes.skip(at, can_wait) } else { at }]
    if run.size >= shortest_run {
      bundled.extend(concat([opening, run, closing]))
      at += run.size
    } else {
      bundled.push(bytes[at])
      @parser.push([bytes[at]])
      while @parser.next_without_alt() is not none {}
      at += 1
    }
  }

  bundled
}

// The screen that it's provided inside, with each long run of keys bundled.
pub data BundlingScreen {}

pub BundlingScreen is ScreenIo {
  forward size, palette, is_full_screen, hold, release, draw, write, wait_for_resize, suspend

  fn read(self, max_bytes: Size) -> ScreenIo.read {
    // Bundling can double the bytes, so this reads half as many as the caller has room for. It
    // rounds up, so as never to ask for none.
    match ScreenIo.read(max_bytes.ceil_div(2)) {
      :bytes(bytes) => :bytes(Input.bundle(bytes))
      other => other
    }
  }
}

// Returns the keys in a bundle, or none if this is a real paste.
pub fn keys_in(paste: Str) -> List<Event>? { parsed(try paste.strip_prefix(tag)) }

fn parsed(bytes: [u8]) -> List<Event> {
  var parser = InputParser.new(bytes.size), keys = List<Event>()
  parser.push(bytes)
  while parser.next_without_alt() is some(key) { keys.push(key) }
  keys
}
