import random
import ./keyboard { adding, down, end, escape, page_down, paste_end, paste_start, printable }
import ./student { Student }

fn new_bundler() -> Bundler { Bundler.new(ui.Options {}) }

// What the event loop gets if these keys arrive in one read.
fn together(keys: Str) -> Text {
  new_bundler().bundle(keys).into_text() else panic("it's still text")
}

// The events that the event loop makes of these reads. After those marked true, it tires of waiting
// for the rest of a sequence.
fn events_of(reads: [(List<u8>, Bool)]) -> List<Event> {
  var parser = InputParser.new(1 << 20), events = List<Event>()
  for (bytes, is_late) in reads {
    parser.push(bytes)
    while parser.next_without_alt() is some(event) { events.push(event) }
    if is_late { parser.flush() }
    while parser.next_without_alt() is some(event) { events.push(event) }
  }

  events
}

fn unbundled(events: [Event]) -> List<Event> {
  events.flat_map(event => if event is :paste(text) { keys_in(text) else [event] } else { [event] })
}

fn any_mix(edit rng: random.Rng, pieces: [Text], count: Size) -> Text {
  List.filled_by(count, _ => pieces[rng.below(pieces.size)]).join("")
}

test "a column or a line of keys is one event, however it's written" {
  keys = "{each("1\r", "1\n", "1\r\n", "1\t", "-1, ", "a1 ", "R1", "1.5;")}".repeat(500)
  expect events_of([(new_bundler().bundle(keys), false)]).size == 1
}

test "the only keys of text that break a bundle are those that quit, play or open the help" {
  breaks = (printable + ["\t", "\r", "\n"]).filter(key => not can_wait.has(key[0]))
  expect breaks.join("") == "?HPQhpq"
}

test "a key is passed on at once, with nothing held back for more" {
  keys = each("1", "a1 2\r", escape, down, "\x03", "é")
  expect new_bundler().bundle(keys) == keys.bytes
}

test "bundling never loses, adds or changes an event, however the input is split" (seed: u16) {
  var rng = random.new(seed), bundler = new_bundler()
  sequences: List<Text> = [
    paste_start,
    paste_end,
    escape,
    "{escape}[",
    "{escape}O",
    "{escape}P",
    "{escape}]",
    end,
  ]
  keys: List<Text> = ["1234567890", "a1 r2\tF3\r\n", "11;~", "\x03", "\x7f", "é", "q"]
  input = any_mix(edit rng, sequences + keys + keys[..3], 200)

  var reads = List<(List<u8>, Bool)>(), at = 0
  while at < input.size {
    bytes = input.bytes[at..].first_items(rng.between(1, 80))
    reads.push((copy bytes, rng.below(2) == 0))
    at += bytes.size
  }

  var bundled = List<(List<u8>, Bool)>()
  for (bytes, is_late) in reads {
    longer = bundler.bundle(bytes)
    expect longer.size <= 2 * bytes.size
    bundled.push((longer, is_late))
  }

  expect unbundled(events_of(bundled)) == events_of(reads)
}

test "any keys do the same in bundles as one at a time" (seed: u16) {
  var rng = random.new(seed), bundler = new_bundler()
  size = each((80, 16), (20, 8))
  var one_by_one = Student.new(size), bundled = Student.new(size)
  others = printable.filter(key => key is not "q" | "Q")
  lines: List<Text> = ["a1 2 3\r", "r2\n", "4\t5\r", "er6\r", "n1", "\r", "u"]
  for _ in 0..12 {
    start = any_mix(edit rng, [escape, "?", "?{page_down}", "p", down], 1)
    keys = "{start} {any_mix(edit rng, lines, 6)}{any_mix(edit rng, others, 4)}{any_mix(edit rng, lines, 4)}"
    sent = bundler.bundle(keys).into_text() else panic("it's still text")
    expect bundled.press(sent).runs() == one_by_one.press(keys).runs()
    expect bundled.app.player == one_by_one.app.player
  }
}

test "playing that stops and starts again within one read waits a whole step" {
  var user = Student.new()
  user.sees("{adding(9)}p", ["Add 1 · done", "Playing"])
  user.wait(1.5s)
  user.sees(together(" {"z".repeat(14)}{each("p", "P")}"), ["Add 2 · step 1 of 1", "Playing"])
  for (time, heading) in [(1999ms, "Add 2 · step 1 of 1"), (1ms, "Add 2 · done")] {
    user.wait(time)
    user.sees("", [heading, "Playing"])
  }
}

test "the help that closes and opens again within one read is at its top" {
  var user = Student.new((80, 16))
  user.sees("?{page_down}", ["a search or a removal"])
  user.sees(together(adding(9) + each("?", "h", "H")), ["add, find or remove keys"])
  user.sees(escape, ["operation 1 of 9"])
}
