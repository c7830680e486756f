// Drawn mixes of every command are typed into the program, and into a plain model that keeps a
// whole list of operations for each undo, and runs them from the start whenever it needs the trees.
import random
import ./avl_story
import ./btree_story
import ./examiner
import ./keyboard {
  delete, down, end, escape, home, left, letter_of, ordering, page_down, page_up, pasting, spelled,
  up,
}
import ./operation { Operation, Verb }
import ./plain
import ./question { Question }
import ./reader
import ./samples
import ./student { Student }
import ./totals { Totals }
import ./trees { Films, TreeKind }

// With few keys, the operations often meet.
type SmallKey = Int where -2 <= it < 10
type Line = List<(Verb, SmallKey)> where it.size <= 4

table Move    | keys: Str {
  forward     | " "
  back        | left
  finish      | "\r"
  next_repair | "n"
  up          | up
  down        | down
  ten_up      | page_up
  ten_down    | page_down
  first       | home
  last        | end
}

type Digit = Int where 0 <= it <= 9
type QuizCommand = toggle | zoom | next_mistake | digit(Digit)

type Command =
  | append(Line)
  | paste(Line)
  | insert(Line)
  | change(Line)
  | type_over(Line)
  | cancel(Line)
  | mistype(Line)
  | cut
  | undo
  | tour
  | grow
  | next_order
  | move(Move)
  | quiz(QuizCommand)

type Commands = List<Command> where it.size <= 40

// Begins with a letter, and has another wherever the verb changes.
fn typed(line: Line) -> Text {
  if line.is_empty() { return "a" }
  var text = ""
  for at, (verb, key) in line {
    text.add(if at > 0 and line[at - 1].0 == verb { " {key}" } else { "{letter_of(verb)}{key}" })
  }

  text
}

// Terminals differ in what they send for a key, some commands have a second key, and Caps Lock may
// be on.
type Spelling = usual | other | capitals

fn Spelling.of_keys(self, keys: Str) -> Text {
  if self is :usual { return keys }
  if self is :capitals { return keys.upper_ascii() }
  match keys {
    "x" => delete
    " " => "\x1bOC"
    keyboard.left => "\x08"
    keyboard.up => "\x1bOA"
    keyboard.down => "\x1bOB"
    keyboard.home => "\x1b[1~"
    keyboard.end => "\x1b[4~"
    else => {
      // Only the r that opens the prompt has a second key.
      opened = keys.strip_prefix("r").map(line => "d{line}") else keys
      opened.replace("\x7f", "\x08").replace("\r", "\n")
    }
  }
}

// A digit that was given. Whether it's correct is worked out afresh each time that it's needed.
data Given { at: Int, scene: Int, tree: TreeKind, digit: Int }

type Model {
  operations: List<Operation> = [],
  // The operations before each change, and where that change began.
  past: List<(List<Operation>, Int)> = [],
  // The order before each tour that's not yet undone, by the number of changes before that tour.
  orders_before_tours: Map<Int, Int> = Map(),
  order: Int = 3,
  at: Int = 0,
  scene: Int = 0,
  tabs: Int = 0,
  is_quiz: Bool = false,
  given: List<Given> = [],
}

fn Model.keys_for(self, command: Command) -> Text {
  match command {
    :append(line) => "{typed(line)}\r"
    :paste(line) => "{pasting("{typed(line)}\r")}\r"
    :insert(line) => "i{typed(line)}\r"
    :change(_) | :type_over(_) if @operations.is_empty() => "e"
    :type_over(line) => "e{typed(line)}\r"
    :change(line) => {
      old_key = "{@operations[@at].key}"
      "e{"\x7f".repeat(old_key.size)}{typed(line)}\r"
    }
    :cancel(line) => "i{typed(line)}{escape}"
    :mistype(line) => "{typed(line)} 1.5\r{escape}"
    :cut => "x"
    :undo => "u"
    :tour => "t"
    :grow => "g"
    :next_order => "o"
    :move(move) => copy move.keys
    :quiz(:toggle) => "z"
    :quiz(:zoom) => "\t"
    :quiz(:next_mistake) => "m"
    :quiz(:digit(digit)) => if @asker() is none { "{digit}{escape}" } else { "{digit}" }
  }
}

fn Model.films(self) -> Films { plain.filmed(@operations[..=@at], @order)[@at] }

fn Model.last_scene(self) -> Int {
  if @operations.is_empty() { 0 } else { max(@films().avl.scenes.size, @films().btree.scenes.size) }
}

fn Model.shows_repair(self) -> Bool {
  films = @films()
  avl_story.still_at(films.avl, films.operation, @scene).mood is :repairing
    or btree_story.still_at(films.btree, films.operation, @scene).mood is :repairing
}

fn Model.go_to(edit self, at: Int) {
  @at = max(min(at, @operations.size - 1), 0)
  @scene = if at >= @operations.size { @last_scene() } else { 0 }
}

fn Model.is_at_end(self) -> Bool { @at + 1 >= @operations.size and @scene == @last_scene() }

fn Model.question(self, tree: TreeKind) -> Question? {
  if not @is_quiz or @operations.is_empty() { return none }
  examiner.exercise_at(@films(), tree, @scene)?.question
}

fn Model.shows(self, tree: TreeKind) -> Bool { @tabs == 0 or @tabs == Int(tree) + 1 }

fn Model.asker(self) -> TreeKind? {
  [TreeKind.avl, :btree].first_where(tree => {
    is_answered = @given.any(one => (one.at, one.scene, one.tree) == (@at, @scene, tree))
    @shows(tree) and not is_answered and @question(tree) is not none
  })
}

fn Model.at_answer(self, one: Given) -> Model { Model { ..self, at: one.at, scene: one.scene } }

fn Model.is_correct(self, one: Given) -> Bool {
  asked = @at_answer(one).question(one.tree) else panic("an answer has outlived its question")
  one.digit == asked.right_digit
}

fn Model.obey_quiz(edit self, command: QuizCommand) {
  match command {
    :toggle => (@is_quiz, @given) = (not @is_quiz, [])
    :zoom => @tabs = (@tabs + 1) % 3
    :next_mistake => {
      wrong = @given.filter(one => @shows(one.tree) and not @is_correct(one))
      pauses = wrong.map(one => (one.at, one.scene)).sorted()
      later = pauses.filter(pause => pause > (@at, @scene))
      if (later + pauses).first() is some(next) { (@at, @scene) = next }
    }
    :digit(digit) => if @asker() is some(tree) and @question(tree) is some(asked) {
      if 1 <= digit <= asked.last_digit {
        @given.push(Given { at: @at, scene: @scene, tree, digit })
      }
    }
  }
}

fn Model.move(edit self, move: Move) {
  if move is :forward | :finish | :next_repair and @asker() is not none { return }
  match move {
    :forward => if @scene < @last_scene() { @scene += 1 } else { @go_to(@at + 1) }
    :back if @scene > 0 => @scene -= 1
    :back => if @at > 0 {
      @at -= 1
      @scene = @last_scene()
    }
    :finish => while @scene < @last_scene() and @asker() is none { @scene += 1 }
    :next_repair => {
      @move(:forward)
      while not @is_at_end() and not @shows_repair() { @move(:forward) }
    }
    :up => @go_to(@at - 1)
    :down => @go_to(@at + 1)
    :ten_up => @go_to(@at - 10)
    :ten_down => @go_to(@at + 10)
    :first => @go_to(0)
    :last => @go_to(@operations.size)
  }
}

fn Model.replace(edit self, from: Int, to: Int, operations: [Operation]) {
  @past.push((@operations, from))
  @given.retain(one => one.at < from)
  @operations = @operations[..from] + operations + @operations[to..]
  @go_to(from)
}

fn Model.enter(edit self, from: Int, to: Int, line: Line) {
  if not line.is_empty() {
    @replace(from, to, line.map(((verb, key)) => Operation { verb, key }))
  }
}

// Only the random keys are taken from the program.
fn Model.obey(edit self, command: Command, app: App) {
  (size, at) = (@operations.size, @at)
  match command {
    :append(line) | :paste(line) => @enter(size, size, line)
    :insert(line) => @enter(at, at, line)
    // With no key after it, the letter just changes the verb.
    :type_over([]) => if size > 0 {
      @replace(at, at + 1, [Operation { verb: :add, key: @operations[at].key }])
    }
    :change(line) | :type_over(line) => if size > 0 { @enter(at, at + 1, line) }
    :cancel(_) | :mistype(_) => {}
    :cut => if size > 0 { @replace(at, at + 1, []) }
    :undo => if @past.pop() is some((operations, from)) {
      @operations = operations
      @given.retain(one => one.at < from)
      if @orders_before_tours.swap_remove(@past.size) is some(order) { @order = order }
      @go_to(from)
    }
    :tour => {
      @orders_before_tours[@past.size] = @order
      @order = 3
      @replace(0, size, samples.tour())
    }
    :grow => {
      added = app.player.history.operations.last_items(10)
      expect added.all(operation => operation.verb is :add)
      @replace(size, size, added)
      @move(:last)
    }
    :next_order => {
      (@order, @scene) = (if @order == 6 { 3 } else { @order + 1 }, 0)
      @given.retain(one => one.tree is :avl)
    }
    :move(move) => @move(move)
    :quiz(inner) => @obey_quiz(inner)
  }
}

// The keys that reach the same place on a fresh start, with no edits on the way.
fn Model.typed_afresh(self) -> Text {
  var keys = ordering(@order) + spelled(@operations, "\r")
  keys.add("{home}{down.repeat(@at)}{" ".repeat(@scene)}")
  if @is_quiz {
    keys.add("z\t{@typed_answers(:avl)}\t{@typed_answers(:btree)}\t{@way_back()}")
  }

  keys + "\t".repeat(@tabs)
}

fn Model.typed_answers(self, tree: TreeKind) -> Text {
  own = @given.filter(one => one.tree == tree)
  own.map(one => "{@at_answer(one).way_back()}{one.digit}").join("")
}

// The keys that reach this pause from a later one, so that no question is in the way.
fn Model.way_back(self) -> Text {
  steps = @last_scene() - @scene + if @at + 1 < @operations.size { 1 } else { 0 }
  "{home}{down.repeat(@at + 1)}{left.repeat(steps)}"
}

// The heading, and the timeline as it is on a screen that's wide enough for all of it.
fn Model.top_rows(self) -> List<Text> {
  correct = @given.count(one => @is_correct(one))
  (score, total) = if @is_quiz {
    (" · score {correct}/{@given.size}", "")
  } else {
    ("", " of {@last_scene()}")
  }

  current = @operations.get(@at) else return ["Search Trees in Slow Motion{score}", ""]
  progress = if @scene == @last_scene() { "done" } else { "step {@scene + 1}{total}" }
  var timeline = ""
  for at, operation in @operations {
    label = "{operation.verb.sign}{operation.key}"
    timeline.add(if at == @at { "[{label}]" } else { " {label} " })
  }

  [
    "{current.verb.title} {current.key} · {progress}{score} · operation {@at + 1} of {@operations.size}",
    copy timeline.trim(),
  ]
}

// Whether a question whose answer the totals would tell is still to come in this operation.
fn Model.would_spoil(self, tree: TreeKind) -> Bool {
  List.filled_by(@last_scene() - @scene, ahead => @scene + ahead).any(scene => {
    is_answered = @given.any(one => (one.at, one.scene, one.tree) == (@at, scene, tree))
    asked = Model { ..self, scene }.question(tree)
    not is_answered and asked?.problem is some(:out_of_balance | :too_empty)
  })
}

// What's in the bottom border of each panel on show, counted by stepping from the very start.
fn Model.totals(self) -> List<Text> {
  var seen = Totals {}
  for films in plain.filmed(@operations.first_items(@at + 1), @order) {
    examiner.tally(edit seen, films)
  }

  TreeKind.all.filter(tree => @shows(tree)).map(tree => match tree {
    _ if @operations.is_empty() or @would_spoil(tree) => ""
    :avl => seen.rotations.with_noun("rotation")
    :btree => [
      seen.splits.with_noun("split"),
      seen.borrows.with_noun("borrow"),
      seen.merges.with_noun("merge"),
    ].join(" · ")
  })
}

fn check_commands(commands: [Command], spelling: Spelling = :usual) {
  var user = Student.new(), model = Model {}
  for command in commands {
    screen = user.press(spelling.of_keys(model.keys_for(command))).text()
    (app, rows) = (user.app, screen.lines())
    model.obey(command, app)
    expect app.player.history.operations == model.operations
    expect app.player.history.order() == model.order and app.prompt is none
    expect (app.player.at, app.player.scene) == (model.at, model.scene)
    expect reader.totals_on(screen) == model.totals()

    [heading, timeline] = model.top_rows() else panic("there are two rows")
    shown = rows[1].trim_prefix("…").trim_suffix("…").trim()
    expect rows[0].trim() == heading and timeline.contains(shown)
    if model.operations.is_empty() { continue }
    expect shown.contains("[") and rows[1].starts_with("…") != timeline.starts_with(shown)
    expect rows[1].ends_with("…") != timeline.ends_with(shown)
  }

  // Only the last row can differ, where a refusal is shown.
  var fresh = Student.new(seed: 2)
  (screen, fresh_screen) = (user.look().text(), fresh.press(model.typed_afresh()).text())
  expect screen.lines()[..23] == fresh_screen.lines()[..23] and user.app.player == fresh.app.player
}

test "any mix of commands ends as if its operations had been typed that way" (commands: Commands) {
  set_time_limit(120s)
  check_commands(commands)
}

test "so does undoing them all, one at a time" (commands: Commands) {
  set_time_limit(120s)
  check_commands(commands + List.filled(commands.size + 1, Command.undo))
}

test "so does a mix that's sent with the other spelling of each key" (commands: Commands) {
  set_time_limit(120s)
  check_commands(commands + [Command.cut, :undo], :other)
}

test "so does a mix that's typed with Caps Lock on" (commands: Commands) {
  set_time_limit(120s)
  check_commands(commands + [Command.tour, :cut, :undo], :capitals)
}

// Drawn evenly, commands would seldom reach a question.
test "so does a quiz with many answers, between a mix of commands" (commands: Commands, seed: u16) {
  set_time_limit(120s)
  var rng = random.new(seed), mix: List<Command> = [:tour, :quiz(:toggle)]
  common: List<Command> = [
    :move(:forward),
    :move(:finish),
    :move(:down),
    :move(:first),
    :quiz(:next_mistake),
    :quiz(:zoom),
    :next_order,
    :cut,
  ]
  for round in 0..12 {
    mix.push(:move(:next_repair))
    for _ in 0..2 { mix.push(:quiz(:digit(rng.between(1, 4)))) }
    mix.push(common[rng.below(common.size)])
    if commands.get(round) is some(command) { mix.push(command) }
  }

  check_commands(mix)
}

test "undoing a tour brings back the very trees, whatever was done before and since" (
  before: Commands,
  since: Commands,
) {
  var user = Student.new(), model = Model {}
  obey_all(edit user, edit model, before)
  (history, changes) = (copy user.app.player.history, model.past.size)
  obey_all(edit user, edit model, [Command.tour] + since.filter(one => one is not :undo))
  obey_all(edit user, edit model, List.filled(model.past.size - changes, Command.undo))
  expect user.app.player.history == history
}

fn obey_all(edit user: Student, edit model: Model, commands: [Command]) {
  for command in commands {
    _ = user.press(model.keys_for(command))
    model.obey(command, user.app)
  }
}
