// Reads each question off screens of many sizes. What may be shown is worked out from the tree and
// the node in trouble alone, so nothing that depends on the answer can pass.
import random
import extra/tui { Frame }
import ./avl_story
import ./branch { Branch }
import ./btree_story
import ./examiner { Exercise }
import ./keyboard { escape, ordering, pasting, spelled }
import ./plain { OfferedOrder, Zeros }
import ./question { Problem }
import ./reader { Row, panel_cells, text_of }
import ./student { Student }
import ./trees { Films, TreeKind }

// The ways to offer the choices, with the full one first.
fn menus(exercise: Exercise) -> List<Text> {
  keys = exercise.tree.at(exercise.route).keys
  items = List.filled_by(keys.size, at => "{at + 1}) {keys[at]}").join(" ")
  match exercise.question.problem {
    :out_of_balance => [
      "Which repair comes next? 1 rotate left 2 rotate right 3 left then right 4 right then left",
      "Rotate: 1 left 2 right 3 left-right 4 right-left",
      "1 L 2 R 3 L-R 4 R-L",
    ]
    :too_full => [
      "Which key goes up? {items}",
      "Goes up? {items}",
      "Which goes up? {"1 2 3 4 5 6"[..2 * keys.size - 1]}",
    ]
    :too_empty => [
      "Which repair comes next? 1 borrow from the left 2 borrow from the right 3 merge with the left 4 merge with the right",
      "1 borrow L 2 borrow R 3 merge L 4 merge R",
      "Borrow 1L 2R Merge 3L 4R",
    ]
  }
}

fn trouble(exercise: Exercise, order: Int) -> Text {
  (tree, route) = (exercise.tree, exercise.route)
  node = tree.at(route)
  match exercise.question.problem {
    :out_of_balance => {
      above = List.filled_by(route.size, depth => tree.at(route[..depth]).tilt())
      rank = if above.any(tilt => tilt.abs() > 1) { "the lowest node " } else { "" }
      side = if node.tilt() < 0 { "left" } else { "right" }
      "{node.keys[0]} is {rank}out of balance: its {side} side is 2 levels taller."
    }
    :too_full => "{node.bracketed()} is too full: the most is {order - 1} keys."
    :too_empty =>
      "{node.bracketed()} is too empty: it needs {(node.keys.size + 1).with_noun("key")}."
  }
}

fn clue(exercise: Exercise) -> Text {
  (tree, route) = (exercise.tree, exercise.route)
  match exercise.question.problem {
    :out_of_balance => {
      child = tree.at(route).children.max_by(one => one.levels()) else panic("it has children")
      balance = ["leans left (-1)", "is level (0)", "leans right (+1)"][child.tilt() + 1]
      "Its taller child, {child.keys[0]}, {balance}."
    }
    :too_full => ""
    :too_empty => [("left", -1), ("right", 1)]
      .map(((side, step)) => {
        match tree.at(route[..route.size - 1]).children.get(route[route.size - 1] + step) {
          some(other) => "Its {side} neighbor has {other.keys.size.with_noun("key")}."
          none => "It has no {side} neighbor."
        }
      })
      .join(" ")
  }
}

// It goes by the order alone, so it says nothing of the node.
fn tie_rule(problem: Problem, order: Int) -> Text {
  match (problem, order) {
    (:too_full, 4 | 6) => "Of two middle keys, prefer the larger."
    (:too_empty, _) => "Prefer a borrow to a merge, then left to right."
    else => ""
  }
}

// The digits of all the repairs that a textbook might make, in the order in which they're offered.
fn sound_digits(exercise: Exercise, order: Int) -> List<Int> {
  (tree, route) = (exercise.tree, exercise.route)
  if exercise.question.problem is :too_full {
    return Set.of([(order + 1) / 2, order / 2 + 1]).keys()
  }

  var borrows = List<Int>(), merges = List<Int>()
  for (digit, step) in [(1, -1), (2, 1)] {
    other =
      tree.at(route[..route.size - 1]).children.get(route[route.size - 1] + step) else continue
    if 2 * other.keys.size >= order { borrows.push(digit) } else { merges.push(digit + 2) }
  }

  borrows + merges
}

// Expects a student who does just what the panel says to be left with the right answer alone.
fn expect_no_tie(panel: Panel, exercise: Exercise, order: Int) {
  var digits = sound_digits(exercise, order)
  if panel.words.contains("prefer the larger") { digits = copy digits.last_items(1) }
  if panel.words.contains("a borrow to a merge, then left to right") { digits.truncate(1) }
  expect digits == [exercise.question.right_digit]
}

fn spaced(parts: [Text]) -> Text { parts.join(" ").words().list().join(" ") }

data Panel { tag: Text, picture: List<Row>, words: Text }

fn read_panel(frame: Frame, tree: TreeKind) -> Panel {
  name = if tree is :avl { "AVL tree" } else { "B-tree" }
  title = (frame.text().cut_text("╭ {name}").1 else panic("there's no panel")).cut_text("╮").0
  tag = (title.cut_text(" · ").1 else "").replace("─", "").trim()

  // A picture has no capitals, and a caption's first row always has one.
  rows = panel_cells(frame, name)
  start = rows.find_where(row => row.any(cell => cell.char is 'A'..='Z')) else panic("no caption")
  Panel { tag, picture: rows[..start], words: spaced(rows[start..].map(row => text_of(row))) }
}

fn is_cut_from(words: Str, whole: Str) -> Bool {
  words == whole or (words.strip_suffix("…") is some(front) and whole.starts_with(front.trim_end()))
}

// Expects the very picture that the tree and the node give, with no other marks.
fn expect_neutral_picture(panel: Panel, tree: Branch, exercise: Exercise) {
  neutral = Still { tree, mood: :repairing, focus: exercise.route, headline: "", sentence: "" }
  reader.expect_picture(panel.picture, neutral)
  var frame = Frame.new((panel.picture[0].size, panel.picture.size))
  picture.draw(edit frame, neutral)
  expect panel.picture == reader.cells_of(frame)
}

fn expect_question(panel: Panel, exercise: Exercise, order: Int, is_roomy: Bool) {
  if is_roomy and exercise.question.problem is not :out_of_balance {
    expect_no_tie(panel, exercise, order)
  }

  (title, offers) = (exercise.question.problem.title, menus(exercise))
  menu = offers.first_where(one => panel.words.ends_with(one)) else panic("it says {panel.words}")
  opening = spaced([panel.tag, panel.words.trim_suffix(menu)])
  (facts, rule) = (clue(exercise), tie_rule(exercise.question.problem, order))
  has_rule = opening == spaced([title, trouble(exercise, order), facts, rule])
    or opening == spaced([title, facts, rule])
  expect has_rule or opening == spaced([title, facts]) or opening == title
  if is_roomy { expect has_rule and menu == offers[0] }
}

fn some_sizes(edit rng: random.Rng) -> List<(Int, Int)> {
  [
    (30, 12),
    (rng.between(30, 79), rng.between(12, 23)),
    (rng.between(30, 130), rng.between(12, 45)),
    (80, 24),
    (rng.between(80, 130), rng.between(24, 45)),
  ]
}

fn check_unanswered(frame: Frame, films: Films, scene: Size, tree: TreeKind, is_asked: Bool) {
  exercise = examiner.exercise_at(films, tree, scene) else return
  (panel, order) = (read_panel(frame, tree), films.btree.order)
  branch: Branch = if tree is :avl {
    :avl(films.avl.scenes[scene].tree)
  } else {
    :btree(films.btree.scenes[scene].tree)
  }

  expect_neutral_picture(panel, branch, exercise)
  if is_asked {
    expect_question(panel, exercise, order, is_roomy: frame.columns >= 80 and frame.rows >= 24)
  } else {
    expect panel.tag == "" and panel.words.starts_with("Waiting")
    expect is_cut_from(panel.words, "Waiting for the AVL tree {trouble(exercise, order)}")
  }
}

fn verdict(exercise: Exercise, digit: Int) -> Text {
  if digit == exercise.question.right_digit { return "Correct" }
  (side, other) = if digit % 2 == 1 { ("left", "right") } else { ("right", "left") }
  choice = match (exercise.question.problem, digit) {
    (:out_of_balance, 1 | 2) => "rotate {side}"
    (:out_of_balance, _) => "rotate {side} then {other}"
    (:too_full, _) => "send {exercise.tree.at(exercise.route).keys[digit - 1]} up"
    (:too_empty, 1 | 2) => "borrow from the {side}"
    (:too_empty, _) => "merge with the {side}"
  }

  "Incorrect: you chose to {choice}"
}

fn check_answered(frame: Frame, films: Films, scene: Size, tree: TreeKind, digit: Int) {
  exercise = examiner.exercise_at(films, tree, scene) else panic("there was no question")
  usual_still = match tree {
    :avl => avl_story.still_at(films.avl, films.operation, scene)
    :btree => btree_story.still_at(films.btree, films.operation, scene)
  }

  (panel, told) = (read_panel(frame, tree), "{usual_still.headline} {usual_still.sentence}")
  reader.expect_picture(panel.picture, usual_still)
  if panel.tag == "" {
    expect panel.words == "{verdict(exercise, digit)} {told}"
  } else {
    expect panel.tag == verdict(exercise, digit).cut(':').0 and is_cut_from(panel.words, told)
    expect frame.columns < 80 or frame.rows < 24
  }
}

test "at any size, a question has all its choices but not its answer, and then it's marked" (
  seed: u8,
  order: OfferedOrder,
  zeros: Zeros,
) {
  var rng = random.new(seed), user = Student.new()
  operations = plain.lengthened(plain.rise_and_fall(edit rng, 14), zeros)
  _ = user.press("z{ordering(order)}{pasting(spelled(operations))}\r")
  all_films = plain.filmed(operations, order)
  while not user.app.player.is_at_end() {
    _ = user.press("n")
    (films, scene) = (all_films[user.app.player.at], user.app.player.scene)
    for tree in TreeKind.all {
      exercise = examiner.exercise_at(films, tree, scene) else continue
      for size in some_sizes(edit rng) {
        user.resize(size)
        frame = user.press(["", "a"][rng.below(2)])
        check_unanswered(frame, films, scene, tree, is_asked: true)
        if tree is :avl {
          check_unanswered(frame, films, scene, :btree, is_asked: false)
        }

        _ = user.press(escape)
      }

      digit = rng.between(1, exercise.question.last_digit)
      _ = user.press("{digit}")
      for size in some_sizes(edit rng) {
        user.resize(size)
        check_answered(user.look(), films, scene, tree, digit)
      }
    }
  }
}

test "the rule for ties never costs a choice's full wording, or the neighbors' numbers of keys" {
  facts = "Its left neighbor has 1 key. Its right neighbor has 1 key."
  still = Still {
    tree: :btree(:empty),
    mood: :repairing,
    focus: [],
    headline: "Too empty",
    sentence: "",
    clue: facts,
  }

  columns = each(26, 36, 46, 76)
  offers = [Menu.full, :short].map(menu => menu.text(:too_empty, [], columns))
  for rows in 1..16 {
    words = asking(still, :too_empty, Room { columns, rows, tight_rows: rows }).runs
      .map(run => run.text)
      .join("")
    has_room = offers.map(
      menu => tui.wrap([Run { text: "Too empty\n{facts}\n{menu}" }], columns).size <= rows
    )
    expect words.ends_with(offers[0]) == has_room[0]
    expect words.contains(facts) == has_room[1]
  }
}
