// A place in the history, the ways to move it, and the answers that were given along the way.
import ./btree { Order }
import ./history { History, same_question }
import ./operation { Operation }
import ./question { Question }
import ./quiz { Answer, Quiz, Spot }
import ./totals { Totals }
import ./trees { Films, TreeKind }

// The B-tree's orders that are on offer. Nodes of higher orders are too wide to watch.
pub const first_order = 3
const last_order = 6

pub type Player {
  // The event loop copies the state for each key press, so the history is shared.
  pub readonly history: Frozen<History>,
  // The operation on show.
  pub readonly at: Size = 0,
  // How many of its scenes have been played. After the last, the screen shows the finished trees.
  pub readonly scene: Size = 0,
  // It's none while the quiz is off.
  pub readonly quiz: Quiz? = none,
}
  claim @at < @history.operations.size or @at == 0
  // Each answer is a choice in a question that this very history gives, and is rightly marked.
  claim if @quiz is some(quiz) {
    every spot, answer in quiz.answers { answer.suits(@history.question(spot)) }
  }

spec fn Player.answer_at(self, spot: Spot) -> Answer? { (try @quiz).answers.get(spot) }

pub fn Player.new() -> Player { Player { history: Frozen.of(History.new(first_order)) } }

// Returns none if there are no operations yet.
pub fn Player.films(self) -> Films? {
  if @history.size() == 0 { none } else { @history.films(@at) }
}

fn Player.scene_count(self) -> Size { @films().map(films => films.scene_count()) else 0 }

pub fn Player.is_finished(self) -> Bool { @scene == @scene_count() }

pub fn Player.is_at_end(self) -> Bool { @is_finished() and not @has_later_operation() }

fn Player.has_later_operation(self) -> Bool { @at + 1 < @history.size() }

pub fn Player.step_forward(edit self) {
  if not @is_finished() { @scene += 1 } else if @has_later_operation() { @go_to(@at + 1) }
}

pub fn Player.step_back(edit self) {
  if @scene > 0 {
    @scene -= 1
  } else if @at > 0 {
    @go_to(@at - 1)
    @finish()
  }
}

// Goes on to the next pause at which either tree needs a repair, or else to the end.
pub fn Player.skip_to_repair(edit self) {
  loop {
    @step_forward()
    if @is_at_end() or (@films() is some(films) and films.has_repair_at(@scene)) { return }
  }
}

fn Player.finish(edit self) { @scene = @scene_count() }

// Goes to the start of an operation. Going past either end of the history stops at that end.
pub fn Player.go_to(edit self, operation: Int) {
  (@at, @scene) = (max(min(operation, @history.size() - 1), 0), 0)
  if operation >= @history.size() { @finish() }
}

// Goes to the first of these pauses that's after this one, or else wraps around to the earliest.
pub fn Player.go_to_next(edit self, spots: [Spot]) {
  next = spots.min_by(spot => ((spot.at, spot.scene) <= (@at, @scene), spot.at, spot.scene))
    else panic("there's no pause to go to")
  @go_to(next.at)
  @scene = next.scene
}

// Puts `operations` in place of those in `from..to`, and goes to the first of them.
pub fn Player.replace(edit self, from: Size, to: Size, operations: [Operation]) {
  require from <= to <= @history.operations.size
  claim @history.operations
    == (old @history).operations[..from] + operations + (old @history).operations[to..]
  claim @history.order() == (old @history).order()
  claim every spot: Spot {
    @answer_at(spot) == if spot.at < from { (old self).answer_at(spot) } else { none }
  }

  history = @history.replaced(from, to, operations)
  prove every spot: Spot {
    if spot.at < from { history.question(spot) == @history.question(spot) }
  } by {
    same_question(history, @history.value, spot)
  }

  if edit @quiz is some(quiz) { quiz.answers.retain((spot, _) => spot.at < from) }
  self = Player { history: Frozen.of(history), quiz: @quiz }
  @go_to(from)
}

pub fn Player.next_order(edit self) {
  claim @history.operations == (old @history).operations and @at == old @at
  claim if (old @history).order() < 6 { @history.order() == (old @history).order() + 1 }
  claim if (old @history).order() == 6 { @history.order() == 3 }

  @set_order(if @history.order() == last_order { first_order } else { @history.order() + 1 })
}

// Runs the whole history again in a B-tree of this order, and restarts the operation on show.
pub fn Player.set_order(edit self, order: Order) {
  claim @history.operations == (old @history).operations and @at == old @at
  claim @history.order() == order
  claim every spot: Spot {
    @answer_at(spot) == if spot.tree is :avl { (old self).answer_at(spot) } else { none }
  }

  history = History.new(order).replaced(0, 0, @history.operations)
  prove every spot: Spot {
    if spot.tree is :avl { history.question(spot) == @history.question(spot) }
  } by {
    same_question(history, @history.value, spot)
  }

  if edit @quiz is some(quiz) { quiz.answers.retain((spot, _) => spot.tree is :avl) }
  self = Player { history: Frozen.of(history), at: @at, quiz: @quiz }
}

pub fn Player.toggle_quiz(edit self) {
  @quiz = if @quiz is none { Quiz {} } else { none }
}

fn Player.spot(self, tree: TreeKind) -> Spot { Spot { at: @at, scene: @scene, tree } }

// The tree's question at this pause, answered or not. There are none while the quiz is off.
pub fn Player.question(self, tree: TreeKind) -> Question? {
  if @quiz is none { none } else { @history.question(@spot(tree)) }
}

pub fn Player.given_answer(self, tree: TreeKind) -> Answer? { (try @quiz).answers.get(@spot(tree)) }

pub fn Player.open_question(self, tree: TreeKind) -> Question? {
  if @given_answer(tree) is none { @question(tree) } else { none }
}

// Returns false unless the digit is a choice in the tree's open question.
pub fn Player.answer(edit self, tree: TreeKind, digit: Int) -> Bool {
  claim result == ((old self).open_question(tree) is some(open) and 1 <= digit <= open.last_digit)
  claim if result { @answer_at(@spot(tree))?.digit == digit } else { self == old self }

  // It never changes the trees, the operations, the pause or an answer that was given before.
  claim @history == old @history and @at == old @at and @scene == old @scene
  claim every other: Spot {
    @answer_at(other) == (old self).answer_at(other)
      or (other == @spot(tree) and (old self).answer_at(other) is none)
  }

  question = @open_question(tree) else return false
  if not 1 <= digit <= question.last_digit { return false }
  spot = @spot(tree)
  edit quiz = @quiz else panic("only the quiz has questions")
  quiz.answers[spot] = Answer { digit, is_correct: digit == question.right_digit }
  true
}

// The totals for a tree's panel. They take in the rest of this operation, so there are none while
// that would give away the answer to one of the tree's questions.
pub fn Player.totals(self, tree: TreeKind) -> Totals? {
  claim if result is some(shown) { shown == @history.totals(@at) }
  claim if @quiz is none and @history.size() > 0 { result is not none }

  // If there are totals, any question that's still to be answered from here on is about a split.
  claim if result is not none and @quiz is not none {
    every scene in @scene..@scene_count() {
      spot = Spot { at: @at, scene, tree }
      if @history.question(spot) is some(question) and @answer_at(spot) is none {
        question.problem is :too_full
      }
    }
  }

  if @history.size() == 0 { return none }
  if @quiz is some(quiz) {
    for scene in @scene..@scene_count() {
      spot = Spot { at: @at, scene, tree }
      question = @history.question(spot) else continue

      // A count of splits doesn't tell which key goes up.
      if question.problem is not :too_full and not quiz.answers.has(spot) { return none }
    }
  }

  @history.totals(@at)
}
