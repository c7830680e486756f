// The state of the interface, and what a student can do to it. It knows nothing about the screen.
import random
import ./btree { Order }
import ./operation { Operation, Verb }
import ./player { Player, first_order }
import ./prompt { KeyMissing, NotAKey, Prompt }
import ./question { Question }
import ./samples
import ./trees { TreeKind }

pub type Zoom = both | avl | btree

pub fn Zoom.shows(self, tree: TreeKind) -> Bool {
  (self, tree) is (:both, _) | (:avl, :avl) | (:btree, :btree)
}

// An edit of the history, which puts `operations` in place of those in `from..to`. Only the one
// that undoes a tour has an order for the B-tree.
data Change { from: Size, to: Size, operations: Frozen<List<Operation>>, order: Order? }

pub type App {
  pub player: Player,
  pub readonly zoom: Zoom = :both,
  pub is_playing: Bool = false,
  pub shows_help: Bool = false,
  pub prompt: Prompt? = none,
  // Why the last key press was refused, if it was.
  pub notice: Text = "",
  // The opposite of each change so far.
  undos: List<Change> = [],
  rng: random.Rng,
}

// The lists of operations that undoing would bring back, oldest first, and then the present one.
spec fn versions(operations: [Operation], undos: [Change]) -> [[Operation]] {
  claim result.size == undos.size + 1 and result[undos.size] == operations

  undo = undos.last() else return [operations]
  versions(changed(operations, undo), undos[..undos.size - 1]) + [operations]
}

spec fn changed(operations: [Operation], change: Change) -> [Operation] {
  if not change.from <= change.to <= operations.size { return operations }
  operations[..change.from] + change.operations.value + operations[change.to..]
}

spec fn App.versions(self) -> [[Operation]] { versions(@player.history.operations, @undos) }

// The order that each undo would bring back, if any, oldest first.
spec fn App.orders(self) -> [Order?] { @undos.map(undo => undo.order) }

// `now` has one more version than `was`, and none of the earlier ones is lost or altered. Undoing
// it would bring back `order`.
spec fn adds_version(was: App, now: App, order: Order?) -> Bool {
  now.versions() == was.versions() + [now.player.history.operations[..]]
    and now.orders() == was.orders() + [order]
}

spec fn keeps_versions(was: App, now: App) -> Bool {
  now.versions() == was.versions() and now.orders() == was.orders()
}

// The operations with a line of new ones in the prompt's place.
spec fn App.with_line(self, line: [Operation]) -> [Operation] {
  (operations, at) = (@player.history.operations[..], @player.at)
  prompt = @prompt else return operations
  match prompt.place {
    :last => operations + line
    :before_current => operations[..at] + line + operations[at..]
    :instead_of_current => operations[..at] + line + operations[min(at + 1, operations.size)..]
  }
}

pub fn App.new(seed: u64) -> App { App { player: Player.new(), rng: random.new(seed) } }

pub fn App.next_zoom(edit self) { @zoom = Zoom.all[(Int(@zoom) + 1) % Zoom.all.size] }

// The question that's being asked, which is the first unanswered one in a tree on show.
pub fn App.asked(self) -> (TreeKind, Question)? {
  for tree in TreeKind.all {
    if @zoom.shows(tree) and @player.open_question(tree) is some(question) {
      return (tree, question)
    }
  }

  none
}

pub fn App.is_asking(self, tree: TreeKind) -> Bool {
  @asked() is some((asker, _)) and asker == tree
}

pub fn App.answer(edit self, digit: Int) {
  (tree, question) = @asked() else panic("no question is being asked")
  if not @player.answer(tree, digit) {
    @notice = "{digit} isn't a choice (1 to {question.last_digit})."
  }
}

pub fn App.go_to_mistake(edit self) {
  quiz = @player.quiz else return
  on_show = quiz.mistakes().filter(spot => @zoom.shows(spot.tree))
  if on_show.is_empty() {
    @notice = "There's no incorrect answer{if @zoom is :both { "" } else { " in this tree" }}."
  } else {
    @player.go_to_next(on_show)
  }
}

// Goes to the end of this operation, unless a question comes first.
pub fn App.finish(edit self) {
  while not @player.is_finished() and @asked() is none { @player.step_forward() }
}

pub fn App.play_one_step(edit self) {
  @player.step_forward()
  @is_playing = not @player.is_at_end() and @asked() is none
}

// Each key or paste begins by stopping the playing, closing the help and clearing the last refusal.
pub fn App.interrupt(edit self) {
  (@is_playing, @shows_help) = (false, false)
  @notice.clear()
}

pub fn App.ask(edit self, verb: Verb) { @prompt = Prompt.new(verb) }

pub fn App.ask_to_insert(edit self) { @prompt = Prompt.new(:add, :before_current) }

pub fn App.ask_to_change(edit self) {
  current = @player.history.operations.get(@player.at) else return @refuse("change")
  @prompt = Prompt.offering(current)
}

// With no prompt open, the text goes onto a new one, to add.
pub fn App.type_text(edit self, text: Str) {
  if @prompt is none { @ask(:add) }
  if edit @prompt is some(prompt) { prompt.append(text) }
}

// Carries out what's on the prompt. A mistake leaves the prompt open, to be corrected.
pub fn App.submit(edit self) {
  claim adds_version(old self, self, order: none) or keeps_versions(old self, self)

  // All the line's operations go in their place, as one change. Otherwise nothing changes.
  spec was = old self
  spec line = if was.prompt is some(typed) {
    typed.operations() catch _ { [] }
  } else {
    []
  }

  claim if not line.is_empty() {
    adds_version(was, self, order: none) and @player.history.operations == was.with_line(line)
  } else {
    keeps_versions(was, self) and @player == was.player
  }

  prompt = @prompt else return
  operations = prompt.operations() catch e {
    @notice = match e {
      NotAKey(mistake) => "Not a key: {mistake.word} (keys are whole numbers that fit in 64 bits)"
      KeyMissing(_) => "A key is missing after the last verb (type one, or press Backspace)"
    }

    return
  }

  place = prompt.place
  @prompt = none
  if operations.is_empty() { return }
  match place {
    :last => @append(operations)
    :before_current => @change(@player.at, @player.at, operations)
    :instead_of_current => @change(@player.at, @player.at + 1, operations)
  }
}

pub fn App.cut_current(edit self) {
  claim if old @player.history.size() == 0 {
    keeps_versions(old self, self)
  } else {
    adds_version(old self, self, order: none)
      and @player.history.operations == (old @player).history.operations.without(old @player.at)
  }

  if @player.history.size() == 0 { return @refuse("cut") }
  @change(@player.at, @player.at + 1, [])
}

// The point is a larger tree, so this skips to the end. The additions can still be revisited.
pub fn App.grow(edit self) {
  claim adds_version(old self, self, order: none)

  @append(samples.random_additions(@player.history.value, edit @rng))
  @player.go_to(@player.history.size())
}

pub fn App.start_tour(edit self) {
  claim adds_version(old self, self, (old @player).history.order())
  claim @player.history.operations == samples.tour() and @player.history.order() == 3

  @change(0, @player.history.size(), samples.tour(), order_to_restore: @player.history.order())
  @player.set_order(first_order)
}

pub fn App.undo(edit self) {
  // It goes back by exactly one version, unless there's only the first.
  spec before = (old self).versions()
  claim @versions() == before[..max(before.size - 1, 1)]

  // It keeps the order, unless one was recorded with that version.
  spec orders = (old self).orders()
  claim @orders() == orders[..max(orders.size - 1, 0)]
  claim @player.history.order()
    == if orders.last() is some(some(order)) { order } else { (old @player).history.order() }

  undo = @undos.pop() else return @refuse("undo")

  // The order goes first, so that the student's own operations are only run once.
  if undo.order is some(order) { @player.set_order(order) }
  @player.replace(undo.from, undo.to, undo.operations.value)
}

fn App.append(edit self, operations: [Operation]) {
  end = @player.history.size()
  @change(end, end, operations)
}

fn App.change(
  edit self,
  from: Size,
  to: Size,
  operations: [Operation],
  order_to_restore: Order? = none,
) {
  claim adds_version(old self, self, order_to_restore)

  replaced = Frozen.of(copy @player.history.operations[from..to])
  @undos.push(Change {
    from,
    to: from + operations.size,
    operations: replaced,
    order: order_to_restore,
  })

  @player.replace(from, to, operations)
}

fn App.refuse(edit self, verb: Str) { @notice = "There's nothing to {verb} yet." }
