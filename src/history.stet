// Every operation so far, and the trees that each one left.
import ./btree { Order }
import ./keys { keys_after }
import ./operation { Operation }
import ./question { Question, about_avl, about_btree }
import ./quiz { Spot }
import ./states { States }
import ./totals { Totals }
import ./trees { Films, Trees }

// `states.at(i)` is the trees just before `operations[i]`. The states share most of their nodes.
pub type History { pub readonly operations: List<Operation> = [], states: States }
  // However it's been edited, it has the trees that its operations give when they're run in order.
  claim is_replay(@operations, @states)

spec fn is_replay(operations: [Operation], states: States) -> Bool {
  states.size() == operations.size + 1
    and states.at(0) == Trees.new(states.at(0).order)
    and every i, operation in operations {
      states.at(i + 1) == states.at(i).after(operation)
        and states.at(i + 1).keys() == keys_after(states.at(i).keys(), operation)
        and states.at(i + 1).avl == states.at(i).avl.run(operation).end
        and states.at(i + 1).btree == states.at(i).btree.run(operation, states.at(i).order).end
        and states.at(i + 1).totals == states.at(i).totals.after(states.at(i).films(operation))
    }
}

pub fn History.new(order: Order) -> History { History { states: States.new(Trees.new(order)) } }

pub fn History.size(self) -> Size { @operations.size }

pub fn History.order(self) -> Order { @states.at(0).order }

pub fn History.films(self, at: Size) -> Films {
  require at < @operations.size

  // The films of an operation begin where the last one's ended.
  claim result.operation == @operations[at]
  claim result.avl.start() == @states.at(at).avl and result.avl.end == @states.at(at + 1).avl
  claim result.btree.start() == @states.at(at).btree
    and result.btree.end == @states.at(at + 1).btree

  // They're each tree's own record of this very operation, so the claims of `run` hold for them.
  claim result.avl == @states.at(at).avl.run(@operations[at])
  claim result.btree == @states.at(at).btree.run(@operations[at], @states.at(at).order)

  @states.at(at).films(@operations[at])
}

// The repairs from the first operation through the whole of this one.
pub fn History.totals(self, at: Size) -> Totals {
  require at < @operations.size

  // They begin from zero, and each operation adds the repairs in its own films.
  spec before = if at == 0 { Totals {} } else { @states.at(at).totals }
  claim result == before.after(@states.at(at).films(@operations[at]))

  @states.at(at + 1).totals
}

pub fn History.question(self, spot: Spot) -> Question? {
  operation = try @operations.get(spot.at)
  before = @states.at(spot.at)
  match spot.tree {
    :avl => about_avl(before.avl.run(operation), spot.scene)
    :btree => about_btree(before.btree.run(operation, before.order), spot.scene)
  }
}

// A question only depends on the operations up to its own, and in the B-tree, on the order.
pub proof fn same_question(a: History, b: History, spot: Spot) {
  require spot.at < a.size() and spot.at < b.size()
  require a.operations[..=spot.at] == b.operations[..=spot.at]
  require spot.tree is :avl or a.order() == b.order()
  claim a.question(spot) == b.question(spot)

  same_trees(a, b, spot.at)
}

proof fn same_trees(a: History, b: History, at: Size) {
  require at <= a.size() and at <= b.size() and a.operations[..at] == b.operations[..at]
  claim a.states.at(at).avl == b.states.at(at).avl
  claim if a.order() == b.order() { a.states.at(at) == b.states.at(at) }

  if at > 0 { same_trees(a, b, at - 1) }
}

pub fn History.ends_with_key(self, key: Int) -> Bool {
  claim result == @states.at(@operations.size).keys().has(key)

  @states.at(@operations.size).avl.run(Operation { verb: :find, key }).scenes[0].action is :found
}

// Puts `replacements` in place of the operations `from..to`, and runs all the later ones again.
pub fn History.replaced(self, from: Size, to: Size, replacements: [Operation]) -> History {
  require from <= to <= @operations.size
  claim result.operations == @operations[..from] + replacements + @operations[to..]
  claim result.order() == @order()

  operations = @operations[..from] + replacements + @operations[to..]
  var states = @states.first_items(from + 1)
  for at in from..operations.size {
    // The states so far are right for the new operations, including those that were kept.
    invariant is_replay(operations[..at], states) and states.at(0) == @states.at(0)

    states.push(states.at(at).after(operations[at]))
  }

  History { operations, states }
}
