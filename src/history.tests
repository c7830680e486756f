import random
import ./examiner
import ./operation { Verb }
import ./plain { OfferedOrder }

// With few keys, the operations often meet.
type SmallKey = Int where 0 <= it < 12
data Move { verb: Verb, key: SmallKey }

fn operations_of(moves: [Move]) -> List<Operation> {
  moves.map(move => Operation { verb: move.verb, key: move.key })
}

fn typed_in_order(operations: [Operation]) -> History {
  var history = History.new(3)
  for at, operation in operations { history = history.replaced(at, at, [operation]) }
  history
}

test "changing an operation gives the trees that typing it so would have" (
  earlier: List<Move>,
  first_try: List<Move>,
  second_try: List<Move>,
  later: List<Move>,
) {
  history = typed_in_order(operations_of(earlier + first_try + later))
  changed = history.replaced(earlier.size, earlier.size + first_try.size, operations_of(second_try))
  expect changed == typed_in_order(operations_of(earlier + second_try + later))
}

test "a removal finds nothing once its key's addition has been changed" {
  history = typed_in_order([Operation { verb: :add, key: 1 }, Operation { verb: :remove, key: 1 }])
  expect history.films(1).avl.scenes[0].action == :unlink

  films = history.replaced(0, 1, [Operation { verb: :add, key: 2 }]).films(1)
  expect films.avl.scenes[0].action == :missing and films.btree.scenes[0].action == :missing
}

test "each operation's totals are the repairs that can be seen up to its end" (
  seed: u16,
  order: OfferedOrder,
) {
  var rng = random.new(seed), seen = Totals {}
  operations = plain.rise_and_fall(edit rng, 30)
  history = History.new(order).replaced(0, 0, operations)
  for at, films in plain.filmed(operations, order) {
    examiner.tally(edit seen, films)
    expect history.totals(at) == seen
  }
}
