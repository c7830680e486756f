// Ready-made operations, for a student who doesn't want to think of keys.
import random
import ./history { History }
import ./operation { Operation }

const random_batch = 10

// With a B-tree of order 3, these call for every kind of repair, in both directions. The last one
// removes a key that isn't there.
pub fn tour() -> List<Operation> {
  [90, 50, 40, 60, 80, 70, 10, 20, 30].map(key => Operation { verb: :add, key })
    + [90, 10, 70, 20, 60, 30, 55].map(key => Operation { verb: :remove, key })
}

// Returns additions of keys that the trees won't have by the end of the history.
pub fn random_additions(history: History, edit rng: random.Rng) -> List<Operation> {
  // Short keys keep the trees narrow, so a digit is only added once half the keys might be taken.
  var largest = 99
  while largest < 2 * (history.size() + random_batch) { largest = largest * 10 + 9 }

  var additions = List<Operation>()
  while additions.size < random_batch {
    key = rng.between(1, largest)
    if not history.ends_with_key(key) { _ = additions.push_unique(Operation { verb: :add, key }) }
  }

  additions
}
