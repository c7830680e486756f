// What an operation does to a sorted list of keys. Both trees are proved against this.
import ./operation { Operation }

// In increasing order, with no repeats.
pub spec fn is_sorted(keys: [Int]) -> Bool {
  every j in 0..keys.size {
    every i in 0..j { keys[i] < keys[j] }
  }
}

pub spec fn keys_after(keys: [Int], operation: Operation) -> [Int] {
  smaller = keys.filter(key => key < operation.key)
  larger = keys.filter(key => key > operation.key)
  match operation.verb {
    :add => smaller + [operation.key] + larger
    :remove => smaller + larger
    :find => keys
  }
}

// A search, the addition of a key that's there, or the removal of one that isn't.
pub spec fn has_no_effect(keys: [Int], operation: Operation) -> Bool {
  match operation.verb {
    :add => keys.has(operation.key)
    :remove => not keys.has(operation.key)
    :find => true
  }
}

// The keys stay sorted, and no other key is ever lost or gained.
pub proof fn only_its_key_changes(keys: [Int], operation: Operation) {
  require is_sorted(keys)
  claim is_sorted(keys_after(keys, operation))
  claim every key: Int {
    if key != operation.key { keys_after(keys, operation).has(key) == keys.has(key) }
  }

  claim if operation.verb is :add { keys_after(keys, operation).has(operation.key) }
  claim if operation.verb is :remove { not keys_after(keys, operation).has(operation.key) }
}

pub proof fn sorted_parts(front: [Int], back: [Int]) {
  require is_sorted(front + back)
  claim is_sorted(front) and is_sorted(back)
  claim every a in front {
    every b in back { a < b }
  }
}

// An operation only touches the part of the list where its key belongs.
pub proof fn acts_within(front: [Int], middle: [Int], back: [Int], operation: Operation) {
  require every key in front { key < operation.key }
  require every key in back { key > operation.key }
  claim keys_after(front + middle + back, operation) == front + keys_after(middle, operation) + back
  claim (front + middle + back).has(operation.key) == middle.has(operation.key)

  filter_all(front, key => key < operation.key)
  filter_all(back, key => key > operation.key)
}

// What each operation does when its key is between two parts of the list.
pub proof fn acts_on_key(front: [Int], back: [Int], operation: Operation) {
  require is_sorted(front + [operation.key] + back)
  claim keys_after(front + [operation.key] + back, operation)
    == if operation.verb is :remove { front + back } else { front + [operation.key] + back }
  claim (front + [operation.key] + back).has(operation.key)

  acts_within(front, [operation.key], back, operation)
}

// Removing the successor from a branch removes that branch's first key.
pub proof fn removes_first(keys: [Int], operation: Operation) {
  require is_sorted(keys) and keys.size > 0
  require operation.verb is :remove and operation.key == keys[0]
  claim [operation.key] + keys_after(keys, operation) == keys

  acts_on_key([], keys[1..], operation)
}
