// A plain copy of either kind of tree, which tests hold the captions and pictures against. It reads
// only the trees' keys and children, and measures everything else afresh.
import random
import ./branch { Branch, Route }
import ./btree { Order }
import ./operation { Operation, Verb }
import ./still { Mood, Still }
import ./trees { Films, Trees }

// The orders that a student can choose.
pub type OfferedOrder = Int where 3 <= it <= 6

// A key of two digits still fits in 64 bits with this many zeros after it.
pub type Zeros = Int where 0 <= it <= 17

// An empty place has no children, and a leaf's children are empty places.
pub data Plain { keys: List<Int> = [], children: List<Plain> = [] }

pub fn Plain.of(tree: Branch) -> Plain {
  match tree {
    :avl(:node(node)) => Plain {
      keys: [node.key],
      children: [Plain.of(:avl(node.left)), Plain.of(:avl(node.right))],
    }
    :btree(:node(node)) => Plain {
      keys: node.entries.map(entry => entry.key),
      children: node.entries.map(entry => Plain.of(:btree(entry.left)))
        + [Plain.of(:btree(node.last))],
    }
    :avl(:empty) | :btree(:empty) => Plain {}
  }
}

pub fn Plain.is_empty(self) -> Bool { @children.is_empty() }

pub fn Plain.at(self, route: [Size]) -> read Plain {
  if route is [first, ..] { @children[first].at(route[1..]) } else { self }
}

pub fn Plain.levels(self) -> Int { @children.map(child => child.levels() + 1).max() else 0 }

// An AVL node's balance factor.
pub fn Plain.tilt(self) -> Int { @children[1].levels() - @children[0].levels() }

// The keys from left to right.
pub fn Plain.listed(self) -> List<Int> {
  var keys = List<Int>()
  for at, child in @children {
    keys.append(child.listed())
    if at < @keys.size { keys.push(@keys[at]) }
  }

  keys
}

// A B-tree node as it's written.
pub fn Plain.bracketed(self) -> Text {
  if @keys.is_empty() { "[ ]" } else { "[{@keys.map(key => "{key}").join(" ")}]" }
}

// The route to the lowest node that has the key, wherever that is.
pub fn Plain.route_to(self, key: Int) -> Route {
  at = @children.find_where(child => child.listed().has(key)) else return []
  [at] + @children[at].route_to(key)
}

// The route to the empty place where an absent key belongs.
pub fn Plain.place_for(self, key: Int) -> Route {
  if @is_empty() { return [] }
  at = @keys.count(own => own < key)
  [at] + @children[at].place_for(key)
}

// The route to the highest node whose keys aren't the same in the two trees.
pub fn route_to_change(before: Plain, after: Plain) -> Route {
  if before.keys != after.keys { return [] }
  for at, child in before.children {
    if child != after.children[at] { return [at] + route_to_change(child, after.children[at]) }
  }

  panic("nothing changed")
}

// The first key in `keys` that isn't in the same position in `others`.
pub fn first_odd_key(keys: [Int], others: [Int]) -> Int {
  for at, key in keys {
    if others.get(at) != key { return key }
  }

  panic("there's no such key")
}

// What the screen should say before a step.
pub data Step {
  headline: Text,
  sentence: Text,
  mood: Mood = :searching,
  focus: Route,
  partners: List<Route> = [],
  // The keys to mark at the next pause.
  moves: List<Int> = [],
}

pub fn found_step(tree: Plain, operation: Operation) -> Step {
  focus = tree.route_to(operation.key)
  visits = if focus.is_empty() { "1 node" } else { "{focus.size + 1} nodes" }
  outcome = if operation.verb is :add {
    " A key is only kept once, so nothing changes."
  } else {
    ""
  }

  sentence = "The search reaches {operation.key} after looking at {visits}.{outcome}"
  Step { headline: "Found {operation.key}", sentence, focus, moves: [operation.key] }
}

pub fn missing_step(focus: Route, reason: Str, operation: Operation) -> Step {
  outcome = if operation.verb is :remove {
    " There's nothing to remove, so nothing changes."
  } else {
    ""
  }

  Step { headline: "{operation.key} isn't here", sentence: "{reason}{outcome}", focus }
}

// The closing sentence. `repairs` has an item for each repair that was seen, sorted by kind.
pub fn closing(before: Plain, after: Plain, operation: Operation, repairs: [Str]) -> Text {
  var counts = Map<Text, Int>()
  for repair in repairs { counts.increment(repair) }
  listed = counts.map((kind, count) => count.with_noun(kind)).join(" and ")
  cost = if repairs.is_empty() { "no repairs" } else { listed }
  done = if operation.verb is :add { "Added" } else { "Removed" }
  summary = if after == before { "Nothing changed." } else { "{done} {operation.key} with {cost}." }
  "{summary} {after.listed().size.with_noun("key")} on {after.levels().with_noun("level")}."
}

pub fn caption_of(still: Still) -> Text { "{still.headline}: {still.sentence}" }

// `stills` has one pause for each step, and then those at which the tree waits for the other one.
pub fn expect_told(stills: [Still], pictures: [Plain], steps: [Step], ending: Str) {
  for played, still in stills {
    done = min(played, steps.size)
    expect Plain.of(still.tree) == pictures[done]
    expect still.moved_keys == if done == 0 { [] } else { steps[done - 1].moves }
    if steps.get(played) is some(step) {
      expect still.headline == step.headline and still.sentence == step.sentence
      expect still.mood == step.mood and still.focus == step.focus
      expect still.partners == step.partners
    } else {
      expect still.headline == "Balanced" and still.sentence == ending
      expect still.mood == :settled and still.partners.is_empty()
    }
  }
}

// Adds `count` keys and removes them again, each in a random order. In between come searches, and
// additions and removals that may have no effect.
pub fn rise_and_fall(edit rng: random.Rng, count: Size) -> List<Operation> {
  var keys = List.filled_by(count, at => 3 * at - count), operations = List<Operation>()
  for verb in [Verb.add, :remove] {
    rng.shuffle(edit keys)
    for key in keys {
      operations.push(Operation { verb, key })
      if rng.below(3) == 0 {
        other = if rng.below(2) == 0 { verb } else { Verb.find }
        operations.push(Operation { verb: other, key: keys[rng.below(count)] })
      }
    }
  }

  operations + [Operation { verb: :remove, key: 0 }]
}

// Additions and removals of keys below 50, mixed at random. The share that are additions goes
// evenly from the first percentage to the second.
pub fn mixed(edit rng: random.Rng, count: Size, percents: (Int, Int)) -> List<Operation> {
  (first, last) = percents
  List.filled_by(count, at => {
    is_addition = rng.below(100) < first + (last - first) * at / count
    Operation { verb: if is_addition { :add } else { :remove }, key: rng.below(50) }
  })
}

// Puts zeros after each key.
pub fn lengthened(operations: [Operation], zeros: Zeros) -> List<Operation> {
  operations.map(operation => Operation { ..operation, key: operation.key * Int(10).pow(zeros) })
}

pub fn filmed(operations: [Operation], order: Order) -> List<Films> {
  var trees = Trees.new(order), films = List<Films>()
  for operation in operations {
    films.push(trees.films(operation))
    trees = trees.after(operation)
  }

  films
}

// The trees that adding these keys makes.
pub fn grown(keys: [Int], order: Order = 3) -> Trees {
  var trees = Trees.new(order)
  for key in keys { trees = trees.after(Operation { verb: :add, key }) }
  trees
}
