// What one tree's panel shows at a pause.
import ./branch { Branch, Route }
import ./operation { Operation }

pub type Mood =
  | searching  // the focus is where a search ended
  | repairing  // the focus is out of balance, too full or too empty
  | settled    // the operation is over, and the focus is where it last changed the tree

pub data Still {
  tree: Branch,
  mood: Mood,
  focus: Route,
  // The other nodes that this step will use.
  partners: List<Route> = [],
  // The keys that the previous step put in new places.
  moved_keys: List<Int> = [],
  headline: Text,
  sentence: Text,
  // For the quiz: what's wrong with the focus, and what else the choice of its cure depends on.
  trouble: Text = "",
  clue: Text = "",
}

// The same pause with nothing that tells the cure. With no partners, the focus alone decides what's
// unfolded.
pub fn Still.without_cure(self, headline: Str) -> Still {
  Still { ..self, partners: [], moved_keys: [], headline, sentence: @trouble }
}

// What an empty tree shows before there are any operations.
pub fn introduction(tree: Branch, rule: Str) -> Still {
  Still { tree, mood: :settled, focus: [], headline: "The rule to keep", sentence: rule }
}

// The search has reached the operation's key, and there's nothing more to do.
pub fn found(tree: Branch, focus: Route, operation: Operation) -> Still {
  visits = (focus.size + 1).with_noun("node")
  outcome = if operation.verb is :add {
    " A key is only kept once, so nothing changes."
  } else {
    ""
  }

  sentence = "The search reaches {operation.key} after looking at {visits}.{outcome}"
  Still { tree, mood: :searching, focus, headline: "Found {operation.key}", sentence }
}

// The search has ended without the key. `reason` says how it knows.
pub fn missing(tree: Branch, focus: Route, operation: Operation, reason: Str) -> Still {
  outcome = if operation.verb is :remove {
    " There's nothing to remove, so nothing changes."
  } else {
    ""
  }

  headline = "{operation.key} isn't here"
  Still { tree, mood: :searching, focus, headline, sentence: "{reason}{outcome}" }
}

// The tree after its last scene. `repairs` has the number of each kind that the operation took.
pub fn settled(
  before: Branch,
  tree: Branch,
  near: Route,
  operation: Operation,
  repairs: [(Int, Str)],
) -> Still {
  count = tree.key_count()
  made = repairs.filter(repair => repair.0 > 0).map(repair => repair.0.with_noun(repair.1))
  cost = if made.is_empty() { "no repairs" } else { made.join(" and ") }
  summary = match count - before.key_count() {
    0 => "Nothing changed."
    1 => "Added {operation.key} with {cost}."
    else => "Removed {operation.key} with {cost}."
  }

  size = "{count.with_noun("key")} on {tree.height().with_noun("level")}."

  // A removal can leave an empty place, which isn't drawn.
  focus = if near.size > 0 and tree.at(near).is_empty() { near[..near.size - 1] } else { near[..] }
  Still { tree, mood: :settled, focus, headline: "Balanced", sentence: "{summary} {size}" }
}
