// Works out the quiz's questions, and the totals, from the trees before and after each step. It
// never looks at the action that was recorded.
import ./branch { Branch, Route }
import ./plain { Plain }
import ./question { Question }
import ./totals { Totals }
import ./trees { Films, TreeKind }

// A question, and the node of `tree` that it's about.
pub data Exercise { question: Question, tree: Plain, route: Route }

pub fn exercise_at(films: Films, kind: TreeKind, scene: Size) -> Exercise? {
  trees = match kind {
    :avl => films.avl.scenes.map(one => Branch.avl(one.tree)) + [Branch.avl(films.avl.end)]
    :btree =>
      films.btree.scenes.map(one => Branch.btree(one.tree)) + [Branch.btree(films.btree.end)]
  }

  pictures = trees.map(tree => Plain.of(tree))
  if scene + 1 >= pictures.size { return none }
  (before, after) = (pictures[scene], pictures[scene + 1])
  if kind is :btree {
    return split(before, after, films.btree.order) else refill(before, after, films.btree.order)
  }

  is_second_half = scene > 0
    and exercise_at(films, kind, scene - 1) is some(earlier)
    and earlier.question.right_digit > 2
  if is_second_half { none } else { rotation(before, after) }
}

// Steps through an operation, and counts each repair as a student would on paper.
pub fn tally(edit totals: Totals, films: Films) {
  for scene in 0..films.scene_count() {
    for kind in TreeKind.all {
      question = exercise_at(films, kind, scene)?.question else continue
      match (question.problem, question.right_digit) {
        (:out_of_balance, 1 | 2) => totals.rotations += 1
        (:out_of_balance, _) => totals.rotations += 2
        (:too_full, _) => totals.splits += 1
        (:too_empty, 1 | 2) => totals.borrows += 1
        (:too_empty, _) => totals.merges += 1
      }
    }
  }
}

fn lowest(tree: Plain, is_troubled: fn(Plain) -> Bool) -> Route? {
  routes(tree).filter(route => is_troubled(tree.at(route))).sorted_by(route => route.size).last()
}

fn routes(tree: Plain) -> List<Route> {
  if tree.is_empty() { return [] }
  var found: List<Route> = [Route()]
  for at, child in tree.children {
    for route in routes(child) { found.push([at] + route) }
  }

  found
}

// A double rotation begins below the node that's out of balance.
fn rotation(before: Plain, after: Plain) -> Exercise? {
  route = try lowest(before, node => node.tilt().abs() > 1)
  turned = plain.route_to_change(before, after)
  is_leftward = after.at(turned).keys[0] > before.at(turned).keys[0]
  right_digit = (if is_leftward { 1 } else { 2 }) + (if turned == route { 0 } else { 2 })
  Exercise { question: Question { problem: :out_of_balance, right_digit }, tree: before, route }
}

fn split(before: Plain, after: Plain, order: Int) -> Exercise? {
  route = try lowest(before, node => node.keys.size >= order)
  (keys, parent) = (before.at(route).keys, after.at(route[..max(route.size - 1, 0)]))
  risen = keys.find_where(key => parent.keys.has(key)) else panic("no key went up")
  question = Question { problem: :too_full, right_digit: risen + 1, last_digit: keys.size }
  Exercise { question, tree: before, route }
}

// The key that leaves the parent is on the side of the neighbor that takes part.
fn refill(before: Plain, after: Plain, order: Int) -> Exercise? {
  route = try lowest(before, node => 2 * node.children.size < order)
  at = try route.last()
  (was, now) = (before.at(route[..route.size - 1]).keys, after.at(route[..route.size - 1]).keys)
  is_left = at > 0 and not now.has(was[at - 1])
  right_digit = (if is_left { 1 } else { 2 }) + (if now.size == was.size { 0 } else { 2 })
  Exercise { question: Question { problem: :too_empty, right_digit }, tree: before, route }
}
