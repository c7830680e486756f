// An AVL tree that films each operation, one change at a time. Trees are never edited, so the
// scenes of a film share every branch that didn't change.
import ./keys as sorted { has_no_effect, is_sorted, keys_after }
import ./operation { Operation }
import ./side { Side }

part avl_spec

pub type Tree = empty | node(Frozen<Node>)

pub type Node {
  pub readonly left: Tree,
  pub readonly key: Int,
  pub readonly right: Tree,
  height: Size,
  key_count: Int,
}
  claim @height == 1 + max(levels(@left), levels(@right))
  claim @key_count == keys(@left).size + 1 + keys(@right).size

// A rotation holds the direction that it turns in.
pub type Action =
  | found                // changes nothing
  | missing              // changes nothing
  | attach(Int)          // puts a new leaf in an empty place
  | unlink               // replaces a node by its only child, if it has one
  | copy_successor(Int)  // overwrites a key with the next larger one
  | rotate(Side)         // a single rotation
  | begin_double(Side)   // rotates the node's taller child
  | end_double(Side)     // then rotates the node itself

// A pause: the whole tree, the way from its root to one place, and what's about to happen there.
pub data Scene { tree: Tree, path: List<Side>, action: Action }

pub type Film { pub readonly scenes: List<Scene> = [], pub readonly end: Tree }
  // The action that a scene names is called for, and is all that happens before the next scene.
  claim leads_to(@scenes, @end)

pub fn Action.is_repair(self) -> Bool { self is :rotate(_) | :begin_double(_) | :end_double(_) }

pub fn Tree.height(self) -> Size {
  claim result == levels(self)

  if self is :node(node) { node.height } else { 0 }
}

pub fn Tree.key_count(self) -> Int {
  claim result == keys(self).size

  if self is :node(node) { node.key_count } else { 0 }
}

pub fn Node.child(self, side: Side) -> Tree {
  if side is :left { @left } else { @right }
}

// How much taller the branch on this side is than the other one.
pub fn Node.lean(self, side: Side) -> Int { @child(side).height() - @child(side.other()).height() }

fn join(left: Tree, key: Int, right: Tree) -> Tree {
  height = 1 + max(left.height(), right.height())
  key_count = left.key_count() + 1 + right.key_count()
  :node(Frozen.of(Node { left, key, right, height, key_count }))
}

fn Node.with_child(self, side: Side, child: Tree) -> Tree {
  if side is :left { join(child, @key, @right) } else { join(@left, @key, child) }
}

pub fn Tree.top(self) -> Frozen<Node> {
  :node(node) = self else panic("an empty tree has no top node")
  node
}

fn Tree.least(self) -> Int {
  proved require self is :node(_)
  claim keys(self).first() == result

  node = @top()
  if node.left is :empty { node.key } else { node.left.least() }
}

// The top node goes down on the side `toward`, and its child on the other side takes its place.
fn Tree.rotated(self, toward: Side) -> Tree {
  node = @top()
  riser = node.child(toward.other()).top()
  riser.with_child(toward, node.with_child(toward.other(), riser.child(toward)))
}

// Returns the film of an operation, which ends with the balanced tree that it leaves.
pub fn Tree.run(self, operation: Operation) -> Film {
  proved require is_sorted(keys(self)) and is_balanced(self)
  claim terminates

  // `join` could only overflow in a tree that's far too large for any memory.
  claim never panics except [join, "deep recursion"]
  claim keys(result.end) == keys_after(keys(self), operation)
  claim is_balanced(result.end)
  claim result.start() == self and result.scenes.size > 0

  // An operation that has no effect leaves the very same tree, and says whether the key is there.
  claim if has_no_effect(keys(self), operation) {
    result.end == self
      and result.scenes.size == 1
      and result.scenes[0].action == if keys(self).has(operation.key) { :found } else { :missing }
  }

  // The first scene is where the search ends, and no other operation's film says found or missing.
  claim result.scenes[0].path == search_route(self, operation.key)
  claim has_no_effect(keys(self), operation) or only_acts(result.scenes)
  claim doubles_are_whole(result.scenes)

  claim -1 <= levels(result.end) - levels(self) <= 1

  proof search_step(self, operation)
  var film = Film { end: self }
  key = operation.key
  match self {
    :empty if operation.verb is :add => film.record(:attach(key), join(:empty, key, :empty))
    :node(node) if key != node.key => {
      side: Side = if key < node.key { :left } else { :right }
      film.continue_below(side, node.child(side).run(operation))
      film.rebalance()
    }
    :node(node) if operation.verb is :remove => {
      if node.left is :empty or node.right is :empty {
        film.record(:unlink, if node.left is :empty { node.right } else { node.left })
      } else {
        successor = node.right.least()
        proof sorted.removes_first(keys(node.right), Operation { verb: :remove, key: successor })
        film.record(:copy_successor(successor), join(node.left, successor, node.right))
        film.continue_below(:right, node.right.run(Operation { verb: :remove, key: successor }))
        film.rebalance()
      }
    }
    :node(_) => film.record(:found, self)
    :empty => film.record(:missing, self)
  }

  film
}

// Returns the tree that a scene's action leaves.
fn Film.tree_after(self, scene: Size) -> Tree {
  if scene + 1 == @scenes.size { @end } else { @scenes[scene + 1].tree }
}

// Adds a scene in which an action at the root turns the tree into `after`.
fn Film.record(edit self, action: Action, after: Tree) {
  proved require performs(@end, action, after)
  claim @start() == (old self).start() and @end == after
  claim @scenes == old @scenes + [Scene { tree: old @end, path: [], action }]

  @scenes.push(Scene { tree: @end, path: [], action })
  @end = after
}

// Adds the film of one of the root's branches, with the rest of the tree around each scene.
fn Film.continue_below(edit self, side: Side, branch: Film) {
  proved require @end is :node(top) and top.child(side) == branch.start()
  claim @start() == (old self).start()
  claim replaces_branch(old @end, side, branch.end, @end)
  claim @scenes.size == old @scenes.size + branch.scenes.size
  claim @scenes[..old @scenes.size] == old @scenes
  claim every i, scene in branch.scenes {
    @scenes[old @scenes.size + i].action == scene.action
      and @scenes[old @scenes.size + i].path == [side] + scene.path
  }

  claim if only_acts(old @scenes) and only_acts(branch.scenes) { only_acts(@scenes) }
  claim if doubles_are_whole(old @scenes) and doubles_are_whole(branch.scenes) {
    doubles_are_whole(@scenes)
  }

  root = @end.top()
  for i, scene in branch.scenes {
    invariant leads_to(@scenes, @end) and @start() == (old self).start()
    invariant replaces_branch(old @end, side, tree_at(branch.scenes, branch.end, i), @end)

    @scenes.push(Scene { tree: @end, path: [side] + scene.path, action: scene.action })
    @end = root.with_child(side, branch.tree_after(i))
  }
}

// Repairs the root if it's out of balance. Its branches have been repaired already.
fn Film.rebalance(edit self) {
  proved require @end is :node(top) and is_balanced(top.left) and is_balanced(top.right)
  proved require -2 <= tilt(@end) <= 2
  claim @start() == (old self).start() and @scenes.size >= old @scenes.size
  claim @scenes[..old @scenes.size] == old @scenes
  claim if only_acts(old @scenes) { only_acts(@scenes) }
  claim if doubles_are_whole(old @scenes) { doubles_are_whole(@scenes) }
  claim keys(@end) == keys(old @end) and is_balanced(@end)
  claim -1 <= levels(@end) - levels(old @end) <= 0
  claim if is_balanced(old @end) { self == old self }

  root = @end.top()
  tall: Side = if root.lean(:left) > 0 { :left } else { :right }
  if root.lean(tall) < 2 { return }

  short = tall.other()
  child = root.child(tall)
  if child.top().lean(short) > 0 {
    @record(:begin_double(tall), root.with_child(tall, child.rotated(tall)))
    @record(:end_double(short), @end.rotated(short))
  } else {
    @record(:rotate(short), @end.rotated(short))
  }
}
