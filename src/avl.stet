// An AVL tree that films each operation, one change at a time. Trees are never edited, so the
// scenes of a film share every branch that didn't change.
import ./operation { Operation }
import ./side { Side }

pub type Tree = empty | node(Frozen<Node>)

pub type Node {
  pub readonly left: Tree,
  pub readonly key: Int,
  pub readonly right: Tree,
  height: Size,
}

// A rotation holds the direction that it turns in.
pub type Action =
  | found                // changes nothing
  | missing              // changes nothing
  | attach(Int)          // puts a new leaf in an empty place
  | unlink               // replaces a node by its only child, if it has one
  | copy_successor(Int)  // overwrites a key with the next larger one
  | rotate(Side)         // a single rotation
  | begin_double(Side)   // rotates the node's taller child
  | end_double(Side)     // then rotates the node itself

// A pause: the whole tree, the way from its root to one place, and what's about to happen there.
pub data Scene { tree: Tree, path: List<Side>, action: Action }

// Each scene's action leads to the next scene's tree, and the last one's leads to `end`.
pub type Film { pub readonly scenes: List<Scene> = [], pub readonly end: Tree }

pub fn Tree.height(self) -> Size {
  if self is :node(node) { node.height } else { 0 }
}

pub fn Node.child(self, side: Side) -> Tree {
  if side is :left { @left } else { @right }
}

// How much taller the branch on this side is than the other one.
pub fn Node.lean(self, side: Side) -> Int { @child(side).height() - @child(side.other()).height() }

fn join(left: Tree, key: Int, right: Tree) -> Tree {
  :node(Frozen.of(Node { left, key, right, height: 1 + max(left.height(), right.height()) }))
}

fn Node.with_child(self, side: Side, child: Tree) -> Tree {
  if side is :left { join(child, @key, @right) } else { join(@left, @key, child) }
}

fn Tree.top(self) -> Frozen<Node> {
  :node(node) = self else panic("an empty tree has no top node")
  node
}

fn Tree.least(self) -> Int {
  node = @top()
  if node.left is :empty { node.key } else { node.left.least() }
}

// The top node goes down on the side `toward`, and its child on the other side takes its place.
fn Tree.rotated(self, toward: Side) -> Tree {
  node = @top()
  riser = node.child(toward.other()).top()
  riser.with_child(toward, node.with_child(toward.other(), riser.child(toward)))
}

// Returns the film of an operation, which ends with the balanced tree that it leaves.
pub fn Tree.run(self, operation: Operation) -> Film {
  var film = Film { end: self }
  key = operation.key
  match self {
    :empty if operation.verb is :add => film.record(:attach(key), join(:empty, key, :empty))
    :node(node) if key != node.key => {
      side: Side = if key < node.key { :left } else { :right }
      film.continue_below(side, node.child(side).run(operation))
      film.rebalance()
    }
    :node(node) if operation.verb is :remove => {
      if node.left is :empty or node.right is :empty {
        film.record(:unlink, if node.left is :empty { node.right } else { node.left })
      } else {
        successor = node.right.least()
        film.record(:copy_successor(successor), join(node.left, successor, node.right))
        film.continue_below(:right, node.right.run(Operation { verb: :remove, key: successor }))
        film.rebalance()
      }
    }
    :node(_) => film.record(:found, self)
    :empty => film.record(:missing, self)
  }

  film
}

// Adds a scene in which an action at the root turns the tree into `after`.
fn Film.record(edit self, action: Action, after: Tree) {
  @scenes.push(Scene { tree: @end, path: [], action })
  @end = after
}

// Adds the film of one of the root's branches, with the rest of the tree around each scene.
fn Film.continue_below(edit self, side: Side, branch: Film) {
  root = @end.top()
  for scene in branch.scenes {
    tree = root.with_child(side, scene.tree)
    @scenes.push(Scene { tree, path: [side] + scene.path, action: scene.action })
  }

  @end = root.with_child(side, branch.end)
}

// Repairs the root if it's out of balance. Its branches have been repaired already.
fn Film.rebalance(edit self) {
  root = @end.top()
  tall: Side = if root.lean(:left) > 0 { :left } else { :right }
  if root.lean(tall) < 2 { return }

  short = tall.other()
  child = root.child(tall)
  if child.top().lean(short) > 0 {
    @record(:begin_double(tall), root.with_child(tall, child.rotated(tall)))
    @record(:end_double(short), @end.rotated(short))
  } else {
    @record(:rotate(short), @end.rotated(short))
  }
}
