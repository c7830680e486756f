// A B-tree that films each operation, one change at a time. Trees are never edited, so the scenes
// of a film share every branch that didn't change.
import ./keys as sorted { has_no_effect, is_sorted, keys_after }
import ./operation { Operation }
import ./side { Side }

part btree_spec, btree_lemmas

// The most children that a node may have.
pub type Order = Int where it >= 3

pub type Tree = empty | node(Frozen<Node>)

// Each key is kept with the child on its left, so a node always has one more child than keys.
// A leaf's children are all empty.
pub type Node { pub readonly entries: List<Entry>, pub readonly last: Tree }
pub data Entry { left: Tree, key: Int }

// `at` is the position of a key in the node that's acted on. For a repair, it's the position of the
// child that needs it.
pub type Action =
  | found                               // changes nothing
  | missing                             // changes nothing
  | plant(key: Int)                     // gives an empty tree its first node
  | insert(at: Size, key: Int)          // puts a key in a leaf
  | remove(at: Size)                    // takes a key out of a leaf
  | copy_successor(at: Size, key: Int)  // overwrites a key with the next larger one
  | split(at: Size)
  | borrow(at: Size, sibling: Side)
  | merge(at: Size, sibling: Side)
  | split_root
  | drop_root  // replaces a root that has no keys by its only child, if it has one

// A pause: the whole tree, the way from its root to one node, and what's about to happen there.
pub data Scene { tree: Tree, path: List<Size>, action: Action }

// Each scene's action leads to the next scene's tree, and the last one's leads to `end`.
pub type Film { pub readonly scenes: List<Scene> = [], pub readonly end: Tree }

pub fn max_keys(order: Order) -> Int { order - 1 }

// The root is the exception, and may have just one key.
pub fn min_keys(order: Order) -> Int { (order - 1) / 2 }

pub fn Node.is_leaf(self) -> Bool { @last is :empty }

pub fn Node.child(self, at: Size) -> Tree {
  if at == @entries.size { @last } else { @entries[at].left }
}

// Returns the position of the first key that isn't less than `key`, which is also the position of
// the child to search if the node doesn't have it.
pub fn Node.position(self, key: Int) -> Size {
  @entries.find_where(entry => entry.key >= key) else @entries.size
}

pub fn Tree.top(self) -> Frozen<Node> {
  :node(node) = self else panic("an empty tree has no top node")
  node
}

// Returns the position of the key that separates the child `at` from its sibling.
pub fn separator(at: Size, sibling: Side) -> Size {
  if sibling is :left { at - 1 } else { at }
}

fn Node.keys_in_child(self, at: Size) -> Size { @child(at).top().entries.size }

fn Tree.least(self) -> Int {
  first = @top().entries[0]
  if first.left is :empty { first.key } else { first.left.least() }
}

fn tree_of(take entries: List<Entry>, last: Tree) -> Tree {
  :node(Frozen.of(Node { entries, last }))
}

// Replaces the children `from..=to`, and the keys between them, with `entries` and then `last`.
fn Node.spliced(self, from: Size, to: Size, entries: [Entry], last: Tree) -> Tree {
  if to == @entries.size { return tree_of(@entries[..from] + entries, last) }
  closing = Entry { left: last, key: @entries[to].key }
  tree_of(@entries[..from] + entries + [closing] + @entries[to + 1..], @last)
}

fn Node.with_child(self, at: Size, child: Tree) -> Tree { @spliced(at, at, [], child) }

// Cuts a node in two at one of its keys. Returns that key with the left part, and the right part.
fn Node.cut(self, at: Size) -> (Entry, Tree) {
  middle = @entries[at]
  left = tree_of(@entries[..at], middle.left)
  (Entry { left, key: middle.key }, tree_of(@entries[at + 1..], @last))
}

// Makes one node of the key `at` and the children on both sides of it.
fn Node.joined(self, at: Size) -> Node {
  (left, right) = (@child(at).top(), @child(at + 1).top())
  middle = Entry { left: left.last, key: @entries[at].key }
  Node { entries: left.entries + [middle] + right.entries, last: right.last }
}

// Moves the boundary between two siblings by one key, in favor of the child `at`. So the separator
// comes down into that child, and the sibling's nearest key goes up in its place.
fn Node.after_borrow(self, at: Size, sibling: Side) -> Tree {
  gap = separator(at, sibling)
  left_keys = @keys_in_child(gap) + if sibling is :left { -1 } else { 1 }
  (entry, right) = @joined(gap).cut(left_keys)
  @spliced(gap, gap + 1, [entry], right)
}

fn Node.after_merge(self, at: Size, sibling: Side) -> Tree {
  gap = separator(at, sibling)
  @spliced(gap, gap + 1, [], :node(Frozen.of(@joined(gap))))
}

// Returns the film of an operation, which ends with the valid B-tree that it leaves.
pub fn Tree.run(self, operation: Operation, order: Order) -> Film {
  if self is :empty {
    var film = Film { end: self }
    first = tree_of([Entry { left: :empty, key: operation.key }], :empty)
    if operation.verb is :add {
      film.record(:plant(operation.key), first)
    } else {
      film.record(:missing, self)
    }

    return film
  }

  var film = @descend(operation, order)
  film.repair_root(order)
  film
}

// Like `run`, but it leaves the top node's own number of keys for its parent to repair.
fn Tree.descend(self, operation: Operation, order: Order) -> Film {
  var film = Film { end: self }
  (node, key) = (@top(), operation.key)
  at = node.position(key)
  is_here = at < node.entries.size and node.entries[at].key == key
  if not is_here and not node.is_leaf() {
    film.continue_below(at, node.child(at).descend(operation, order))
    film.repair_child(at, order)
  } else if not is_here and operation.verb is :add {
    film.record(:insert(at, key), node.spliced(at, at, [Entry { left: :empty, key }], :empty))
  } else if not is_here or operation.verb is not :remove {
    film.record(if is_here { :found } else { :missing }, self)
  } else if node.is_leaf() {
    film.record(:remove(at), node.spliced(at, at + 1, [], :empty))
  } else {
    right = node.child(at + 1)
    entry = Entry { left: node.child(at), key: right.least() }
    film.record(:copy_successor(at, entry.key), node.spliced(at, at + 1, [entry], right))
    film.continue_below(at + 1, right.descend(Operation { verb: :remove, key: entry.key }, order))
    film.repair_child(at + 1, order)
  }

  film
}

// Adds a scene in which an action at the root turns the tree into `after`.
fn Film.record(edit self, action: Action, after: Tree) {
  @scenes.push(Scene { tree: @end, path: [], action })
  @end = after
}

// Adds the film of one of the root's branches, with the rest of the tree around each scene.
fn Film.continue_below(edit self, at: Size, branch: Film) {
  root = @end.top()
  for scene in branch.scenes {
    tree = root.with_child(at, scene.tree)
    @scenes.push(Scene { tree, path: [at] + scene.path, action: scene.action })
  }

  @end = root.with_child(at, branch.end)
}

// Repairs one of the root's children, if it's too full or too empty.
fn Film.repair_child(edit self, at: Size, order: Order) {
  root = @end.top()
  if root.keys_in_child(at) > max_keys(order) {
    (entry, right) = root.child(at).top().cut(order / 2)
    @record(:split(at), root.spliced(at, at, [entry], right))
  } else if root.keys_in_child(at) < min_keys(order) {
    if root.lender(at, order) is some(sibling) {
      @record(:borrow(at, sibling), root.after_borrow(at, sibling))
    } else {
      sibling: Side = if at > 0 { :left } else { :right }
      @record(:merge(at, sibling), root.after_merge(at, sibling))
    }
  }
}

// Returns the side on which the child `at` has a sibling with a key to spare.
fn Node.lender(self, at: Size, order: Order) -> Side? {
  if at > 0 and @keys_in_child(at - 1) > min_keys(order) { return :left }
  if at < @entries.size and @keys_in_child(at + 1) > min_keys(order) { return :right }
  none
}

// The tree's height only ever changes at its root, which keeps all the leaves at one depth.
fn Film.repair_root(edit self, order: Order) {
  root = @end.top()
  if root.entries.size > max_keys(order) {
    (entry, right) = root.cut(order / 2)
    @record(:split_root, tree_of([entry], right))
  } else if root.entries.is_empty() {
    @record(:drop_root, root.last)
  }
}
