// A B-tree that films each operation, one change at a time. Trees are never edited, so the scenes
// of a film share every branch that didn't change.
import ./keys as sorted { has_no_effect, is_sorted, keys_after }
import ./operation { Operation }
import ./side { Side }

part btree_spec, btree_lemmas

// The most children that a node may have.
pub type Order = Int where it >= 3

pub type Tree = empty | node(Frozen<Node>)

// Each key is kept with the child on its left, so a node always has one more child than keys.
// A leaf's children are all empty.
pub type Node { pub readonly entries: List<Entry>, pub readonly last: Tree, key_count: Int }
  claim @key_count == entry_keys(@entries).size + keys(@last).size

pub data Entry { left: Tree, key: Int }

// `at` is the position of a key in the node that's acted on. For a repair, it's the position of the
// child that needs it.
pub type Action =
  | found                               // changes nothing
  | missing                             // changes nothing
  | plant(key: Int)                     // gives an empty tree its first node
  | insert(at: Size, key: Int)          // puts a key in a leaf
  | remove(at: Size)                    // takes a key out of a leaf
  | copy_successor(at: Size, key: Int)  // overwrites a key with the next larger one
  | split(at: Size)
  | borrow(at: Size, sibling: Side)
  | merge(at: Size, sibling: Side)
  | split_root
  | drop_root  // replaces a root that has no keys by its only child, if it has one

// A pause: the whole tree, the way from its root to one node, and what's about to happen there.
pub data Scene { tree: Tree, path: List<Size>, action: Action }

pub type Film {
  pub readonly scenes: List<Scene> = [],
  pub readonly end: Tree,
  pub readonly order: Order,
}
  // The action that a scene names is called for, and is all that happens before the next scene.
  claim leads_to(@scenes, @end, @order)

pub fn Action.is_repair(self) -> Bool {
  self is :split(_) | :borrow(_, _) | :merge(_, _) | :split_root | :drop_root
}

pub fn max_keys(order: Order) -> Int { order - 1 }

// The root is the exception, and may have just one key.
pub fn min_keys(order: Order) -> Int { (order - 1) / 2 }

pub fn Node.is_leaf(self) -> Bool { @last is :empty }

pub fn Node.child(self, at: Size) -> Tree {
  if at == @entries.size { @last } else { @entries[at].left }
}

// Returns the position of the first key that isn't less than `key`, which is also the position of
// the child to search if the node doesn't have it.
pub fn Node.position(self, key: Int) -> Size {
  @entries.find_where(entry => entry.key >= key) else @entries.size
}

pub fn Tree.key_count(self) -> Int {
  claim result == keys(self).size

  if self is :node(node) { node.key_count } else { 0 }
}

fn Tree.top(self) -> Frozen<Node> {
  :node(node) = self else panic("an empty tree has no top node")
  node
}

// Returns the position of the key that separates the child `at` from its sibling.
pub fn separator(at: Size, sibling: Side) -> Size {
  if sibling is :left { at - 1 } else { at }
}

fn Node.keys_in_child(self, at: Size) -> Size { @child(at).top().entries.size }

fn Tree.least(self) -> Int {
  proved require has_keys_on_left(self)
  claim keys(self).first() == result

  node = @top()
  first = node.entries[0]
  proof around_key(node, 0)
  if first.left is :empty { first.key } else { first.left.least() }
}

fn tree_of(take entries: List<Entry>, last: Tree) -> Tree {
  claim result is :node(node) and node.entries == old entries and node.last == last

  var key_count = last.key_count()
  for entry in entries { key_count += entry.left.key_count() + 1 }

  :node(Frozen.of(Node { entries, last, key_count }))
}

// Replaces the children `from..=to`, and the keys between them, with `entries` and then `last`.
fn Node.spliced(self, from: Size, to: Size, entries: [Entry], last: Tree) -> Tree {
  require from <= to <= @entries.size
  claim result is :node(now)
    and keeps_outside(self, from, to, now, from + entries.size)
    and now.entries[from..from + entries.size] == entries
    and branch(now, from + entries.size) == last

  if to == @entries.size { return tree_of(@entries[..from] + entries, last) }
  closing = Entry { left: last, key: @entries[to].key }
  tree_of(@entries[..from] + entries + [closing] + @entries[to + 1..], @last)
}

fn Node.with_child(self, at: Size, child: Tree) -> Tree { @spliced(at, at, [], child) }

// Cuts a node in two at one of its keys. Returns that key with the left part, and the right part.
fn Node.cut(self, at: Size) -> (Entry, Tree) {
  proved require at < @entries.size
  claim is_join(result.0.left, result.0.key, result.1, self) and count(result.0.left) == at

  middle = @entries[at]
  left = tree_of(@entries[..at], middle.left)
  (Entry { left, key: middle.key }, tree_of(@entries[at + 1..], @last))
}

// Makes one node of the key `at` and the children on both sides of it.
fn Node.joined(self, at: Size) -> Tree {
  proved require has_sibling(self, at, :right)
  claim result is :node(whole)
    and is_join(branch(self, at), @entries[at].key, branch(self, at + 1), whole)

  (left, right) = (@child(at).top(), @child(at + 1).top())
  middle = Entry { left: left.last, key: @entries[at].key }
  tree_of(left.entries + [middle] + right.entries, right.last)
}

fn Node.after_split(self, at: Size, middle: Size) -> Tree {
  proved require at <= @entries.size and middle < count(branch(self, at))
  claim result is :node(now) and is_merge(now, at, self) and count(branch(now, at)) == middle

  (entry, right) = @child(at).top().cut(middle)
  @spliced(at, at, [entry], right)
}

// Moves the boundary between two siblings by one key, in favor of the child `at`. So the separator
// comes down into that child, and the sibling's nearest key goes up in its place.
fn Node.after_borrow(self, at: Size, sibling: Side) -> Tree {
  proved require has_sibling(self, at, sibling)
  proved require count(branch(self, if sibling is :left { at - 1 } else { at + 1 })) > 0
  claim result is :node(now) and match sibling {
    :left => is_shift_right(self, at - 1, now)
    :right => is_shift_right(now, at, self)
  }

  gap = separator(at, sibling)
  left_keys = @keys_in_child(gap) + if sibling is :left { -1 } else { 1 }
  (entry, right) = @joined(gap).top().cut(left_keys)
  @spliced(gap, gap + 1, [entry], right)
}

fn Node.after_merge(self, at: Size, sibling: Side) -> Tree {
  proved require has_sibling(self, at, sibling)
  claim result is :node(now) and is_merge(self, if sibling is :left { at - 1 } else { at }, now)

  gap = separator(at, sibling)
  @spliced(gap, gap + 1, [], @joined(gap))
}

// Returns the film of an operation, which ends with the balanced tree that it leaves.
pub fn Tree.run(self, operation: Operation, order: Order) -> Film {
  proved require is_sorted(keys(self)) and is_balanced(self, order)
  claim terminates

  // `tree_of` could only overflow in a tree that's far too large for any memory.
  claim never panics except [tree_of, "deep recursion"]
  claim is_film_of(result, self, operation, order)
  claim is_search_route(self, operation.key, result.scenes[0].path)
  claim has_no_effect(keys(self), operation) or only_acts(result.scenes)
  claim is_balanced(result.end, order)

  if self is :empty {
    var film = Film { end: self, order }
    first = tree_of([Entry { left: :empty, key: operation.key }], :empty)
    if operation.verb is :add {
      film.record(:plant(operation.key), first)
    } else {
      film.record(:missing, self)
    }

    return film
  }

  var film = @descend(operation, order)
  film.repair_root()
  film
}

// Like `run`, but it leaves the top node's own number of keys for its parent to repair.
fn Tree.descend(self, operation: Operation, order: Order) -> Film {
  proved require is_sorted(keys(self)) and is_sound_below(self, order) and count(self) >= 1
  claim is_film_of(result, self, operation, order)
  claim is_search_route(self, operation.key, result.scenes[0].path)
  claim has_no_effect(keys(self), operation) or only_acts(result.scenes)
  claim is_mended(self, result.end, order)

  var film = Film { end: self, order }
  (node, key) = (@top(), operation.key)
  at = node.position(key)
  is_here = at < node.entries.size and node.entries[at].key == key
  proof sound_by_children(self, order, levels(self) - 1)
  prove fits(branch(node, at), order, levels(self) - 1)
  proof if is_here { search_key(node, at, operation) } else { search_child(node, at, operation) }
  if not is_here and not node.is_leaf() {
    below = node.child(at).descend(operation, order)
    film.continue_below(at, below)
    proof branch_replaced(self, at, below.end, film.end, order)
    film.repair_child(at)
  } else if not is_here and operation.verb is :add {
    film.record(:insert(at, key), node.spliced(at, at, [Entry { left: :empty, key }], :empty))
    proof extra_key(self, at, film.end, order)
  } else if not is_here or operation.verb is not :remove {
    film.record(if is_here { :found } else { :missing }, self)
    proof around_child(node, at)
  } else if node.is_leaf() {
    film.record(:remove(at), node.spliced(at, at + 1, [], :empty))
    proof extra_key(film.end, at, self, order)
  } else {
    right = node.child(at + 1)
    prove fits(right, order, levels(self) - 1)
    proof sound_has_keys(right, order)
    entry = Entry { left: node.child(at), key: right.least() }
    removal = Operation { verb: :remove, key: entry.key }
    film.record(:copy_successor(at, entry.key), node.spliced(at, at + 1, [entry], right))
    proof successor_copied(self, at, removal.key, film.end, order)
    proof sorted.removes_first(keys(right), removal)
    spec copied = film.end
    below = right.descend(removal, order)
    film.continue_below(at + 1, below)
    proof branch_replaced(copied, at + 1, below.end, film.end, order)
    film.repair_child(at + 1)
  }

  film
}

// Returns the tree that a scene's action leaves.
fn Film.tree_after(self, scene: Size) -> Tree {
  if scene + 1 == @scenes.size { @end } else { @scenes[scene + 1].tree }
}

// Adds a scene in which an action at the root turns the tree into `after`.
fn Film.record(edit self, action: Action, after: Tree) {
  proved require performs(@end, action, after, @order)
  claim @start() == (old self).start() and @end == after and @order == old @order
  claim @scenes == old @scenes + [Scene { tree: old @end, path: [], action }]

  @scenes.push(Scene { tree: @end, path: [], action })
  @end = after
}

// Adds the film of one of the root's branches, with the rest of the tree around each scene.
fn Film.continue_below(edit self, at: Size, below: Film) {
  proved require @end is :node(top) and at <= top.entries.size and branch(top, at) == below.start()
  proved require below.order == @order
  claim @start() == (old self).start() and @order == old @order
  claim replaces_branch(old @end, at, below.end, @end)
  claim @scenes.size == old @scenes.size + below.scenes.size
  claim @scenes[..old @scenes.size] == old @scenes
  claim every i, scene in below.scenes {
    @scenes[old @scenes.size + i].action == scene.action
      and @scenes[old @scenes.size + i].path == [at] + scene.path
  }

  claim if only_acts(old @scenes) and only_acts(below.scenes) { only_acts(@scenes) }

  root = @end.top()
  for i, scene in below.scenes {
    // The film so far is sound, and ends with the branch as its scene `i` has it.
    invariant leads_to(@scenes, @end, @order) and @start() == (old self).start()
    invariant replaces_branch(old @end, at, tree_at(below.scenes, below.end, i), @end)

    after = root.with_child(at, below.tree_after(i))
    prove performs_at(@end, [at] + scene.path, scene.action, after, @order)
    @scenes.push(Scene { tree: @end, path: [at] + scene.path, action: scene.action })
    @end = after
  }
}

// Repairs one of the root's children, if it's too full or too empty.
fn Film.repair_child(edit self, at: Size) {
  proved require awaits_repair(@end, at, @order)
  claim @start() == (old self).start() and @scenes.size >= old @scenes.size and @order == old @order
  claim @scenes[..old @scenes.size] == old @scenes
  claim if only_acts(old @scenes) { only_acts(@scenes) }
  claim keys(@end) == keys(old @end) and is_mended(old @end, @end, @order)
  claim if is_sound_below(old @end, @order) { self == old self }

  root = @end.top()
  proof sound_by_children(@end, @order, levels(@end) - 1)
  if root.keys_in_child(at) > max_keys(@order) {
    @record(:split(at), root.after_split(at, @order / 2))
    proof repair_cures(old @end, at, :split(at), @end, @order)
  } else if root.keys_in_child(at) < min_keys(@order) {
    if root.lender(at, @order) is some(sibling) {
      @record(:borrow(at, sibling), root.after_borrow(at, sibling))
      proof repair_cures(old @end, at, :borrow(at, sibling), @end, @order)
    } else {
      sibling: Side = if at > 0 { :left } else { :right }
      @record(:merge(at, sibling), root.after_merge(at, sibling))
      proof repair_cures(old @end, at, :merge(at, sibling), @end, @order)
    }
  }
}

// Returns the side on which the child `at` has a sibling with a key to spare.
fn Node.lender(self, at: Size, order: Order) -> Side? {
  if at > 0 and @keys_in_child(at - 1) > min_keys(order) { return :left }
  if at < @entries.size and @keys_in_child(at + 1) > min_keys(order) { return :right }
  none
}

// The tree's height only ever changes at its root, which keeps all the leaves at one depth.
fn Film.repair_root(edit self) {
  proved require @end is :node(_) and is_sound_below(@end, @order) and count(@end) <= @order
  claim @start() == (old self).start() and @scenes.size >= old @scenes.size and @order == old @order
  claim @scenes[..old @scenes.size] == old @scenes
  claim if only_acts(old @scenes) { only_acts(@scenes) }
  claim keys(@end) == keys(old @end) and is_balanced(@end, @order)
  claim if is_balanced(old @end, @order) { self == old self }

  root = @end.top()
  if root.entries.size > max_keys(@order) {
    (entry, right) = root.cut(@order / 2)
    @record(:split_root, tree_of([entry], right))
  } else if root.entries.is_empty() {
    @record(:drop_root, root.last)
  }
}
