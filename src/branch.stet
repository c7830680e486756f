// One way to walk and label both kinds of tree, for the code that draws them.
import ./avl
import ./btree

pub type Branch = avl(avl.Tree) | btree(btree.Tree)

// The position of the child to take at each level, from the root. In an AVL tree, 0 is the left.
pub type Route = List<Size>

pub fn Branch.is_empty(self) -> Bool { self is :avl(:empty) | :btree(:empty) }

pub fn Branch.key_count(self) -> Int {
  match self {
    :avl(tree) => tree.key_count()
    :btree(tree) => tree.key_count()
  }
}

pub fn Branch.height(self) -> Int {
  match self {
    :avl(tree) => tree.height()
    :btree(:node(node)) => 1 + Branch.btree(node.last).height()
    :btree(:empty) => 0
  }
}

// The keys in the top node.
pub fn Branch.own_keys(self) -> List<Int> {
  match self {
    :avl(:node(node)) => [node.key]
    :btree(:node(node)) => node.entries.map(entry => entry.key)
    :avl(:empty) | :btree(:empty) => []
  }
}

// The top node's children, including the empty ones.
pub fn Branch.children(self) -> List<Branch> {
  match self {
    :avl(:node(node)) => [:avl(node.left), :avl(node.right)]
    :btree(:node(node)) => List.filled_by(node.entries.size + 1, at => Branch.btree(node.child(at)))
    :avl(:empty) | :btree(:empty) => []
  }
}

pub fn Branch.at(self, route: [Size]) -> Branch {
  if route is [first, ..] { @children()[first].at(route[1..]) } else { self }
}

// Returns the route to the node that has the successor of a key, given the branch on its right.
pub fn Branch.leftmost_below(self, take route: Route) -> Route {
  while not @at(route).at([0]).is_empty() { route.push(0) }
  route
}

// Writes the top node: "7" in an AVL tree, and "[3 7]" in a B-tree.
pub fn Branch.label(self) -> Text {
  if @is_empty() { return "○" }
  keys = @own_keys().map(key => "{key}").join(" ")
  if self is :avl(_) { keys } else if keys.is_empty() { "[ ]" } else { "[{keys}]" }
}

// An AVL node's balance factor, to go after its label. It's left out when it's 0.
pub fn Branch.superscript(self) -> Str {
  :avl(:node(node)) = self else return ""
  match node.lean(:right) {
    -2 => "⁻²"
    -1 => "⁻¹"
    0 => ""
    1 => "⁺¹"
    2 => "⁺²"
    else => panic("one operation can't tilt a node by more than two levels")
  }
}
