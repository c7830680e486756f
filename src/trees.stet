// The two trees between operations.
import ./avl
import ./btree { Order }
import ./keys as sorted { has_no_effect, is_sorted, keys_after }
import ./operation { Operation }
import ./totals { Totals }

// They're listed in the order of their panels, which is also the order in which the quiz asks.
pub type TreeKind = avl | btree

pub type Trees {
  pub readonly avl: avl.Tree = :empty,
  pub readonly btree: btree.Tree = :empty,
  pub readonly order: Order,
  // The repairs that it took to get here from empty trees.
  pub readonly totals: Totals = Totals {},
}
  // Both trees hold exactly the same keys, in sorted order.
  claim avl.keys(@avl) == btree.keys(@btree) and is_sorted(avl.keys(@avl))
  // Both meet their balance conditions.
  claim avl.is_balanced(@avl) and btree.is_balanced(@btree, @order)

// What each tree does for one operation.
pub data Films { operation: Operation, avl: avl.Film, btree: btree.Film }

pub spec fn Trees.keys(self) -> [Int] { avl.keys(@avl) }

pub fn Trees.new(order: Order) -> Trees { Trees { order } }

pub fn Trees.films(self, operation: Operation) -> Films {
  Films { operation, avl: @avl.run(operation), btree: @btree.run(operation, @order) }
}

pub fn Trees.after(self, operation: Operation) -> Trees {
  claim result.keys() == keys_after(@keys(), operation) and result.order == @order

  // The AVL tree doesn't depend on the B-tree's order.
  claim result.avl == @avl.run(operation).end

  claim result.btree == @btree.run(operation, @order).end
  claim result.totals == @totals.after(@films(operation))

  // Deleting an absent key changes nothing. Nor does a search, or adding a key again.
  claim if has_no_effect(@keys(), operation) { result == self }

  films = @films(operation)
  proof sorted.only_its_key_changes(@keys(), operation)
  Trees { avl: films.avl.end, btree: films.btree.end, order: @order, totals: @totals.after(films) }
}

// The trees go through their scenes side by side, so an operation takes as many as the longer film.
pub fn Films.scene_count(self) -> Size { max(@avl.scenes.size, @btree.scenes.size) }

pub fn Films.has_repair_at(self, scene: Size) -> Bool {
  (@avl.scenes.get(scene) is some(in_avl) and in_avl.action.is_repair())
    or (@btree.scenes.get(scene) is some(in_btree) and in_btree.action.is_repair())
}
