// The words in a panel's border: its title at the top, and its tree's totals at the bottom.
import extra/tui
import ./btree { Order }
import ./totals { Totals }
import ./trees { TreeKind }

// With a tag, the B-tree's title only just fits the narrowest panel.
pub fn title(tree: TreeKind, order: Order, tag: Str) -> Text {
  match (tree, tag) {
    (:avl, "") => "AVL tree"
    (:avl, _) => "AVL tree · {tag}"
    (:btree, "") => "B-tree of order {order}"
    (:btree, _) => "B-tree order {order} · {tag}"
  }
}

// One tree's totals in words, or else in initials. It's none if neither fits.
pub fn fitted_totals(totals: Totals, tree: TreeKind, columns: Int) -> Text? {
  counts: List<(Int, Text)> = match tree {
    :avl => [(totals.rotations, "rotation")]
    :btree => [(totals.splits, "split"), (totals.borrows, "borrow"), (totals.merges, "merge")]
  }

  words = counts.map(((count, noun)) => count.with_noun(noun))
  initials = counts.map(((count, noun)) => "{noun[..1].upper_ascii()} {count.with_commas()}")
  [words.join(" · "), initials.join(" · ")].first_where(text => tui.display_width(text) <= columns)
}
