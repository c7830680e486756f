// How many repairs of each kind the two trees have had.
import extra/tui
import ./question { TreeKind }
import ./trees { Films }

pub data Totals { rotations: Int = 0, splits: Int = 0, borrows: Int = 0, merges: Int = 0 }

// A double rotation has two scenes, so it counts as two.
pub fn Totals.after(self, films: Films) -> Totals {
  claim result.rotations - @rotations == films.avl.scenes.count(
    scene => scene.action is :rotate(_) | :begin_double(_) | :end_double(_)
  )
  claim result.splits - @splits
    == films.btree.scenes.count(scene => scene.action is :split(_) | :split_root)
  claim result.borrows - @borrows
    == films.btree.scenes.count(scene => scene.action is :borrow(_, _))
  claim result.merges - @merges == films.btree.scenes.count(scene => scene.action is :merge(_, _))

  (in_avl, in_btree) = (films.avl.scenes, films.btree.scenes)
  Totals {
    rotations: @rotations + in_avl.count(scene => scene.action.is_repair()),
    splits: @splits + in_btree.count(scene => scene.action is :split(_) | :split_root),
    borrows: @borrows + in_btree.count(scene => scene.action is :borrow(_, _)),
    merges: @merges + in_btree.count(scene => scene.action is :merge(_, _)),
  }
}

// One tree's totals in words, or else in initials. It's none if neither fits.
pub fn Totals.fitted(self, tree: TreeKind, columns: Int) -> Text? {
  counts: List<(Int, Text)> = match tree {
    :avl => [(@rotations, "rotation")]
    :btree => [(@splits, "split"), (@borrows, "borrow"), (@merges, "merge")]
  }

  words = counts.map(((count, noun)) => count.with_noun(noun))
  initials = counts.map(((count, noun)) => "{noun[..1].upper_ascii()} {count.with_commas()}")
  [words.join(" · "), initials.join(" · ")].first_where(text => tui.display_width(text) <= columns)
}
