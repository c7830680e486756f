// How many repairs of each kind the two trees have had.
import ./trees { Films }

pub data Totals { rotations: Int = 0, splits: Int = 0, borrows: Int = 0, merges: Int = 0 }

// A double rotation has two scenes, so it counts as two.
pub fn Totals.after(self, films: Films) -> Totals {
  (in_avl, in_btree) = (films.avl.scenes, films.btree.scenes)
  Totals {
    rotations: @rotations + in_avl.count(scene => scene.action.is_repair()),
    splits: @splits + in_btree.count(scene => scene.action is :split(_) | :split_root),
    borrows: @borrows + in_btree.count(scene => scene.action is :borrow(_, _)),
    merges: @merges + in_btree.count(scene => scene.action is :merge(_, _)),
  }
}
