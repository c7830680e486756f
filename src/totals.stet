// How many repairs of each kind the two trees have had.
import ./avl
import ./btree
import ./trees { Films }

pub data Totals { rotations: Int = 0, splits: Int = 0, borrows: Int = 0, merges: Int = 0 }

pub fn Totals.after(self, films: Films) -> Totals {
  claim result.rotations - @rotations == films.avl.scenes.count(
    scene => scene.action is :rotate(_) | :begin_double(_) | :end_double(_)
  )
  claim result.splits - @splits
    == films.btree.scenes.count(scene => scene.action is :split(_) | :split_root)
  claim result.borrows - @borrows
    == films.btree.scenes.count(scene => scene.action is :borrow(_, _))
  claim result.merges - @merges == films.btree.scenes.count(scene => scene.action is :merge(_, _))

  Totals {
    rotations: @rotations + rotations_in(films.avl),
    splits: @splits + splits_in(films.btree),
    borrows: @borrows + borrows_in(films.btree),
    merges: @merges + merges_in(films.btree),
  }
}

// A double rotation has two scenes, so it counts as two.
pub fn rotations_in(film: avl.Film) -> Int { film.scenes.count(scene => scene.action.is_repair()) }

pub fn splits_in(film: btree.Film) -> Int {
  film.scenes.count(scene => scene.action is :split(_) | :split_root)
}

pub fn borrows_in(film: btree.Film) -> Int {
  film.scenes.count(scene => scene.action is :borrow(_, _))
}

pub fn merges_in(film: btree.Film) -> Int {
  film.scenes.count(scene => scene.action is :merge(_, _))
}
