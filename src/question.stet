// Which pauses the quiz asks about, and which digit is the right answer.
import ./avl
import ./btree

pub table Problem | title: Str {
  out_of_balance  | "Out of balance"
  too_full        | "Too full"
  too_empty       | "Too empty"
}

// The choices are the digits from 1 to `last_digit`.
pub data Question { problem: Problem, right_digit: Int, last_digit: Int = 4 }

pub fn about_avl(film: avl.Film, scene: Size) -> Question? {
  action = (try film.scenes.get(scene)).action
  right_digit = match action {
    :rotate(:left) => 1
    :rotate(:right) => 2
    :begin_double(:left) => 3
    :begin_double(:right) => 4
    :end_double(_) | :found | :missing | :attach(_) | :unlink | :copy_successor(_) => return none
  }

  Question { problem: :out_of_balance, right_digit }
}

pub fn about_btree(film: btree.Film, scene: Size) -> Question? {
  (action, order) = ((try film.scenes.get(scene)).action, film.order)
  right_digit = match action {
    :borrow(_, :left) => 1
    :borrow(_, :right) => 2
    :merge(_, :left) => 3
    :merge(_, :right) => 4
    :split(_) | :split_root => return Question {
      problem: :too_full,
      right_digit: order / 2 + 1,
      last_digit: order,
    }
    :drop_root
      | :found
      | :missing
      | :plant(_)
      | :insert(_, _)
      | :remove(_)
      | :copy_successor(_, _) => return none
  }

  Question { problem: :too_empty, right_digit }
}
