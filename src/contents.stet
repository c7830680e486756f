// Chooses what a panel shows: its tree's story, or in the quiz, a question or its mark.
import ./app { App }
import ./avl_story
import ./btree_story
import ./caption { Caption, Room }
import ./player { Player }
import ./still { Still }
import ./trees { Films, TreeKind }

// Returns the picture and the words for the inside of a panel of this size. `films` are the
// player's, which the caller works out once for both panels.
pub fn choose(
  app: App,
  films: Films?,
  tree: TreeKind,
  columns: Size,
  rows: Size,
) -> (Still, Caption) {
  still = still_of(app.player, films, tree)
  room = Room.new(still, columns, rows)
  question = app.player.question(tree) else return (still, caption.usual(still, room))
  if app.player.given_answer(tree) is some(answer) {
    (still, caption.marked(still, question.problem, answer, room))
  } else if app.is_asking(tree) {
    hidden = still.without_cure(question.problem.title)
    (hidden, caption.asking(hidden, question.problem, room))
  } else {
    hidden = still.without_cure("Waiting for the AVL tree")
    (hidden, caption.usual(hidden, room))
  }
}

fn still_of(player: Player, films: Films?, tree: TreeKind) -> Still {
  match (tree, films) {
    (:avl, some(both)) => avl_story.still_at(both.avl, both.operation, player.scene)
    (:btree, some(both)) => btree_story.still_at(both.btree, both.operation, player.scene)
    (:avl, none) => avl_story.introduction()
    (:btree, none) => btree_story.introduction(player.history.order())
  }
}
