# Search Trees in Slow Motion

A full-screen terminal program that feeds the same insertions and deletions to an AVL tree and a
B-tree. It pauses at every rotation, split, borrow and merge, highlights the node in trouble, and
says what the cure will be. It needs a screen of at least 30 by 12.

    stet build && tmp/main

Press `t` for a tour of every kind of repair, and Space to take each step. Or, on a fresh start,
type `a1 2 3 4 5 6 7`, Enter, `r4`, Enter, and press Space twice:

```text
 Remove 4 · step 3 of 5 · operation 8 of 8
 +1  +2  +3  +4  +5  +6  +7 [×4]
╭ AVL tree ────────────────────────────╮╭ B-tree of order 3 ───────────────────╮
│                  5                   ││                 [5]                  │
│               ┌──┴──┐                ││            ┌─────┴─────┐             │
│               2     6⁺¹              ││           [2]         [6]            │
│             ┌─┴─┐   └─┐              ││         ┌──┴──┐     ┌──┴──┐          │
│             1   3     7              ││        [1]   [3]   [ ]   [7]         │
│                                      ││                                      │
│                                      ││ Merge with the right                 │
│ Balanced                             ││ [ ] is too empty: it needs 1 key. No │
│ Removed 4 with no repairs. 6 keys on ││ neighbor can spare one, so it joins  │
│ 3 levels.                            ││ [7], and 6 comes down between them.  │
╰ 4 rotations ─────────────────────────╯╰ 4 splits · 0 borrows · 2 merges ─────╯
```

`6⁺¹` means that 6's right side is one level taller than its left. `△12` is a branch of 12 keys
that's folded away, and `⋮` means that the top of the tree is.

| Key | What it does |
|-|-|
| `a` `f` `r` | Add, find or remove: type one or more whole numbers, then Enter. At the prompt, each of these letters is the verb of the keys after it, so `a1 2 3r2` adds 1, 2 and 3, and then removes 2. A number by itself is added |
| `→` or Space, `←` | One step forward, or back |
| Enter, `n`, `p` | Finish this operation, skip to the next repair, or play by itself |
| `↑` `↓`, Page Up, Page Down, Home, End | Revisit another operation |
| `e` `i` `x` | Edit this operation, insert one before it, or cut it. The later ones are run again. After `e`, a verb and a key, as in `er5`, replace the operation |
| `u` | Undo the last change to the operations, such as a whole line. Undoing the tour also brings back the B-tree's order |
| `t`, `g` | Start the tour, or grow the trees by ten random keys |
| `o` | Change the B-tree's order, from 3 to 6 |
| `z` | Turn the quiz on or off |
| `m` | In the quiz, go to the next incorrect answer in a tree on show |
| Tab | Show one tree, the other, or both |
| `?`, `q` | Help, and quit |

Spaces, tabs and commas separate the keys on a line. A comma always does, so `1,000` is 1 and 0.
A capital does what its small letter does.

## The totals
Each panel's bottom border counts its tree's repairs, from the first operation through the whole of
the one on show. So the totals hold still as you step through an operation, and `↑` and `↓` show
what each one costs. A double rotation counts as two, and splitting the root is a split. Planting or
dropping a root, and copying a successor, aren't counted.

A narrow panel has initials, as in `R 4` or `S 4 · B 0 · M 2`, or no totals if those don't fit.

## The quiz
Press `z`, and each rotation, split, borrow and merge is a question. The panel says what's wrong
with the highlighted node, and you choose the repair by a digit. Try `z`, `t` and then `n`.

| The node is | 1 | 2 | 3 | 4 |
|-|-|-|-|-|
| Out of balance | Rotate left | Rotate right | Left then right | Right then left |
| Too empty | Borrow from the left | Borrow from the right | Merge with the left | Merge with the right |
| Too full | Its first key goes up | Its second | Its third | And so on |

Where more than one repair would be sound, the question gives the rule. Of two middle keys, prefer
the larger. Prefer a borrow to a merge, then left to right. Below 80 by 24, there may be no room for it.

Space, `→`, Enter, `n` and `p` wait for your answer. The other moves, such as `↓`, leave the question
for later. The heading has your score. Changing the operations forgets the answers from there
onward, `o` forgets the B-tree's, and turning the quiz off forgets them all.

A tree's totals would give away a rotation, a borrow or a merge, so they're left out until you've
answered or passed its questions about those in the operation on show.

## What's proved
Each tree records an operation as a list of steps, which the screen then shows one at a time. The
history is all the operations so far. These hold for any keys, any operations and any order of B-tree.
- After each operation, both trees hold the same keys in sorted order: those that they held before,
  with just the operation's key added or removed.
- After each operation, both trees meet their balance conditions.
- Each recorded step is exactly the rotation, split, borrow, merge or other change that it's
  recorded as, and nothing else in the tree changes. The steps lead from the trees before the
  operation to the trees after it. A repair is only recorded for a node that's out of balance, too
  full or too empty.
- An AVL repair begins at a node that has nothing out of balance below it. The two halves of a
  double rotation only come together, one straight after the other, to repair the same node.
- A B-tree node only merges if neither neighbor can spare a key. It only borrows from the right if
  the left has none to spare, and only merges with the right if it's the first child.
- An operation's first step is recorded at the end of the route that a search for its key takes.
- Removing an absent key, adding one that's there, or searching leaves the very same trees, and
  records correctly whether the key was found. No other operation records a key as found or missing.
- However the history is edited, it has the trees that its operations give when they're run in
  order from the start.
- However the history is edited, each operation adds to the totals exactly the rotations, splits,
  borrows and merges that are recorded for it. That they begin from zero is only tested.
- The totals run through the whole of the operation on show. With the quiz off, they're never held
  back once there's an operation.
- In the quiz, a tree's totals are held back while it has an unanswered question about a rotation, a
  borrow or a merge, at this pause or later in the operation. Finding the operation's last pause, and
  that the totals come back, are only tested.
- Enter puts all the operations that were read from the line in the prompt's place, in order, as one
  change. If the line is refused or empty, the operations and the pause stay as they were. Typing
  the line, reading it and choosing the place are only tested.
- Each undo brings back exactly the operations from before the latest change that's not yet undone.
  Undoing a tour also brings back the B-tree's order from just before it, and every other undo keeps
  the order. Changing the order keeps the operations.
- Every answer that the quiz keeps is a choice in a question that the present operations and order
  give, and is recorded as correct exactly when it's that question's right digit.
- An open question accepts each of its choices, and no other digit. Recording an answer never
  changes the trees, the operations, the pause or an earlier answer.
- Replacing operations keeps exactly the answers before that place, and changing the order keeps
  exactly the AVL tree's.
- An operation on either tree ends, and can't panic short of running out of stack or overflowing a
  node's height or count.

The rules about the quiz take its questions as given. It's only tested which steps are questions,
which of those are still open, what their choices are, and that the right digit names the repair
that's performed.

Nothing is proved about what's drawn, including the totals in the borders and the score, or about
which command a key runs. Only the last rule says that the code ends without a panic. The others say
what's true if it does.

## What's only tested
Everything between those records and the terminal, which is all that a student sees. The tests use
random operations, in orders 3 to 6.
- **Captions.** Each headline, sentence and highlight is worked out afresh from the trees before and
  after its step, and has to match word for word.
- **Pictures.** A test reads each picture off the screen by following its lines. Every child, count
  of folded keys, balance factor and highlight has to be true of the tree, and the highlighted node
  has to be there. That's tried with keys of up to 20 characters, on screens from 30 by 12 up to 130
  by 45. At 80 by 24, neither that node nor the caption may be cut short. Below 30 by 12, there has
  to be just the request for room, and no printable key but `q` may have any effect.
- **The keys.** Mixes of edits, cuts, undos, tours, orders, moves and the quiz's keys are compared
  with a plain model, which also keeps the score. They have to end on the screen that typing their
  operations afresh gives. That's what checks that each key runs the right command, that moving
  about leaves the operations alone, and that the prompt's operations go in the right place. The
  keys are tried in two terminals' spellings, and with Caps Lock on. Each printable key is also
  tried while playing and in the help. Each capital has to do what its small letter does, typed or
  pasted, there and on the prompt, at a question and on a screen that's too small.
- **The totals.** After each of those keys, the totals on screen have to match a count that's made
  afresh from the trees before and after every step. Examples check the initials, the borders from
  30 by 12 up to 130 by 45, and that the help never covers part of a total.
- **The prompt.** At every width from 30 to 100, the prompt, the heading and the timeline never show
  part of a key as if it were whole. A refused word is named, if it fits in half the row.
  Pasting keys has to give the screen that typing them does. Drawn lines of mixed verbs, spelled in
  any way that's allowed, have to run just their operations, and each key on show has to read as
  having its own verb. That's tried straight after `e` too, where no key may join the offered one.
  Every wrong character in printable ASCII has to refuse the line.
- **The quiz.** Each question and its answer are worked out afresh from the trees before and after
  its step. From 30 by 12 up, an unanswered panel has to show just what the tree and the node in
  trouble give, so that nothing in it depends on the answer. The one that's asking has to offer every
  choice. From 80 by 24 up, it has to give what the answer depends on, and then any incorrect choice.
  There the B-tree's question also has to state its rule for ties, and following that rule has to
  leave just the answer that's marked correct.
- **Pastes without marks.** Keys that arrive together are handled as one bundle. However the input
  is split, that has to give the same keys, and the screen that they give one at a time.
  test/pastes.py times lines and columns of up to 50,000 keys against the same ones with paste marks.
  A column of 50,000 takes about five seconds.
- **Examples alone** check the help, playing, zooming, and which branches are unfolded first.
- **Size.** test/large.py runs 75,000 operations through the built program, where running them all
  again after an edit takes about two seconds. Then it pastes a line of 50,000 mixed verbs, and
  undoes a tour and that line. Last, it answers about 90 questions in that history. It also checks
  the total of rotations after 50,000 additions. The time that a move takes is only measured by hand.

Outside the two trees, indexes and arithmetic are checked at run time, and aren't proved safe.

## Where things are
| In src/ | What it has |
|-|-|
| avl, btree | The trees, which record each operation as a film of scenes |
| keys, avl_spec, btree_spec, btree_lemmas | The terms that the claims use, and their lemmas |
| operation, trees, totals, states, history | The pair of trees, the count of their repairs, and every operation so far |
| app, player, prompt, samples, controls | The interface's state, and what each key does |
| bursts | Bundling the keys that arrive together, so that the screen is only worked out once for them |
| question, quiz | The quiz's questions, and the answers given |
| caption, choices | A panel's words, fitted to its room |
| still, avl_story, btree_story | The caption and highlights for each scene |
| branch, layout, wrapping, folding, picture | Drawing a tree in the room that there is |
| main, view, panels, timeline, prompt_row, help | The screen |
| plain.tests, reader.tests | For the tests: a plain copy of a tree, and a reader of pictures |
| examiner.tests, student.tests | For the tests: the questions and totals worked out afresh, and someone to type |
