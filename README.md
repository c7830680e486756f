# Search Trees in Slow Motion

This is a full-screen terminal program for a student who's learning balanced trees. It feeds the
same insertions and deletions to an AVL tree and a B-tree, and pauses at every rotation, split,
borrow and merge. At each pause it highlights the node in trouble, and says what the cure will be.

## Running it
You need a terminal of at least 30 columns by 12 rows. Build and start the program like this:

    stet build && tmp/main

Press `t` for a tour of every kind of repair, and Space to take each step. Or, on a fresh start,
type `a1 2 3 4 5 6 7`, Enter, `r4`, Enter, and press Space twice. A screen of 80 by 15 then shows
this, and a taller one has more room around the trees:

```text
 Remove 4 · step 3 of 5 · operation 8 of 8
 +1  +2  +3  +4  +5  +6  +7 [×4]
╭ AVL tree ────────────────────────────╮╭ B-tree of order 3 ───────────────────╮
│                  5                   ││                 [5]                  │
│               ┌──┴──┐                ││            ┌─────┴─────┐             │
│               2     6⁺¹              ││           [2]         [6]            │
│             ┌─┴─┐   └─┐              ││         ┌──┴──┐     ┌──┴──┐          │
│             1   3     7              ││        [1]   [3]   [ ]   [7]         │
│                                      ││                                      │
│                                      ││ Merge with the right                 │
│ Balanced                             ││ [ ] is too empty: it needs 1 key. No │
│ Removed 4 with no repairs. 6 keys on ││ neighbor can spare one, so it joins  │
│ 3 levels.                            ││ [7], and 6 comes down between them.  │
╰ 4 rotations ─────────────────────────╯╰ 4 splits · 0 borrows · 2 merges ─────╯
 ←→ step  ↑↓ revisit  a add  f find  r remove  e edit  ? help  q quit
```

`6⁺¹` means that 6's right side is one level taller than its left. In a larger tree, `△12` is a
branch of 12 keys that's folded away, and `⋮` means that the top of the tree is.

| Key | What it does |
|-|-|
| `a` `f` `r` | Add, find or remove: type whole numbers, then Enter. Each letter is the verb of the keys after it, so `a1 2 3r2` adds three keys and removes one. A number by itself is added. |
| `→` or Space, `←` | Take one step forward, or back. |
| Enter, `n`, `p` | Finish this operation, skip to the next repair, or let it play. |
| `↑` `↓`, Page Up, Page Down, Home, End | Revisit another operation. |
| `e` `i` `x` | Edit this operation, insert one before it, or cut it. The later ones are run again. `er5` makes it "Remove 5". |
| `u` | Undo the last change to the operations, such as a whole line. |
| `t`, `g` | Start the tour, or grow the trees by ten random keys. |
| `o` | Change the B-tree's order, which is the most children that a node may have, from 3 to 6. |
| `z`, `m` | Turn the quiz on or off, or go to your next incorrect answer in a tree on show. |
| Tab | Show one tree, the other, or both. |
| `?`, `q` | Open the help, or quit. |

On the prompt, Space, Tab and a comma all separate keys, so `1,000` is 1 and 0.

**The totals** in each bottom border count that tree's repairs, through the whole of the operation
on show. A double rotation counts as two, and splitting the root is a split. Planting or dropping a
root, and copying a successor, aren't counted. A narrow panel has initials, as in `S 4 · B 0 · M 2`,
or no totals if those don't fit.

**The quiz** turns each rotation, split, borrow and merge into a question, which you answer by a
digit. Try `z`, `t` and then `n`. Where more than one repair would be sound, the B-tree sends up the
larger of two middle keys, and prefers a borrow to a merge, and then left to right.

Space, `→`, Enter, `n` and `p` wait for your answer, while other moves leave the question for later.
A tree's totals are held back until you've answered or passed its questions about rotations, borrows
and merges in the operation on show. The heading has your score. Changing the operations forgets the
answers from there onward, `o` forgets the B-tree's, and turning the quiz off forgets them all.

## What's proved
Each tree records an operation as a list of steps, which the screen then shows one at a time. These
rules are proved for any keys, any operations and any order of B-tree.
- **The trees are right.** After each operation, both meet their balance conditions, and hold the
  same keys in sorted order: those that they had, with just that key added or removed.
- **Each step is what it's recorded as,** and changes nothing else. The steps begin where a search
  for the key ends, and lead to the finished trees.
- **Each repair is called for.** Its node is out of balance, too full or too empty. An AVL repair
  begins with nothing out of balance below it, and a double rotation's halves come together. The
  B-tree settles ties as described above.
- **Removing an absent key changes nothing,** and nor does searching or adding a key again. Each of
  those records correctly whether the key was found.
- **Editing is as good as retyping.** However you edit the operations, you get the trees that they
  give from the start, and each operation adds exactly its recorded repairs to the totals.
- **A line is all or nothing.** Enter puts in all the operations that were read from it, in order,
  as one change. A refused line changes no operation.
- **Undo brings back exactly the operations from before the change.** Undoing a tour brings back the
  B-tree's order too.
- **An answer is recorded as correct exactly when it's the question's right digit,** and never
  changes the trees or the operations. Replacing operations keeps exactly the answers before that
  place, and setting the order keeps exactly the AVL tree's.
- **A tree's totals are held back** while it has an unanswered question about a rotation, a borrow or
  a merge, at this pause or later in the operation. With the quiz off, they never are.
- **An operation on either tree always ends,** and can't crash short of running out of stack or
  overflowing a node's height or count.

The proofs stop at those records. Nothing is proved about what's drawn, which command a key runs,
how a line is read or which place in the history it's given. Nor is it proved that the totals begin
at zero, which pause is an operation's last, which steps are open questions, what their choices are,
or that the right digit names the repair performed. Outside the two trees, indexes and arithmetic
are checked as the program runs, so all but the last rule say what's true if it doesn't crash.

## What's only tested
All that you see and type is only tested, mostly with random operations in orders 3 to 6.
- **Captions, questions and totals** are worked out afresh from the trees before and after each
  step, and have to match the program's. An unanswered question may show nothing that depends on its
  answer.
- **Pictures** are read back off screens from 30 by 12 to 130 by 45 by following their lines. Each
  has to be true of its tree, and to show the highlighted node.
- **The keys** are typed in random mixes and compared with a plain model, in two terminals' spellings
  and with Caps Lock on. Keys that arrive together have to do what they do one at a time.
- **The prompt** has to run just the operations on a random line, typed or pasted, and never show
  part of a key as if it were whole.
- **The help, playing and which branches unfold first** are checked by examples alone, as is the
  picture above.
- **Size** is tried by scripts that run 75,000 operations through the built program, and time long
  pastes. At that size, editing the first operation takes a second or two. The time that a move takes
  is only measured by hand.

`stet prove --thorough` checks the proofs, and `stet test --thorough --scripts` runs the tests.

## Where things are
NOTES.md has the rules that must always hold, and the finer points of the program's behavior.

| In src/ | What it has |
|-|-|
| avl, btree | The trees, which record each operation as a film of scenes |
| keys, avl_spec, btree_spec, btree_lemmas | The terms that the claims use, and their lemmas |
| operation, trees, totals, states, history | The pair of trees, the count of their repairs, and every operation so far |
| app, player, prompt, samples, question, quiz | The interface's state, including the quiz |
| keymap, controls, bursts | Each key's command, carrying it out, and bundling the keys that arrive together |
| still, avl_story, btree_story | The caption and highlights for each scene |
| contents, caption, choices, border | What a panel shows, and its words, fitted to its room |
| branch, layout, wrapping, folding, picture | Drawing a tree in the room that there is |
| main, view, arrangement, panels, timeline, prompt_row, help | The screen |

A test goes in the .tests file that's named for its subject, and the scripts are in test/. These
files have the tests' shared helpers:

| In src/ | What it has |
|-|-|
| student.tests | `Student`, who types at the program and looks at its screen |
| keyboard.tests, lines.tests | The keys to type, and random lines for the prompt |
| reader.tests | Reading pictures, totals and the prompt off the screen |
| plain.tests, examiner.tests | Random operations, plain copies of the trees, and the questions and totals worked out afresh |
