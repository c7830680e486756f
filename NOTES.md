# Notes

## Open questions
None.

## Rules that must always hold
1. After each completed operation, both trees hold exactly the keys that I've added and not removed
   since, in sorted order.
2. After each completed operation, both trees meet their balance conditions.
3. The repair named on screen is the one performed, and nothing else changes in that step.
4. A node that's highlighted as out of balance, too full or too empty really is. Whenever the trees
   are drawn, I can see the highlighted node, however much of the tree is folded away.
5. Deleting an absent key changes nothing. Nor does a search, or adding a key that's there.
6. When I change an earlier operation, I get the trees that I'd have had if I'd typed it that way
   the first time.
7. Enter carries out exactly the operations on the line, in order, each with its own verb, or else
   refuses the line and changes nothing.
8. Undoing a tour gives me back the very trees that I had before it.
9. While a question is unanswered, nothing on screen at its pause, or at any earlier one, tells me
   its answer.
10. I'm marked correct exactly when I chose the repair that's performed, and no answer of mine
    changes the trees or the operations.
11. The score counts each question at most once, and only questions that the present operations and
    order give.
12. The totals on show are what I'd count by stepping through those operations, however I've edited
    them.
13. Moving about in a history of 50,000 operations is as quick with the totals as it was without.
14. Two keys with a separator or a verb between them never become one.
15. Caps Lock never changes what a key does.
16. From 80 by 24 up, a question about the B-tree shows the rule that settles any tie in it.

## Other rules that a user would notice
- A key is a whole number of 64 bits, which may be negative.
- A B-tree's *order* is the most children that a node may have. Repairs go from the bottom up, after
  the key is added or removed, so a node really is too full or too empty when it's highlighted.
- Both trees remove a key that has a branch on each side by copying its successor over it, and then
  removing the old successor. So for one pause that key is in the tree twice.
- An AVL tree is repaired from the lowest unbalanced node up. A double rotation is two pauses. If
  the taller child is level, a single rotation is used.
- A B-tree node of order m has at most m − 1 keys, and unless it's the root, at least ⌈m/2⌉ − 1.
- A split sends up the middle key, or the larger of the two middle ones.
- A node that's too empty borrows from its left sibling, or else from its right. If neither can
  spare a key, it merges with its left sibling, or with its right if it's the first child.
- A search is one pause, which shows its whole route. The trees take their steps side by side, and
  the one that finishes first waits.
- `a`, `f`, `r` and `g` always add to the end of the history, even from an earlier operation.
- After a change or an undo, the screen goes to where that began, or to the end if nothing is there.
  `g` always goes to the end.
- On the prompt, `a`, `f` or `r` ends the key before it, and is the verb of the keys after it.
  Spaces around it don't matter. With no key between two such letters, the later replaces the other.
- Before the line's first key, the letter changes the line's opening verb. So it does after `e`,
  until anything else is typed or deleted, even a space: `er` changes the offered key's verb, and
  `e r1` keeps that operation and then removes 1.
- A key that's typed or pasted straight after such a letter replaces the offered one, so `er5` is
  "Remove 5". So does a wrong character, which is then refused by itself. Enter, a separator and
  Backspace keep the offered key, and a digit with no letter before it is added to it: `e5` makes 1
  into 15.
- A letter after the last key refuses the line, because a key is missing. One Backspace takes it
  back, along with any spaces after it.
- On an open prompt, Tab does just what a space does.
- Pasting is the same as typing, except that line breaks only separate keys, as spaces do. With no
  prompt open, it goes onto a new prompt to add.
- In a terminal without bracketed paste, a paste is typing, so each of its line breaks is an Enter,
  and its own change to undo. The screen may skip the states in between, but typing shows at once.
- One word on the prompt that isn't a key refuses the whole line, which stays to be corrected. An
  empty line changes nothing.
- A line that's too long for the prompt shows its last keys, after `…`, and the title then has the
  verb of the first key on show. On a narrow screen, the prompt leaves out where in the history
  they'll go, to make room for them.
- A key that opens the prompt (a digit, `-`, `a`, `f`, `r`, `d`, `e` or `i`), or a paste, stops the
  playing or closes the help, and then does its usual job. Any other key that stops or closes them
  does nothing else, and nor does a digit that closes the help over a question.
- `d` opens the prompt to remove, as `r` does. On an open prompt it's a wrong character like any
  other, so `add 5` is refused.
- Each capital from A to Z does what its small letter does, typed or pasted. A refusal names the
  word as it was typed, so `ADD 5` gives "Not a key: DD". Within 50 ms of Esc, `O` and `P` may be
  read as the start of a terminal's own sequence, since those are the same bytes.
- `h` is the same as `?`, Delete as `x`, and Backspace as `←`. Ctrl-H is Backspace, and Ctrl-J is
  Enter. Page Up and Page Down move by ten operations.
- Changing the order runs the whole history again. The tour replaces the history and sets the order
  to 3. Undoing it brings back the history and the order from just before it, even if `o` was
  pressed since. Every other undo leaves the order alone.
- With fewer than 30 columns or 12 rows, the screen only says that 30 by 12 is needed, and playing
  stops. `q` quits, even if the prompt or the help was open, and Ctrl-C and Ctrl-Z work as ever.
  Other keys and pastes do nothing. Once there's room, the same pause is back, with any prompt.
- The help lies over the trees, and may cover the highlighted node until it's closed.
- The panels are side by side, unless the screen has fewer than 70 columns, or 39 rows or more.
- What's nearest the highlighted node is unfolded first. No key on the keyboard unfolds a branch, so
  to look inside one, find a key that's in it. In a very short panel, the sentence is cut before the
  picture is.
- A highlighted node that's wider than its panel is wrapped between keys. If the panel hasn't the
  rows for that either, the node ends in `…]`, and Tab gives it more room. If its folded branches don't
  fit side by side, one triangle counts them all.
- Totals are at the left of the bottom border, and need room for a space on each side, as a title
  does. Initials have commas too, as in `S 1,204`.
- The help never covers part of a panel's totals. Where it lies over their border, they get the room
  to its left, so they may be in initials or left out until it's closed.
- The quiz asks about each rotation, split, borrow and merge, but not the second half of a double
  rotation, which has no mark either. A hidden tree asks nothing, and the AVL tree asks first.
- Space, `→`, Enter, `n` and `p` don't leave a question that's being asked. Every other move does, and
  the pauses after a skipped question are shown as usual, though they give its answer away. `n` still
  stops at every repair, even one that's answered or in a hidden tree.
- At a question, `0` and any other digit that isn't a choice are refused. `-` and a paste still open
  the prompt, and the question stays on show above it.
- An unanswered question marks only the node in trouble. Even the keys that just moved are plain,
  since one may be about to take part. It gives the taller child's balance, or the neighbors' numbers
  of keys, in words whenever they fit, even if the picture shows them too.
- A question about a node that's too empty says "Prefer a borrow to a merge, then left to right." In
  orders 4 and 6, one about a node that's too full says "Of two middle keys, prefer the larger." Each
  is there tie or no tie, so it doesn't count as telling the answer. It comes and goes with the
  choices, so a panel that's waiting or answered doesn't have it. Below 80 by 24 it may go, and it
  never costs a choice or the neighbors' numbers of keys.
- In a short panel, a question gives up its sentences and then shortens its choices, as in
  `1 borrow L`. What's wrong with the node goes in the panel's title if there's no row for it.
- "Correct", or "Incorrect" with what the student chose, goes above the usual caption if all of that
  fits. Otherwise just the one word is shown, in the panel's title.
- A change forgets the answers from where it began, which is where the screen goes, even if it puts
  the same operations back. So a tour or its undo forgets them all, and `e`, Enter forgets those of
  this operation and the later ones. `o` forgets the B-tree's, and turning the quiz off forgets all.
- In the quiz, a panel has no totals while its own tree has an unanswered question about a rotation,
  a borrow or a merge, at this pause or later in this operation. A question about a split doesn't
  hide them, since they don't tell which key goes up. Nor does one that's been skipped, once it's past.
  Rule 9 wins here, and the border stays plain.
- With the quiz off, `m` does nothing.
- Nothing is saved. The exit code is 0 after `q`, 130 after Ctrl-C, and 1 if there's no terminal.
