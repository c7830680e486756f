# Notes

## Rules that must always hold
1. After each completed operation, both trees hold exactly the keys that I've added and not removed
   since, in sorted order, and meet their balance conditions.
2. The repair named on screen is the one performed, and nothing else changes in that step.
3. A node that's highlighted as out of balance, too full or too empty really is. Whenever the trees
   are drawn, I can see the highlighted node, however much of the tree is folded away.
4. Deleting an absent key changes nothing. Nor does a search, or adding a key that's there.
5. When I change an earlier operation, I get the trees that I'd have had if I'd typed it that way
   the first time.
6. Enter carries out exactly the operations on the line, in order, each with its own verb, or else
   refuses the line and changes nothing. Two keys with a separator or a verb between them never
   become one.
7. Undoing a tour gives me back the very trees that I had before it.
8. While a question is unanswered, nothing on screen at its pause, or at any earlier one, tells me
   its answer.
9. I'm marked correct exactly when I chose the repair that's performed, and no answer of mine
   changes the trees or the operations.
10. The score counts each question at most once, and only questions that the present operations and
    order give.
11. From 80 by 24 up, a question about the B-tree shows the rule that settles any tie in it.
12. The totals on show are what I'd count by stepping through those operations, however I've edited
    them. They never slow me down as I move about, even in a history of 50,000 operations.
13. Caps Lock never changes what a key does, whether it's typed or pasted.

## Other rules that a user would notice

### The trees
- A key has 64 bits, and may be negative.
- A node of a B-tree of order m has at most m − 1 keys, and unless it's the root, at least ⌈m/2⌉ − 1.
- Repairs come after the key is added or removed, and go from the bottom up.
- Both trees remove a key that has a branch on each side by copying its successor over it, and then
  removing the old successor. So for one pause that key is in the tree twice.
- A double rotation is two pauses. If the taller child is level, a single rotation is used.
- A search is one pause, which shows its whole route. The trees take their steps side by side, and
  the one that finishes first waits.

### The history
- `a`, `f`, `r` and `g` always add to the end of the history, even from an earlier operation.
- After a change or an undo, the screen goes to where that began, or to the end if nothing is there.
  `g` always goes to the end.
- Changing the order runs the whole history again. The tour replaces the history and sets the order
  to 3. Only undoing a tour brings back an order, which it does even if `o` was pressed since.

### The prompt
- `a`, `f` or `r` ends the key before it, with or without spaces. With no key between two such
  letters, the later replaces the other, so before the first key it changes the line's opening verb.
  After the last key it refuses the line, and one Backspace takes it back, with any spaces after it.
- Straight after `e`, such a letter changes the offered key's verb, and a key or a wrong character
  that comes next replaces that key. Anything else that's typed or deleted first makes the offered
  key like any other on the line: `e r1` keeps the operation and then removes 1, `er 5` removes both
  keys, and `e5` makes 1 into 15.
- One word that isn't a key refuses the whole line, which stays to be corrected. The refusal names
  the word as it was typed. `d` opens the prompt to remove, but on an open prompt it's a wrong
  character, so `ADD 5` gives "Not a key: DD". An empty line changes nothing.
- Pasting is the same as typing on the prompt, and opens one to add if there's none. Its line breaks
  only separate keys, unless the terminal has no bracketed paste. There a paste is just keys, so each
  line break is an Enter and its own change to undo, and the screen may skip the states in between,
  though typing shows at once.
- A line that's too long shows its last keys, after `…`, and the title then has the verb of the first
  key on show. On a narrow screen, the title leaves out where in the history they'll go.

### The keys
- `h` is the same as `?`, Delete as `x`, and Backspace as `←`. Ctrl-H is Backspace, and Ctrl-J is
  Enter. Page Up and Page Down move by ten operations, or scroll the help.
- A key that opens the prompt (a digit, `-`, `a`, `f`, `r`, `d`, `e` or `i`), or a paste, stops the
  playing or closes the help, and then does its usual job. Any other key that stops or closes them
  does nothing else, and nor does a digit that closes the help over a question.
- Within 50 ms of Esc, `O` and `P` may be read as the start of a terminal's own sequence, since those
  are the same bytes.
- Nothing is saved. The exit code is 0 after `q`, 130 after Ctrl-C, and 1 if there's no terminal.

### The screen
- With fewer than 30 columns or 12 rows, the screen only says that 30 by 12 is needed, and playing
  stops. Only `q`, Ctrl-C and Ctrl-Z do anything, and `q` quits even if the prompt or the help was
  open. Once there's room, the same pause is back, with any prompt.
- The panels are side by side, unless the screen has fewer than 70 columns, or 39 rows or more.
- What's nearest the highlighted node is unfolded first. No key on the keyboard unfolds a branch, so
  to look inside one, find a key that's in it. In a very short panel, the sentence is cut before the
  picture is.
- A highlighted node that's wider than its panel is wrapped between keys. If the panel hasn't the
  rows for that either, the node ends in `…]`, and Tab gives it more room. If its folded branches
  don't fit side by side, one triangle counts them all.
- Totals are at the left of the bottom border, with a space on each side, and have commas even as
  initials, as in `S 1,204`.
- The help lies over the trees, and may cover the highlighted node, but never part of a panel's
  totals. Where it lies over their border, they only get the room to its left.

### The quiz
- The second half of a double rotation has no question and no mark. A hidden tree asks nothing, and
  the AVL tree asks first. `n` stops at every repair, even one that's answered or in a hidden tree.
- The pauses after a skipped question are shown as usual, though they give its answer away.
- The digits 1 to 4 choose to rotate left, right, left then right, or right then left. For a node
  that's too empty, they borrow from the left or the right, or merge with the left or the right. For
  one that's too full, a digit counts along its keys to the one that goes up.
- At a question, `0` and any other digit that isn't a choice are refused. `-` and a paste open the
  prompt, and the question stays on show above it. With the quiz off, `m` does nothing.
- An unanswered question marks only the node in trouble. Even the keys that just moved are plain,
  since one may be about to take part. It gives the taller child's balance, or the neighbors' numbers
  of keys, in words whenever they fit, even if the picture shows them too.
- The rule for ties is in every question about a node that's too empty, and in orders 4 and 6, about
  one that's too full. It's there tie or no tie, so it doesn't tell the answer. It comes and goes
  with the choices. Below 80 by 24 it may go, and it never costs a choice or the neighbors' numbers
  of keys.
- In a short panel, a question gives up its sentences and then shortens its choices, as in
  `1 borrow L`. What's wrong with the node goes in the panel's title if there's no row for it.
- "Correct", or "Incorrect" with what the student chose, goes above the usual caption if all of that
  fits. Otherwise just the one word is shown, in the panel's title.
- A change forgets answers even if it puts the same operations back. So a tour or its undo forgets
  them all, and `e`, Enter forgets those of this operation and the later ones.
- While a tree's totals are held back, its border is plain. A question about a split doesn't hold
  them back, since they don't tell which key goes up.
