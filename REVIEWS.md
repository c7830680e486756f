# Reviews

## 2027-01-06, at 38fffde
One minor bug, about speed. I found no wrong tree, repair, total or mark, and no panic.

### What I tried
It was all done with the built program, in a pseudo-terminal.
- 69,000 random commands against a separate model of both trees: mixed lines, edits, cuts, undos,
  tours, orders, Tab, moves and the quiz. Keys had up to 20 characters, and screens were from 30 by
  12 up to 160 by 50. After each, I checked the heading, the repair named, the highlighted node, the
  choices, the marks and the totals, often with the prompt open too.
- The help over totals in the thousands, at every size from 30 by 12 to 200 by 60.
- 50,000 random operations, whose totals match the model's in orders 3 and 4, and a paste of
  400,000 keys, which runs in 14 s.
- The largest and smallest keys, `+5`, `-0`, `007`, other scripts and escape codes in a paste, and a
  paste that stalls. Also playing up to a question, shrinking to 1 by 1 with a line half typed,
  no color, Ctrl-C, SIGTERM, a closed terminal and no terminal.

### Bugs
1. **A long line with many verbs takes minutes if it arrives as single keys,** as a paste does in a
   terminal without bracketed paste. It takes tens of thousands of operations, so few will meet it.
   - Input: at 80 by 24, send `a1 a2 a3 … a50000` with no paste marks around it, then Enter and End.
   - Right: it takes seconds. NOTES.md says that pasting is the same as typing, and 50,000 operations
     is a size that the program is meant for. With paste marks, the same line takes 1.4 s.
   - Seen: it took 305 s to reach operation 50,000. 10,000 operations took 10 s, and 25,000 took
     61 s. With just one verb, `a1 2 3 … 50000` as single keys took 22 s.

### For the owner to decide
I saw each of these, but they could fairly be what's wanted.
1. **`e`, a verb and a key join two keys.** `a1 2 3`, Enter, `er5`, Enter makes the first operation
   "remove 15". Pasting `a7 r2` after `e` adds 17. The prompt does show it, and NOTES.md has the
   letter change the offered key's verb. But everywhere else a letter ends the key before it, so a
   student may well mean "remove 5".
2. **A typed Tab joins two keys.** `a1`, Tab, `2`, Tab, `3`, Enter adds 123, though a pasted tab
   separates keys. Without bracketed paste, a row from a spreadsheet would become one key.
3. **The quiz hides totals without saying why.** `z`, `t`, `n` leaves the AVL tree's border bare,
   though the ticket wants totals whenever the panel is there. This is NOTES.md's open question. They
   were hidden at just the pauses that it gives.
4. **Skipping a question can show its answer at once.** After `z`, `a1 2 3`, Enter, `n`, the hints
   offer "↓ skip". On the last operation, that shows the repaired trees and "Added 3 with 1 rotation",
   and the question can still be answered for the score. NOTES.md allows it.
5. **Moving is slow on a very large screen.** With 15,000 or 50,000 keys, `↑` and a redraw take about
   a second at 400 by 110. With 4,000 keys at 200 by 60, they take about 0.1 s.

### What's called proved
In a scratch copy with all four of these slips, all 152 claims were still proved, though tests failed.
README.md called the rules that they break proved, and needs to say which parts are only tested.
- The count of rotations starts at 1.
- A rotation, borrow or merge offers only the digits 1 to 3.
- The B-tree's questions never count as open, so every answer to them is refused.
- An operation ends with the shorter of the two trees' films, so a later question doesn't hide the
  totals.
