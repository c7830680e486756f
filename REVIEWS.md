# Reviews

## 2027-01-06, at 38fffde
One minor bug, about speed. I found no wrong tree, repair, total or mark, and no panic.

### What I tried
It was all done with the built program, in a pseudo-terminal.
- 69,000 random commands against a separate model of both trees: mixed lines, edits, cuts, undos,
  tours, orders, Tab, moves and the quiz. Keys had up to 20 characters, and screens were from 30 by
  12 up to 160 by 50. After each, I checked the heading, the repair named, the highlighted node, the
  choices, the marks and the totals, often with the prompt open too.
- The help over totals in the thousands, at every size from 30 by 12 to 200 by 60.
- 50,000 random operations, whose totals match the model's in orders 3 and 4, and a paste of
  400,000 keys, which runs in 14 s.
- The largest and smallest keys, `+5`, `-0`, `007`, other scripts and escape codes in a paste, and a
  paste that stalls. Also playing up to a question, shrinking to 1 by 1 with a line half typed,
  no color, Ctrl-C, SIGTERM, a closed terminal and no terminal.

### Bugs
1. **A long line with many verbs takes minutes if it arrives as single keys,** as a paste does in a
   terminal without bracketed paste. It takes tens of thousands of operations, so few will meet it.
   - Input: at 80 by 24, send `a1 a2 a3 … a50000` with no paste marks around it, then Enter and End.
   - Right: it takes seconds. NOTES.md says that pasting is the same as typing, and 50,000 operations
     is a size that the program is meant for. With paste marks, the same line takes 1.4 s.
   - Seen: it took 305 s to reach operation 50,000. 10,000 operations took 10 s, and 25,000 took
     61 s. With just one verb, `a1 2 3 … 50000` as single keys took 22 s.

### For the owner to decide
I saw each of these, but they could fairly be what's wanted.
1. **`e`, a verb and a key join two keys.** `a1 2 3`, Enter, `er5`, Enter makes the first operation
   "remove 15". Pasting `a7 r2` after `e` adds 17. The prompt does show it, and NOTES.md has the
   letter change the offered key's verb. But everywhere else a letter ends the key before it, so a
   student may well mean "remove 5".
2. **A typed Tab joins two keys.** `a1`, Tab, `2`, Tab, `3`, Enter adds 123, though a pasted tab
   separates keys. Without bracketed paste, a row from a spreadsheet would become one key.
3. **The quiz hides totals without saying why.** `z`, `t`, `n` leaves the AVL tree's border bare,
   though the ticket wants totals whenever the panel is there. This is NOTES.md's open question. They
   were hidden at just the pauses that it gives.
4. **Skipping a question can show its answer at once.** After `z`, `a1 2 3`, Enter, `n`, the hints
   offer "↓ skip". On the last operation, that shows the repaired trees and "Added 3 with 1 rotation",
   and the question can still be answered for the score. NOTES.md allows it.
5. **Moving is slow on a very large screen.** With 15,000 or 50,000 keys, `↑` and a redraw take about
   a second at 400 by 110. With 4,000 keys at 200 by 60, they take about 0.1 s.

### What's called proved
In a scratch copy with all four of these slips, all 152 claims were still proved, though tests failed.
README.md called the rules that they break proved, and needs to say which parts are only tested.
- The count of rotations starts at 1.
- A rotation, borrow or merge offers only the digits 1 to 3.
- The B-tree's questions never count as open, so every answer to them is refused.
- An operation ends with the shorter of the two trees' films, so a later question doesn't hide the
  totals.

## 2027-01-07, at 09ecf68
One more minor bug about speed. I found no wrong picture, lost operation or panic.

### What I tried
I looked where the last review didn't, with the built program in a pseudo-terminal and in tmux. I
didn't check the repairs or totals against a model again, or go through what's called proved.
- The pictures, after about 7,500 random commands, with the screen resized between them from 30 by 12
  up to 220 by 70. The trees had up to 3,000 keys of up to 18 digits and a sign, in orders 3 to 6,
  with the quiz on and off. The highlighted node was always there, and no key was cut or parted from
  its minus sign. Wherever the panel was tall enough to check, the keys on show and those folded away
  added up. The screen always matched a fresh redraw.
- The prompt, with Backspace over characters of several bytes, a scrolled line of wide characters,
  a byte-order mark, no-break spaces, invalid UTF-8, and a megabyte of prose or of one number. Also
  Esc just before an arrow or a paste, and capital letters.
- The timing of play when it's paused, restarted or stopped by a signal. Ctrl-Z, a resize and `fg`
  with a question and a prompt open. Scrolling and resizing the help. Other values of TERM,
  arguments, and piped input or output.
- Many separate changes: `g` 5,000 times and then `u` as often, thousands of lines of one key, and
  repeated cuts, orders and undone tours in 50,000 operations. Memory stayed under 200 MB in those.

### Bugs
1. **A column of keys takes minutes if it arrives as single keys,** as a paste does in a terminal
   without bracketed paste. It's like the last review's bug, but needs no verbs and far fewer keys,
   and the same keys on one line are quick. It still takes thousands, so few will meet it.
   - Input: at 80 by 24, send the numbers 1 to 20,000, each followed by Enter, with no paste marks.
   - Right: it takes seconds, since the program is meant for 50,000 operations. A column of 10,000
     takes 0.3 s with paste marks, and those keys take 3 s as single keys with spaces between them.
   - Seen: it took 306 s, all of it the program's own work. 10,000 took 81 s, and 2,500 took 10 s.

### For the owner to decide
I saw each of these, but they could fairly be what's wanted.
1. **With Caps Lock on, `R4` adds 4.** After `a5 6`, Enter, `R4`, Enter, the third operation is
   "Add 4". `R` is ignored without a word, and the digit opens the prompt to add, which does say
   "Add". On an open prompt, `R` refuses the line.
2. **A refusal can name what looks like a good key.** Pasting a byte-order mark and `10 20`, as from
   the top of a spreadsheet's file, gives "Not a key: 10". With a no-break space between the two, as
   from a web page, it's "Not a key: 10 20". Nothing changes, but the student can't see what's wrong.
3. **Ctrl-C waits behind the edits that were typed before it.** At the first of 50,000 operations,
   30 presses of `x`, as from holding it for a second, and then Ctrl-C took 37 s to end the program.
   README.md gives the cost of one such edit.
4. **One key forgets the whole score for good.** After `z`, `a1 2 3`, Enter, `n`, `1`, `2`, it's 2/2.
   A stray `t` makes it 0/0, and `u` brings back the operations but not the answers. The quiz's
   ticket asked for this, but there's no warning.
