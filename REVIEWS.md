# Reviews

## 2027-01-08, of af33c39
One small bug. I found no wrong count, number or pattern, no yarn made or lost, and no panic.

### What I tried
All of it was on the built program, in tmux.
- 60 random sessions of 150 steps, against a separate model that counts stripe by stripe. They chose,
  turned, went to numbers, kept, put back and changed the yarn between hats, with 2 to 4 colors and
  8 to 14 rows. The counts, numbers and bag on the screen agreed, and so did every printout.
- The largest catalog (16^40 hats), the slowest ones, and 1,998 hats kept, printed and put back.
- Held `s`, arrows and Alt-Backspace, keys that pile up behind a surprise, and a click on the form.
- Odd numbers in "Go to", such as 0, one past the end, wide digits and a paste of 20,000 digits.
- Resizing every screen from 1 by 1 to 500 by 200, with a hat in the batch.

### Bug
1. **Backspace does nothing on the form or in the catalog, if the terminal sends it as Ctrl-H.** Most
   terminals send byte 127, which works. Some send byte 8.
   - Input: after `stty erase ^H`, start the program and type `1`, `5`, byte 8 and `6`.
   - Right: white has 16 rows. README.md and the form's own footer say that Backspace deletes a digit,
     and the same byte does delete one in "Go to".
   - Seen: white has 156 rows. After choosing a stripe, that byte doesn't go back a step either.

### For the owner to decide
These look deliberate, but could hurt a knitter.
- **Ctrl-C throws the batch away,** without asking or printing. Keep a hat and press Ctrl-C, and
  nothing is left. The only copy of a batch is what `q` prints, which can't be sent to a file, and a
  long one may not fit in the terminal's scrollback (about 24 lines for each 8-row hat).
- **A number that's typed straight after Esc can lose its first digit.** With 999 rows of each color,
  40 rows and stripes of 1 to 2, press `s`, and while it works, Esc, Esc, `1`, `2`. White gets 2 rows
  and not 12, with no message. This is NOTES.md's guard against Alt-Backspace.
- **A number that was noted before `k` opens another hat after it,** with no warning. With white 12,
  red 1, sky 6, 8 rows and stripes of 1 to 8, No. 38 has six stripes. Keep it and go to 38 again, and
  it has three. So a list of a batch's numbers is no use without each hat's own bag.
- **A slip that leaves a well-written number opens another hat,** as README.md says. Without its first
  digit, 50,963,211,378 opens No. 963,211,378.
- **A held arrow on the form runs on after it's let go,** with the slowest yarn and tastes above.
  Holding ← on a color for 5 seconds kept the program busy for nearly 6 more.
