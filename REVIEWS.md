# Reviews

## 2027-01-08, of af33c39
One small bug. I found no wrong count, number or pattern, no yarn made or lost, and no panic.

### What I tried
All of it was on the built program, in tmux.
- 60 random sessions of 150 steps, against a separate model that counts stripe by stripe. They chose,
  turned, went to numbers, kept, put back and changed the yarn between hats, with 2 to 4 colors and
  8 to 14 rows. The counts, numbers and bag on the screen agreed, and so did every printout.
- The largest catalog (16^40 hats), the slowest ones, and 1,998 hats kept, printed and put back.
- Held `s`, arrows and Alt-Backspace, keys that pile up behind a surprise, and a click on the form.
- Odd numbers in "Go to", such as 0, one past the end, wide digits and a paste of 20,000 digits.
- Resizing every screen from 1 by 1 to 500 by 200, with a hat in the batch.

### Bug
1. **Backspace does nothing on the form or in the catalog, if the terminal sends it as Ctrl-H.** Most
   terminals send byte 127, which works. Some send byte 8.
   - Input: after `stty erase ^H`, start the program and type `1`, `5`, byte 8 and `6`.
   - Right: white has 16 rows. README.md and the form's own footer say that Backspace deletes a digit,
     and the same byte does delete one in "Go to".
   - Seen: white has 156 rows. After choosing a stripe, that byte doesn't go back a step either.

### For the owner to decide
These look deliberate, but could hurt a knitter.
- **Ctrl-C throws the batch away,** without asking or printing. Keep a hat and press Ctrl-C, and
  nothing is left. The only copy of a batch is what `q` prints, which can't be sent to a file, and a
  long one may not fit in the terminal's scrollback (about 24 lines for each 8-row hat).
- **A number that's typed straight after Esc can lose its first digit.** With 999 rows of each color,
  40 rows and stripes of 1 to 2, press `s`, and while it works, Esc, Esc, `1`, `2`. White gets 2 rows
  and not 12, with no message. This is NOTES.md's guard against Alt-Backspace.
- **A number that was noted before `k` opens another hat after it,** with no warning. With white 12,
  red 1, sky 6, 8 rows and stripes of 1 to 8, No. 38 has six stripes. Keep it and go to 38 again, and
  it has three. So a list of a batch's numbers is no use without each hat's own bag.
- **A slip that leaves a well-written number opens another hat,** as README.md says. Without its first
  digit, 50,963,211,378 opens No. 963,211,378.
- **A held arrow on the form runs on after it's let go,** with the slowest yarn and tastes above.
  Holding ← on a color for 5 seconds kept the program busy for nearly 6 more.

## 2027-01-09, of 0cdb5f6
No new bug. The code is the same as in the last review, and its Ctrl-H bug is still there.

### What I tried
All of it was on the built program, in tmux, and was chosen to go where the last review didn't.
- The ticket's six cases.
- 100 random bags of 3 to 16 colors, with hats of 8 to 40 rows, some with even stripes or every color,
  on screens from 80 by 24 to 200 by 60. In the 69 that opened a catalog, nothing was cut off, each
  row of the last kept hat could be scrolled to, and the printed rows, yarn to pack and bags added up.
- 45 printed patterns, each entered in a fresh run from nothing but its own text. Each came back the same.
- 60 random sessions with clicks, the wheel, Home, End, Page Up, Page Down and Shift-Tab, each sent
  once key by key and once in a single pile. Both ways gave the same printout and last screen, apart
  from the random previews.
- 500 surprises among 20 hats. All came up, about equally often (chi-squared 12.4).
- Pastes in "Go to" with line breaks, tabs and invisible characters. None opened a wrong hat.
- Ctrl-Z, a resize and `fg` with a hat in the batch, SIGTERM, SIGHUP, SIGINT, `NO_COLOR`, the C
  locale, and 256 colors, in which the 16 swatches all differ.
- Keys while the slowest previews are drawn, 250 columns wide. They were answered in about 0.3
  seconds, and the program was idle once the previews were done.

### For the owner to decide
These look deliberate or follow from NOTES.md, but could hurt a knitter.
- **Going back to the form always lands in the bag's list,** even if you left from the tastes. Press
  Tab, →, Enter, `y` and → again. The first → made the hat taller, but the second adds a row of white
  to the bag. The highlight does show where you are, but trying one taste after another invites it.
- **`e` and `x` act at once, and can't be undone.** One `e` on the form wipes all 16 amounts. A hat
  that's put back takes its number and its bag off the screen, and both are needed to find it again.
- **`q` from the batch doesn't print the hat behind it.** Press Enter, `s`, `b` and `q`, and nothing is
  printed, so the surprise is lost.
- **A hangup loses the batch,** as Ctrl-C does, so closing the window or a dropped connection would.
- **Typing the whole bag in again after `k` counts the kept yarn twice.** With white 20 and red 20, 8
  rows and stripes of 4 to 4, keep No. 1, type 20 for both again, and put the hat back. The bag has 24
  of each. The form says "1 hat in the batch", but not that its rows have been taken off.
- **The form ignores some input without saying so.** Typing 1200 leaves 120 rows, and a pasted 24
  changes nothing.
