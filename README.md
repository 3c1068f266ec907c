# Every Possible Striped Hat

A toy catalog of all the baby hats that a bag of leftover yarn could make. Enter your colors, the
rows that each will cover and a few tastes. Then browse the hats one stripe at a time, from the brim
up, or ask for a surprise. The example bag makes 56,879,124,883 of them. Keep one hat after another
to plan a batch from the same bag. The form then has the yarn that's left, and says how many rows the
kept hats have already taken out.

    stet build
    tmp/main

It needs a terminal of 80 by 24 with at least 256 colors. With 16, some yarns look the same, such as
cream and yellow. A wider one shows more hats at once.

| Screen | Keys |
|-|-|
| Yarn and tastes | ↑ ↓ move, and Tab changes lists. ← → change a value. In the bag's list, type a color's rows, Backspace deletes a digit, and `e` empties the bag. Enter opens the catalog, and you come back to the line that you left. |
| Choosing a stripe | ↑ ↓ move, and ← → go from color to color. Enter chooses the stripe. |
| A finished hat | ← → turn to the hat before or after it, and ↑ ↓ scroll its rows. `k` keeps it: it joins the batch, its rows leave the bag, and the catalog starts again with what's left. |
| Anywhere in the catalog | `s` picks any hat that begins with the stripes you chose. `g` goes to a hat by its number. Esc or Backspace goes back a step. From the front page only Esc does, to the yarn. `y` goes there from any page. |
| The batch | `b` opens it from the form or the catalog. ↑ ↓ select a hat, and ← → scroll its pattern. `x` puts its rows back in the bag. Esc returns. |

`q` quits. It prints the kept hats and what's left in the bag, if you kept any, and then the finished
hat that's showing in the catalog, if there is one. From the batch, that's the hat that Esc would
return to. Each has its rows, and the yarn and tastes that its number depends on. For a kept hat,
those are the ones it had when you kept it, so you may change the form between hats.

Ctrl-C quits and prints just the same, even in "Go to", and so do SIGINT and SIGTERM. Press it once,
since another while it's printing cuts the printout short. Nothing is saved, so a hangup loses the
batch, as when you close the window or your connection drops.

Every pattern, on the screen or printed, lists its "Yarn to pack": each of the hat's colors in the
order that you pick them up, with the rows that it takes and those that the bag held, and "used up"
if it takes the whole ball. Colors that the hat leaves out follow its tastes, after "Also in the
bag:". They needn't be packed, but you need them on the form to find the hat by its number.

Type or paste a hat's number on one line, as digits alone or with commas in their usual places. "No."
or "Hat No." may come first, in any case of letters, and spaces after the dot or at either end are
ignored. Anything else is refused, such as 50,963,21,378, which has lost a digit. But a slip that
leaves a well-written number can't be noticed: a wrong digit, two that are swapped, or one that's
dropped from the first group, or from a number without commas, may open another hat.

The hats are counted color by color, and never listed (src/counting.stet explains how). An everyday
bag answers at once. The slowest, with all 16 colors and 40 rows of very thin stripes, takes about
half a second for a stripe, and a few seconds for a surprise, for a number or for the first turn from
a hat. Keys wait until it's done, and so does Ctrl-C. Hold `s` to watch hats go by. Presses that
pile up count as one, so the program is ready within about two surprises after you let go. With many
colors or thin stripes, the count of what a hat would leave follows a moment after you stop at it.

## How sure is it?
A hat is *knittable* if it's as tall as you asked, follows your tastes and uses no more of a color
than the bag holds. src/designs.stet says so for the proofs, apart from the code that it judges.

**Proved, for any yarn and tastes:**
- No hat uses more of a color than the bag holds, and every finished hat is knittable.
- Each count is exactly the number of knittable hats: in the whole catalog, after the stripes that you
  chose, under each next stripe, and from the bag that keeping a hat would leave. The counts under the
  next stripes add up exactly to the current count.
- Every knittable hat is in the catalog. A stripe is offered just when some such hat goes on with it.
- With the same yarn and tastes, two hats have the same number only if they have the same stripes,
  and a hat has the same number however you reach it. Going to any number from 1 to the count gives
  the hat that has it, and other numbers are refused.
- Opening a page or looking up a number always ends, and can't crash unless memory or stack runs out.
- Every hat that's shown or printed comes from the yarn and tastes on the form, or is one you kept.
- Outside the form, only `k` and `x` change the yarn, and nothing changes the tastes. Only Esc and `y`
  lead to the form. Alt with another key can count as Esc and then that key.
- Nothing outside the form makes or loses yarn: for each color, the rows in the bag plus those in the
  batch stay the same. Nothing on the form changes the batch.
- Keeping adds the finished hat to the end of the batch. Putting back removes just the selected hat,
  unless a color would pass 999 rows, and then the bag and the batch stay as they were.
- A kept hat never changes, and its number names it with the yarn and tastes that it was kept with.
- The printout has the whole pattern of every kept hat, and ends with the catalog's finished hat, if
  there is one, even when the batch or "Go to" covers it. That it reaches the terminal is only tested.
- A hat's yarn to pack has each of its colors once and no other, in the order that they're first
  picked up. The colors that are left out are exactly the rest of the bag.
- Each color to pack has the rows that the hat takes and those that its bag held, and the rows taken
  add up to the hat's height. A ball counts as used up just when the hat leaves none of it.
- Choosing adds the selected stripe. A surprise is drawn from all the hats that begin with the stripes
  you chose, whatever is selected. That the draw is fair is only tested.

The proofs cover the hats and numbers inside the program. Reading what you type, and turning those
hats and numbers into text and pictures, are only tested. The proofs also rely on what Stet's library
claims of its big numbers.

**Only tested:**
- That the keys do what the table says, and that the form takes and shows what you type.
- That counts and numbers are written correctly on the screen, in full or by name, and that nothing
  is cut off at 80 by 24 or larger.
- That a number can be typed back as it's shown or printed, that one with a misplaced comma opens no
  hat, and that a refusal gives the right reason.
- That the selected stripe is the highlighted one, that the pictures and swatches are right, and that
  a preview is the hat whose number is under it.
- That the printed rows read back as the hat, its number, and all of the yarn and tastes.
- That the yarn to pack is worded and set out as it should be, with ", used up" on the right lines,
  and that each of its lines can be read whole at 80 by 24, on a finished hat and in the batch.
- That every kept hat is shown, and that they're shown and printed in order, with what's left in the bag.
- That `q`, Ctrl-C, SIGINT and SIGTERM all print the printout, from any screen, and that quitting from
  the batch prints what Esc and then `q` would.
- That the batch's messages are right: the rows that keeping leaves, the form's warning of the rows
  that are out of the bag, "Already in the batch." and the color that doesn't fit.
- Which hat is selected in the batch, and where Esc returns to.
- That you come back to the form on the line that you left.
- That Backspace does the same if your terminal sends it as Ctrl-H.
- That the draw for a surprise can reach every remaining hat, and that each is equally likely.
- That turning goes to the hat before or after, and doesn't search the whole catalog or wait for a
  slow count each time.
- That a pile of `s` is one surprise, that other keys keep their order, and the wait after a held `s`.
- That numbers stay the same from one version to the next. The proofs take the card's order of colors
  as given, so tests pin that order and some numbered hats.

**Checked at run time:** only the indexes, sums and preconditions in the code around the catalog, such
as the screens and the printout. If one failed on a screen, that key would be undone. If one failed
after quitting, the printout would be lost.

Tests also compare the counts with a plain list of every hat and with a count by rows, in case the
proofs' idea of a hat is wrong.
