# Every Possible Striped Hat

This program is a toy catalog of all the baby hats that a bag of leftover yarn could make. You enter
your colors, the rows that each will cover and a few tastes, such as no thin stripes. Then you browse
the hats one stripe at a time, from the brim up, or ask for a surprise. You can keep one hat after
another to plan a batch from the same bag, and their patterns are printed when you quit.

## Your first hat
Build the program and start it:

    stet build
    tmp/main

It opens on a form with an example bag, which makes 56,879,124,883 hats. These steps plan a very
small hat from 12 rows of white and 6 of red.

1. Press `e` to empty the bag, and type `12` for white.
2. Press ↓ four times to reach red, and type `6`.
3. Press Tab to reach the tastes, and ← 20 times for a hat of 8 rows. The form says "25 hats".
4. Press Enter to open the catalog, which lists each stripe that could be the brim.
5. Press ↓ and Enter to choose 3 rows of white. The screen says "3 hats from here".
6. Press Enter for 2 rows of red, and Enter again for 3 of white. That finishes hat No. 6.
7. Press `k` to keep it. The catalog starts again, with the 15 hats that the rest of the yarn makes.
8. Press `q` to quit.

The program then prints this, with each ██ in its yarn's color:

    Hat 1 of 1
    Hat No. 6

    Knit from the brim up:
      Rows 1-3    ██ white  3 rows
      Rows 4-5    ██ red    2 rows
      Rows 6-8    ██ white  3 rows

    Yarn to pack:
      ██ white  6 of 12 rows
      ██ red    2 of 6 rows

    Tastes: 8 rows, in stripes of 2 to 8

    Left in the bag: white 6, red 4

## The keys
| Screen | Keys |
|-|-|
| The form | ↑ ↓ move, and Tab changes lists. ← → change a value. In the bag's list, you can type a color's rows, Backspace deletes a digit, and `e` empties the bag. Enter opens the catalog, and you come back to the line that you left. |
| Choosing a stripe | ↑ ↓ move, and ← → go from color to color. Enter chooses the stripe. |
| A finished hat | ← → turn to the hat before or after it, and ↑ ↓ scroll its rows. `k` keeps it: it joins the batch, its rows leave the bag, and the catalog starts again with what's left. |
| Anywhere in the catalog | `s` picks any hat that begins with the stripes you chose, and you can hold it to watch hats go by. `g` goes to a hat by its number. Esc or Backspace goes back a step. From the front page only Esc does, to the form. `y` goes there from any page. |
| The batch | `b` opens it from the form or the catalog. ↑ ↓ select a hat, and ← → scroll its pattern. `x` puts its rows back in the bag. Esc returns. |

Once you've kept a hat, the form has the yarn that's left, and says how many rows the kept hats have
already taken out.

## The printout
`q` quits. It prints the kept hats and what's left in the bag, if you kept any, and then the finished
hat that's showing in the catalog, if there is one. From the batch, that's the hat that Esc would
return to. Ctrl-C quits and prints just the same, even in "Go to", and so do SIGINT and SIGTERM.

Every pattern, on the screen or printed, lists its "Yarn to pack". That has each of the hat's colors
in the order that you pick them up, with the rows that it takes and those that the bag held, and says
"used up" if it takes the whole ball. Colors that the hat leaves out follow its tastes, after "Also in
the bag:". A kept hat has the yarn and tastes that it had when you kept it, so you may change the form
between hats.

## Finding a hat again
A hat's number depends on all of the yarn and tastes in its pattern. Enter those on the form, even the
colors that needn't be packed. Then open the catalog, press `g`, give the number and press Enter.

Type or paste the number on one line, as digits alone or with commas in their usual places. "No." or
"Hat No." may come first, in any case of letters, and spaces after the dot or at either end are
ignored. Anything else is refused, such as 50,963,21,378, which has lost a digit.

## Limits
**The terminal**
- It has to be at least 80 by 24, with 256 colors. With 16, some yarns look the same, such as cream
  and yellow. A wider one shows more hats at once.
- The printout isn't saved to a file, and the program won't start if its output is redirected.

**Yarn and hats**
- A hat has from 8 to 40 rows, and a color covers from 0 to 999.
- Colors come from a card of 16, so two balls of nearly the same blue count as one color, unless you
  enter one as its neighbor on the card.
- Every row is taken to need the same amount of yarn, even where the crown narrows.

**Numbers**
- A number that you noted before `k` may name another hat after it, since the yarn differs.
- A slip that leaves a well-written number can't be noticed. A wrong digit, two that are swapped, or
  one that's dropped from the first group, or from a number without commas, may open another hat.

**Losing your work**
- `e` and `x` can't be undone.
- Nothing is saved, so a hangup loses the batch, as when you close the window or your connection drops.
- Press Ctrl-C only once, since another while it's printing cuts the printout short.
- The form ignores a paste, a digit that would pass 999, and a digit that arrives together with Esc,
  as it can while the program is busy.

**Speed**
- An everyday bag answers at once. The slowest, with all 16 colors and 40 rows of very thin stripes,
  takes about half a second for a stripe, and a few seconds for a surprise, for a number or for the
  first turn from a hat. Keys wait until it's done, and so does Ctrl-C.
- With the slowest yarn and tastes, a held arrow on the form runs on after you let go.
- Presses of `s` that pile up count as one, so the program is ready within about two surprises after
  you let go.
- With many colors or thin stripes, the count of what a hat would leave follows a moment after you
  stop at it.

## What is proved, and what is only tested
What's *proved* holds for any yarn and tastes. What's *tested* has been tried on chosen and random
examples. The proofs cover the hats and numbers inside the program, and rely on what Stet's library
claims of its big numbers. Reading what you type, and turning those hats and numbers into text and
pictures, are only tested.

### Can I knit this hat?
A hat is *knittable* if it's as tall as you asked, follows your tastes and uses no more of a color
than the bag holds. src/designs.stet says so for the proofs, apart from the code that it judges.

**It's proved** that no hat uses more of a color than the bag holds, and that every finished hat is
knittable. Every hat that's shown or printed comes from the yarn and tastes on the form, or is one
that you kept. Choosing adds the selected stripe.

**It's only tested** that the form takes and shows what you type, that the selected stripe is the
highlighted one, that the pictures and swatches are right, and that the printed rows read back as the
hat.

### Is every hat there?
The hats are counted color by color, and never listed. src/counting.stet explains how.

**It's proved** that every knittable hat is in the catalog, and that a stripe is offered just when
some such hat goes on with it. Each count is exactly the number of knittable hats: in the whole
catalog, after the stripes that you chose, under each next stripe, and from the bag that keeping a hat
would leave. The counts under the next stripes add up exactly to the current count. A surprise is
drawn from all the hats that begin with the stripes you chose, whatever is selected.

**It's only tested** that counts are written correctly on the screen, in full or by name, and that the
draw for a surprise can reach every remaining hat, each as likely as any other. Tests also compare the
counts with a plain list of every hat and with a count by rows, in case the proofs' idea of a hat is
wrong.

### Will its number find it again?
**It's proved** that with the same yarn and tastes, two hats have the same number only if they have
the same stripes, and a hat has the same number however you reach it. Going to any number from 1 to
the count gives the hat that has it, and other numbers are refused. A kept hat never changes, and its
number names it with the yarn and tastes that it was kept with.

**It's only tested** that a number is written correctly and can be typed back as it's shown or
printed, that one with a misplaced comma opens no hat, and that a refusal gives the right reason. So
is that a pattern gives all of the yarn and tastes, that a preview is the hat whose number is under
it, and that turning goes to the hat before or after. The proofs take the card's order of colors as
given, so only tests keep numbers the same from one version to the next, by pinning that order and
some numbered hats.

### Is my yarn accounted for?
**It's proved** that nothing outside the form makes or loses yarn: for each color, the rows in the bag
plus those in the batch stay the same. Outside the form, only `k` and `x` change the yarn, and nothing
changes the tastes. Only Esc and `y` lead to the form, though Alt with another key can count as Esc
and then that key. Nothing on the form changes the batch. Keeping adds the finished hat to the end of
the batch. Putting back removes just the selected hat, unless a color would pass 999 rows, and then
the bag and the batch stay as they were.

**It's only tested** that every kept hat is shown, in order, with what's left in the bag, and that the
right one is selected. So are the messages: the rows that keeping leaves, the form's warning of the
rows that are out of the bag, "Already in the batch." and the color that doesn't fit.

### Will I pack the right yarn?
**It's proved** that a hat's yarn to pack has each of its colors once and no other, in the order that
they're first picked up, and that the colors that are left out are exactly the rest of the bag. Each
color to pack has the rows that the hat takes and those that its bag held, and the rows taken add up
to the hat's height. A ball counts as used up just when the hat leaves none of it.

**It's only tested** that the list is worded and set out as it should be, with ", used up" on the
right lines, and that each of its lines can be read whole at 80 by 24.

### Will my hats be printed?
**It's proved** that the printout has the whole pattern of every kept hat, and ends with the catalog's
finished hat, if there is one, even when the batch or "Go to" covers it.

**It's only tested** that the kept hats are printed in order, with what's left in the bag, and that
the printout reaches the terminal from any screen, after `q`, Ctrl-C, SIGINT or SIGTERM. So is that
quitting from the batch prints what Esc and then `q` would.

### Will the program behave?
**It's proved** that opening a page or looking up a number always ends, and can't crash unless memory
or stack runs out.

**It's only tested** that the keys do what the table says, that Esc returns to the right screen and
line, and that Backspace does the same if your terminal sends it as Ctrl-H. Tests also check that
nothing is cut off at 80 by 24 or larger, that keys which pile up keep their order, that a held `s`
doesn't build up a wait, and that turning doesn't search the whole catalog or wait for a slow count
each time.

The indexes, sums and preconditions in the code around the catalog, such as the screens and the
printout, are **checked as the program runs**. If one failed on a screen, that key would be undone. If
one failed after quitting, the printout would be lost.
