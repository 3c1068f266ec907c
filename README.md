# Every Possible Striped Hat

A toy catalog of all the baby hats that a bag of leftover yarn could make. Enter your colors, the
rows that each will cover and a few tastes. Then browse the hats one stripe at a time, from the brim
up, or ask for a surprise. The example bag makes 56,879,124,883 of them.

    stet build
    tmp/main

It needs a color terminal of about 80 by 24. A wider one shows more hats at once.

| Screen | Keys |
|-|-|
| Yarn and tastes | ↑ ↓ move, and Tab changes lists. Type a color's rows, or change a value with ← →. `e` empties the bag. Enter opens the catalog. |
| Choosing a stripe | ↑ ↓ move, and ← → go from color to color. Enter chooses the stripe. |
| A finished hat | ← → turn to the hat before or after it, and ↑ ↓ scroll its rows. |
| Anywhere in the catalog | `s` picks any hat that begins with the stripes you chose. `g` goes to a hat by its number. Esc or Backspace goes back a step, and `y` goes back to the yarn. |

`q` quits. If a finished hat is on the screen, its rows are printed, with the yarn and tastes that
its number depends on. Nothing is saved.

The hats are counted color by color, and never listed (src/counting.stet explains how). An everyday
bag answers at once. The slowest, with all 16 colors and 40 rows of very thin stripes, takes about
half a second for a stripe and a few seconds for a surprise.

## How sure is it?
**Proved:**
- No hat uses more of a color than the bag holds.
- A finished hat is as tall as you asked, and follows your tastes.
- A surprise begins with the stripes that you chose.

**Checked whenever a page of the catalog is opened:** the counts under its choices add up exactly to
its count. If they didn't, the page wouldn't open.

**Proved for every page that passes that check:** with the same yarn and tastes, two hats have the
same number only if they have the same stripes, and a hat has the same number however you reach it.
Looking up a number gives the hat that has it.

**Only tested:**
- That the counts are right and no hat is left out. Small catalogs are compared with a plain list of
  every hat, and a few large counts with ones that were worked out another way.
- That every remaining hat is equally likely as a surprise.
- The keys, the pictures and the printed rows, and that the screens pass your yarn, tastes and
  choices to the catalog.
