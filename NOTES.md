# Notes

## Open questions
None.

## Rules that must always hold
1. No hat uses more of a color than my bag holds.
2. Every hat is as tall as I asked, and follows my tastes.
3. Every hat that I could knit is in the catalog, once.
4. The counts under the next choices add up exactly to the current count.
5. With the same yarn and tastes, each number always names one distinct hat.
6. A surprise begins with the stripes that I chose, and can be any hat that does.
7. A number that I wrote down keeps naming its hat, in later versions too.
8. The printed rows give all the yarn and tastes that the hat's number depends on.
9. Every count on the screen is right, however long it is.
10. The hats in the catalog, on the screen or printed, come from the yarn and tastes on the form. A kept hat comes from those that were on it when I kept it.
11. However many times I press Backspace in the catalog or the batch, my yarn and tastes stay as they were.
12. Every number that's shown or printed for a hat can be typed back on one line, just as it's written, to reach that hat. A number with a misplaced comma never opens a hat.
13. Holding `s` for longer doesn't make me wait longer after I let go.
14. Keeping and putting back never make or lose yarn: for each color, the rows in the bag plus those in the batch stay the same.
15. Whatever I do later, a kept hat's number names it, with the yarn and tastes printed under it.
16. Outside the form, only `k` and `x` change the yarn, and nothing changes the tastes. Changing the form leaves the batch alone.
17. A hat's list of yarn to pack has each of its colors once, and the rows that it takes add up to the hat's height.
18. A color is marked "used up" just when the hat leaves none of it.
19. Whether I leave by `q` or by Ctrl-C, from any screen, every kept hat is printed, and so is the finished hat that I was looking at or that the batch covers.
20. When I come back to the form, my keys act on the line that I left.
21. Backspace does the same whichever byte my terminal sends, 127 or 8 (Ctrl-H), with or without Alt.

## Other rules
- A hat has from 8 to 40 rows, as the knitter chooses.
- Colors come from a card of 16, so two balls of nearly the same blue count as one color unless one is entered as its neighbor on the card.
- The four tastes are the thinnest stripe, the thickest stripe, even stripes only, and using every color.
- A finished hat's pattern is shown on the screen at once, and printed on quitting. It isn't saved to a file, and the program won't start if its output is redirected.
- Every pattern has "Yarn to pack:" between its rows and its tastes, with a blank line on either side. Each of the hat's colors has a line, in the order that they're first picked up from the brim, with its swatch, its name and "5 of 10 rows" or "1 of 1 row": what the hat takes, and what the bag held. A whole ball's line ends with ", used up". A kept hat's list gives the bag as it was when it was kept. At 80 by 24 no line of the list is wrapped or cut off.
- The bag's other colors, if it has any, follow the tastes after "Also in the bag:", in the card's order. On the screen, that line never breaks between a color and its rows.
- A hat is its rows from the brim to the crown. Stripes that touch have different colors, and a hat of one color is one stripe.
- Every row takes the same amount of yarn, even where the crown narrows.
- Hats are numbered from 1, by their first stripe, then their second and so on. Stripes are in the card's order of colors, and then from thin to thick.
- A stripe is only offered if some hat can be finished after it, and a bag that makes no hat doesn't open a catalog.
- A color covers from 0 to 999 rows. A key that would take a value out of its range does nothing.
- The thinnest and thickest stripes push each other along, so they never cross.
- "Use every color" means every color that the bag has any of.
- A count that's too long for its line is cut short to its name, as in "12.3 trillion", and is shown exactly when it's highlighted.
- A preview's number is wrapped under its hat, and never cut off. If the catalog's last number wouldn't fit there, the previews have no numbers. Up to 33 digits fit at 80 by 24, and more on a taller screen.
- "Go to" refuses text that isn't a well-written number, or no text, with "That isn't a hat number. Check its digits and commas." A well-written number outside the catalog gets "No hat has that number." The dialog stays open with the text, the hat behind it doesn't change, and the message is only shown under the text that was refused.
- A typed number's leading zeros are ignored, but count as digits in placing its commas.
- The stripe that finishes a hat doesn't count as chosen, so a surprise from there may end another way.
- Going to a number, or turning from hat to hat, covers the whole catalog. It leaves the chosen stripes as they were, and the next surprise still begins with them.
- Going back to the yarn forgets the chosen stripes, and so does keeping a hat or putting one back.
- After `k`, the catalog is the smaller bag's, just as if it had been typed, so "Use every color" means those still left. If that bag makes no hat, the batch opens.
- Typing on the form sets the rows that are left, so with any hats kept it warns "1 hat in the batch. Its 8 rows are already out of the bag." or "2 hats in the batch. Their 16 rows are already out of the bag." The rows are those of all the kept hats together, and the line is whole at 80 by 24. The catalog only says "2 hats in the batch".
- A finished hat says how many rows and hats keeping it would leave. In a catalog that's slow to count, the hat and the rows are shown first, and the count follows once the hat has stayed for a tenth of a second.
- A hat is "Already in the batch." if a kept hat has the same stripes, whatever its number. It can still be kept.
- The batch opens with its last hat selected, and after `x` the next is, or else the last. Its list has each hat's place, height and number, but leaves out a number that doesn't fit. The pattern always has it.
- An empty batch still says what's left in the bag, and whether that makes no hat.
- `x` changes nothing if a color would pass 999 rows, and names the first such color on the card. The message stays until another hat is selected or the batch is closed.
- Esc from the batch returns to the screen as it was left. If the yarn has changed, a catalog starts at its front page, or gives way to the form if it has no hat by then. A batch that `k` opened counts as opened from the catalog.
- With any hats kept, `q` prints them and what's left in the bag. A finished hat that's showing in the catalog follows under "Not in the batch:", even if it has a twin there. Quitting from the batch prints just what Esc and then `q` would, so the hat that it covers is printed too. Once `x` has put a hat back it covers none, but a refused `x` changes nothing.
- The exit status is 0 after `q` and 130 after Ctrl-C. After a signal, the program ends by that signal. SIGHUP and SIGQUIT print nothing. A signal waits for keys that have piled up, but after a minute, or at a second SIGINT, it ends the program without printing.
- Presses of `s` that pile up, one straight after another, count as one, except as text in the dialog. No other key is lost or taken out of order, and a key after `s` acts on the hat that it picked.
- A terminal sends Alt and a key just as it sends an Esc and a key that piled up, so both are read as Esc and then the key, even in the dialog. But on the form, a key that would change a value is ignored if it arrives together with Esc, so that Alt-Backspace in the catalog or the batch can't reach the yarn.
