# Notes

## Open questions
None.

## Rules that must always hold
1. Every hat is as tall as I asked, follows my tastes, and uses no more of a color than my bag holds.
2. Every hat that I could knit is in the catalog, once.
3. Every count on the screen is right, however long it is, and the counts under the next choices add up exactly to the current count.
4. With the same yarn and tastes, each number always names one distinct hat, whatever I do later and in later versions too. A printed pattern, kept or not, gives all the yarn and tastes that its number depends on.
5. Every number that's shown or printed for a hat can be typed back on one line, just as it's written, to reach that hat. A number with a misplaced comma never opens a hat.
6. The hats in the catalog, on the screen or printed, come from the yarn and tastes on the form. A kept hat comes from those that were on it when I kept it.
7. A surprise begins with the stripes that I chose, and can be any hat that does.
8. Holding `s` for longer doesn't make me wait longer after I let go.
9. Outside the form, only `k` and `x` change the yarn, and nothing changes the tastes, however many times I press Backspace. Changing the form leaves the batch alone.
10. Keeping and putting back never make or lose yarn: for each color, the rows in the bag plus those in the batch stay the same.
11. A hat's yarn to pack has each of its colors once, and the rows that it takes add up to the hat's height. A color is marked "used up" just when the hat leaves none of it.
12. Whether I leave by `q` or by Ctrl-C, from any screen, every kept hat is printed, and so is the finished hat that I was looking at or that the batch covers.
13. When I come back to the form, my keys act on the line that I left.
14. Backspace does the same whichever byte my terminal sends, 127 or 8 (Ctrl-H), with or without Alt.

## Other rules

### The form
- A key that would take a value out of its range does nothing.
- The four tastes are the thinnest stripe, the thickest stripe, even stripes only, and using every color. The thinnest and thickest push each other along, so they never cross. "Use every color" means every color that the bag has any of, so after `k` it means those still left.
- A bag that makes no hat doesn't open a catalog.
- With any hats kept, the form warns "1 hat in the batch. Its 8 rows are already out of the bag." or "2 hats in the batch. Their 16 rows are already out of the bag." The catalog says "2 hats in the batch".

### The catalog
- A hat is its rows from the brim to the crown. Stripes that touch have different colors, and a hat of one color is one stripe.
- Hats are numbered from 1, by their first stripe, then their second and so on. Stripes are in the card's order of colors, and then from thin to thick.
- A count that's too long for its line is cut short to its name, as in "12.3 trillion", and is shown exactly when it's highlighted.
- A preview's number is wrapped under its hat, and never cut off. If the catalog's last number wouldn't fit there, the previews have no numbers. Up to 33 digits fit at 80 by 24, and more on a taller screen.
- The stripe that finishes a hat doesn't count as chosen, so a surprise from there may end another way.
- Going to a number, or turning from hat to hat, covers the whole catalog, and the next surprise still begins with the chosen stripes. Going back to the yarn forgets them, and so does keeping a hat or putting one back.
- "Go to" refuses text that isn't a well-written number, or no text, with "That isn't a hat number. Check its digits and commas." A well-written number outside the catalog gets "No hat has that number." The dialog stays open with the text, the hat behind it doesn't change, and the message is only shown under the text that was refused.
- A typed number's leading zeros are ignored, but count as digits in placing its commas.
- A finished hat shows its pattern at once, and says how many rows and hats keeping it would leave. In a catalog that's slow to count, the count follows once the hat has stayed for a tenth of a second.

### The batch
- After `k`, the catalog is the smaller bag's, just as if it had been typed. If that bag makes no hat, the batch opens.
- A hat is "Already in the batch." if a kept hat has the same stripes, whatever its number. It can still be kept.
- The batch opens with its last hat selected, and after `x` the next is, or else the last. Its list has each hat's place, height and number, but leaves out a number that doesn't fit. The pattern always has it.
- An empty batch still says what's left in the bag, and whether that makes no hat.
- When `x` is refused, it names the first color on the card that doesn't fit. The message stays until another hat is selected or the batch is closed.
- Esc from the batch returns to the screen as it was left. If the yarn has changed, a catalog starts at its front page, or gives way to the form if it has no hat by then. A batch that `k` opened counts as opened from the catalog.

### Patterns and the printout
- "Yarn to pack:" is between a pattern's rows and its tastes, with a blank line on either side. Each color's line has its swatch, its name and "5 of 10 rows" or "1 of 1 row", and ", used up" comes last.
- The colors after "Also in the bag:" are in the card's order. On the screen, that line never breaks between a color and its rows.
- With any hats kept, the catalog's finished hat is printed under "Not in the batch:", even if it has a twin there. Once `x` has put a hat back, the batch covers no finished hat.
- The exit status is 0 after `q` and 130 after Ctrl-C. After a signal, the program ends by that signal. SIGHUP and SIGQUIT print nothing. A signal waits for keys that have piled up, but after a minute, or at a second SIGINT, it ends the program without printing.

### Keys that pile up
- Presses of `s` count as one only if they come one straight after another, and not as text in "Go to". No other key is lost or taken out of order, and a key after `s` acts on the hat that it picked.
- A terminal sends Alt and a key just as it sends an Esc and a key that piled up, so both are read as Esc and then the key, even in "Go to". But on the form, a key that would change a value is ignored if it arrives together with Esc, so that Alt-Backspace in the catalog or the batch can't reach the yarn.
