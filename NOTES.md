# Notes

## Open questions about the spec
- **How small is a small hat?** The knitter chooses, from 8 to 40 rows, which is a newborn's hat in baby yarn.
- **How are colors entered?** From a card of 16 named colors, so two balls of nearly the same blue count as one color unless one is entered as its neighbor on the card.
- **Which tastes?** The thinnest stripe, the thickest stripe, even rows only, and using every color.
- **Where does a surprise print its rows?** On the screen at once. Quitting while a finished hat is on the screen also prints them on the terminal, where they stay.

## Rules that must always hold
1. No hat uses more of a color than my bag holds.
2. Every hat is as tall as I asked, and follows my tastes.
3. Every hat that I could knit is in the catalog, once.
4. The counts under the next choices add up exactly to the current count.
5. With the same yarn and tastes, each number always names one distinct hat.
6. A surprise begins with the stripes that I chose, and can be any hat that does.

## Other rules
- A hat is its rows from the brim to the crown. Stripes that touch have different colors, and a hat of one color is one stripe.
- Every row takes the same amount of yarn, even where the crown narrows.
