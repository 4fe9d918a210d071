# Notes

## Open questions
SPEC.md doesn't say how the game's rules work. These readings were chosen, and each has to be
checked against the game's server before a notice is published.

- **What does a guarantee count?** Draws in a row that missed one nested table. Any prize drawn
  through that table starts the count again. A box has one such count, and it starts at zero.
- **Who pays for a rising chance?** Everything outside that table, in proportion.
- **Where does an owned item's share go?** To the other items of its protected table, in proportion,
  so the table's own chance doesn't change. Once all of them are owned, the table gives duplicates
  at its listed weights.
- **What if the old version rounds a possible prize to 0.00%, or a possible failure to 100.00%?**
  The versions still agree to the displayed precision, but the notice is listed as needing
  correction, and the new one says `<0.01%` or `>99.99%`.

## Rules that must always hold
1. The chances of all the outcomes of a draw add up to exactly one.
2. A notice says "guaranteed" only when I can't fail.
3. A prize that I can win is never shown as zero.
4. Without guarantees or duplicate protection, the old and new figures agree to the displayed
   precision.
5. Every figure is the exact one, rounded once.
6. A notice is listed for correction exactly when one of its figures misleads me.
