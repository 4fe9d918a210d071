# Notes

## Rules that must always hold
1. The chances of all the outcomes of a draw add up to exactly one.
2. A notice says "guaranteed" only when I can't fail.
3. A prize that I can win is never shown as zero, and never named as retired.
4. Without guarantees or duplicate protection, the old and new figures agree to the displayed
   precision.
5. Every figure is the exact one, rounded once.
6. A notice is listed for correction exactly when one of its figures misleads me.
7. A box beyond one of README.md's limits is refused within seconds and in little memory, however
   far beyond it is. Only the extreme files that README.md describes may take more.
8. I never go without a featured prize for longer than the notice says, and no shorter wait could be
   promised from zero.
9. Every item of a box has its rows or is named as retired, and the report and the notice agree on
   which. One that's named as retired has no rows, and no table is said to hold it.
10. `hide_retired` changes no figure of a row that stays.
11. Every list of items can be read in only one way.

## Other rules

### Chances
- A box has one count of misses, and at most one count of losses. Two pity tables in one box, or two
  featured tables, can't be described.
- Everything outside the pity table pays for its rising chance, in proportion.
- An item that's both inside and outside the pity table clears the misses only when it comes through
  that table, and only then counts for "Any from". The same goes for the featured table and the
  losses.
- An owned item's share goes to the other items of its protected table, in proportion, so the
  table's own chance doesn't change. Once all of them are owned, the table gives duplicates at its
  listed weights. It doesn't wait for an item with a weight of 0.
- Winning an owned item means winning it again. Owning an item outside a protected table changes
  nothing.

### Comparing the versions
- Both versions round halves up. The old one also works in fractions, so ties can't divide them.
- If the old version rounds a possible prize to 0.00%, or a possible failure to 100.00%, the versions
  still agree for rule 4, though the notice is listed as needing correction.
- A chance that rises counts as a guarantee for rule 4, since it always reaches 100%.
- The "Any from" rows count as published, so a notice can be listed for one of them alone. A row's
  old figures come from asking the old module about its table as if that were one prize.

### What's printed
- Items are listed in the order that the file first names them, even if that's in another box.
- Only the plain `,` and `"` make a name quoted. Marks that look like them, such as `，` and `“`,
  don't.
- An item that has weight isn't retired, even if a guarantee shuts it out.
- A "holds" line goes by its table's own weights, and the pity table's adds the featured table's
  items. So it still lists the others if a featured `guaranteed_at` of 1 keeps them from coming.
  Without `hide_retired`, it also lists an item that's retired by a weight of 0 above that table.
- A notice names the owned items, retired or not, only if the box has a protected table. One whose
  items are all retired counts, so that notice doesn't call the draws independent either.
- A notice says that the count starts at zero only if both starting counts are 0. A `start` of zeros
  is the same as none.
- Listing a protected table or an owned item twice is the same as listing it once.

### What's refused
- A name has to be printable, in NFC, and have no space at either end. It can't be wholly invisible.
  An item can't share a name with a table, and no two of their names can differ only in invisible
  characters or in the kind or number of spaces between words. Look-alike letters from different
  alphabets make different names, and a symbol that only looks blank, such as U+2800, counts as
  visible. An id is made of a to z, 0 to 9, - and _.
- An unknown field, a name that's no table in the file, and a count that's negative or not whole are
  refused as the file is read.
- A box is refused if it has a cycle or a table with no weight, even behind a weight of 0, or names a
  rule's table or an owned item that it doesn't contain.
- A box is refused as ambiguous if a protected table's item is also listed outside that table, or if
  a protected table contains another table that has a rule. That's so even if the entry's weight
  is 0.
- A featured table that's the pity table itself, or isn't in the box at all, is refused as not being
  only inside the pity table.
- A box that breaks a limit and has another mistake too is told of the other mistake, unless that's
  a start that no player can have. A start doesn't have to agree with `owned`.
