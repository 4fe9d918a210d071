# Notes

## Open questions
- Should a name be quoted for a mark that only looks like a comma or a quote, such as `，` or `“`?
  For now only the plain `,` and `"` count, since only those ever separate or enclose names.

## Rules that must always hold
1. The chances of all the outcomes of a draw add up to exactly one.
2. A notice says "guaranteed" only when I can't fail.
3. A prize that I can win is never shown as zero.
4. Without guarantees or duplicate protection, the old and new figures agree to the displayed
   precision.
5. Every figure is the exact one, rounded once.
6. A notice is listed for correction exactly when one of its figures misleads me.
7. A box beyond one of README.md's limits is refused within seconds and in little memory, however
   far beyond it is. Only thousands of nested tables, or long weights crafted to share a remainder,
   may take more memory, as README.md says.
8. The limits change nothing for a box within them: not its report, its notice or, noticeably, its
   speed.
9. I never go without a featured prize for longer than the notice says, and no shorter wait could be
   promised from zero.
10. Every item of a box has its rows or is named as retired, never both, and the report and the
    notice agree on which.
11. A prize that I can win is never named as retired.
12. `hide_retired` changes no figure of a row that stays, and nothing in a box that doesn't have it.
13. No notice says that a table holds an item that it names as retired.
14. Every list of items can be read in only one way.

## Other rules
- A guarantee counts the draws in a row that missed one nested table. Any prize drawn through that
  table starts the count again. A box has one such count, and at most one count of losses. Two pity
  tables in one box, or two featured tables, can't be described.
- Everything outside that table pays for its rising chance, in proportion.
- An owned item's share goes to the other items of its protected table, in proportion, so the
  table's own chance doesn't change. Once all of them are owned, the table gives duplicates at its
  listed weights.
- A box is refused as ambiguous if a protected table's item is also listed outside that table, or if
  a protected table contains another table that has a rule. That's so even if the entry's weight
  is 0.
- If the old version rounds a possible prize to 0.00%, or a possible failure to 100.00%, the versions
  still agree for rule 4. But the notice is listed as needing correction, and the new one says
  `<0.01%` or `>99.99%`.
- The "Any from" rows of the pity table and the featured table count as published, so a notice can
  be listed for one of them alone. A row's old figures come from asking the old module about its
  table as if that were one prize.
- Both versions round halves up. The old one also works in fractions, so ties can't divide them.
- A chance that rises counts as a guarantee for rule 4, since it always reaches 100%.
- An item that's both inside and outside the pity table starts the count again only when it comes
  through that table, and only then counts for "Any from". The same goes for the featured table and
  the losses.
- A "holds" line goes by its table's own weights, and the pity table's adds the featured table's
  items. So it still lists the others if a featured `guaranteed_at` of 1 keeps them from coming.
  Without `hide_retired`, it also lists an item that's retired by a weight of 0 above that table.
- A featured table that's the pity table itself, or isn't in the box at all, is refused as not being
  only inside the pity table. A name that's no table in the file is refused as any other is.
- A notice says that the count starts at zero only if both starting counts are 0. A `start` of zeros
  is the same as none. A count that's negative or not whole is refused as the file is read.
- Winning an owned item means winning it again. Owning an item outside a protected table changes
  nothing.
- An item is retired if every way to it from the box's table passes a weight of 0, and no guarantee
  gives it. So a weight of 0 on the pity table or the featured table doesn't retire what still comes
  from it. An item that has weight isn't retired, even if a guarantee shuts it out.
- Without `hide_retired`, a retired item is shown as 0%, with "never" for its expected draws. A
  protected table doesn't wait for an item with a weight of 0.
- A notice names the owned items, retired or not, only if the box has a protected table. One whose
  items are all retired counts, so that notice doesn't call the draws independent either.
- Items are listed in the order that the file first names them, even if that's in another box.
- Listing a protected table or an owned item twice is the same as listing it once.
- A name has to be printable, in NFC, and have no space at either end. It can't be wholly invisible.
  An item can't share a name with a table, and no two of their names can differ only in invisible
  characters or in the kind or number of spaces between words. Look-alike letters from different
  alphabets make different names. An id is made of a to z, 0 to 9, - and _.
- A box is refused if it has a cycle or a table with no weight, or names a rule's table or an owned
  item that it doesn't contain. An unknown field is refused too.
- A box that breaks a limit and has another mistake too is told of the other mistake, unless that's
  a start that no player can have.
- If any box is refused, no notice is written. `--out` never removes the notice of a box that has
  left the file, and never replaces the input.
