# Reviews

## 2027-01-07, at db89922
No wrong figure was found. There are three bugs: two about time, and a small one about names.

### What was tried
- 5,000 random files, mixing shared nested tables, weights of 0, rises, guarantees, featured tables,
  starts, protection, owned items and `hide_retired`. Of the 2,146 that were accepted, 2,143 were
  small enough for a new model in Python. It agreed with every prize's row in the report and the
  English notice, with the retired names, and with whether the box was listed.
- Repeated keys, nulls, extreme numbers, odd names, a byte order mark, CP949, and a file cut short or
  given twice. Input by a pipe or a link, notices that are links or folders or the input itself, a
  full disk for the report, and four runs into one folder at once. No data was lost.
- Large boxes: 50,000 owned items, 600 nested tables, 2,000 protected tables, 180 draw counts, and
  100,000 draws.

### Bugs, worst first
1. **A retired protected table takes minutes, though nothing in it can be won.**

       tables = {"all": [{"table": "spring", "weight": 0}, {"item": "gold", "weight": 1}],
                 "spring": [{"item": f"s{k}", "weight": 7**(k + 6) % 99991} for k in range(18)]}
       box = {"id": "b", "name": "B", "table": "all", "draws": [1, 10, 100],
              "no_duplicates": ["spring"], "hide_retired": True}

   The report should come at once: every draw gives gold, and the 18 items are only named as retired.
   This is how README.md says to retire a season. It took 102 s, and under 0.1 s without
   `no_duplicates`. README.md warns that such a table is slow, but here none of its odds are needed.

2. **Refusing a box with many protected tables takes minutes.**

       tables = {f"s{k}": [{"item": f"s{k}_{i}", "weight": 1} for i in range(5)] for k in range(2000)}
       tables["all"] = [{"table": f"s{k}", "weight": 1} for k in range(2000)]
       box = {"id": "b", "name": "B", "table": "all", "draws": [100001],
              "no_duplicates": [f"s{k}" for k in range(2000)]}

   Rule 7 in NOTES.md says that it's refused within seconds, and README.md that this costs little more
   than reading and flattening. The right message came after 109 s, against 0.2 s without
   `no_duplicates`. With 300 tables it took 2 s, and with 1,000 it took 25 s. A box within the limits
   pays as much: 200 protected seasons of 125 equal items, all but two retired, took 21 s to accept
   and 20 s to refuse.

3. **A name that shows as nothing is accepted.** One table has the items `"gold"`, `"gold\u2800"` and
   `"\u2800"`, with weights 1, 8 and 1. U+2800 is the blank Braille cell, which people paste to make a
   blank name. NOTES.md says that a name can't be wholly invisible, or differ from another only in
   invisible characters, so the file should be refused, as it is for U+3164. The program wrote a
   notice with "gold" at 10.00%, "gold" at 80.00%, and a row with no name to be seen.

### For the owner to decide
Each of these was seen, and may be as intended.
- **Should a comma in a name be refused, or names be quoted?** With "Aria" in use and "Aria, Blade
  Dancer" retired, the notice says `No longer available: Aria, Blade Dancer.` A player would take Aria
  for retired. The "holds" lines and the list of owned items are joined in the same way.
- **Should a "holds" line name an item that can't be won?** With a protected table at weight 0, one
  notice says `[spring] holds kite.` and `No longer available: kite.` With a featured `guaranteed_at`
  of 1, it says `[leg] holds knight, dragon.` and guarantees a prize from it, though knight never comes.
- **Should a retired table be allowed to have no weight inside?** Setting a season's last item to 0
  refuses the box, even if the season's table has weight 0 too.
- **Should a retired entry count as being outside a protected table?** If kite's season has weight 0,
  and kite is added to a protected table that's in use, the box is refused as ambiguous.
- **Should a retired protected table count toward the limit on kinds?** One of 19 items, with weights
  1, 2, 4 and so on, refuses the box, though it's never drawn from.
- **Does a weight of 0 on the featured table stop it on the game's server?** Here it doesn't, so an
  operator who retires last season's dragon that way publishes a notice that still guarantees it.
- **Should every notice name the owned items?** The ticket says that the notice still names a retired
  item that the player has. It does only if the box has a protected table.
- **Is a minute acceptable for 100,000 independent draws?** A box with no rules and 20 different
  weights out of a million took 75 s. The old module gives its figures in under 2 s.

## 2027-01-07, at c92ce68
This looked where the review above didn't. No wrong figure was found. There are two more bugs, both
about time and memory. The code hasn't changed, so the three above are still open.

### What was tried
- 5,228 accepted random boxes, against another model in Python. They had `places` of 0 to 3 and 18,
  weights up to 2^63 − 1, weights chosen for rounding ties, rises that end within 10^-15 of 100%, and
  percents with exponents. It agreed on every prize's row, the pity's and the toss's own tables, the
  counts of faults and the lining up of columns. Two thirds of the notices were Korean.
- Forms of the options, paths that aren't UTF-8, ids of up to 252 letters, closed streams, an empty
  environment, stray Python modules, and the program run through a link or without `main.foreign`.
- SIGINT, SIGTERM and SIGKILL while 200 notices were being replaced, 30 times. Every notice stayed
  whole, and the next run cleared up. Replacing the input during a run changed nothing. Killing Python
  during a call stopped the run with 101, and nothing was written.
- 400,000 items in one table, tables nested 1,000 deep, 2,000 equal items in a protected table, and
  1,000 boxes that share one table.

### Bugs, worst first
1. **Refusing a small file takes 1.9 GB, if many boxes share a large table.**

       tables = {"all": [{"item": f"c{k}", "weight": 1 + k % 3} for k in range(5000)]}
       boxes = [{"id": f"b{k}", "name": "B", "table": "all", "draws": [1, 10]} for k in range(1000)]
       boxes[-1]["draws"] = [100001]

   Rule 7 in NOTES.md says that it's refused within seconds and in little memory. Neither of its
   exceptions applies, since there's no nested table and no long weight. The file has 222 KB, and the
   right message came after 40 s and 1.9 GB. With 2,000 items it took 19 s and 780 MB, against 0.1 s
   and 15 MB for the bad box alone. After 999 boxes of two items with a guarantee at 10,000, it took
   390 MB.

2. **A box of 600 items with no rules takes over two minutes and 1.6 GB for 10,000 draws.**

       tables = {f"t{k}": [{"item": f"i{k}_{i}", "weight": 7**(20 * k + i + 6) % 99991}
                           for i in range(20)] for k in range(30)}
       tables["all"] = [{"table": f"t{k}", "weight": 1} for k in range(30)]
       box = {"id": "b", "name": "B", "table": "all", "draws": [1, 10, 100, 10000]}

   Seconds would do: the old module works out the same figures, in exact fractions, in 4 s. It took
   147 s. With 100 tables of 10 such items, 3,000 draws took 92 s and 2.2 GB, against the old module's
   1 s, and 1,000 draws took 18 s and 820 MB. This is the last question above, but at draw counts that
   a notice could well have. README.md warns that a box can be slow, but not of gigabytes.

### For the owner to decide
Each of these was seen, and may be as intended.
- **Should a notice say that an item can come from outside the table that "holds" it?** With gem both
  inside and outside the pity table, it says `[leg] holds gem, dragon.`, and gives `Any from [leg]`
  10.00% but gem 95.00%. NOTES.md has the rule, but a player isn't told which gems restart the count.
- **Should `start` have to agree with `owned`?** Where every loss gives an item of a protected table,
  a start of one loss with nothing owned is accepted. The notice is then for a player who "already has
  1 loss" and "starts with no items", though a real one would own an item and have other odds.
- **Should a run that stops partway leave old and new notices together?** It does after a signal. An
  id of 252 letters is accepted too, and stops the run with 3 once the earlier notices are written.
- **Is a long wait worth minutes for a single draw?** With a guarantee at 10,000, `"draws": [1]` and a
  protected table of 100 equal items outside the pity table, a box took 66 s. With 200 items it was
  stopped after 250 s, and with 1,000 after 150 s, at 3 GB.
