# Published Prize Odds

`prize-odds` checks a game's published reward odds. The older Python module,
`legacy/prize_tables.py`, flattens nested prize tables and treats every draw as independent. This
command keeps its flattening, and works out the odds again in exact fractions, with rising chances,
guarantees, featured prizes and duplicate protection. It prints both versions' figures, lists the
notices that need correcting, and writes new ones.

## Running it
Building needs Python 3.11 or later and a C compiler. The program needs the folder `main.foreign`
that's built beside it.

    stet build
    tmp/main examples/shop.json
    tmp/main examples/shop.json --out tmp/notices --language ko

For each box, the report has each prize's chance on a given draw, its chance within that many
draws, and its expected draws. A figure that needs correcting is shown as `old -> new`. A chance that
would round to 0% or 100%, and isn't exactly that, is shown as `<0.01%` or `>99.99%`.

    Prize          Within 1             Within 90            Within 180    Expected draws
    Any from 전설     0.60%  41.82% -> guaranteed  66.15% -> guaranteed   166.67 -> 69.09
    용의 검           0.20%      16.49% -> 40.63%  30.26% -> guaranteed  500.00 -> 115.14

    Notices that need correcting: 2 of 3
      dragon (Dragon Box): 24 wrong figures, 3 uncertain wins shown as 100%
      lottery (Lottery): 3 possible wins shown as 0%, 4 uncertain wins shown as 100%

`--out` writes `ID.txt` for every box, in English (`en`, the default) or Korean (`ko`). In a list
of held, owned or retired items, a name that has a comma or begins with `"` goes in double quotes,
and each `"` in it is doubled, as in `- [heroes] holds Aria, "Aria, Blade Dancer".`

If any box is refused, no notice is written. `--out` never replaces the input, and never removes the
notice of a box that has left the file. If it stops partway, the folder has some new notices and some
old ones. A very long id can stop it with exit code 3, after earlier notices were written.

The exit code is 0 whether or not anything needs correcting. It's 1 for a mistake in the file, 2 for
a wrong option or a file that can't be read, 3 if output couldn't be written, and 4 if Python's
answer can't be right. It's 101 if one of the program's checks on its own arithmetic fails.

## The file
See `examples/shop.json`, and NOTES.md for exactly how the rules are read. **Check those rules
against the game's server before you publish a notice.**

| Field | Meaning |
|-|-|
| `places` | Decimal places to display, from 0 to 18. The default is 2. |
| `tables` | Each table's entries: an `item` or another `table`, with a whole `weight` of 0 or more. |
| `boxes` | One for each notice, with the fields below. |
| `id`, `name`, `table` | The notice's file name, its title, and the table that's drawn from. |
| `draws` | The draw counts to publish, in rising order. |
| `pity` | Optional. A nested `table`, with `guaranteed_at`, `rise` or both. With `"guaranteed_at": 90`, the draw after 89 misses in a row comes from that table. With `"rise": {"after": 85, "percent": 6}`, the 86th and each later draw add 6 points to its chance. |
| `pity.featured` | Optional. A `table` at any depth below the pity table, which the box can't reach from outside it, and its `guaranteed_at`, of 1 or more. |
| `start` | Optional. The `misses` and `losses` in a row that the player carries over. Each is 0 by default. |
| `no_duplicates` | Optional. The tables that give no owned item until all their items are owned. |
| `owned` | Optional. The items that the player has before the first draw. |
| `hide_retired` | Optional. With `true`, the box's retired items are named on one line, and have no rows. The default is `false`. |

## Retired items
To retire an item, set its weight to 0, or the weight of a table that holds it. In a box with
`"hide_retired": true`, it then has no rows. The box's section of the report ends with a line such
as `Retired: lantern, kite`, and the notice's rules end with `- No longer available: lantern, kite.`
The other rows keep their figures, and the "Any from" rows always stay. No table is said to hold a
retired item, and a protected table whose items are all retired isn't mentioned at all.

Each box is judged alone. An item isn't retired if another of its entries in the box is still in
use, or if a guarantee still gives it, as one does from a pity table or a featured table whose
weight is 0. `owned` may name a retired item. Without `hide_retired`, a retired item is shown as 0%,
with "never" for its expected draws.

## A pickup banner
In `examples/banner.json`, half of the legends are the featured dragon, and after a lost toss the
next one always is. The player carries over 70 misses and a lost toss.

    {
      "tables": {
        "all": [{"table": "legend", "weight": 6}, {"item": "gold", "weight": 994}],
        "legend": [{"table": "pickup", "weight": 1}, {"table": "standard", "weight": 1}],
        "pickup": [{"item": "dragon", "weight": 1}],
        "standard": [{"item": "knight", "weight": 1}, {"item": "archer", "weight": 1}]
      },
      "boxes": [
        {
          "id": "banner",
          "name": "Dragon Banner",
          "table": "all",
          "draws": [1, 10, 20],
          "pity": {
            "table": "legend",
            "rise": {"after": 73, "percent": 6},
            "guaranteed_at": 90,
            "featured": {"table": "pickup", "guaranteed_at": 2}
          },
          "start": {"misses": 70, "losses": 1}
        }
      ]
    }

A *win* is a draw through the pity table, and a *loss* is a win that doesn't come through the
featured table. After the featured `guaranteed_at` − 1 losses in a row, the next win comes from that
table, even at weight 0. Every win clears the misses, and only a featured one clears the losses.

The *wins needed* are that `guaranteed_at`, or 1 if the featured table has all of the pity table's
chance. The *featured wait* is that times the pity's wait, so this notice says `A prize from [pickup]
is guaranteed within 180 draws.` The guarantees and their two tables of chances count from zero. The
other new figures count from `start`, and the old ones ignore it.

    Prize                  Within 1           Within 10             Within 20    Expected draws
    Any from legend           0.60%     5.84% -> 87.57%  11.34% -> guaranteed    166.67 -> 7.62
    Any from pickup  0.30% -> 0.60%     2.96% -> 87.57%   5.83% -> guaranteed    333.33 -> 7.62

A start is refused unless its misses are below the pity's wait and its losses are below the wins
needed. Without its rule, a count has to be 0.

## Limits
A box beyond one of these is a mistake in the file. The message gives its id and the first limit that
it breaks, and for tables the first in `no_duplicates`.

- **Draw counts.** None may be above 100,000.
- **The wait.** The first draw that the pity makes certain must be the 10,000th or earlier, and the
  featured wait may be at most 10,000 too. A large `guaranteed_at` or `after` is fine if something
  else ends the wait in time.
- **Protected tables.** Take the table's items that the player doesn't own and that have a chance
  above 0 in it, and every set of those, the empty one too. Two sets are of one *kind* if they have
  as many items and the same total chance. A table may have at most 300,000 kinds. So 18 missing
  items always pass, and so do hundreds of equal weight. A retired table has this limit too.

Every box is checked before any is flattened, so a refusal costs little more than reading the file
and going through each box's entries. That's about a second at most, and 25 MB, for 1,000 boxes of
5,000 items, or for one box of 2,000 protected tables. Each different protected table that's near
its limit can add a tenth of a second. The time grows with boxes times items, so 20,000 of each took
19 s. Memory grows with the file, with two exceptions. It grows
with the square of the number of nested tables in one box, if their totals are all different, so
refusing thousands of nested tables can take hundreds of megabytes. Refusing a protected table also
takes more memory if its weights are very long and were crafted to share a remainder by 10^30 + 57.

**A box with no rules takes about as long as the older module does.** With 600 items of different
weights, 10,000 draws take 5 s and 80 MB. Memory grows with the number of items times the sum of the
draw counts. A protected table that can never give a prize adds little time to any box, whether it's
retired or a guarantee shuts it out.

**A box with rules can still be slow inside the limits,** because exact fractions get long. A box of
340 items with a guarantee at 90 and two protected tables takes about a second for 300 draws, and
ten for 900. Time grows with the square of the draw count and of the longest wait for a guarantee,
and faster when both are large. In a tiny box with a guarantee at 2, 100,000 draws take 7 s. With a
guarantee at 10,000, 100 draws take under a second, and 3,000 take 6 to 10 s. **A guarantee at
10,000 beside a protected table of 100 equal items takes over a minute and 600 MB, even for one
draw.**

A banner of 100 items of three weights, with protected tables and a featured wait of 180, takes 1 to
5 s for 360 draws. Each weight that the player owns in a large protected table adds about as much
again, so with all three owned it takes up to 20 s. A tiny banner with a featured wait of 4 takes
36 s for 100,000 draws. With one of 10,000, 100 draws take under a second, and 3,000 take a minute
or more.

**A protected table whose weights are large and different is only practical up to about 16 items.**
Each further item takes about three times as long. What counts is how many different totals the
weights can make, so small or repeated weights allow more items. These were measured on one
protected table of different weights, with a guarantee at 90 and draws 1, 10 and 100.

| Items | Weights | Time | Memory |
|-:|-|-:|-:|
| 14 | 1,000 to 100,000 | 1.3 s | 10 MB |
| 16 | 1,000 to 100,000 | 15 s | 25 MB |
| 17 | 1,000 to 100,000 | 55 s | 45 MB |
| 18 | 1,000 to 100,000 | 150 s | 65 MB |
| 14 | 10 million to a billion | 4 s | 15 MB |
| 25 | 1 to 1,000 | 10 s | 45 MB |
| 50 | 1 to 100 | 9 s | 30 MB |

## What's proved
These are about the Stet code, for calls that return. Nothing is proved about the Python. The
numbers are those of the rules in NOTES.md. In this section, a *run* is a series of draws that can
happen to a player.

- **The chances add up to one (1).** From every state a player can be in, the chances of a draw's
  outcomes add up to exactly one, so the calculation never loses or invents any from draw to draw.
- **No false promise (2).** In either language, a prize's row in a notice says guaranteed within N
  draws only if no run of N draws can miss it. It says guaranteed on one draw only if that draw can
  give none of the other items. A new chance is never written as 100%.
- **No hidden prize (3).** That row shows a chance of zero only if those draws can't give the prize.
  Its expected draws say "never" only if no run of any length can win it.
- **The guarantee is the file's (2).** The pity table's chance on each draw is its base chance with
  the file's `percent`, `after` and `guaranteed_at` applied. A notice's rules have "guaranteed
  within N draws" exactly when the box has a pity, and for the pity table N is the first draw that
  the file makes certain. They call the draws independent exactly when the box has no rule.
- **The toss and the start are the file's.** The featured table has its base chance on each win
  until the last of the wins needed, which is certain. Each draw changes the misses and the losses
  as described above, and the runs of draws in these proofs begin at the file's `start`.
- **The featured wait (8).** A notice's rules guarantee the featured table within the pity's wait
  times the wins needed. From any start, no run has that many draws in a row without a featured
  prize. From zero, any fewer draws can fail to give one.
- **A prize that can be won isn't retired (3, 9).** An item counts as retired only if its box has
  `hide_retired` and no run can win it. Every other item is chosen to have rows, and no retired one
  is. A notice has its "No longer available" line exactly when some item is retired. The names on
  that line are only tested, and so is which of the items that can't be won count as retired.
- **Nothing retired is on offer (9).** Among a notice's rules, no table holds an item that they
  name as retired. That a table holds all its other items is only tested, and so is which tables
  lose their duplicate rule.
- **Rounding (5).** Turning a fraction into digits gives the nearest figure. A chance gets `<` or `>`
  instead if rounding would make it 0% or 100%.
- **The right notices are listed (6).** A box is picked for the list exactly when one of the old
  figures that it's compared with isn't the new one correctly rounded, or says 0% or 100% when that
  isn't exactly so. That covers every item, the pity table, the featured table, every draw count and
  the expected draws. Every box in the file is compared, to the file's `places`.
- **The limits on draws and on the wait.** No odds are worked out for a draw count over 100,000, or
  for a wait or a featured wait of over 10,000 draws. Each of those checks refuses exactly what's
  beyond its limit, and the check of a start refuses exactly the counts that are too high.
- **A refusal doesn't wait for other boxes' odds (7).** No box is laid out, and no odds are worked
  out, until every box has been through the checks of its rules and limits.
- **Only notices are written,** and only once every box has been accepted. No file is removed. That
  each notice goes to its own box's file is only tested.

The proofs stop at these places. What lies beyond each is only tested.
- They start from the flattened box: the base chances of the pity table and the featured table, and
  each item's or protected table's chance on a featured win, a loss and a miss. Getting those from
  the nested tables isn't proved, and nor is it that every item gets a row. `src/target.stet` says
  which runs of draws can happen.
- They don't show that a printed chance or expected number of draws is the right number: that the
  fraction is right, that it's in the right cell, or that it has the file's `places`. Of a prize's
  figures, they only show that "guaranteed", zero and "never" are true where a notice says them.
  They don't show that every certain prize is called guaranteed, or every impossible one zero.
- They don't cover putting a notice or the report together, such as which rows are printed and
  whether the two agree. Nor do they cover the headings, the stated starting counts, the two tables
  of the pity's and the toss's own chances, or any wording but the opening of a guarantee.

## What's checked on every run
The run stops, and writes nothing, unless all of these hold.
- Python's flattened chances add up to exactly one.
- At each published draw, the items' chances add up to exactly one (1).
- If a protected table can give a prize, each missing item has some chance of coming at each
  position in the order of its items, and those chances add up to exactly one. The proofs of rules 2
  and 3 rest on this check.
- For a box with no pity and no duplicate protection, both versions agree to the displayed
  precision (4). That such a box gets through the check is only tested.

## What's only tested
That the exact chances and expected draws are the right ones for the file (5) is only tested,
against a plain model that tries every state of small generated boxes, with and without a toss and a
start (`src/model.tests`). The same model checks every figure that a notice prints, in both
languages, and the faults that the report lists. Scripts run a box and a banner of real size, a
protected table of 14 large weights, a box with 25,000 retired items, protected tables that give
nothing, large boxes with no rules, and a file of 1,000 boxes.

That model also says which items are retired. On generated boxes, `hide_retired` has to swap just
their rows for the line that names them, in the report and in both languages' notices, and take them
out of what each table holds (9, 10). Lists of generated names, with commas and quotes in them,
have to read back as the same names (11).

The limit on a protected table is only tested, against trying every set of small tables, and on
large ones at the limit. So are the order of the limits, and the time and memory of a refusal (7).
The checks don't flatten a box, and the chances that they use are tested against the older module's.

So is the rest: reading the file, the other reasons to refuse a box, the Python module, which old
figures are asked of it, the text of the report and the notices, that the input is never replaced,
and that a crash never leaves half a notice. The tests keep the Korean wording as it is, but no
Korean speaker has reviewed it.
