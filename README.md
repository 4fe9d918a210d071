# Published Prize Odds

`prize-odds` is for a game operator who publishes the odds of prize boxes. Odds that treat every draw
as independent are wrong once a box has a guarantee, a rising chance or duplicate protection. This
command works out the exact odds from a file of prize tables, lists the published notices that need
correcting, and writes new ones in English or Korean.

The *old* figures are those of the operator's older Python module, `legacy/prize_tables.py`. The
command calls it for them, and to flatten nested tables.

## An example
In `examples/chest.json`, one draw in four comes from the table `rare`. After four misses in a row,
the fifth always does.

    {
      "tables": {
        "all": [{"table": "rare", "weight": 1}, {"item": "gold", "weight": 3}],
        "rare": [{"item": "sword", "weight": 1}, {"item": "shield", "weight": 1}]
      },
      "boxes": [
        {
          "id": "chest",
          "name": "Hero Chest",
          "table": "all",
          "draws": [1, 5],
          "pity": {"table": "rare", "guaranteed_at": 5}
        }
      ]
    }

Building needs Python 3.11 or later and a C compiler. The program needs the folder `main.foreign`
that's built beside it.

    stet build
    tmp/main examples/chest.json --out tmp/notices

The command prints this report. It has each prize's chance on a given draw, its chance within that
many draws, and the draws that it takes on average. A figure that needs correcting is shown as
`old -> new`.

    chest (Hero Chest)

    Prize   On draw 1         On draw 5
    gold       75.00%  75.00% -> 51.27%
    sword      12.50%  12.50% -> 24.37%
    shield     12.50%  12.50% -> 24.37%

    Prize          Within 1              Within 5  Expected draws
    Any from rare    25.00%  76.27% -> guaranteed    4.00 -> 3.05
    gold             75.00%                99.90%            1.33
    sword            12.50%      48.71% -> 60.57%    8.00 -> 6.10
    shield           12.50%      48.71% -> 60.57%    8.00 -> 6.10

    Notices that need correcting: 1 of 1
      chest (Hero Chest): 9 wrong figures

It also writes this notice for players, in `tmp/notices/chest.txt`.

    Hero Chest: prize odds

    - [rare] holds sword, shield.
    - A prize from [rare] is guaranteed within 5 draws.
    - The count starts at zero, and again whenever a prize comes from [rare].

    Chance of a prize from [rare], counting draws since the last one
    Draw      Chance
    1-4       25.00%
    5     guaranteed

    Chance that a given draw gives each prize
    Prize   Draw 1  Draw 5
    gold    75.00%  51.27%
    sword   12.50%  24.37%
    shield  12.50%  24.37%

    Chance of winning each prize at least once
    Prize            1 draw     5 draws  Expected draws
    Any from [rare]  25.00%  guaranteed            3.05
    gold             75.00%      99.90%            1.33
    sword            12.50%      60.57%            6.10
    shield           12.50%      60.57%            6.10

    Figures are rounded, so a column may not add up to exactly 100%.

A chance that would round to 0% or 100%, and isn't exactly that, is shown as `<0.01%` or `>99.99%`.
In a list of held, owned or retired items, a name that has a comma or begins with `"` goes in double
quotes, and each `"` in it is doubled.

## Options and exit codes
Without `--out`, the command only prints the report. With it, the command writes `ID.txt` for every
box. `--language ko` writes those notices in Korean, and the default is `en`.

If any box is refused, no notice is written. `--out` never replaces the input, and never removes the
notice of a box that has left the file. If it stops partway, the folder has some new notices and some
old ones. A very long id can stop it with exit code 3, after earlier notices were written.

| Exit code | Meaning |
|-:|-|
| 0 | The report was printed, whether or not anything needs correcting. |
| 1 | The file has a mistake, or a box is beyond a limit. |
| 2 | An option is wrong, or the file can't be read. |
| 3 | The report or a notice couldn't be written. |
| 4 | The older module gave an answer that can't be right. |
| 101 | One of the program's checks on its own arithmetic failed. |

## The file
`examples/shop.json` has several boxes, and NOTES.md says exactly how the rules are read. **Check
those rules against the game's server before you publish a notice.**

| Field | Meaning |
|-|-|
| `places` | Decimal places to display, from 0 to 18. The default is 2. |
| `tables` | Each table's entries: an `item` or another `table`, with a whole `weight` of 0 or more. |
| `boxes` | One for each notice, with the fields below. |
| `id`, `name`, `table` | The notice's file name, its title, and the table that's drawn from. |
| `draws` | The draw counts to publish, in rising order. |
| `pity` | Optional. A nested `table`, with `guaranteed_at`, `rise` or both. With `"guaranteed_at": 90`, the draw after 89 misses in a row comes from that table. With `"rise": {"after": 85, "percent": 6}`, the 86th and each later draw add 6 points to its chance. |
| `pity.featured` | Optional. A `table` at any depth below the pity table, which the box can't reach from outside it, and its `guaranteed_at`, of 1 or more. |
| `start` | Optional. The `misses` and `losses` in a row that the player carries over. Each is 0 by default. |
| `no_duplicates` | Optional. The *protected* tables, which give no owned item until all their items are owned. |
| `owned` | Optional. The items that the player has before the first draw. |
| `hide_retired` | Optional. With `true`, the box's retired items are named on one line, and have no rows. The default is `false`. |

### Guarantees and featured prizes
A draw that comes through the pity table is a *hit*, and any other is a *miss*. Every hit clears the
misses. The *pity's wait* is the first draw that can't miss, counting from zero misses.

If the box has a featured table, a *toss* decides whether each hit comes through it. A hit that
doesn't is a *loss*, and only a featured hit clears the losses. With a featured `guaranteed_at` of 2,
the hit after one loss comes from that table, even at weight 0. The *hits needed* are that
`guaranteed_at`, or 1 if the featured table has all of the pity table's chance. In its table of the
toss, a notice calls a hit a "win".

The *featured wait* is the pity's wait times the hits needed. In `examples/banner.json` those are 90
and 2, so its notice says `A prize from [pickup] is guaranteed within 180 draws.`

A notice's guarantees and their tables of chances count from zero. The other new figures count from
`start`, and the old ones ignore it. A start is refused unless its misses are below the pity's wait
and its losses are below the hits needed. Without its rule, a count has to be 0.

### Retired items
To retire an item, set its weight to 0, or the weight of a table that holds it. It's then shown as
0%, with "never" for its expected draws. An item isn't retired if another of its entries in the box
is still in use, or if a guarantee still gives it, as one does from a pity table or a featured table
whose weight is 0. Each box is judged alone, and `owned` may name a retired item.

With `"hide_retired": true`, a retired item has no rows. The box's section of the report ends with a
line such as `Retired: lantern, kite`, and the notice's rules end with
`- No longer available: lantern, kite.` The "Any from" rows always stay. A protected table whose
items are all retired isn't mentioned at all.

## Limits
A box is refused if it's beyond one of these limits. The message gives its id and the first limit
that it breaks, and of several tables it names the first in `no_duplicates`.

- No draw count may be above 100,000.
- The pity's wait and the featured wait may each be at most 10,000 draws. A large `guaranteed_at` or
  `after` is fine if something else ends the wait in time.
- A protected table may have at most 300,000 *kinds* of set, even if it's retired. So 18 missing
  items always pass, and so do hundreds of equal weight. The sets are those of the items that the
  player doesn't own and that have a chance in the table, the empty set too. Two sets are of one
  kind if they have as many items and the same total chance.

**A refusal's time grows with boxes times items.** It takes about a second for 1,000 boxes of 5,000
items, and took 19 s for 20,000 of each, in under 25 MB. Each different protected table near its
limit can add a tenth of a second. A refusal can take hundreds of megabytes if one box has thousands
of nested tables, and more memory too if long weights were crafted to share a remainder by
10^30 + 57.

**A box within the limits can still be slow,** because exact fractions get long. With no rules, its
memory grows with the number of items times the sum of the draw counts. With rules, its time grows
with the square of the draw count and of the wait. A protected table of large, different weights is
only practical up to about 16 items, unless it can never give a prize.

| Box | Draws | Time |
|-|-:|-:|
| 600 items of different weights, with no rules | 10,000 | 5 s, 80 MB |
| 340 items, a guarantee at 90 and two protected tables | 900 | 10 s |
| A banner of 100 items, with protected tables and a featured wait of 180 | 360 | 1 to 5 s |
| The same, if the player owns protected items of all three of its weights | 360 | up to 20 s |
| A tiny box with a guarantee at 2, or a featured wait of 4 | 100,000 | 7 s, or 36 s |
| A tiny box with a guarantee at 10,000 | 3,000 | 6 to 10 s |
| A tiny banner with a featured wait of 10,000 | 3,000 | a minute or more |
| A guarantee at 10,000 beside a protected table of 100 equal items | 1 | over a minute, 600 MB |
| 14, 16 or 18 protected items with different weights up to 100,000 | 100 | 1 s, 15 s or 150 s |
| 50 protected items with different weights up to 100 | 100 | 9 s |

## What's proved
`stet prove` shows that these hold for every input on which the program finishes. The numbers are
those of the rules in NOTES.md.

- The chances of a draw's outcomes add up to exactly one, whatever came before it (1).
- A prize's row in a notice says "guaranteed" only if the player can't miss it (2). It says zero or
  "never" only if the player can't win it (3).
- The file's rise and guarantees are applied to the chances that the weights give the pity table and
  the featured table, and the player begins at the file's `start`.
- A notice's rules state the pity's wait and the featured wait, and no other guarantee. They call the
  draws independent exactly when the box has no rule.
- Nobody goes longer than the featured wait without a featured prize, and from zero no shorter wait
  could be promised (8).
- An item counts as retired only if its box has `hide_retired` and nobody can win it (3). Just the
  other items are chosen to have rows, and no table is said to hold a retired one (9).
- A fraction is rounded to the nearest figure, or gets `<` or `>` in place of a false 0% or 100% (5).
- A box is picked for correction exactly when one of its old figures isn't the new one rounded, or
  says 0% or 100% when that isn't exactly so (6). Every box is compared.
- The checks on draw counts, waits and the start refuse exactly what's too high. No odds are worked
  out until every box has been checked (7).
- Only notices are written, and only once every box has been accepted. No file is removed.

The proofs start from the flattened box, so they don't cover reading the file, the Python, or the
flattening. They stop short of putting a notice or the report together. **They don't show that a
printed figure is the right number,** or that every certain prize is called guaranteed.

## What's checked each time
The command stops, and writes nothing, unless all of these hold.
- The flattened chances add up to exactly one, and so do the items' chances on each published
  draw (1).
- A protected table that gives prizes can give its missing items in any order, with chances that add
  up to one. The proofs of rules 2 and 3 rest on this check.
- For a box with no rules, both versions agree to the displayed precision (4).

## What's only tested
`stet test --scripts` runs the tests in `src/`, and the scripts in `test/`.
- Every figure is the exact one (5). Small generated boxes are compared with a slow, plain model,
  `src/model.tests`, in both languages. The model also says which of the items that can't be won
  are retired, and which faults the report lists.
- `hide_retired` changes no figure, and the report and the notice name the same retired
  items (9, 10). Every list of items reads back as the same names (11).
- The limit on a protected table, the other reasons to refuse a box, their order, and a refusal's
  time and memory are as described (7). Boxes of real size run in time.
- Each notice goes to its own file, the input is never replaced, and a crash never leaves half a
  notice.

All else that the proofs leave out is only tested too, such as the wording and the example above. No
Korean speaker has reviewed the Korean.
