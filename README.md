# Published Prize Odds

`prize-odds` checks a game's published reward odds. The older Python module,
`legacy/prize_tables.py`, flattens nested prize tables and treats every draw as independent. This
command keeps its flattening, and works out the odds again in exact fractions, with rising chances,
guarantees and duplicate protection. It prints both versions' figures, lists the notices that need
correcting, and writes new ones.

## Running it
Building needs Python 3.11 or later and a C compiler. The program needs the folder `main.foreign`
that's built beside it.

    stet build
    tmp/main examples/shop.json
    tmp/main examples/shop.json --out tmp/notices --language ko

For each box, the report has each prize's chance on a given draw, its chance within that many
draws, and its expected draws. A figure that needs correcting is shown as `old -> new`.

    Prize          Within 1             Within 90            Within 180    Expected draws
    Any from 전설     0.60%  41.82% -> guaranteed  66.15% -> guaranteed   166.67 -> 69.09
    용의 검           0.20%      16.49% -> 40.63%  30.26% -> guaranteed  500.00 -> 115.14

    Notices that need correcting: 2 of 3
      dragon (Dragon Box): 24 wrong figures, 3 uncertain wins shown as 100%
      lottery (Lottery): 3 possible wins shown as 0%, 4 uncertain wins shown as 100%

`--out` writes `ID.txt` for every box, in English (`en`, the default) or Korean (`ko`).

The exit code is 0 whether or not anything needs correcting. It's 1 for a mistake in the file, 2 for
a wrong option or a file that can't be read, 3 if output couldn't be written, and 4 if Python's
answer can't be right.

## The file
See `examples/shop.json`, and NOTES.md for exactly how the rules are read.

| Field | Meaning |
|-|-|
| `places` | Decimal places to display, from 0 to 18. The default is 2. |
| `tables` | Each table's entries: an `item` or another `table`, with a whole `weight` of 0 or more. |
| `boxes` | One for each notice, with the fields below. |
| `id`, `name`, `table` | The notice's file name, its title, and the table that's drawn from. |
| `draws` | The draw counts to publish, in rising order. |
| `pity` | Optional. A nested `table`, with `guaranteed_at`, `rise` or both. With `"guaranteed_at": 90`, the draw after 89 misses in a row comes from that table. With `"rise": {"after": 85, "percent": 6}`, the 86th and each later draw add 6 points to its chance. |
| `no_duplicates` | Optional. The tables that give no owned item until all their items are owned. |
| `owned` | Optional. The items that the player has before the first draw. |

Exact fractions get long, and nothing limits the work. A box of 340 items with a guarantee at 90 and
two protected tables takes about a second for 300 draws, and ten for 900. Time grows with the
square of the draw count and of the longest wait for a guarantee.

**A protected table whose weights are large and different is only practical up to about 16 items.**
Each further item takes about three times the time and the memory, until memory runs out. What
counts is how many different totals the weights can make, so small or repeated weights allow more
items. These were measured on one protected table of different weights, with a guarantee at 90 and
draws 1, 10 and 100.

| Items | Weights | Time | Memory |
|-:|-|-:|-:|
| 14 | 1,000 to 100,000 | 1.4 s | 80 MB |
| 16 | 1,000 to 100,000 | 15 s | 760 MB |
| 17 | 1,000 to 100,000 | 50 s | 2.5 GB |
| 18 | 1,000 to 100,000 | 160 s | 6.4 GB |
| 14 | 10 million to a billion | 4 s | 210 MB |
| 25 | 1 to 1,000 | 6 s | 60 MB |
| 50 | 1 to 100 | 5 s | 60 MB |

## What's proved
These are about the Stet code, for calls that return. Nothing is proved about the Python.
- From every state a player can be in, the chances of a draw's outcomes add up to exactly one, so
  the calculation never loses or invents any chance from draw to draw.
- An exact chance is classed as guaranteed only if it's one, and as zero only if it's zero. Any
  other chance is rounded to the nearest digit, or gets `<` or `>` if that would be 0% or 100%.
- Given the base chance and the step, a rising chance grows by that step for each draw. A guarantee
  is never late, and comes early only if the chance has reached 100%.
- A published figure passes exactly when it's the exact one correctly rounded, and says 0% or 100%
  only if that's exactly so. A notice is listed exactly when a fault was gathered for it.

## What's checked on every run
The run stops, and writes nothing, unless all of these hold.
- Python's flattened chances add up to exactly one.
- At each published draw, the items' chances add up to exactly one.
- For a box with no pity and no duplicate protection, both versions agree to the displayed
  precision.

## What's only tested
That the exact chances and expected draws are the right ones for the file is only tested, against a
plain model that tries every state of small generated boxes (`src/model.tests`), and on one box of
real size. So is the rest: reading the file, the Python module, gathering a box's faults, the text
of the report and the notices, and that a crash never leaves half a notice.
