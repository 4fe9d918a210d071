"""The operator's older odds module.

It flattens nested prize tables, and works out the published figures as if every draw were
independent. It knows nothing of rising chances, guarantees or duplicate protection.

`tables` maps a table's name to its entries, each a (name, weight) pair. A name that has no table
of its own is a prize.
"""

from collections import namedtuple
from fractions import Fraction
from graphlib import CycleError, TopologicalSorter
from math import floor

# A figure is a count of its last displayed digit, so with two places 1250 is 12.50.
# `per_draw` and `within` are percentages. `expected_draws` is None if the prize can't be won.
Line = namedtuple("Line", "prize per_draw within expected_draws")


class TableError(ValueError):
    """The tables don't describe a draw."""


def _outermost_first(tables, root):
    """Lists the tables that `root` leads to, each before all that it contains."""
    contents, waiting = {}, [root]
    while waiting:
        name = waiting.pop()
        if name in tables and name not in contents:
            contents[name] = [inner for inner, _ in tables[name] if inner in tables]
            waiting.extend(contents[name])
    try:
        return reversed(list(TopologicalSorter(contents).static_order()))
    except CycleError as error:
        raise TableError(f'the table "{error.args[1][0]}" contains itself') from None


def flatten(tables, root):
    """Maps each prize below `root` to its chance in one draw, summed over every way to reach it."""
    chances = {root: Fraction(1)}
    for table in _outermost_first(tables, root):
        total = sum(weight for _, weight in tables[table])
        if total == 0:
            raise TableError(f'the table "{table}" has nothing with a weight above 0')
        reached = chances.pop(table)
        for name, weight in tables[table]:
            chances[name] = chances.get(name, 0) + reached * Fraction(weight, total)
    return chances


def chance_within(chance, draws):
    return 1 - (1 - chance) ** draws


def displayed(value, places):
    """Rounds to `places` decimals, with halves going up."""
    return floor(value * 10**places + Fraction(1, 2))


def notice(tables, root, draw_counts, places):
    """Returns the published figures, as one Line for each prize."""
    return [
        Line(
            prize,
            displayed(100 * chance, places),
            [displayed(100 * chance_within(chance, draws), places) for draws in draw_counts],
            displayed(1 / chance, places) if chance else None,
        )
        for prize, chance in flatten(tables, root).items()
    ]
