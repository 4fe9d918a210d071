"""Passes the calls of old_odds.stet to the older module."""

from contextlib import contextmanager

import prize_tables
from stet import Fraction, Invalid, OldLine, Share


@contextmanager
def refusing_bad_tables():
    try:
        yield
    except prize_tables.TableError as error:
        raise Invalid(str(error))


def flatten(tables, root):
    with refusing_bad_tables():
        chances = prize_tables.flatten(tables, root)
    return [Share(name, Fraction(*chance.as_integer_ratio())) for name, chance in chances.items()]


def notice(tables, root, draw_counts, places):
    with refusing_bad_tables():
        return [OldLine(*line) for line in prize_tables.notice(tables, root, draw_counts, places)]
