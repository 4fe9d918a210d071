"""Passes the calls of old_odds.stet to the older module."""

import prize_tables
from stet import Invalid, OldLine


def notice(tables, root, draw_counts, places):
    try:
        lines = prize_tables.notice(tables, root, draw_counts, places)
    except prize_tables.TableError as error:
        raise Invalid(str(error))
    return [OldLine(*line) for line in lines]
