#!/usr/bin/env python3
"""Tests the older Python module by itself."""

import sys
import unittest
from fractions import Fraction
from pathlib import Path

sys.dont_write_bytecode = True
sys.path.insert(0, str(Path(__file__).resolve().parent.parent / "legacy"))

from prize_tables import Line, TableError, flatten, notice


class Flatten(unittest.TestCase):
    def test_adds_up_every_way_to_a_prize(self):
        tables = {"box": [("rare", 1), ("gold", 3)], "rare": [("sword", 1), ("gold", 1)]}
        self.assertEqual(flatten(tables, "box"), {"sword": Fraction(1, 8), "gold": Fraction(7, 8)})

    def test_keeps_a_prize_that_cannot_be_won(self):
        self.assertEqual(flatten({"box": [("a", 0), ("b", 5)]}, "box"), {"a": 0, "b": 1})

    def test_a_name_with_no_table_is_a_prize(self):
        self.assertEqual(flatten({}, "gold"), {"gold": 1})

    def test_deep_and_shared_tables(self):
        tables = {depth: [(depth + 1, 1), (depth + 1, 2)] for depth in range(5000)}
        self.assertEqual(flatten(tables, 0), {5000: 1})

    def test_refuses_a_cycle_or_a_table_with_no_weight(self):
        for tables in [{"a": [("b", 1)], "b": [("a", 0), ("c", 1)]}, {"a": []}, {"a": [("b", 0)]}]:
            self.assertRaises(TableError, flatten, tables, "a")


class Notice(unittest.TestCase):
    def test_treats_draws_as_independent(self):
        lines = notice({"box": [("sword", 1), ("gold", 9), ("crown", 0)]}, "box", [2, 10], 2)
        self.assertEqual(
            lines,
            [
                Line("sword", 1000, [1900, 6513], 1000),
                Line("gold", 9000, [9900, 10000], 111),
                Line("crown", 0, [0, 0], None),
            ],
        )

    def test_rounds_halves_up(self):
        lines = notice({"box": [("sword", 1), ("gold", 799)]}, "box", [], 2)
        self.assertEqual([line.per_draw for line in lines], [13, 9988])


unittest.main()
