#!/usr/bin/env python3
"""Tests the old Python module by itself."""
import itertools
import sys
import unittest
from pathlib import Path

sys.dont_write_bytecode = True
sys.path.insert(0, str(Path(__file__).resolve().parent.parent / "legacy"))
from report_table import Wrapper, share_widths, wrap


class Wrapping(unittest.TestCase):
    def test_lines_are_filled_in_turn(self):
        self.assertEqual(wrap("the quick  brown fox ", 9), ["the quick", "brown fox"])
        self.assertEqual(wrap("the quick brown fox", 8), ["the", "quick", "brown", "fox"])

    def test_line_breaks_are_kept(self):
        self.assertEqual(wrap("a\n\nb", 9), ["a", "", "b"])
        self.assertEqual(wrap("", 9), [""])

    def test_a_long_word_starts_a_line_and_is_cut(self):
        self.assertEqual(wrap("a warehouse b", 6), ["a", "wareho", "use b"])

    def test_a_plain_string_is_cut_even_inside_a_number(self):
        self.assertEqual(wrap("1,250", 3), ["1,2", "50"])

    def test_pieces_are_measured_and_never_cut(self):
        self.assertEqual(Wrapper(["n", "o", ".1,250"]).lines(7), ["no", ".1,250"])
        self.assertEqual(Wrapper("日本語", lambda _: 2).lines(5), ["日本", "語"])

    def test_more_width_never_takes_more_lines(self):
        # The command relies on this to find each cell's steps by bisection.
        for pieces in itertools.product(["a", "12", "345", " ", "\n"], repeat=7):
            wrapper = Wrapper(pieces)
            counts = [len(wrapper.lines(width)) for width in range(3, 12)]
            self.assertEqual(counts, sorted(counts, reverse=True), pieces)


class Sharing(unittest.TestCase):
    def test_shares_follow_the_longest_entries(self):
        self.assertEqual(share_widths([["ab", "abc"], ["a", "abcdef"]], 23), [4, 12])

    def test_the_longest_column_takes_what_is_left_over(self):
        self.assertEqual(share_widths([["ab", "abc", "ab"]], 20), [2, 6, 2])

    def test_an_entry_is_as_long_as_its_longest_line(self):
        self.assertEqual(share_widths([["ab\nab", "ab"]], 15), [4, 4])

    def test_an_empty_column_gets_one(self):
        self.assertEqual(share_widths([["", "a" * 100]], 17), [1, 9])

    def test_a_crowded_page_leaves_the_longest_with_nothing(self):
        self.assertEqual(share_widths([["a", "abc"]], 8), [1, 0])


unittest.main()
