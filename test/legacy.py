#!/usr/bin/env python3
"""Tests the old Python module by itself."""

import pathlib
import sys
import tempfile
import unittest

sys.dont_write_bytecode = True
sys.path.insert(0, str(pathlib.Path(__file__).resolve().parent.parent / "legacy"))
from results_archive import SCRATCHED, WALKOVER, BadLine, Group, Match, Score, Season, ShootOut, read, store


class ArchiveTest(unittest.TestCase):
    def setUp(self):
        self.path = pathlib.Path(self.enterContext(tempfile.TemporaryDirectory())) / "archive"

    def test_stored_seasons_read_back(self):
        played = Match("Cill Mhór", Score(1, 2), "Ballybeg", Score(0, 15), 3)
        walkover = Match("Glenroe", SCRATCHED, "Ballybeg", WALKOVER, 4)
        seasons = [Season("1998", 3, 0, ["Glenroe"], [played, walkover], 1), Season("1999", 8, 2, [], [], 6)]
        for season in seasons:
            store(self.path, season)
        self.assertEqual(read(self.path.read_bytes()), seasons)
        self.assertIn("Cill Mhór | 1-02 | Ballybeg | 0-15\n", self.path.read_text("utf-8"))

    def test_a_name_that_would_not_read_back_is_not_stored(self):
        for name in ["", "A | B", "A\nB", "# A", " A", "BYE", "GROUP"]:
            with self.assertRaises(ValueError):
                store(self.path, Season("1998", 2, 0, [], [Match(name, WALKOVER, "C", SCRATCHED)]))
        self.assertFalse(self.path.exists())

    def test_stored_groups_read_back(self):
        groups = (Group("A", 2, ["Cill Mhór", "Ballybeg"], 2), Group("B", 1, ["C", "D", "E"], 3))
        season = Season("2016", 5, 0, ["C"], [Match("C", WALKOVER, "D", SCRATCHED, 5)], 1, groups)
        store(self.path, season)
        self.assertEqual(read(self.path.read_bytes()), [season])
        self.assertIn("GROUP | A | top 2 | Cill Mhór | Ballybeg\n", self.path.read_text("utf-8"))

    def test_a_group_that_would_not_read_back_is_not_stored(self):
        for back_door, group in [
            (1, Group("A", 1, ["B", "C"])),
            (0, Group("A", 0, ["B", "C"])),
            (0, Group("A", 3, ["B", "C"])),
            (0, Group("A", 1, ["B"])),
            (0, Group("A", 1, ["B | C", "D"])),
            (0, Group("", 1, ["B", "C"])),
        ]:
            with self.assertRaises(ValueError):
                store(self.path, Season("2016", 2, back_door, [], [], groups=[group]))
        self.assertFalse(self.path.exists())

    def test_a_group_below_a_bye_or_a_match_is_a_bad_line(self):
        for record in [b"BYE | A", b"A | 0-1 | B | 0-2"]:
            with self.assertRaises(BadLine) as caught:
                read(b"SEASON | 2016 | 2 teams | knockout\n" + record + b"\nGROUP | A | top 1 | C | D")
            self.assertEqual(caught.exception.line, 3)

    def test_a_stored_shoot_out_reads_back(self):
        season = Season("2020", 2, 0, [], [Match("A", Score(1, 2), "B", Score(0, 5), 2, ShootOut(0, 9999))], 1)
        store(self.path, season)
        self.assertEqual(read(self.path.read_bytes()), [season])
        self.assertIn("A | 1-02 (0) | B | 0-05 (9999)\n", self.path.read_text("utf-8"))

    def test_a_shoot_out_that_would_not_read_back_is_not_stored(self):
        level = Match("A", Score(1, 2), "B", Score(0, 5))
        for match, shoot_out in [
            (level, ShootOut(4, 4)),
            (level, ShootOut(4, None)),
            (level, ShootOut(-1, 4)),
            (level, ShootOut(10000, 4)),
            (Match("A", WALKOVER, "B", SCRATCHED), ShootOut(3, 0)),
        ]:
            with self.assertRaises(ValueError):
                store(self.path, Season("2020", 2, 0, [], [match._replace(shoot_out=shoot_out)]))
        self.assertFalse(self.path.exists())

    def test_penalties_are_two_different_numbers_after_two_scores(self):
        for home, away in [
            (b"0-1 (3)", b"0-1"),
            (b"0-1", b"0-1 (3)"),
            (b"0-1 (4)", b"0-1 (04)"),
            (b"w/o (3)", b"scr (0)"),
            (b"0-1(3)", b"0-1 (4)"),
        ]:
            with self.assertRaises(BadLine) as caught:
                read(b"SEASON | 2020 | 2 teams | knockout\nA | %s | B | %s" % (home, away))
            self.assertEqual(caught.exception.line, 2)

    def test_winners(self):
        for points, winner in [(2, "A"), (3, None), (4, "B")]:
            self.assertEqual(Match("A", Score(1, 0), "B", Score(0, points)).winner(), winner)
        self.assertEqual(Match("A", WALKOVER, "B", SCRATCHED).winner(), "A")
        self.assertEqual(Match("A", SCRATCHED, "B", WALKOVER).winner(), "B")

    def test_a_shoot_out_only_settles_level_scores(self):
        for shoot_out, winners in [(ShootOut(10, 9), "AAB"), (ShootOut(0, 1), "ABB")]:
            for points, winner in zip([2, 3, 4], winners):
                self.assertEqual(Match("A", Score(1, 0), "B", Score(0, points), shoot_out=shoot_out).winner(), winner)

    def test_the_first_bad_line_is_named(self):
        for record in [b"A | 1-2 | B", b"A | 12 | B | 0-1", b"A | w/o | B | w/o", b"BYE |", b"\xff", b"# a\rBYE | A"]:
            with self.assertRaises(BadLine) as caught:
                read(b"SEASON | 1998 | 2 teams | knockout\n# note\n" + record + b"\nbad too")
            self.assertEqual(caught.exception.line, 3)


unittest.main()
