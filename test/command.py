#!/usr/bin/env python3
"""Runs the built program, $PROGRAM, on the samples and on archives that the old module stores."""

import itertools
import os
import pathlib
import subprocess
import sys
import tempfile
import textwrap
import unittest

PROJECT = pathlib.Path(__file__).resolve().parent.parent
sys.dont_write_bytecode = True
sys.path.insert(0, str(PROJECT / "legacy"))
from results_archive import Group, Match, Score, Season, ShootOut, store


def run(path):
    return subprocess.run([os.environ["PROGRAM"], path], capture_output=True, encoding="utf-8")


def knockout(team_count):
    """Makes a season in which every tie goes to a replay."""
    teams = ["Club %d" % number for number in range(team_count)]
    matches = []
    while len(teams) > 1:
        winner, loser = teams.pop(0), teams.pop(0)
        matches.append(Match(winner, Score(1, 7), loser, Score(0, 10)))
        matches.append(Match(loser, Score(0, 11), winner, Score(4, 0)))
        teams.append(winner)
    return Season("Senior", team_count, 0, [], matches)


def league(team_count, group_size):
    """Makes a season of groups, each of which is won by its first team."""
    teams = ["Club %d" % number for number in range(team_count)]
    groups = [Group(str(at), 1, teams[at : at + group_size]) for at in range(0, team_count, group_size)]
    pairs = [pair for group in groups for pair in itertools.combinations(group.teams, 2)]
    matches = [Match(winner, Score(1, 7), loser, Score(0, 9)) for winner, loser in pairs]
    return Season("Senior", team_count, 0, [], matches, groups=groups)


class CommandTest(unittest.TestCase):
    def run_on(self, seasons):
        path = pathlib.Path(self.enterContext(tempfile.TemporaryDirectory(dir="."))) / "archive"
        for season in seasons:
            store(path, season)
        return run(path)

    def test_the_sample(self):
        result = run(PROJECT / "samples" / "county.txt")
        self.assertEqual(result.stdout, (PROJECT / "samples" / "county.expected").read_text("utf-8"))
        self.assertEqual((result.returncode, result.stderr), (1, ""))

    def test_the_example_in_the_readme(self):
        sample = PROJECT / "samples" / "knockout.txt"
        result = run(sample)
        self.assertEqual((result.returncode, result.stderr), (0, ""))
        for shown in [sample.read_text("utf-8"), result.stdout]:
            self.assertIn(":\n\n%s\n" % textwrap.indent(shown, "    "), (PROJECT / "README.md").read_text("utf-8"))

    def test_output_that_cannot_be_written(self):
        reader, writer = os.pipe()
        os.close(reader)
        self.addCleanup(os.close, writer)
        command = [os.environ["PROGRAM"], PROJECT / "samples" / "county.txt"]
        result = subprocess.run(command, stdout=writer, stderr=subprocess.PIPE, encoding="utf-8")
        self.assertEqual(result.returncode, 2)
        self.assertIn("the output is incomplete", result.stderr)

    def test_help_to_a_full_disk(self):
        with open("/dev/full", "w") as full:
            result = subprocess.run([os.environ["PROGRAM"], "--help"], stdout=full, stderr=subprocess.PIPE)
        self.assertEqual(result.returncode, 2)

    def test_ten_grades_for_150_years(self):
        result = self.run_on([knockout(32)] * 1500)
        self.assertEqual((result.returncode, result.stdout.count("Champions: ")), (0, 1500))

    def test_the_most_teams_that_a_season_can_state(self):
        result = self.run_on([knockout(9999)])
        self.assertEqual((result.returncode, result.stdout.count("Replay: ")), (0, 9998))

    def test_the_largest_bracket_that_is_drawn(self):
        result = self.run_on([knockout(4096)])
        self.assertEqual((result.returncode, result.stdout.count("├")), (0, 4095))

    def test_the_largest_seasons_with_every_replay_won_on_penalties(self):
        seasons = [knockout(9999), knockout(4096)]
        for season in seasons:
            season.matches[1::2] = [
                replay._replace(away_score=replay.home_score, shoot_out=ShootOut(9998, 9999))
                for replay in season.matches[1::2]
            ]
        result = self.run_on(seasons)
        self.assertEqual((result.returncode, result.stdout.count(" on penalties")), (0, 9998))
        self.assertEqual(result.stdout.count("1-07, 0-11 (9999) ─"), 4095)

    def test_a_team_that_never_stops_playing_on(self):
        result = self.run_on([Season("Senior", 2, 0, [], [Match("A", Score(1, 0), "B", Score(0, 2))] * 50000)])
        self.assertEqual((result.returncode, result.stdout.count("B plays on")), (1, 49999))
        self.assertEqual(result.stdout.count("this repeats the result at line 2\n"), 49999)

    def test_the_most_teams_starting_late_with_needless_shoot_outs(self):
        shoot_out = ShootOut(9998, 9999)
        matches = [Match("A", Score(1, 7), "B%d" % n, Score(0, 9), shoot_out=shoot_out) for n in range(9998)]
        result = self.run_on([Season("Senior", 9999, 9999, [], matches)])
        self.assertEqual((result.returncode, result.stdout.count("starts after round 1")), (1, 9997))
        self.assertEqual(result.stdout.count("the penalties don't count"), 9998)
        self.assertNotIn("this repeats", result.stdout)

    def test_a_finished_league_of_300_teams(self):
        result = self.run_on([league(300, group_size=300)])
        self.assertEqual((result.returncode, result.stdout.count(" beat ")), (0, 44850))
        self.assertTrue(result.stdout.endswith("Champions: Club 0\n"))

    def test_the_most_teams_in_groups_of_three(self):
        result = self.run_on([league(9999, group_size=3)])
        self.assertEqual((result.returncode, result.stdout.count("  Q\n")), (1, 3333))

    def test_the_most_teams_in_one_unfinished_group(self):
        season = knockout(9999)
        group = Group("A", 9999, ["Club %d" % number for number in range(9999)])
        result = self.run_on([season._replace(groups=[group])])
        self.assertEqual((result.returncode, result.stdout.count("  Q\n")), (1, 9999))
        self.assertIn("Group A has 9998 of its 49985001 matches, and Club 0 never plays Club 2", result.stdout)

    def test_a_late_bye_below_every_match(self):
        path = pathlib.Path(self.enterContext(tempfile.TemporaryDirectory(dir="."))) / "archive"
        ties = "".join("Á%d | w/o | B%d | scr\nBYE | a-%d\n" % (n, n, n) for n in range(50000))
        path.write_text("SEASON | Senior | 9999 teams | knockout\n" + ties, "utf-8")
        result = run(path)
        self.assertEqual((result.returncode, result.stdout.count("its bye is left out")), (1, 50000))


unittest.main()
