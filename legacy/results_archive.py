"""Stores and reads the county board's archive of championship results.

An archive is UTF-8 text, with one record on each line and bars between its fields:

    SEASON | 1998 Senior Championship | 3 teams | knockout
    BYE | Glenroe
    Ballybeg | 1-12 | Kilmore | 0-15
    Kilmore | 0-10 | Ballybeg | 2-08
    Glenroe | w/o | Ballybeg | scr

Matches are in the order that they were played, and nothing marks a round or a replay. A season
with second chances says "back door N" in place of "knockout". Blank lines, and lines that begin
with #, are skipped. A CR alone doesn't end a line, so a comment that goes on after one is refused.

A knockout may begin with groups, which are listed before any of its byes or matches:

    GROUP | A | top 2 | Ballybeg | Kilmore | Glenroe

After a shoot-out, each score is followed by that team's penalties:

    Ballybeg | 1-12 (3) | Kilmore | 0-15 (4)
"""

import codecs
import re
from collections import namedtuple

NUMBER = "([0-9]{1,4})"
PADDING = " \t\r"
WALKOVER = "w/o"
SCRATCHED = "scr"

_TEAM_COUNT = re.compile(NUMBER + " teams")
_BACK_DOOR = re.compile("back door " + NUMBER)
_TOP = re.compile("top " + NUMBER)
_SCORE = re.compile(NUMBER + "-" + NUMBER)
_PENALTIES = re.compile(r"\(" + NUMBER + r"\)")

# back_door is the last round whose losers have a second chance, or 0 for a knockout.
Season = namedtuple("Season", "title team_count back_door byes matches line groups", defaults=[None, ()])

# top is the last position in the group's table that qualifies.
Group = namedtuple("Group", "name top teams line", defaults=[None])

# The penalties that each team scored, which are never equal.
ShootOut = namedtuple("ShootOut", "home away")


class Score(namedtuple("Score", "goals points")):
    def total(self):
        return self.goals * 3 + self.points

    def __str__(self):
        return "%d-%02d" % self


class Match(namedtuple("Match", "home home_score away away_score line shoot_out", defaults=[None, None])):
    """Either both scores are Scores, or one is WALKOVER and the other is SCRATCHED.

    Only a match with Scores can have a ShootOut.
    """

    def winner(self):
        """Returns the winning team, or None for a draw. A shoot-out only settles level scores.

        A Match doesn't know if it's in a group, where the table takes level scores for a draw.
        """
        if self.home_score == WALKOVER:
            return self.home
        if self.away_score == WALKOVER:
            return self.away
        margin = self.home_score.total() - self.away_score.total()
        if margin == 0 and self.shoot_out is not None:
            margin = self.shoot_out.home - self.shoot_out.away
        if margin == 0:
            return None
        return self.home if margin > 0 else self.away


class BadLine(Exception):
    def __init__(self, line):
        super().__init__("can't read line %d" % line)
        self.line = line


def read(data):
    """Returns the Seasons in an archive's bytes, or raises BadLine for the first bad line."""
    seasons = []
    for line, raw in enumerate(data.removeprefix(codecs.BOM_UTF8).split(b"\n"), 1):
        try:
            text = raw.decode("utf-8").strip(PADDING)
            if text.startswith("#"):
                if "\r" in text:
                    raise ValueError("lone CR")
            elif text:
                _read_record(seasons, [field.strip(PADDING) for field in text.split("|")], line)
        except ValueError:
            raise BadLine(line) from None
    return [season._replace(groups=tuple(season.groups)) for season in seasons]


def _read_record(seasons, fields, line):
    if "" in fields:
        raise ValueError("empty field")
    if fields[0] == "SEASON":
        seasons.append(_read_heading(fields, line))
        return
    if not seasons:
        raise ValueError("no season")

    season = seasons[-1]
    if fields[0] == "GROUP":
        if season.back_door or season.byes or season.matches:
            raise ValueError("misplaced group")
        season.groups.append(_read_group(fields, line))
    elif fields[0] == "BYE":
        _, team = fields
        season.byes.append(team)
    else:
        season.matches.append(_read_match(fields, line))


def _read_heading(fields, line):
    _, title, teams, structure = fields
    (team_count,) = _numbers(_TEAM_COUNT, teams)
    (back_door,) = [0] if structure == "knockout" else _numbers(_BACK_DOOR, structure)
    return Season(title=title, team_count=team_count, back_door=back_door, byes=[], matches=[], line=line, groups=[])


def _read_group(fields, line):
    _, name, places, *teams = fields
    (top,) = _numbers(_TOP, places)
    if len(teams) < 2 or not 1 <= top <= len(teams):
        raise ValueError("too few teams")
    return Group(name, top, teams, line)


def _read_match(fields, line):
    home, home_field, away, away_field = fields
    home_score, away_score, shoot_out = _read_result(home_field, away_field)
    return Match(home, home_score, away, away_score, line, shoot_out)


def _read_result(home_field, away_field):
    """Returns the home score, the away score, and the ShootOut or None."""
    if {home_field, away_field} == {WALKOVER, SCRATCHED}:
        return home_field, away_field, None
    if not home_field.endswith(")"):
        return _score(home_field), _score(away_field), None

    home_score, home_penalties = _cut_penalties(home_field)
    away_score, away_penalties = _cut_penalties(away_field)
    if home_penalties == away_penalties:
        raise ValueError("equal penalties")
    return _score(home_score), _score(away_score), ShootOut(home_penalties, away_penalties)


def _cut_penalties(field):
    score, _, brackets = field.partition(" ")
    (penalties,) = _numbers(_PENALTIES, brackets)
    return score, penalties


def _score(field):
    return Score(*_numbers(_SCORE, field))


def _numbers(pattern, field):
    found = pattern.fullmatch(field)
    if not found:
        raise ValueError(field)
    return [int(digits) for digits in found.groups()]


def store(path, season):
    """Adds a season to the end of an archive. Raises ValueError if it wouldn't read back."""
    structure = "back door %d" % season.back_door if season.back_door else "knockout"
    records = [("SEASON", season.title, "%d teams" % season.team_count, structure)]
    records += [("GROUP", group.name, "top %d" % group.top, *group.teams) for group in season.groups]
    records += [("BYE", team) for team in season.byes]
    records += [_match_record(match) for match in season.matches]
    data = "".join(" | ".join(map(str, record)) + "\n" for record in records).encode("utf-8")

    try:
        reads_back = [_without_lines(each) for each in read(data)] == [_without_lines(season)]
    except BadLine:
        reads_back = False
    if not reads_back:
        raise ValueError("%r has a name or a number that the archive can't hold" % season.title)

    with open(path, "ab") as archive:
        # The line break also ends a last line that someone typed without one.
        archive.write(b"\n" + data if archive.tell() else data)


def _match_record(match):
    if match.shoot_out is None:
        return match.home, match.home_score, match.away, match.away_score
    home, away = match.shoot_out
    return match.home, "%s (%s)" % (match.home_score, home), match.away, "%s (%s)" % (match.away_score, away)


def _without_lines(season):
    matches = [match._replace(line=None) for match in season.matches]
    groups = [group._replace(line=None, teams=list(group.teams)) for group in season.groups]
    return season._replace(line=None, byes=list(season.byes), matches=matches, groups=groups)
