"""The Python side of old_reader.stet. It only converts the old module's records into Stet's."""

import results_archive
from stet import Match, OldSeason, Outcome, RawGroup, Reading, Refused, Score, ShootOut, Side

def read_archive(archive):
    try:
        seasons = results_archive.read(archive)
    except results_archive.BadLine as error:
        raise Refused(error.line) from None
    winners = [match.winner() for season in seasons for match in season.matches]
    return Reading([convert_season(season) for season in seasons], winners)

def convert_season(season):
    matches = [convert_match(match) for match in season.matches]
    groups = [RawGroup(group.line, group.name, group.top, group.teams) for group in season.groups]
    return OldSeason(season.line, season.title, season.team_count, season.back_door, groups, season.byes, matches)

def convert_match(match):
    shoot_out = None if match.shoot_out is None else ShootOut(*match.shoot_out)
    return Match(match.line, match.home, match.away, outcome_of(match), shoot_out)

def outcome_of(match):
    if match.home_score == results_archive.WALKOVER:
        return Outcome.walkover(Side.home)
    if match.away_score == results_archive.WALKOVER:
        return Outcome.walkover(Side.away)
    return Outcome.played(Score(*match.home_score), Score(*match.away_score))
