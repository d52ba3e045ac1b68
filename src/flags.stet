// Finds the results that don't fit a season's stated structure. Each part has one subject's flags.
part flags/beaten_teams, flags/groups, flags/heading, flags/left_out
part flags/repeats, flags/replays, flags/rounds, flags/shoot_outs

import ./champions { find_champion }
import ./defeats { Defeats }
import ./draw { Draw, skips_round }
import ./results { Match, Side }
import ./season { Season, all_matches }

pub type Misfit =
  | wrong_team_count(stated: Int, found: Int)
  | no_champion(still_in: List<Text>)
  | title_withheld(team: Text)
  | skipped_round(round: Int)
  | missing_match(group: Text, played: Int, due: Int, team: Text, opponent: Text)
  | late_bye(team: Text, played_line: Int)
  | played_itself(team: Text)
  | played_on(team: Text, out_line: Int)
  | played_before_replay(team: Text, level_line: Int)
  | never_replayed(home: Text, away: Text)
  | unused_second_chance(team: Text)
  | extra_round(round: Int, most: Int)
  | needless_shoot_out
  | late_start(team: Text)
  | repeated_result(first_line: Int)
  | not_qualified(team: Text, group: Text)

// The order of the flags at one line. Two of one kind stay as they were found, with the home team's
// or the earlier round's first.
table order_at_line(misfit: Misfit) -> Int {
  :wrong_team_count(_, _)               => 1
  :no_champion(_) or :title_withheld(_) => 2
  :skipped_round(_)                     => 3
  :missing_match(_, _, _, _, _)         => 4
  :late_bye(_, _)                       => 5
  :played_itself(_)                     => 6
  :played_on(_, _)                      => 7
  :played_before_replay(_, _)           => 8
  :never_replayed(_, _)                 => 9
  :unused_second_chance(_)              => 10
  :extra_round(_, _)                    => 11
  :needless_shoot_out                   => 12
  :late_start(_)                        => 13
  :repeated_result(_)                   => 14
  :not_qualified(_, _)                  => 15
}

pub data Flag { line: Int, misfit: Misfit }

pub fn Misfit.message(self) -> Text {
  claim if self is :played_on(team, out_line) {
    result == "{team} plays on after its last permitted defeat, at line {out_line}"
  }

  match self {
    :played_on(team, out_line) =>
      "{team} plays on after its last permitted defeat, at line {out_line}"
    :played_itself(team) => "{team} is listed against itself, so the match is left out"
    :late_bye(team, played_line) =>
      "{team} has already played, at line {played_line}, so its bye is left out"
    :never_replayed(home, away) => "the draw between {home} and {away} is never replayed"
    :played_before_replay(team, level_line) =>
      "{team} plays another team before replaying its draw at line {level_line}"
    :unused_second_chance(team) => "{team} has a second chance, but never plays again"
    :extra_round(round, most) => "this would be round {round}, but the structure allows only {most}"
    :skipped_round(round) =>
      "the season gives a second chance in round {round}, but the draw skips that round"
    :wrong_team_count(stated, found) => "the season states {stated} teams, but names {found}"
    :no_champion([]) => "there's no champion, since no team is left in"
    :no_champion(still_in) => "there's no champion, since these are still in: {still_in.join(", ")}"
    :title_withheld(team) =>
      "there's no champion, since {team} is the only team left in but didn't win in the last round"
    :not_qualified(team, group) => "{team} didn't qualify from Group {group}"
    :missing_match(group, played, due, team, opponent) => {
      noun = if due == 1 { "match" } else { "matches" }
      "Group {group} has {played} of its {due} {noun}, and {team} never plays {opponent}"
    }
    :needless_shoot_out => "the scores aren't level, so the penalties don't count"
    :late_start(team) => "{team} starts after round 1, but has no bye"
    :repeated_result(first_line) => "this repeats the result at line {first_line}"
  }
}

// What the flag says is so.
spec fn is_true(flag: Flag, draw: Draw, has_champion: Bool) -> Bool {
  matches = all_matches(draw.season)
  match flag.misfit {
    :no_champion(_) | :title_withheld(_) => not has_champion
    :skipped_round(round) => skips_round(draw, round)
    :played_on(team, out_line) =>
      plays_on_at(draw, matches, team, flag.line) and went_out_at(draw, team, out_line)
    :needless_shoot_out => has_needless_shoot_out_at(matches, flag.line)
    :late_start(team) => starts_late_at(draw, team, flag.line)
    :repeated_result(first_line) => repeats_at(matches, flag.line, first_line)
    :not_qualified(team, group) => is_put_out_by(draw.season, team, group)
    else => true  // The rest are only tested.
  }
}

// The flags are in order of their lines, and then of `order_at_line`.
pub fn find_flags(draw: Draw) -> List<Flag> {
  spec has_champion = find_champion(draw, Defeats.follow(draw)) is not none
  claim every flag in result { is_true(flag, draw, has_champion) }

  // None of these goes without its flag.
  claim has_champion or any flag in result { denies_title(flag) }
  claim flags_skipped_rounds(result, draw)
  claim flags_unfinished_groups(result, draw.season)
  claim flags_late_byes(result, draw.season)
  claim flags_self_matches(result, draw.season)
  claim flags_playing_on(result, draw, all_matches(draw.season))
  claim flags_needless_shoot_outs(result, all_matches(draw.season))
  claim flags_late_starts(result, draw)
  claim flags_repeated_results(result, all_matches(draw.season))
  claim flags_unqualified_teams(result, draw.season)

  season = draw.season
  defeats = Defeats.follow(draw)
  matches = season.groups.flat_map(group => group.matches) + season.matches
  found = wrong_team_count(season)
    + missing_title(draw, defeats)
    + skipped_rounds(draw)
    + unfinished_groups(season)
    + late_byes(season)
    + self_matches(season)
    + playing_on(draw, defeats, matches)
    + matches_before_replays(draw)
    + missing_replays(draw)
    + unused_second_chances(season, defeats)
    + extra_rounds(draw)
    + needless_shoot_outs(matches)
    + late_starts(draw)
    + repeated_results(matches)
    + unqualified_teams(season)

  found.sorted_by(flag => (flag.line, order_at_line(flag.misfit)))
}
