// Finds the results that don't fit a season's stated structure.
part slips

import ./defeats { Defeats, plays_on, plays_on_at_line, plays_on_in_group, went_out_at }
import ./draw { Draw, skips_round }
import ./qualifying { find_put_out, first_missing_match, is_finished, is_put_out, puts_out }
import ./results { Side }
import ./season { Season, all_matches }

pub type Misfit =
  | wrong_team_count(stated: Int, found: Int)
  | no_champion(still_in: List<Text>)
  | title_withheld(team: Text)
  | skipped_round(round: Int)
  | missing_match(group: Text, played: Int, due: Int, team: Text, opponent: Text)
  | late_bye(team: Text, played_line: Int)
  | played_itself(team: Text)
  | played_on(team: Text, out_line: Int)
  | played_before_replay(team: Text, draw_line: Int)
  | never_replayed(home: Text, away: Text)
  | unused_second_chance(team: Text)
  | extra_round(round: Int, most: Int)
  | needless_shoot_out
  | late_start(team: Text)
  | repeated_result(first_line: Int)
  | not_qualified(team: Text, group: Text)

// The order of the flags at one line. Two of one kind stay as they were found, with the home team's
// or the earlier round's first.
table order_at_line(misfit: Misfit) -> Int {
  :wrong_team_count(_, _)               => 1
  :no_champion(_) or :title_withheld(_) => 2
  :skipped_round(_)                     => 3
  :missing_match(_, _, _, _, _)         => 4
  :late_bye(_, _)                       => 5
  :played_itself(_)                     => 6
  :played_on(_, _)                      => 7
  :played_before_replay(_, _)           => 8
  :never_replayed(_, _)                 => 9
  :unused_second_chance(_)              => 10
  :extra_round(_, _)                    => 11
  :needless_shoot_out                   => 12
  :late_start(_)                        => 13
  :repeated_result(_)                   => 14
  :not_qualified(_, _)                  => 15
}

pub data Flag { line: Int, misfit: Misfit }

pub fn Misfit.message(self) -> Text {
  claim if self is :played_on(team, out_line) {
    result == "{team} plays on after its last permitted defeat, at line {out_line}"
  }

  match self {
    :played_on(team, out_line) =>
      "{team} plays on after its last permitted defeat, at line {out_line}"
    :played_itself(team) => "{team} is listed against itself, so the match is left out"
    :late_bye(team, played_line) =>
      "{team} has already played, at line {played_line}, so its bye is left out"
    :never_replayed(home, away) => "the draw between {home} and {away} is never replayed"
    :played_before_replay(team, draw_line) =>
      "{team} plays another team before replaying its draw at line {draw_line}"
    :unused_second_chance(team) => "{team} has a second chance, but never plays again"
    :extra_round(round, most) => "this would be round {round}, but the structure allows only {most}"
    :skipped_round(round) =>
      "the season gives a second chance in round {round}, but the draw skips that round"
    :wrong_team_count(stated, found) => "the season states {stated} teams, but names {found}"
    :no_champion([]) => "there's no champion, since no team is left in"
    :no_champion(still_in) => "there's no champion, since these are still in: {still_in.join(", ")}"
    :title_withheld(team) =>
      "there's no champion, since {team} is the only team left in but didn't win in the last round"
    :not_qualified(team, group) => "{team} didn't qualify from Group {group}"
    :missing_match(group, played, due, team, opponent) => {
      noun = if due == 1 { "match" } else { "matches" }
      "Group {group} has {played} of its {due} {noun}, and {team} never plays {opponent}"
    }
    :needless_shoot_out => "the scores aren't level, so the penalties don't count"
    :late_start(team) => "{team} starts after round 1, but has no bye"
    :repeated_result(first_line) => "this repeats the result at line {first_line}"
  }
}

spec fn is_flagged(flags: [Flag], team: Str, line: Int) -> Bool {
  any flag in flags {
    flag.line == line and flag.misfit is :played_on(named, _) and named == team
  }
}

spec fn flags_skipped_rounds(flags: [Flag], draw: Draw) -> Bool {
  every round in 1..=draw.season.back_door {
    if skips_round(draw, round) {
      any flag in flags { flag.misfit is :skipped_round(named) and named == round }
    }
  }
}

spec fn flags_late_byes(flags: [Flag], season: Season) -> Bool {
  every bye in season.late_byes {
    flags.has(Flag { line: bye.line, misfit: :late_bye(bye.team, bye.played_line) })
  }
}

spec fn flags_self_matches(flags: [Flag], season: Season) -> Bool {
  every game in season.self_matches {
    flags.has(Flag { line: game.line, misfit: :played_itself(game.home) })
  }
}

// A team that its group put out is flagged at each of its knockout matches.
spec fn flags_unqualified_teams(flags: [Flag], season: Season) -> Bool {
  every game in season.matches {
    every side: Side {
      if is_put_out(season, game.team(side)) {
        any flag in flags {
          flag.line == game.line
            and flag.misfit is :not_qualified(team, _)
            and team == game.team(side)
        }
      }
    }
  }
}

spec fn is_put_out_by(season: Season, team: Str, group_name: Str) -> Bool {
  any group in season.groups { group.name == group_name and puts_out(season, group, team) }
}

spec fn flags_unfinished_groups(flags: [Flag], season: Season) -> Bool {
  every group in season.groups {
    is_finished(group) or any flag in flags {
      flag.line == group.line and flag.misfit is :missing_match(_, _, _, _, _)
    }
  }
}

spec fn denies_title(flag: Flag) -> Bool { flag.misfit is :no_champion(_) | :title_withheld(_) }

// What the flag says is so.
spec fn is_true(flag: Flag, draw: Draw) -> Bool {
  match flag.misfit {
    :skipped_round(round) => skips_round(draw, round)
    :played_on(team, out_line) =>
      plays_on_at_line(draw, team, flag.line) and went_out_at(draw, team, out_line)
    :needless_shoot_out => has_needless_shoot_out_at(all_matches(draw.season), flag.line)
    :late_start(team) => starts_late_at(draw, team, flag.line)
    :repeated_result(first_line) => repeats_at(all_matches(draw.season), flag.line, first_line)
    :not_qualified(team, group) => is_put_out_by(draw.season, team, group)
    else => true  // The title's flags have a claim of their own, and the rest are only tested.
  }
}

// The flags are in order of their lines, and then of `order_at_line`.
pub fn find_flags(draw: Draw) -> List<Flag> {
  claim every flag in result { is_true(flag, draw) }

  // A season has champions, or a flag to say that it has none, and never both.
  claim (Defeats.follow(draw).champion(draw) is none) == any flag in result { denies_title(flag) }

  // None of these goes without its flag.
  claim flags_skipped_rounds(result, draw)
  claim flags_unfinished_groups(result, draw.season)
  claim flags_late_byes(result, draw.season)
  claim flags_self_matches(result, draw.season)
  claim flags_playing_on(result, draw)
  claim flags_needless_shoot_outs(result, all_matches(draw.season))
  claim flags_late_starts(result, draw)
  claim flags_repeated_results(result, all_matches(draw.season))
  claim flags_unqualified_teams(result, draw.season)

  season = draw.season
  defeats = Defeats.follow(draw)
  matches = season.groups.flat_map(group => group.matches) + season.matches
  found = wrong_team_count(season)
    + missing_title(draw, defeats)
    + skipped_rounds(draw)
    + unfinished_groups(season)
    + late_byes(season)
    + self_matches(season)
    + playing_on(defeats)
    + matches_before_replays(draw)
    + missing_replays(draw)
    + unused_second_chances(season, defeats)
    + extra_rounds(draw)
    + needless_shoot_outs(matches)
    + late_starts(draw)
    + repeated_results(matches)
    + unqualified_teams(season)

  found.sorted_by(flag => (flag.line, order_at_line(flag.misfit)))
}

fn wrong_team_count(season: Season) -> List<Flag> {
  claim every flag in result { flag.misfit is :wrong_team_count(_, _) }

  found = season.teams().size
  if found == season.team_count { return [] }
  [Flag { line: season.line, misfit: :wrong_team_count(season.team_count, found) }]
}

fn missing_title(draw: Draw, defeats: Defeats) -> List<Flag> {
  claim every flag in result { denies_title(flag) }
  claim result.is_empty() == (defeats.champion(draw) is not none)

  if defeats.champion(draw) is not none { return [] }
  still_in = defeats.still_in(draw.season)
  misfit: Misfit = if still_in is [team] { :title_withheld(team) } else { :no_champion(still_in) }
  [Flag { line: draw.season.line, misfit }]
}

fn late_byes(season: Season) -> List<Flag> {
  claim every flag in result { flag.misfit is :late_bye(_, _) }
  claim flags_late_byes(result, season)

  season.late_byes.map(bye => Flag { line: bye.line, misfit: :late_bye(bye.team, bye.played_line) })
}

fn self_matches(season: Season) -> List<Flag> {
  claim every flag in result { flag.misfit is :played_itself(_) }
  claim flags_self_matches(result, season)

  season.self_matches.map(game => Flag { line: game.line, misfit: :played_itself(game.home) })
}

spec fn flags_playing_on(flags: [Flag], draw: Draw) -> Bool {
  in_knockout = every at, game in draw.season.matches {
    every team: Text {
      if plays_on(draw, team, at) { is_flagged(flags, team, game.line) }
    }
  }

  in_knockout and every group in draw.season.groups {
    every game in group.matches {
      every team: Text {
        if plays_on_in_group(draw, team, game) { is_flagged(flags, team, game.line) }
      }
    }
  }
}

fn playing_on(defeats: Defeats) -> List<Flag> {
  defeats.played_on.map(found => Flag {
    line: found.line,
    misfit: :played_on(found.team, found.out_line),
  })
}

// After a draw, each team's next match should be the replay.
fn matches_before_replays(draw: Draw) -> List<Flag> {
  claim every flag in result { flag.misfit is :played_before_replay(_, _) }

  var flags = List<Flag>(), just_drew = Map<Text, Size>()
  for at, game in draw.season.matches {
    for side in Side.all {
      team = game.team(side)
      if just_drew.swap_remove(team) is some(drawn) and draw.place_of[drawn] != draw.place_of[at] {
        draw_line = draw.season.matches[drawn].line
        flags.push(Flag { line: game.line, misfit: :played_before_replay(team, draw_line) })
      }

      if game.is_drawn() { just_drew[team] = at }
    }
  }

  flags
}

fn missing_replays(draw: Draw) -> List<Flag> {
  claim every flag in result { flag.misfit is :never_replayed(_, _) }

  var flags = List<Flag>()
  for place in draw.places {
    game = place.tie.last_match()
    if game.is_drawn() {
      flags.push(Flag { line: game.line, misfit: :never_replayed(game.home, game.away) })
    }
  }

  flags
}

fn unused_second_chances(season: Season, defeats: Defeats) -> List<Flag> {
  claim every flag in result { flag.misfit is :unused_second_chance(_) }

  var flags = List<Flag>(), last_lines = Map<Text, Int>()
  for game in season.matches {
    for side in Side.all { last_lines[game.team(side)] = game.line }
  }

  for team, line in last_lines {
    if defeats.standing(team) == :on_second_chance(line) {
      flags.push(Flag { line, misfit: :unused_second_chance(team) })
    }
  }

  flags
}

// A tie with a returning team is placed after the back door's rounds, and one with a team that had
// a bye is placed after round 1, whether or not those rounds were played.
fn skipped_rounds(draw: Draw) -> List<Flag> {
  claim every flag in result {
    flag.misfit is :skipped_round(round) and skips_round(draw, round)
  }

  claim flags_skipped_rounds(result, draw)

  var flags = List<Flag>()
  rounds = draw.places.filter_map(place => place.main_round())
  last = rounds.max() else return []
  played = Set.of(rounds)
  for round in 1..min(last, draw.season.back_door + 1) {
    if not played.has(round) {
      flags.push(Flag { line: draw.season.line, misfit: :skipped_round(round) })
    }
  }

  flags
}

fn extra_rounds(draw: Draw) -> List<Flag> {
  claim every flag in result { flag.misfit is :extra_round(_, _) }

  var flags = List<Flag>()

  // Every team may still be in when the back door closes.
  most = draw.season.back_door + draw.season.knockout_rounds()
  for place in draw.places {
    if place.section == :main and place.round > most {
      flags.push(Flag { line: place.tie.matches[0].line, misfit: :extra_round(place.round, most) })
    }
  }

  flags
}

fn unfinished_groups(season: Season) -> List<Flag> {
  claim every flag in result { flag.misfit is :missing_match(_, _, _, _, _) }
  claim flags_unfinished_groups(result, season)

  var flags = List<Flag>()
  for group in season.groups {
    (team, opponent) = first_missing_match(group) else continue
    due = group.teams.size * (group.teams.size - 1) / 2
    misfit = Misfit.missing_match(group.name, group.matches.size, due, team, opponent)
    flags.push(Flag { line: group.line, misfit })
  }

  flags
}

fn unqualified_teams(season: Season) -> List<Flag> {
  claim every flag in result {
    flag.misfit is :not_qualified(team, group) and is_put_out_by(season, team, group)
  }

  claim flags_unqualified_teams(result, season)

  var flags = List<Flag>()
  put_out = find_put_out(season)
  for game in season.matches {
    for side in Side.all {
      if put_out.get(game.team(side)) is some(group) {
        flags.push(Flag { line: game.line, misfit: :not_qualified(game.team(side), group) })
      }
    }
  }

  flags
}
