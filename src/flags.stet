// Finds the results that don't fit a season's stated structure.
part slips

import ./defeats { Defeats, plays_on, plays_on_at_line, plays_on_in_group, went_out_at }
import ./draw { Draw, skips_round }
import ./qualifying { find_put_out, first_missing_match, is_finished, is_put_out, puts_out }
import ./results { Side }
import ./season { Season, all_matches }

pub type Misfit =
  | played_on(team: Text, out_line: Int)
  | played_itself(team: Text)
  | late_bye(team: Text, played_line: Int)
  | never_replayed(home: Text, away: Text)
  | played_before_replay(team: Text, draw_line: Int)
  | unused_second_chance(team: Text)
  | extra_round(round: Int, most: Int)
  | skipped_round(round: Int)
  | wrong_team_count(stated: Int, found: Int)
  | no_champion(still_in: List<Text>)
  | title_withheld(team: Text)
  | not_qualified(team: Text, group: Text)
  | missing_match(group: Text, played: Int, due: Int, team: Text, opponent: Text)
  | needless_shoot_out
  | late_start(team: Text)
  | repeated_result(first_line: Int)

pub data Flag { line: Int, misfit: Misfit }

pub fn Misfit.message(self) -> Text {
  claim if self is :played_on(team, out_line) {
    result == "{team} plays on after its last permitted defeat, at line {out_line}"
  }

  match self {
    :played_on(team, out_line) =>
      "{team} plays on after its last permitted defeat, at line {out_line}"
    :played_itself(team) => "{team} is listed against itself, so the match is left out"
    :late_bye(team, played_line) =>
      "{team} has already played, at line {played_line}, so its bye is left out"
    :never_replayed(home, away) => "the draw between {home} and {away} is never replayed"
    :played_before_replay(team, draw_line) =>
      "{team} plays another team before replaying its draw at line {draw_line}"
    :unused_second_chance(team) => "{team} has a second chance, but never plays again"
    :extra_round(round, most) => "this would be round {round}, but the structure allows only {most}"
    :skipped_round(round) =>
      "the season gives a second chance in round {round}, but the draw skips that round"
    :wrong_team_count(stated, found) => "the season states {stated} teams, but names {found}"
    :no_champion([]) => "there's no champion, since no team is left in"
    :no_champion(still_in) => "there's no champion, since these are still in: {still_in.join(", ")}"
    :title_withheld(team) =>
      "there's no champion, since {team} is the only team left in but didn't win in the last round"
    :not_qualified(team, group) => "{team} didn't qualify from Group {group}"
    :missing_match(group, played, due, team, opponent) => {
      noun = if due == 1 { "match" } else { "matches" }
      "Group {group} has {played} of its {due} {noun}, and {team} never plays {opponent}"
    }
    :needless_shoot_out => "the scores aren't level, so the penalties don't count"
    :late_start(team) => "{team} starts after round 1, but has no bye"
    :repeated_result(first_line) => "this repeats the result at line {first_line}"
  }
}

spec fn is_flagged(flags: [Flag], team: Str, line: Int) -> Bool {
  any flag in flags {
    flag.line == line and flag.misfit is :played_on(named, _) and named == team
  }
}

spec fn flags_skipped_rounds(flags: [Flag], draw: Draw) -> Bool {
  every round in 1..=draw.season.back_door {
    if skips_round(draw, round) {
      any flag in flags { flag.misfit is :skipped_round(named) and named == round }
    }
  }
}

spec fn flags_late_byes(flags: [Flag], season: Season) -> Bool {
  every bye in season.late_byes {
    flags.has(Flag { line: bye.line, misfit: :late_bye(bye.team, bye.played_line) })
  }
}

spec fn flags_self_matches(flags: [Flag], season: Season) -> Bool {
  every game in season.self_matches {
    flags.has(Flag { line: game.line, misfit: :played_itself(game.home) })
  }
}

// A team that its group put out is flagged at each of its knockout matches.
spec fn flags_unqualified_teams(flags: [Flag], season: Season) -> Bool {
  every game in season.matches {
    every side: Side {
      if is_put_out(season, game.team(side)) {
        any flag in flags {
          flag.line == game.line
            and flag.misfit is :not_qualified(team, _)
            and team == game.team(side)
        }
      }
    }
  }
}

// If the flag says that a team didn't qualify, that's so, and it names the right group.
spec fn is_fair_to_qualifiers(flag: Flag, season: Season) -> Bool {
  if flag.misfit is :not_qualified(team, name) {
    any group in season.groups { group.name == name and puts_out(season, group, team) }
  }
}

spec fn flags_unfinished_groups(flags: [Flag], season: Season) -> Bool {
  every group in season.groups {
    is_finished(group) or any flag in flags {
      flag.line == group.line and flag.misfit is :missing_match(_, _, _, _, _)
    }
  }
}

spec fn denies_title(flag: Flag) -> Bool { flag.misfit is :no_champion(_) | :title_withheld(_) }

// The flag isn't about playing on, qualifying, the title or a slip in copying.
spec fn is_minor(flag: Flag) -> Bool {
  flag.misfit is not :played_on(_, _) | :not_qualified(_, _)
    and not denies_title(flag)
    and not is_slip(flag)
}

// The flags are in order of their lines.
pub fn find_flags(draw: Draw) -> List<Flag> {
  // A team is flagged at every match that it plays after its last permitted defeat, and at no
  // other.
  claim every at, game in draw.season.matches {
    every team: Text {
      if plays_on(draw, team, at) { is_flagged(result, team, game.line) }
    }
  }

  claim every group in draw.season.groups {
    every game in group.matches {
      every team: Text {
        if plays_on_in_group(draw, team, game) { is_flagged(result, team, game.line) }
      }
    }
  }

  claim every flag in result {
    if flag.misfit is :played_on(team, _) { plays_on_at_line(draw, team, flag.line) }
  }

  claim every flag in result {
    if flag.misfit is :played_on(team, out_line) { went_out_at(draw, team, out_line) }
  }

  // A season has champions, or a flag to say that it has none, and never both.
  claim (Defeats.follow(draw).champion(draw) is none) == any flag in result { denies_title(flag) }

  claim flags_skipped_rounds(result, draw)
  claim flags_late_byes(result, draw.season)
  claim flags_unqualified_teams(result, draw.season)
  claim every flag in result { is_fair_to_qualifiers(flag, draw.season) }
  claim flags_unfinished_groups(result, draw.season)
  claim flags_self_matches(result, draw.season)
  claim flags_slips(result, draw)
  claim every flag in result { not is_slip(flag) or is_real_slip(flag, draw) }

  followed = Defeats.follow(draw)
  played_on = followed.played_on.map(found => Flag {
    line: found.line,
    misfit: :played_on(found.team, found.out_line),
  })

  (played_on + other_flags(draw, followed)).sorted_by(flag => flag.line)
}

fn other_flags(draw: Draw, followed: Defeats) -> List<Flag> {
  claim every flag in result { flag.misfit is not :played_on(_, _) }
  claim (followed.champion(draw) is none) == any flag in result { denies_title(flag) }
  claim flags_skipped_rounds(result, draw)
  claim flags_late_byes(result, draw.season)
  claim flags_unqualified_teams(result, draw.season)
  claim every flag in result { is_fair_to_qualifiers(flag, draw.season) }
  claim flags_unfinished_groups(result, draw.season)
  claim flags_self_matches(result, draw.season)
  claim flags_slips(result, draw)
  claim every flag in result { not is_slip(flag) or is_real_slip(flag, draw) }

  season_flags(draw, followed)
    + skipped_rounds(draw)
    + skipped_replays(draw)
    + missing_replays(draw)
    + unused_second_chances(draw.season, followed)
    + extra_rounds(draw)
    + draw.season.late_byes.map(bye => Flag {
      line: bye.line,
      misfit: :late_bye(bye.team, bye.played_line),
    })
    + draw.season.self_matches.map(game => Flag {
      line: game.line,
      misfit: :played_itself(game.home),
    })
    + unfinished_groups(draw.season)
    + slips(draw)
    + unqualified_teams(draw.season)
}

fn season_flags(draw: Draw, followed: Defeats) -> List<Flag> {
  claim every flag in result { is_minor(flag) or denies_title(flag) }
  claim (followed.champion(draw) is none) == any flag in result { denies_title(flag) }

  var flags = List<Flag>()
  season = draw.season
  found = season.teams().size
  if found != season.team_count {
    flags.push(Flag { line: season.line, misfit: :wrong_team_count(season.team_count, found) })
  }

  if followed.champion(draw) is none {
    still_in = followed.still_in(season)
    misfit: Misfit = if still_in is [team] { :title_withheld(team) } else { :no_champion(still_in) }
    flags.push(Flag { line: season.line, misfit })
  }

  flags
}

// After a draw, each team's next match should be the replay.
fn skipped_replays(draw: Draw) -> List<Flag> {
  claim every flag in result { is_minor(flag) }

  var flags = List<Flag>(), just_drew = Map<Text, Size>()
  for at, game in draw.season.matches {
    for side in Side.all {
      team = game.team(side)
      if just_drew.swap_remove(team) is some(drawn) and draw.place_of[drawn] != draw.place_of[at] {
        draw_line = draw.season.matches[drawn].line
        flags.push(Flag { line: game.line, misfit: :played_before_replay(team, draw_line) })
      }

      if game.is_drawn() { just_drew[team] = at }
    }
  }

  flags
}

fn missing_replays(draw: Draw) -> List<Flag> {
  claim every flag in result { is_minor(flag) }

  var flags = List<Flag>()
  for place in draw.places {
    game = place.tie.last_match()
    if game.is_drawn() {
      flags.push(Flag { line: game.line, misfit: :never_replayed(game.home, game.away) })
    }
  }

  flags
}

fn unused_second_chances(season: Season, followed: Defeats) -> List<Flag> {
  claim every flag in result { is_minor(flag) }

  var flags = List<Flag>(), last_lines = Map<Text, Int>()
  for game in season.matches {
    for side in Side.all { last_lines[game.team(side)] = game.line }
  }

  for team, line in last_lines {
    if followed.standing(team) == :on_second_chance(line) {
      flags.push(Flag { line, misfit: :unused_second_chance(team) })
    }
  }

  flags
}

// A tie with a returning team is placed after the back door's rounds, and one with a team that had
// a bye is placed after round 1, whether or not those rounds were played.
fn skipped_rounds(draw: Draw) -> List<Flag> {
  claim every flag in result {
    flag.misfit is :skipped_round(round) and skips_round(draw, round)
  }

  claim flags_skipped_rounds(result, draw)

  var flags = List<Flag>()
  rounds = draw.places.filter_map(place => place.main_round())
  last = rounds.max() else return []
  played = Set.of(rounds)
  for round in 1..min(last, draw.season.back_door + 1) {
    if not played.has(round) {
      flags.push(Flag { line: draw.season.line, misfit: :skipped_round(round) })
    }
  }

  flags
}

fn extra_rounds(draw: Draw) -> List<Flag> {
  claim every flag in result { is_minor(flag) }

  var flags = List<Flag>()

  // Every team may still be in when the back door closes.
  most = draw.season.back_door + draw.season.knockout_rounds()
  for place in draw.places {
    if place.section == :main and place.round > most {
      flags.push(Flag { line: place.tie.matches[0].line, misfit: :extra_round(place.round, most) })
    }
  }

  flags
}

fn unfinished_groups(season: Season) -> List<Flag> {
  claim every flag in result { is_minor(flag) }
  claim flags_unfinished_groups(result, season)

  var flags = List<Flag>()
  for group in season.groups {
    (team, opponent) = first_missing_match(group) else continue
    due = group.teams.size * (group.teams.size - 1) / 2
    misfit = Misfit.missing_match(group.name, group.matches.size, due, team, opponent)
    flags.push(Flag { line: group.line, misfit })
  }

  flags
}

fn unqualified_teams(season: Season) -> List<Flag> {
  claim every flag in result {
    flag.misfit is :not_qualified(_, _) and is_fair_to_qualifiers(flag, season)
  }

  claim flags_unqualified_teams(result, season)

  var flags = List<Flag>()
  put_out = find_put_out(season)
  for game in season.matches {
    for side in Side.all {
      if put_out.get(game.team(side)) is some(group) {
        flags.push(Flag { line: game.line, misfit: :not_qualified(game.team(side), group) })
      }
    }
  }

  flags
}
