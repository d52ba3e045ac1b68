// Gives each team one spelling, so that a slip in typing can't bring a beaten team back as a new
// one.
import unicode
import ./group_matches { match_count, with_group_matches_apart }
import ./results {
  Bye, Group, LateBye, Match, Season, Side, all_matches, has_group_bye_or_match, is_named,
}
import ./ties { group_replays }

// Leaves just the knockout's matches and byes for the draw. A group match is moved to its group, a
// team's match against itself to `self_matches`, and a bye for a team that has already played in
// the knockout to `late_byes`.
pub fn tidy(take typed: Season) -> Season {
  // Nothing else is set aside, and the rest stay in order. A late bye leaves no other trace.
  spec listed = with_group_matches_apart(old typed)
  spec timely = listed.byes.filter(bye => not is_late(listed.matches, bye))
  spec whole = respelled(Season { ..listed, byes: timely })
  claim result == Season {
    ..whole,
    matches: whole.matches.filter(game => game.home != game.away),
    self_matches: whole.matches.filter(game => game.home == game.away),
    late_byes: result.late_byes,
  }

  // No team is lost with a match that's set aside.
  claim every team: Text {
    is_named(result, team) == has_group_bye_or_match(whole, team)
  }

  // No bye that's listed below its team's first match gets into the draw.
  claim every bye in result.byes { not is_late(listed.matches, bye) }

  // Each such bye is recorded once, with that match's line.
  spec late = listed.byes.filter(bye => is_late(listed.matches, bye))
  claim result.late_byes.size == late.size and every at, bye in result.late_byes {
    bye.line == late[at].line
      and team_key(bye.team) == team_key(late[at].team)
      and first_line(listed.matches, bye.team) == bye.played_line
  }

  var season = with_group_matches_apart(typed)
  left_out = take_late_byes(edit season.byes, season.matches)
  season = respelled(season)
  prove season == whole
  season.late_byes = left_out.map(((bye, debut)) => LateBye {
    line: bye.line,
    team: season.matches[debut.at].team(debut.side),
    played_line: debut.line,
  })

  season.self_matches = season.matches.filter(game => game.home == game.away)
  season.matches.retain(game => game.home != game.away)
  season
}

// The groups and the ties hold as many matches as were listed, less those of a team against itself.
pub proof fn no_match_is_lost_or_counted_twice(typed: Season) {
  spec tidied = tidy(typed)
  spec in_groups = tidied.groups.sum(group => group.matches.size)
  spec in_ties = group_replays(tidied.matches).ties.sum(tie => tie.matches.size)
  claim in_groups + in_ties + tidied.self_matches.size == match_count(typed)

  listed = with_group_matches_apart(typed)
  whole = respelled(Season {
    ..listed,
    byes: listed.byes.filter(bye => not is_late(listed.matches, bye)),
  })

  as_many_group_matches(whole.groups, listed.groups)
  self_matches_and_the_rest(whole.matches)
}

// Wherever a match goes, nothing in it changes but the spelling of its teams.
pub proof fn every_match_is_kept(typed: Season, game: Match) {
  require typed.matches.has(game)

  spec tidied = tidy(typed)
  claim has_same_match(all_matches(tidied), game) or has_same_match(tidied.self_matches, game)

  listed = with_group_matches_apart(typed)
  whole = respelled(Season {
    ..listed,
    byes: listed.byes.filter(bye => not is_late(listed.matches, bye)),
  })

  if listed.matches.find(game) is some(at) {
    kept = whole.matches[at]
    prove is_same_match(kept, game)
    prove tidied.matches.has(kept) or tidied.self_matches.has(kept)
    prove all_matches(tidied).has(kept) or tidied.self_matches.has(kept)
  } else if listed.groups.find_where(group => group.matches.has(game)) is some(index)
      and listed.groups[index].matches.find(game) is some(at) {
    kept = whole.groups[index].matches[at]
    prove is_same_match(kept, game)
    prove all_matches(tidied).has(kept)
  }
}

proof fn as_many_group_matches(a: [Group], b: [Group]) {
  require a.size == b.size and every at, group in a { group.matches.size == b[at].matches.size }
  claim a.sum(group => group.matches.size) == b.sum(group => group.matches.size)
}

proof fn self_matches_and_the_rest(matches: [Match]) {
  claim matches.count(game => game.home == game.away)
      + matches.count(game => game.home != game.away)
    == matches.size
}

spec fn names_team(game: Match, key: Str) -> Bool {
  team_key(game.home) == key or team_key(game.away) == key
}

// The line of the first match that names the team, in any spelling.
spec fn first_line(matches: [Match], team: Str) -> Int? {
  matches[try matches.find_where(game => names_team(game, team_key(team)))].line
}

spec fn is_late(matches: [Match], bye: Bye) -> Bool {
  first_line(matches, bye.team) is some(line) and line < bye.line
}

// A team's first match: its line, its index among the season's, and the team's side in it.
type Debut { line: Int, at: Size, side: Side }

spec fn points_to(debut: Debut, matches: [Match], key: Str) -> Bool {
  matches.get(debut.at) is some(game)
    and game.line == debut.line
    and team_key(game.team(debut.side)) == key
}

// Gives each team's debut under its `team_key`.
fn find_debuts(matches: [Match]) -> Map<Text, Debut> {
  claim every key: Text {
    result.get(key)?.at == matches.find_where(game => names_team(game, key))
  }

  claim every key, debut in result { points_to(debut, matches, key) }

  var debuts = Map<Text, Debut>()
  for at, game in matches {
    invariant every key: Text {
      debuts.get(key)?.at == matches[..at].find_where(earlier => names_team(earlier, key))
    }

    for side in Side.all {
      _ = debuts.get_or_insert(team_key(game.team(side)), Debut { line: game.line, at, side })
    }
  }

  debuts
}

// Returns each bye that it removes, with its team's debut.
fn take_late_byes(edit byes: List<Bye>, matches: [Match]) -> List<(Bye, Debut)> {
  claim byes == (old byes).filter(bye => not is_late(matches, bye))
  claim result.map(found => found.0) == (old byes).filter(bye => is_late(matches, bye))
  claim every (bye, debut) in result {
    first_line(matches, bye.team) == debut.line and points_to(debut, matches, team_key(bye.team))
  }

  debuts = find_debuts(matches)
  listed = replace(edit byes, [])
  var late = List<(Bye, Debut)>()
  for at, bye in listed {
    invariant byes == listed[..at].filter(done => not is_late(matches, done))
    invariant late.map(found => found.0) == listed[..at].filter(done => is_late(matches, done))

    if debuts.get(team_key(bye.team)) is some(debut) and debut.line < bye.line {
      late.push((bye, debut))
    } else {
      byes.push(bye)
    }
  }

  late
}

fn respelled(take season: Season) -> Season {
  // Only names change, each to a spelling of the same team.
  spec typed = old season
  claim result
    == Season { ..typed, groups: result.groups, byes: result.byes, matches: result.matches }
  claim result.byes.size == typed.byes.size and every at, bye in result.byes {
    bye.line == typed.byes[at].line and team_key(bye.team) == team_key(typed.byes[at].team)
  }

  claim are_same_matches(result.matches, typed.matches)
  claim result.groups.size == typed.groups.size
    and every at, group in result.groups { is_same_group(group, typed.groups[at]) }

  // No team is left with two spellings.
  claim every a: Text {
    every b: Text {
      if has_spelling(result, a) and has_spelling(result, b) and team_key(a) == team_key(b) {
        a == b
      }
    }
  }

  var spellings = Spellings { by_key: Map() }
  for at, edit group in season.groups {
    invariant every done in 0..at { is_same_group(season.groups[done], typed.groups[done]) }
    invariant every name: Text {
      every done in 0..at {
        if is_in(season.groups[done], name) { spellings.keeps(name) }
      }
    }

    spellings.respell_group(edit group)
  }

  spec after_groups = spellings
  for at, edit bye in season.byes {
    invariant spellings.extends(after_groups)
    invariant every done in 0..at {
      spellings.by_key.get(team_key(typed.byes[done].team)) == season.byes[done].team
    }

    spellings.respell(edit bye.team)
  }

  spellings.respell_matches(edit season.matches)

  // Without this step, only the longer search proves that no team has two spellings.
  prove every name: Text {
    if has_spelling(season, name) { spellings.keeps(name) }
  }

  season
}

spec fn are_same_matches(matches: [Match], typed: [Match]) -> Bool {
  matches.size == typed.size and every at, game in matches { is_same_match(game, typed[at]) }
}

spec fn is_same_match(game: Match, typed: Match) -> Bool {
  game == Match { ..typed, home: game.home, away: game.away }
    and team_key(game.home) == team_key(typed.home)
    and team_key(game.away) == team_key(typed.away)
}

spec fn has_same_match(matches: [Match], typed: Match) -> Bool {
  any game in matches { is_same_match(game, typed) }
}

spec fn is_same_group(group: Group, typed: Group) -> Bool {
  group == Group { ..typed, teams: group.teams, matches: group.matches }
    and are_same_matches(group.matches, typed.matches)
    and group.teams.size == typed.teams.size
    and every at, team in group.teams { team_key(team) == team_key(typed.teams[at]) }
}

spec fn is_in(group: Group, name: Str) -> Bool {
  group.teams.has(name) or any game in group.matches { game.home == name or game.away == name }
}

spec fn has_spelling(season: Season, name: Str) -> Bool {
  has_group_bye_or_match(season, name) or any group in season.groups { is_in(group, name) }
}

type Spellings { by_key: Map<Text, Text> }
  claim every key, spelling in @by_key { team_key(spelling) == key }

spec fn Spellings.keeps(self, name: Str) -> Bool {
  any _, spelling in @by_key { spelling == name }
}

spec fn Spellings.extends(self, earlier: Spellings) -> Bool {
  every key, spelling in earlier.by_key { @by_key.get(key) == spelling }
}

// The first spelling that's seen is the one that's kept.
fn Spellings.respell(edit self, edit team: Text) {
  team = @by_key.get_or_insert(team_key(team), team)
}

fn Spellings.respell_group(edit self, edit group: Group) {
  claim @extends(old self) and is_same_group(group, old group)
  claim every name: Text {
    if is_in(group, name) { @keeps(name) }
  }

  for at, edit team in group.teams {
    invariant every done in 0..at {
      @by_key.get(team_key((old group).teams[done])) == group.teams[done]
    }

    @respell(edit team)
  }

  @respell_matches(edit group.matches)
}

fn Spellings.respell_matches(edit self, edit matches: List<Match>) {
  claim @extends(old self) and are_same_matches(matches, old matches)
  claim every game in matches { @keeps(game.home) and @keeps(game.away) }

  for edit game in matches {
    @respell(edit game.home)
    @respell(edit game.away)
  }
}

const apostrophes: List<Char> = "'’‘ʼ´`‛′\u{2035}ʹʻʽꞌ＇".char_list()

// Text that's copied from a PDF can have this and an accent for "í".
const dotless_i = "\u{131}"

// Two names are spellings of one team if they have the same key.
pub fn team_key(name: Str) -> Text {
  folded = unicode.name_key(without(name, is_invisible)).replace(dotless_i, "i")
  without(unicode.nfd(folded), is_often_dropped)
}

pub fn is_blank(name: Str) -> Bool { team_key(name).is_empty() }

fn without(name: Str, is_left_out: fn(Char) -> Bool) -> Text {
  var kept = ""
  for typed in name.chars {
    if not is_left_out(typed) { kept.push_char(typed) }
  }

  kept
}

fn is_often_dropped(typed: Char) -> Bool {
  typed.is_space() or typed is '.' or is_dash(typed) or apostrophes.has(typed) or is_accent(typed)
}

const minus_sign: Char = '\u{2212}'

fn is_dash(typed: Char) -> Bool {
  unicode.category(typed) is :dash_punctuation or typed == minus_sign
}

// A mark that has a script of its own, such as a Hindi vowel, is as good as a letter.
fn is_accent(typed: Char) -> Bool {
  unicode.category(typed) is :nonspacing_mark and unicode.script(typed) is :inherited
}

// Text that's pasted from a web page or a word processor often has these.
fn is_invisible(typed: Char) -> Bool {
  unicode.is_default_ignorable(typed) or (typed.is_unsafe_to_print() and not typed.is_space())
}
