// A table doesn't depend on how its group's matches are written down, or on their penalties. None
// of this is run.
part of tables

import ./ranking { Column, entry, points }

// The match without its line or its penalties, and with its teams in alphabetical order.
spec fn plain_result(game: Match) -> Match {
  if game.home <= game.away { return Match { ..game, line: 0, shoot_out: none } }
  outcome: results.Outcome = match game.outcome {
    :played(home, away) => :played(away, home)
    :walkover(:home) => :walkover(:away)
    :walkover(:away) => :walkover(:home)
  }

  Match { line: 0, home: game.away, away: game.home, outcome }
}

spec fn are_same_results(a: [Match], b: [Match]) -> Bool {
  is_permutation(a.map(game => plain_result(game)), b.map(game => plain_result(game)))
}

pub proof fn the_same_results_give_the_same_table(a: Group, b: Group) {
  require a.teams == b.teams and are_same_results(a.matches, b.matches)
  claim rank(a) == rank(b)

  same_totals(a.matches, b.matches)
  prove every team: Text { position(a, team) == position(b, team) } by { same_position(a, b, team) }
}

// The matches are the same, but for any shoot-outs.
pub spec fn differ_only_in_penalties(a: [Match], b: [Match]) -> Bool {
  a.size == b.size and every at, game in a { game == Match { ..b[at], shoot_out: game.shoot_out } }
}

pub proof fn penalties_never_change_a_table(a: Group, b: Group) {
  require a.teams == b.teams and differ_only_in_penalties(a.matches, b.matches)
  claim rank(a) == rank(b)

  prove a.matches.map(game => plain_result(game)) == b.matches.map(game => plain_result(game))

  the_same_results_give_the_same_table(a, b)
}

proof fn same_position(a: Group, b: Group, team: Text) {
  require a.teams == b.teams and are_same_results(a.matches, b.matches)
  claim position(a, team) == position(b, team)

  prove every other in a.teams { is_above(a, other, team) == is_above(b, other, team) } by {
    same_order(a, b, other, team)
  }
}

proof fn same_order(a: Group, b: Group, first: Text, second: Text) {
  require a.teams == b.teams and are_same_results(a.matches, b.matches)
  claim is_above(a, first, second) == is_above(b, first, second)

  same_totals(a.matches, b.matches)
  same_meetings(a.matches, b.matches)

  // The tie-breaks may count just the level teams' meetings, so those totals have to agree too.
  same_totals(among_level(a.matches), among_level(b.matches))
  level = points(a.matches, second)
  prove level_count(a, level) == level_count(b, level)
  prove level_has_walkover(a, level) == level_has_walkover(b, level)

  // Naming the totals that the tie-breaks compare keeps the search short.
  prove are_same_totals(a.matches, b.matches, first)
    and are_same_totals(a.matches, b.matches, second)
  prove are_same_totals(among_level(a.matches), among_level(b.matches), first)
  prove are_same_totals(among_level(a.matches), among_level(b.matches), second)
}

spec fn are_same_totals(a: [Match], b: [Match], team: Str) -> Bool {
  total(a, team, :won) == total(b, team, :won)
    and total(a, team, :drawn) == total(b, team, :drawn)
    and total(a, team, :scored) == total(b, team, :scored)
    and total(a, team, :conceded) == total(b, team, :conceded)
}

proof fn same_totals(a: [Match], b: [Match]) {
  require are_same_results(a, b)
  claim every team: Text {
    every column: Column { total(a, team, column) == total(b, team, column) }
  } by {
    same_total(a, b, team, column)
  }
}

proof fn same_total(a: [Match], b: [Match], team: Text, column: Column) {
  require are_same_results(a, b)
  claim total(a, team, column) == total(b, team, column)

  // Each total is that of the plain results, and those differ only in their order.
  plain_total(a, team, column)
  plain_total(b, team, column)
  permutation_sum(
    a.map(game => plain_result(game)),
    b.map(game => plain_result(game)),
    game => entry(game, team, column),
  )
}

proof fn plain_total(matches: [Match], team: Text, column: Column) {
  claim total(matches.map(game => plain_result(game)), team, column) == total(matches, team, column)
}

spec fn are_level_on_points(matches: [Match], game: Match) -> Bool {
  points(matches, game.home) == points(matches, game.away)
}

proof fn same_meetings(a: [Match], b: [Match]) {
  require are_same_results(a, b)
  claim are_same_results(among_level(a), among_level(b))

  same_totals(a, b)
  prove among_level(b) == b.filter(game => are_level_on_points(a, game))
  plain_meetings(a, a)
  plain_meetings(a, b)
}

proof fn plain_meetings(all: [Match], matches: [Match]) {
  claim matches.filter(game => are_level_on_points(all, game)).map(game => plain_result(game))
    == matches.map(game => plain_result(game)).filter(game => are_level_on_points(all, game))
}
