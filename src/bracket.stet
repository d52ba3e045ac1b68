// Paints rounds side by side, with a line from each tie to its winner's next.
import printf
import unicode { display_width, pad_end, pad_start }
import ./draw { Draw, Place }
import ./results { Side }
import ./rounds { Round }

// The rows of a tie's two teams, and the one between them where its winner's line starts.
type Rows { home: Size, winner: Size, away: Size }

pub fn paint_bracket(draw: Draw, all_rounds: [Round]) -> List<Text> {
  var lines = List<Text>(), rows = Map<Size, Rows>()
  ends = last_places(draw, all_rounds)
  for index in ends {
    lines.push("")  // The first of these holds the rounds' names, and the rest are gaps.
    _ = add_rows(draw, index, edit lines, edit rows)
  }

  var left = 0
  for round in all_rounds { left = paint_round(draw, round, rows, left, edit lines) }
  for index in ends {
    lines[rows[index].winner].add("─ {draw.places[index].tie.winner() else "(not settled)"}")
  }

  lines
}

// The places that lead to no other in these rounds.
fn last_places(draw: Draw, all_rounds: [Round]) -> List<Size> {
  places = all_rounds.flat_map(round => round.places)
  feeders = Set.of(
    places.flat_map(index => Side.all.filter_map(side => draw.feeder(draw.places[index], side)))
  )
  places.filter(index => not feeders.has(index)).sorted()
}

// Adds empty lines for a place and all that lead to it, and returns its winner's row.
fn add_rows(draw: Draw, index: Size, edit lines: List<Text>, edit rows: Map<Size, Rows>) -> Size {
  home_feeder = draw.feeder(draw.places[index], :home)
  away_feeder = draw.feeder(draw.places[index], :away)

  // The earlier tie goes on top, so that the numbers mostly run down the page.
  is_flipped = home_feeder is some(home) and away_feeder is some(away) and away < home
  (upper, lower) = if is_flipped { (away_feeder, home_feeder) } else { (home_feeder, away_feeder) }
  top = if upper is some(feeder) {
    add_rows(draw, feeder, edit lines, edit rows)
  } else {
    add_row(edit lines)
  }

  winner = add_row(edit lines)
  bottom = if lower is some(feeder) {
    add_rows(draw, feeder, edit lines, edit rows)
  } else {
    add_row(edit lines)
  }

  rows[index] = if is_flipped {
    Rows { home: bottom, winner, away: top }
  } else {
    Rows { home: top, winner, away: bottom }
  }

  winner
}

fn add_row(edit lines: List<Text>) -> Size {
  lines.push("")
  lines.size - 1
}

// Paints a round in the column that starts at `left`, and returns where the next one starts.
fn paint_round(
  draw: Draw,
  round: Round,
  rows: Map<Size, Rows>,
  left: Int,
  edit lines: List<Text>,
) -> Int {
  var name_width = 0, scores_width = 0
  for index in round.places {
    for side in Side.all {
      name_width = max(name_width, display_width(entrant(draw, draw.places[index], side)))
      scores_width = max(scores_width, scores(draw.places[index], side).size)
    }
  }

  // A space comes before and after the scores, and then at least one dash.
  right = left + max(name_width + scores_width + 3, round.name.size)
  lines[0] = pad_end(lines[0], left) + round.name
  for index in round.places {
    place = draw.places[index]
    Rows { home, winner, away } = rows[index]
    for side in Side.all {
      row = if side is :home { home } else { away }
      if draw.feeder(place, side) is not none { lines[row] = pad_end(lines[row], left - 1, '─') }
      label = "{pad_end(entrant(draw, place, side), name_width)} {scores(place, side)} "
      lines[row] = pad_end(pad_end(lines[row], left) + label, right, '─')
      lines[row].add(if row < winner { "┐" } else { "┘" })
    }

    lines[winner] = pad_start("[{index + 1}] ", right)
    for row in min(home, away) + 1..max(home, away) {
      lines[row] = pad_end(lines[row], right)
      lines[row].add(if row == winner { "├" } else { "│" })
    }
  }

  right + display_width("├─ ")
}

// A team's name, and where it came from if no line shows that.
fn entrant(draw: Draw, place: Place, side: Side) -> Text {
  team = place.tie.team(side)
  name = printf.replace_control_chars(team)  // It has to be measured as it will be printed.
  previous = place.previous(side) else return name
  if draw.feeder(place, side) is not none { return name }

  verb = match draw.places[previous].tie.winner() {
    none => "drew"
    some(winner) => if winner == team { "won" } else { "lost" }
  }

  "{name} ({verb} {previous + 1})"
}

// One team's score in each of a tie's matches.
fn scores(place: Place, side: Side) -> Text {
  team = place.tie.team(side)
  place.tie.matches
    .map(game => game.score_text(if game.home == team { :home } else { :away }))
    .join(", ")
}
