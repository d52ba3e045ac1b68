// Prints groups and rounds one below another, with a sentence for each match.
import printf
import unicode { display_width, pad_end, pad_start }
import ./draw { Draw }
import ./qualifying { Entry, group_table }
import ./results { Match, Side }
import ./rounds { Round }
import ./season { Season }
import ./stages { Group }
import ./tables { Row }

pub fn list_group(season: Season, group: Group) -> List<Text> {
  var lines: List<Text> = ["Group {group.name}, top {group.top}"]
  for game in group.matches {
    lines.push("  {sentence(game, game.outcome.winning_side())}")
  }

  lines + table_lines(group_table(season, group).sorted_by(entry => entry.row.position))
}

const headings: List<Text> = ["Pos", "Team", "P", "W", "D", "L", "For", "Against", "Pts"]

fn table_lines(entries: [Entry]) -> List<Text> {
  rows = [headings] + entries.map(entry => cells(entry.row))
  var lines: List<Text> = List.filled(rows.size, "")
  for column, heading in headings {
    var width = 0
    for row in rows { width = max(width, display_width(row[column])) }
    for at, row in rows {
      cell = if heading == "Team" {
        pad_end(row[column], width)
      } else {
        pad_start(row[column], width)
      }

      lines[at].add("  {cell}")
    }
  }

  for at, entry in entries {
    if entry.fate is :qualified { lines[at + 1].add("  Q") }
  }

  lines
}

fn cells(row: Row) -> List<Text> {
  record = row.record
  name = printf.replace_control_chars(row.team)  // It has to be measured as it will be printed.
  numbers = [
    record.played(),
    record.won,
    record.drawn,
    record.lost,
    record.scored,
    record.conceded,
    record.points(),
  ]
  ["{row.position}", name] + numbers.map(number => "{number}")
}

pub fn list_rounds(draw: Draw, all_rounds: [Round]) -> List<Text> {
  var lines = List<Text>()
  for round in all_rounds {
    lines.push(round.name)
    for index in round.places {
      number = "  [{index + 1}]"
      matches = draw.places[index].tie.matches
      lines.push("{number} {knockout_sentence(matches[0])}")
      for replay in matches[1..] {
        lines.push("{" ".repeat(number.size)} Replay: {knockout_sentence(replay)}")
      }
    }
  }

  lines
}

fn knockout_sentence(game: Match) -> Text {
  text = sentence(game, game.winning_side())
  if game.is_won_on_penalties() { "{text} on penalties" } else { text }
}

fn sentence(game: Match, winner: Side?) -> Text {
  if game.outcome is :walkover(side) {
    return "{game.team(side)} had a walkover from {game.opponent(side)}"
  }

  home = "{game.home} {game.score_text(:home)}"
  away = "{game.away} {game.score_text(:away)}"
  match winner {
    none => "{home} drew with {away}"
    some(:home) => "{home} beat {away}"
    some(:away) => "{away} beat {home}"
  }
}
