// Prints groups and rounds one below another, with a sentence for each match.
import ./draw { Draw }
import ./results { Group, Match }
import ./rounds { Round }

pub fn list_group(group: Group) -> List<Text> {
  var lines: List<Text> = ["Group {group.name}, top {group.top}"]
  for game in group.matches { lines.push("  {sentence(game)}") }
  lines
}

pub fn list_rounds(draw: Draw, all_rounds: [Round]) -> List<Text> {
  var lines = List<Text>()
  for round in all_rounds {
    lines.push(round.name)
    for index in round.places {
      number = "  [{index + 1}]"
      matches = draw.places[index].tie.matches
      lines.push("{number} {sentence(matches[0])}")
      for replay in matches[1..] {
        lines.push("{" ".repeat(number.size)} Replay: {sentence(replay)}")
      }
    }
  }

  lines
}

fn sentence(game: Match) -> Text {
  match (game.outcome, game.outcome.winning_side()) {
    (:walkover(side), _) => "{game.team(side)} had a walkover from {game.opponent(side)}"
    (:played(home, away), none) => "{game.home} {home} drew with {game.away} {away}"
    (:played(home, away), some(:home)) => "{game.home} {home} beat {game.away} {away}"
    (:played(home, away), some(:away)) => "{game.away} {away} beat {game.home} {home}"
  }
}
