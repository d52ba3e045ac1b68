// Gives each team one spelling, so that a slip in typing can't bring a beaten team back as a new
// one.
import unicode
import ./results { Match, Season }

// A match of a team against itself has no place in a draw, so it's kept out of `season`.
pub data Tidied { season: Season, self_matches: List<Match> }

pub fn tidy(take season: Season) -> Tidied {
  var spellings = Map<Text, Text>()
  for edit team in season.byes { respell(edit team, edit spellings) }
  for edit game in season.matches {
    respell(edit game.home, edit spellings)
    respell(edit game.away, edit spellings)
  }

  self_matches = season.matches.filter(game => game.home == game.away)
  season.matches.retain(game => game.home != game.away)
  Tidied { season, self_matches }
}

// The first spelling that's seen is the one that's kept.
fn respell(edit team: Text, edit spellings: Map<Text, Text>) {
  team = spellings.get_or_insert(team_key(team), team)
}

const other_apostrophes: List<Text> = ["’", "‘", "ʼ", "´", "`"]

// Two names are spellings of one team if they have the same key.
fn team_key(name: Str) -> Text {
  var plain = unicode.words(name).join(" ")
  for mark in other_apostrophes {
    if plain.contains(mark) { plain = plain.replace(mark, "'") }
  }

  unicode.name_key(plain)
}
