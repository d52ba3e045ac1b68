// All that's printed for one season.
import printf
import ./draw { Draw }
import ./listing { list_rounds }
import ./results { Season }
import ./rounds

pub fn season_report(season: Season) -> Text {
  draw = Draw.rebuild(season)
  var lines: List<Text> = [season.title, ""]
  lines += list_rounds(draw, rounds.arrange(draw))

  // Names come from the archive, so they mustn't be able to control the terminal.
  lines.map(line => "{printf.replace_control_chars(line)}\n").join("")
}
