// All that's printed for one season.
import printf
import ./draw { Draw, Section }
import ./listing { list_rounds }
import ./results { Season }
import ./rounds

pub fn season_report(season: Season) -> Text {
  draw = Draw.rebuild(season)
  var lines: List<Text> = [season.title]
  for section in Section.all {
    section_rounds = rounds.arrange(draw, section)
    if section_rounds.is_empty() { continue }
    lines.push("")
    lines += list_rounds(draw, section_rounds)
  }

  // Names come from the archive, so they mustn't be able to control the terminal.
  lines.map(line => "{printf.replace_control_chars(line)}\n").join("")
}
