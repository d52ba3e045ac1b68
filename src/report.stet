// All that's printed for one season.
import printf
import ./bracket { draw_bracket }
import ./defeats { Defeats }
import ./draw { Draw, Section }
import ./flags { Flag, find_flags }
import ./listing { list_rounds }
import ./names
import ./results { Season }
import ./rounds

// Results that aren't really a championship, such as a league's, can chain into hundreds of rounds.
// A bracket of those would be too wide to read, so they're listed instead.
const max_bracket_rounds = 12

pub data Report { text: Text, has_flags: Bool }

pub fn season_report(season: Season, as_list: Bool) -> Report {
  tidied = names.tidy(season)
  draw = Draw.rebuild(tidied.season)
  champion = Defeats.follow(draw).champion(draw)
  var lines: List<Text> = [season.title, structure(season)]
  for section in Section.all {
    section_rounds = rounds.arrange(draw, section, has_champion: champion is not none)
    if section_rounds.is_empty() { continue }
    lines.push("")
    lines += if as_list or section_rounds.size > max_bracket_rounds {
      list_rounds(draw, section_rounds)
    } else {
      draw_bracket(draw, section_rounds)
    }
  }

  lines.push("")
  if champion is some(team) { lines.push("Champions: {team}") }
  found = find_flags(draw, tidied.self_matches)
  lines += flag_lines(found)

  // Names come from the archive, so they mustn't be able to control the terminal.
  text = lines.map(line => "{printf.replace_control_chars(line)}\n").join("")
  Report { text, has_flags: not found.is_empty() }
}

fn structure(season: Season) -> Text {
  teams = season.team_count.with_noun("team", "teams")
  match season.back_door {
    0 => "{teams}, knockout"
    1 => "{teams}, with a second chance for those beaten in round 1"
    else => "{teams}, with a second chance for those beaten in rounds 1 to {season.back_door}"
  }
}

fn flag_lines(found: [Flag]) -> List<Text> {
  found.map(flag => "FLAG line {flag.line}: {flag.misfit.message()}")
}
