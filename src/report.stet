// All that's printed for an archive, and for each of its seasons.
part passing

import printf
import ./bracket { paint_bracket }
import ./champions { find_champion }
import ./defeats { Defeats }
import ./draw { Draw, Section }
import ./flags { Flag, find_flags }
import ./listing { list_group, list_rounds }
import ./results { RawSeason }
import ./rounds
import ./season { Season, tidy }

// Results that aren't really a championship, such as a league's, can chain into hundreds of rounds.
// A bracket of those would be too wide to read, so they're listed instead.
const max_bracket_rounds = 12

pub data Report { text: Text, has_flags: Bool }

pub fn archive_report(seasons: [RawSeason], as_list: Bool) -> Report {
  claim result.text == seasons.map(season => season_report(season, as_list).text).join("\n")
  claim result.has_flags == any season in seasons { season_report(season, as_list).has_flags }

  reports = seasons.map(season => season_report(season, as_list))
  Report {
    text: reports.map(each => each.text).join("\n"),
    has_flags: reports.any(each => each.has_flags),
  }
}

pub fn season_report(raw: RawSeason, as_list: Bool) -> Report {
  spec rebuilt = Draw.rebuild(tidy(raw))
  spec winners = find_champion(rebuilt, Defeats.follow(rebuilt))
  spec misfits = find_flags(rebuilt)
  claim result.text
    == body_text(rebuilt, winners is not none, as_list) + verdict_text(winners, misfits)
  claim result.has_flags == (misfits.size > 0)

  draw = Draw.rebuild(tidy(raw))
  champion = find_champion(draw, Defeats.follow(draw))
  found = find_flags(draw)
  text =
    body_text(draw, has_champion: champion is not none, as_list) + verdict_text(champion, found)
  Report { text, has_flags: not found.is_empty() }
}

// All that's above the verdict: the season's heading, each group and each section of its draw, with
// a blank line after each.
fn body_text(draw: Draw, has_champion: Bool, as_list: Bool) -> Text {
  var lines: List<Text> = [draw.season.title, structure(draw.season), ""]
  for group in draw.season.groups {
    lines += list_group(draw.season, group)
    lines.push("")
  }

  for section in Section.all {
    section_rounds = rounds.arrange(draw, section, has_champion)
    if section_rounds.is_empty() { continue }
    lines += if as_list or section_rounds.size > max_bracket_rounds {
      list_rounds(draw, section_rounds)
    } else {
      paint_bracket(draw, section_rounds)
    }

    lines.push("")
  }

  lines.map(line => printed(line)).join("")
}

// A line for the champions if there are any, and then one for each flag.
fn verdict_text(champion: Text?, found: [Flag]) -> Text {
  spec flag_lines = found.flat_map(flag => flag_line(flag).bytes)
  claim if champion is some(team) {
    result.bytes == title_line(team).bytes + flag_lines
  } else {
    result.bytes == flag_lines
  }

  var text: Text = if champion is some(team) { title_line(team) } else { "" }
  for flag in found { text.add(flag_line(flag)) }
  text
}

fn title_line(team: Str) -> Text {
  claim result == printed("Champions: {team}")

  printed("Champions: {team}")
}

fn flag_line(flag: Flag) -> Text {
  claim result == printed("FLAG line {flag.line}: {flag.misfit.message()}")

  printed("FLAG line {flag.line}: {flag.misfit.message()}")
}

// Names come from the archive, so they mustn't be able to control the terminal.
fn printed(line: Str) -> Text {
  claim result.ends_with("\n")
    and every byte in result.bytes[..result.size - 1] { byte >= ' ' and byte != 127 }
  claim result == "{line}\n" or any c in line.chars { c.is_unsafe_to_print() }

  "{printf.replace_control_chars(line)}\n"
}

fn structure(season: Season) -> Text {
  teams = season.team_count.with_noun("team", "teams")
  match season.back_door {
    0 if season.groups.is_empty() => "{teams}, knockout"
    0 => "{teams}, {season.groups.size.with_noun("group", "groups")}, then knockout"
    1 => "{teams}, with a second chance for those beaten in round 1"
    else => "{teams}, with a second chance for those beaten in rounds 1 to {season.back_door}"
  }
}
