// Who is named as champions, and when the title is withheld.
import server/scenarios
import /src/champions { teams_left_in }
import /src/defeats { Defeats }
import /src/main { expect_brackets, expect_listing }
import /src/report { season_report }
import /src/results { RawSeason }
import ./support/board { BackDoor, Format, hold_championship }
import ./support/helpers { byes_for, draw_of }
import ./support/jumbled { InPlay, OneOfFive, jumbled_season }

test "the only team left in isn't champion if it never played in the last round" with scenarios {
  archive = """
    SEASON | 1956 Senior | 4 teams | knockout
    Ballybeg | 1-08 | Kilmore | 0-09
    Glenroe | 2-06 | Ardmore | 0-07
    Kilmore | 1-10 | Glenroe | 0-08
    """

  stdout = """
    1956 Senior
    4 teams, knockout

    Round 1           Round 2
    Ballybeg 1-08 ─┐
               [1] ├─ Ballybeg
    Kilmore  0-09 ─┘

                      Kilmore (lost 1) 1-10 ─┐
                                         [3] ├─ Kilmore
    Glenroe  2-06 ─┐                         │
               [2] ├─ Glenroe          0-08 ─┘
    Ardmore  0-07 ─┘

    FLAG line 1: there's no champion, since Ballybeg is the only team left in but didn't win in the last round
    FLAG line 4: Kilmore plays on after its last permitted defeat, at line 2

    """

  expect_brackets(archive, stdout, exit_code: 1)
}

test "a win in the last second-chance round doesn't make a champion" with scenarios {
  archive = """
    SEASON | 2005 Senior | 4 teams | back door 1
    Ballybeg | 1-08 | Kilmore | 0-09
    Glenroe | 2-06 | Ardmore | 0-07
    Kilmore | 0-12 | Ardmore | 1-08
    Ardmore | 2-09 | Ballybeg | 0-11
    Glenroe | 0-10 | Ardmore | 1-09
    """

  stdout = """
    2005 Senior
    4 teams, with a second chance for those beaten in round 1

    Round 1
      [1] Ballybeg 1-08 beat Kilmore 0-09
      [2] Glenroe 2-06 beat Ardmore 0-07
    Round 2
      [4] Ardmore 2-09 beat Ballybeg 0-11
    Round 3
      [5] Ardmore 1-09 beat Glenroe 0-10

    Second-chance round 1
      [3] Kilmore 0-12 beat Ardmore 1-08

    FLAG line 1: there's no champion, since Kilmore is the only team left in but didn't win in the last round
    FLAG line 5: Ardmore plays on after its last permitted defeat, at line 4
    FLAG line 6: Ardmore plays on after its last permitted defeat, at line 4

    """

  expect_listing(archive, stdout, exit_code: 1)
}

test "a drawn last round makes no champion, which is flagged after the team count" with scenarios {
  archive = """
    SEASON | 1957 Senior | 5 teams | knockout
    Ballybeg | 1-08 | Kilmore | 0-09
    Glenroe | 2-06 | Ardmore | 0-07
    Kilmore | 1-10 | Glenroe | 0-08
    Ballybeg | 1-07 | Kilmore | 0-10
    """

  stdout = """
    1957 Senior
    5 teams, knockout

    Round 1
      [2] Glenroe 2-06 beat Ardmore 0-07
    Round 2
      [1] Ballybeg 1-08 beat Kilmore 0-09
      [3] Kilmore 1-10 beat Glenroe 0-08
    Round 3
      [4] Ballybeg 1-07 drew with Kilmore 0-10

    FLAG line 1: the season states 5 teams, but names 4
    FLAG line 1: there's no champion, since Ballybeg is the only team left in but didn't win in the last round
    FLAG line 4: Kilmore plays on after its last permitted defeat, at line 2
    FLAG line 5: Kilmore plays on after its last permitted defeat, at line 2
    FLAG line 5: the draw between Ballybeg and Kilmore is never replayed

    """

  expect_listing(archive, stdout, exit_code: 1)
}

test "a walkover in the final's replay makes a champion" with scenarios {
  archive = """
    SEASON | 1958 Senior | 4 teams | knockout
    Ballybeg | 1-08 | Kilmore | 0-09
    Glenroe | 2-06 | Ardmore | 0-07
    Kilmore | 1-10 | Glenroe | 0-08
    Ballybeg | 1-07 | Kilmore | 0-10
    Kilmore | scr | Ballybeg | w/o
    """

  stdout = """
    1958 Senior
    4 teams, knockout

    Quarter-final
      [2] Glenroe 2-06 beat Ardmore 0-07
    Semi-finals
      [1] Ballybeg 1-08 beat Kilmore 0-09
      [3] Kilmore 1-10 beat Glenroe 0-08
    Final
      [4] Ballybeg 1-07 drew with Kilmore 0-10
          Replay: Ballybeg had a walkover from Kilmore

    Champions: Ballybeg
    FLAG line 4: Kilmore plays on after its last permitted defeat, at line 2
    FLAG line 5: Kilmore plays on after its last permitted defeat, at line 2
    FLAG line 5: this would be round 3, but the structure allows only 2
    FLAG line 6: Kilmore plays on after its last permitted defeat, at line 2

    """

  expect_listing(archive, stdout, exit_code: 1)
}

test "a stray match beside the final takes away its name, but not the title" with scenarios {
  archive = """
    SEASON | 1959 Senior | 4 teams | knockout
    Ballybeg | 1-08 | Kilmore | 0-09
    Glenroe | 2-06 | Ardmore | 0-07
    Ballybeg | 2-05 | Glenroe | 0-10
    Kilmore | 0-06 | Ardmore | 0-04
    """

  stdout = """
    1959 Senior
    4 teams, knockout

    Semi-finals
      [1] Ballybeg 1-08 beat Kilmore 0-09
      [2] Glenroe 2-06 beat Ardmore 0-07
    Round 2
      [3] Ballybeg 2-05 beat Glenroe 0-10
      [4] Kilmore 0-06 beat Ardmore 0-04

    Champions: Ballybeg
    FLAG line 5: Kilmore plays on after its last permitted defeat, at line 2
    FLAG line 5: Ardmore plays on after its last permitted defeat, at line 3

    """

  expect_listing(archive, stdout, exit_code: 1)
}

test "a stray match that makes a round after the final withholds the title" with scenarios {
  archive = """
    SEASON | 1960 Senior | 4 teams | knockout
    Ballybeg | 1-08 | Kilmore | 0-09
    Glenroe | 2-06 | Ardmore | 0-07
    Ballybeg | 2-05 | Glenroe | 0-10
    Glenroe | 0-06 | Kilmore | 0-04
    """

  stdout = """
    1960 Senior
    4 teams, knockout

    Round 1
      [1] Ballybeg 1-08 beat Kilmore 0-09
      [2] Glenroe 2-06 beat Ardmore 0-07
    Round 2
      [3] Ballybeg 2-05 beat Glenroe 0-10
    Round 3
      [4] Glenroe 0-06 beat Kilmore 0-04

    FLAG line 1: there's no champion, since Ballybeg is the only team left in but didn't win in the last round
    FLAG line 5: Glenroe plays on after its last permitted defeat, at line 4
    FLAG line 5: Kilmore plays on after its last permitted defeat, at line 2
    FLAG line 5: this would be round 3, but the structure allows only 2

    """

  expect_listing(archive, stdout, exit_code: 1)
}

test "the only team in a season with no ties is champion" with scenarios {
  archive = """
    SEASON | 1921 Senior | 1 teams | knockout
    BYE | Ballybeg
    """

  stdout = """
    1921 Senior
    1 team, knockout

    Champions: Ballybeg

    """

  expect_listing(archive, stdout, exit_code: 0)
}

type ListedRound { name: Text, winners: List<Text> = [] }

// Reads the main draw back from a season's listing. Each team's name has to be one word.
fn listed_main_rounds(listing: Str) -> List<ListedRound> {
  var listed = List<ListedRound>()
  [_, main_draw, _, ..] = listing.split_text("\n\n").list() else return []
  for line in main_draw.lines() {
    if not line.starts_with(" ") {
      listed.push(ListedRound { name: line })
    } else if not line.contains(" drew with ") {
      listed[listed.size - 1].winners.push(line.words().list()[1])
    }
  }

  listed
}

// Judges the title by the rounds that are printed, as a reader of the report would.
fn expect_rightful_champions(season: RawSeason) {
  text = season_report(season, as_list: true).text
  listed = listed_main_rounds(text)
  named = text.lines().filter_map(line => line.strip_prefix("Champions: "))
  rebuilt = draw_of(season)
  still_in = teams_left_in(rebuilt.season, Defeats.follow(rebuilt))
  is_withheld = still_in is [team] and listed.last() is some(last) and not last.winners.has(team)
  if still_in is [team] and not is_withheld {
    expect named == [team] and not text.contains("there's no champion")
    expect listed.all(round => round.name != "Final" or round.winners == [team])
  } else {
    expect named.is_empty() and text.count("there's no champion") == 1
    expect listed.all(round => round.name.starts_with("Round "))
  }

  expect text.contains("didn't win in the last round") == is_withheld
}

test "with any one result reversed, the champions agree with the printed draw" (
  format: Format,
  seed: u32,
) {
  var board = hold_championship(format, seed)
  fixture = board.fixtures[board.rng.below(board.fixtures.size)]
  edit decider = board.season.matches[fixture.lines[fixture.lines.size - 1] - 1]
  swap(edit decider.home, edit decider.away)
  expect_rightful_champions(board.season)
}

test "however jumbled the results, the champions agree with the printed draw" (
  games: List<(OneOfFive, InPlay, OneOfFive)>,
  byes: List<OneOfFive>,
  back_door: BackDoor,
) {
  season = RawSeason {
    ..jumbled_season(games, back_door),
    team_count: 5,
    byes: byes_for(byes.map(team => copy team.typed)),
  }

  expect_rightful_champions(season)
}
