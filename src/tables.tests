import ./reader { read_seasons }

// Ranks the teams A to D after matches such as "A 0-10 B 1-08, C w/o D scr".
fn rows_after(results: Str) -> List<Row> {
  lines = results.split(',').map(result => result.words().list().join(" | "))
  season = read_seasons("SEASON | Senior | 4 teams | knockout\n{lines.join("\n")}")[0]
  rank(Group { line: 0, name: "1", top: 1, teams: ["A", "B", "C", "D"], matches: season.matches })
}

fn positions_after(results: Str) -> List<Int> { rows_after(results).map(row => row.position) }

expect positions_after("") == [1, 1, 1, 1]

test "a win gives 2 points and a draw 1, a goal is three, and a walkover has no score" {
  record = rows_after("A 1-07 B 0-10, C 2-00 A 0-05, D scr A w/o")[0].record
  expect record == Record { won: 1, drawn: 1, lost: 1, scored: 15, conceded: 16, walkovers: 1 }
  expect (record.played(), record.points()) == (3, 3)
}

test "two level teams are separated by their match, and by scores if it's drawn or missing" {
  expect positions_after("A 0-02 B 0-01, B 9-00 C 0-00") == [1, 2, 4, 3]
  expect positions_after("A 0-01 B 0-01, A 0-01 D 0-00, B 0-02 C 0-00") == [2, 1, 4, 3]
  expect positions_after("A 0-01 C 0-00, B 0-02 D 0-01") == [2, 1, 4, 3]
}

test "three level teams are separated by scores alone, even if that leaves two level" {
  expect positions_after("A 0-06 B 0-05, B 0-06 C 0-03, C 0-08 A 0-05") == [3, 1, 2, 4]
  expect positions_after("A 0-02 B 0-01, B 0-02 D 0-01, A 0-01 C 0-02") == [2, 2, 1, 4]
}

test "a level team's walkover leaves only the matches among the level teams to count" {
  circle = "A 0-03 B 0-00, B 0-02 C 0-01, C 0-02 A 0-01"
  expect positions_after("{circle}, A w/o D scr, B 9-00 D 0-00, C 0-01 D 0-00") == [1, 3, 2, 4]
  expect positions_after("A 0-01 B 0-01, A scr C w/o, B 0-00 C 9-00") == [2, 2, 1, 4]
}

test "a walkover between other teams changes nothing for those that are level" {
  expect positions_after("A 0-01 B 0-01, A 0-00 C 0-05, B 0-00 C 0-01, C w/o D scr") == [3, 2, 1, 4]
}
