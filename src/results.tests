fn played(home: (Number, Number), away: (Number, Number)) -> Match {
  outcome =
    Outcome.played(Score { goals: home.0, points: home.1 }, Score { goals: away.0, points: away.1 })
  Match { line: 1, home: "Ballybeg", away: "Kilmore", outcome }
}

test "a goal beats two points, draws with three and loses to four" {
  expect played((1, 0), (0, 2)).winner() == "Ballybeg"
  expect played((1, 0), (0, 3)).is_drawn()
  expect played((1, 0), (0, 4)).winner() == "Kilmore"
}

test "the team that scores more often can lose" {
  expect played((0, 14), (4, 3)).loser() == "Ballybeg"
}

test "a shoot-out settles level scores, and never overturns a higher total" {
  shoot_out = ShootOut { home: 3, away: 4 }
  expect Match { ..played((1, 0), (0, 3)), shoot_out }.winner() == "Kilmore"
  expect Match { ..played((1, 0), (0, 2)), shoot_out }.winner() == "Ballybeg"
}
