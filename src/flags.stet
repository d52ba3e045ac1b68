// Finds the results that don't fit a season's stated structure.
import ./defeats { Defeats, plays_on }
import ./draw { Draw }

pub type Misfit = | played_on(team: Text, out_line: Int)

pub data Flag { line: Int, misfit: Misfit }

pub fn Misfit.message(self) -> Text {
  match self {
    :played_on(team, out_line) =>
      "{team} plays on after its last permitted defeat, at line {out_line}"
  }
}

spec fn is_flagged(flags: [Flag], team: Str, line: Int) -> Bool {
  any flag in flags {
    flag.line == line and flag.misfit is :played_on(named, _) and named == team
  }
}

// The flags are in order of their lines.
pub fn find_flags(draw: Draw) -> List<Flag> {
  // A team is flagged at every match that it plays after its last permitted defeat, and at no
  // other.
  claim every at, game in draw.season.matches {
    every team: Text {
      if plays_on(draw, team, at) { is_flagged(result, team, game.line) }
    }
  }

  claim every flag in result {
    if flag.misfit is :played_on(team, _) {
      any at, game in draw.season.matches { game.line == flag.line and plays_on(draw, team, at) }
    }
  }

  followed = Defeats.follow(draw)
  followed.played_on.map(found => Flag {
    line: found.line,
    misfit: :played_on(found.team, found.out_line),
  })
}
