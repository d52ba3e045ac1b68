import ./results { RawSeason }
import ./season { tidy }
import ./tests/support/helpers { byes_for, season_of }

fn teams_among(names: List<Text>) -> List<Text> {
  tidy(RawSeason { ..season_of(""), byes: byes_for(names) }).teams()
}

test "case, spacing and the way that an accent or an apostrophe is typed make no difference" {
  expect teams_among(["Cill Mhór", "CILL  MHÓR", "Cill\u{a0}Mho\u{301}r"]) == ["Cill Mhór"]
  expect teams_among(["St Mary's", "St Mary’s"]) == ["St Mary's"]
}

test "any mark that's typed for an apostrophe is one" {
  mark = each("’", "‘", "ʼ", "´", "`", "‛", "′", "\u{2035}", "ʹ", "ʻ", "ʽ", "ꞌ", "＇")
  expect teams_among(["O'Loughlin's", "O{mark}Loughlin{mark}s"]) == ["O'Loughlin's"]
}

test "any dash, and the minus sign, is as good as a hyphen" {
  for dash in "֊־᐀᠆‐‑‒–—―⸗⸚⸺⸻⹀⹝〜〰゠︱︲﹘﹣－\u{10d6e}\u{10ead}−".chars {
    expect teams_among(["Kilmore-Tully", "Kilmore {dash} Tully"]) == ["Kilmore-Tully"]
    expect is_blank("{dash}")
  }
}

test "other marks between two names make another team" {
  mark = each("/", "_", "~", "+", "─")
  expect teams_among(["Kilmore-Tully", "Kilmore{mark}Tully"]).size == 2
}

test "a club's second team is another team" {
  expect teams_among(["Kilmore", "Kilmore B"]).size == 2
}

test "a word that's shortened makes another team" {
  expect teams_among(["St Marys", "Saint Marys"]).size == 2
}

test "so does a vowel that's written as a mark" { expect teams_among(["कल", "कुल"]).size == 2 }

test "a character that can't be seen doesn't make another team" {
  pasted = each("Kil\u{ad}more", "Kilmore\u{200b}", "\u{feff}Kilmore", "Kilmore \u{200e}")
  expect teams_among(["Kilmore", pasted]) == ["Kilmore"]
}

test "no invisible character changes a team, and every letter or digit does" {
  for code in 0..=0x10ffff {
    added = Char.of(u32(code)) else continue
    is_hidden = unicode.is_default_ignorable(added) or unicode.category(added) is :control
    if added.is_space() {
      expect team_key("{added}Cill{added}Mhór{added}") == team_key("Cill Mhór")
    } else if is_hidden {
      expect team_key("{added} Cill {added} Mho{added}\u{301}r{added}") == team_key("Cill Mhór")
    } else if "ʼʹʻʽꞌꞋ\u{374}".char_list().has(added) {
      // Unicode counts these apostrophes as letters.
      expect team_key("A{added}") == team_key("A")
    } else if unicode.is_letter(added) or unicode.is_digit(added) {
      expect team_key("A{added}") != team_key("A")
    }
  }
}

test "any accent on a Latin letter can be left out, however it's typed" {
  for code in 0..=0x2fff {
    accented = Char.of(u32(code)) else continue
    parts = unicode.nfd("{accented}")
    if parts[0].is_letter() {
      expect teams_among([parts[..1], "{accented}", parts]) == [parts[..1]]
    }
  }
}

test "any letter is the same in capitals, with or without an accent" {
  for code in 0..=0x10ffff {
    letter = Char.of(u32(code)) else continue
    capital = unicode.upper("{letter}")
    if capital != "{letter}" {
      expect teams_among([capital, "{letter}", "{letter}\u{301}"]) == [capital]
    }
  }
}

// A part of a name, and some of the ways to type it.
table Piece   | ways: Str {
  letter_i    | "i|I|í|Í|i\u{301}|İ|\u{131}|\u{131}\u{301}"
  letter_o    | "o|O|ó|Ó|o\u{301}|O\u{301}"
  letter_u    | "u|U|ú|Ú|u\u{301}|U\u{301}"
  double_f    | "ff|FF|ﬀ"
  punctuation | "'|’|´|′|.|-| |"
  second_team | " B|  b|\tB|\u{a0}B|B|-b"
}

type Typing { way: u8, is_pasted: Bool }

fn Typing.spell(self, piece: Piece) -> Text {
  ways = piece.ways.split('|').list()
  "{ways[@way % ways.size]}{if @is_pasted { "\u{200b}" } else { "" }}"
}

test "a name is one team however its parts are typed, and another if a part differs" (
  parts: List<(Piece, Typing, Typing)>,
  endings: (Piece, Piece, Typing),
) {
  first = parts.map(part => part.1.spell(part.0)).join("") + endings.2.spell(endings.0)
  second = parts.map(part => part.2.spell(part.0)).join("") + endings.2.spell(endings.1)
  expect teams_among([first, second])
    == if endings.0 == endings.1 { [first] } else { [first, second] }
}
