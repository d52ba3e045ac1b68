// Makes slips in typing the name of one of the board's teams, such as T12.
import random

const gaps: List<Text> = [
  "",
  "",
  " ",
  "\t",
  "\u{a0}",
  ".",
  "-",
  "'",
  "’",
  "´",
  "\u{200b}",
  ". ",
  "–",
  "−",
]

// Types a name with its case, accents, spaces and punctuation chosen at random.
pub fn mistyped(name: Str, edit rng: random.Rng) -> Text {
  var typed = ""
  for letter in name.chars {
    ways: List<Text> = match letter {
      'T' => ["T", "t", "Ṫ", "ť", "t\u{301}", "T\u{323}\u{302}"]
      else => ["{letter}"]
    }

    typed.add(ways[rng.below(ways.size)])
    typed.add(gaps[rng.below(gaps.size)])
  }

  typed
}
