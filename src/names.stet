// Says which names are spellings of one team.
import unicode

const apostrophes: List<Char> = "'’‘ʼ´`‛′\u{2035}ʹʻʽꞌ＇".char_list()

// Text that's copied from a PDF can have this and an accent for "í".
const dotless_i = "\u{131}"

// Two names are spellings of one team if they have the same key.
pub fn team_key(name: Str) -> Text {
  folded = unicode.name_key(without(name, is_invisible)).replace(dotless_i, "i")
  without(unicode.nfd(folded), is_often_dropped)
}

pub fn is_blank(name: Str) -> Bool { team_key(name).is_empty() }

fn without(name: Str, is_left_out: fn(Char) -> Bool) -> Text {
  var kept = ""
  for typed in name.chars {
    if not is_left_out(typed) { kept.push_char(typed) }
  }

  kept
}

fn is_often_dropped(typed: Char) -> Bool {
  typed.is_space() or typed is '.' or is_dash(typed) or apostrophes.has(typed) or is_accent(typed)
}

const minus_sign: Char = '\u{2212}'

fn is_dash(typed: Char) -> Bool {
  unicode.category(typed) is :dash_punctuation or typed == minus_sign
}

// A mark that has a script of its own, such as a Hindi vowel, is as good as a letter.
fn is_accent(typed: Char) -> Bool {
  unicode.category(typed) is :nonspacing_mark and unicode.script(typed) is :inherited
}

// Text that's pasted from a web page or a word processor often has these.
fn is_invisible(typed: Char) -> Bool {
  unicode.is_default_ignorable(typed) or (typed.is_unsafe_to_print() and not typed.is_space())
}
