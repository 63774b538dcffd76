// The rule for whether two names, or two titles, are the same.
import unicode

const dot_above = '\u{307}'

// What's left of a name without its case, its extra spaces and the characters that can't be read,
// and with one kind of i and one kind of apostrophe.
pub fn visible_key(name: Str) -> Text {
  var visible = ""
  for char in name.chars {
    if is_legible(char) { visible.push_char(char) }
  }

  // This comes last, since folding the case can bring out an i or an apostrophe, as from ﬁ or ŉ.
  merge_variants(unicode.name_key(unicode.words(visible).join(" ")))
}

fn merge_variants(folded: Str) -> Text {
  var merged = "", is_on_i = false
  for char in unicode.nfd(folded).chars {
    if is_on_i and char == dot_above { continue }

    is_on_i = char is 'i' | 'ı' or (is_on_i and sorts_before_dot(char))
    merged.push_char(match char {
      'ı' => 'i'
      '\u{2018}' | '\u{2019}' | '\u{2bc}' => '\''
      else => char
    })
  }

  merged
}

// NFD puts a mark that's below a letter, or through it, between the letter and its dot.
fn sorts_before_dot(char: Char) -> Bool { unicode.nfd("{dot_above}{char}") == "{char}{dot_above}" }

// The report prints every control character as U+FFFD, so neither can tell two names apart.
fn is_legible(char: Char) -> Bool {
  not (char.is_unsafe_to_print() or char == '\u{fffd}' or unicode.is_default_ignorable(char))
}
