// The rule for whether two names, or two titles, are the same.
import unicode

// What's left of a name without its case, its extra spaces and the characters that can't be read.
pub fn visible_key(name: Str) -> Text {
  var visible = ""
  for char in name.chars {
    if is_legible(char) { visible.push_char(char) }
  }

  unicode.name_key(unicode.words(visible).join(" "))
}

// The report prints every control character as U+FFFD, so neither can tell two names apart.
fn is_legible(char: Char) -> Bool {
  not (char.is_unsafe_to_print() or char == '\u{fffd}' or unicode.is_default_ignorable(char))
}
