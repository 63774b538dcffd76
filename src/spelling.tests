import ./samples { chars_where }

const apostrophes: List<Text> = ["'", "\u{2018}", "\u{2019}", "\u{2bc}"]
const kinds_of_i: List<Text> = ["I", "i", "ı", "İ", "I\u{307}", "i\u{307}"]

// The characters that aren't among these have no case, and take no part in a normal form.
fn assigned_chars() -> List<Char> {
  chars_where(char => unicode.category(char) is not :unassigned | :private_use)
}

fn expect_match_in_any_case(name: Str) {
  key = visible_key(name)
  expect visible_key(unicode.upper(name)) == key and visible_key(unicode.lower(name)) == key
}

test "every character matches itself in capitals and in small letters" {
  for char in assigned_chars() { expect_match_in_any_case("{char}") }
}

// These are the letters whose case is irregular, and marks above, below and through a letter.
const others: List<Text> = [
  "a",
  "Ş",
  "ß",
  "ẞ",
  "ς",
  "Σ",
  "ŉ",
  "ﬁ",
  "ǰ",
  "ǅ",
  "í",
  "Ị",
  "į",
  " ",
  "-",
  "\u{200b}",
  "\u{301}",
  "\u{307}",
  "\u{323}",
  "\u{328}",
  "\u{335}",
]

type Choice = Int where 0 <= it <= 99
type Piece = i(Choice, Choice) | apostrophe(Choice, Choice) | other(Choice)

fn pick(from: [Text], choice: Choice) -> Text { from[choice % from.size] }

test "a name matches itself in any case, with any kind of i and any apostrophe" (
  pieces: List<Piece>,
) {
  var name = "", retyped = ""
  for piece in pieces {
    (once, again) = match piece {
      :i(first, second) => (pick(kinds_of_i, first), pick(kinds_of_i, second))
      :apostrophe(first, second) => (pick(apostrophes, first), pick(apostrophes, second))
      :other(choice) => (pick(others, choice), pick(others, choice))
    }

    name.add(once)
    retyped.add(again)
  }

  expect visible_key(retyped) == visible_key(name)
  expect_match_in_any_case(name)
}

test "the kinds of i are one letter under any mark" {
  for mark in assigned_chars().filter(char => unicode.category(char) == :nonspacing_mark) {
    for i in kinds_of_i { expect visible_key("{i}{mark}") == visible_key("i{mark}") }
  }
}

test "no other characters become one, and only an i loses a dot" {
  var first_with_key = Map<Text, Text>()
  for char in assigned_chars() {
    if not is_legible(char) or char.is_space() or "ıİ\u{2018}\u{2019}\u{2bc}".contains("{char}") {
      continue
    }

    plain = unicode.name_key("{char}")
    expect first_with_key.get_or_insert(visible_key("{char}"), plain) == plain
  }

  for name in ["j", "z", "í", "ia", "i'", "i-"] {
    expect visible_key("{name}\u{307}") != visible_key(name)
  }
}

test "Weiß still matches Weiss, and a tab is still a control character" {
  expect visible_key("Weiß") == visible_key("Weiss")
  expect visible_key("Ann\tLee") == visible_key("AnnLee")
}
