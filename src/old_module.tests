// These tests call the real Python, unless they set its answer.
import ./month { Rating }
import ./samples { Draw, chars_where, month_of, plan_of }

const limits = Limits { max_books: 1, min_size: 1, max_size: 1 }

fn complaint(text: Str) -> Text? {
  _ = read_month(text, limits) catch e { return e.message }
  none
}

test "marks become ratings, in sign-up order" {
  expect read_month("member,A,B,C\nZoe,love,like,maybe\nAnn,,no,\n", limits) == Month {
    titles: ["A", "B", "C"],
    members: [
      Member { name: "Zoe", ratings: [3, 2, 1] },
      Member { name: "Ann", ratings: [0, none, 0] },
    ],
    limits,
  }
}

test "a spreadsheet's export is read" {
  month = read_month("\u{feff}\"name, in full\", \"I, Robot\"\r\n,\r\n Zoë , NO \r\n\r\n", limits)
  expect month.titles == ["I, Robot"]
  expect month.members == [Member { name: "Zoë", ratings: [none] }]
}

test "a mistake is reported with its line" {
  expect complaint("\n") == "the file is empty"
  expect complaint("member;A") == "line 1: expected a heading, and then titles with commas between"
  expect complaint("member,A,") == "line 1: a title is blank"
  expect complaint("member,A\n\n,love") == "line 3: the name is blank"
  expect complaint("member,A,B\nAnn,no") == "line 2: expected 3 cells, but found 2"
  expect complaint("member,A\nAnn,,no") == "line 2: expected 2 cells, but found 3"
  expect complaint("member,A\nAnn,x") == "line 2: \"x\" should be love, like, maybe, no or blank"
  expect complaint("member,A\n\"Ann,no") == "line 2: unexpected end of data"
}

test "a quote that's never closed is reported where it opens" {
  expect complaint("member,A\n\"Ann,no\nBo,no\nCy,no\n") == "line 2: unexpected end of data"
}

test "every mistake in a ballot is reported on the line where that ballot starts" {
  mistake = each("\"Zoe,no", "Zoe,\"no", "\"Zoe\"x,no", "\"Zoe\nLee\",x", "\"Zoe\nLee\"", ",no")
  rows: List<Text> = ["member,A\n", "Ann,no\r\n", "\n", "\"Bo Lee\n\",love\n", "Cy,\n", "Di,like\n"]
  at = each(1..=rows.size)
  above = rows[..at].join("")
  expect complaint("{above}{mistake}\n{rows[at..].join("")}") is some(message)
    and message.starts_with("line {above.count("\n") + 1}: ")
}

test "wherever two stray quotes fall, the file is refused or every ballot is read as it was cast" {
  // A blank cell at the end or the start of a row lets a quote stand right beside a line break.
  rows = [each("member,A,B", "member,A,"), "Ann,love,no", ",,", "Bo,no,", "Cy,,like", ""]
  text = rows.join(each("\n", "\r\n", "\r"))
  cast: List<List<Rating?>> = [[3, none], [none, 0], [0, 2]]

  for second in 0..=text.size {
    for first in 0..=second {
      damaged = "{text[..first]}\"{text[first..second]}\"{text[second..]}"
      month = read_month(damaged, limits) catch _ { continue }
      expect month.members.map(member => member.ratings) == cast
    }
  }
}

fn stray_quote_on(line: Int) -> Text {
  "line {line}: a cell has a line break in it, so look for a stray quote"
}

test "a line break is refused inside any cell, and trimmed from either end of it" {
  line_break = each("\n", "\r\n", "\r")
  (row, column) = (each(0..3), each(0..3))
  var rows: List<List<Text>> = [
    ["member", "Emma", "Dune"],
    ["Ann", "love", "no"],
    ["Bo", "no", "no"],
  ]
  plain = read_month(rows.map(cells => cells.join(",")).join("\n"), limits)

  cell = copy rows[row][column]
  for at in 0..=cell.size {
    rows[row][column] = "\"{cell[..at]} {line_break} {cell[at..]}\""
    text = rows.map(cells => cells.join(",")).join("\n")
    if 0 < at < cell.size {
      expect complaint(text) == stray_quote_on(row + 1)
    } else {
      expect read_month(text, limits) == plain
    }
  }
}

test "a line break comes before any other complaint about its row, but not about an earlier one" {
  titles = each("\"a\nb\"", "\"a\nb\",love", "member,,\"a\nb\"", "member,\"a\nb\",\"a\nb\"")
  expect complaint(titles) == stray_quote_on(1)

  ballot = each("\"a\nb\"", ",\"a\nb\"", "\"a\nb\",x", "Ann,no,\"a\nb\"")
  expect complaint("member,A\n{ballot}") == stray_quote_on(2)
  expect complaint("member,A\n,no\n{ballot}") == "line 2: the name is blank"
}

test "a line break at a cell's edge doesn't hide a whole ballot" {
  expect complaint("member,A,\"\nAnn,love,no\"\nBo,love,no") == stray_quote_on(1)
  expect complaint("member,A,B\n\"Ann,love,no\n\",,") == stray_quote_on(2)
  expect read_month("member,\"Eat, Pray, Love\n\",\"Dr, No\n\"", limits).titles
    == ["Eat, Pray, Love", "Dr, No"]
}

test "a ballot isn't mistaken for the row of titles" {
  expect complaint("Ann,love,no\nBo,like,love\nCy,no,love\n")
    == "line 1: expected \"member\" and the titles, but this looks like a ballot"
}

test "no ballots are accepted without their titles" {
  marks = ["love", "Like", " maybe", "NO", ""]
  var first_ballot = "Ann"
  for _ in 0..each(1..=3) { first_ballot.add(",{marks[each(0..marks.size)]}") }

  second_ballot = first_ballot.replace("Ann", "Bo")
  for start in ["", "\u{feff}", ",,\n"] {
    expect complaint("{start}{first_ballot}\n{second_ballot}\n") is some(message)
      and message.ends_with("this looks like a ballot")
  }
}

test "a book may have the same name as a mark" {
  expect read_month("Member,Love\nAnn,no", limits).titles == ["Love"]
  expect read_month("Your name,Love,Emma\nAnn,no,no", limits).titles == ["Love", "Emma"]
}

test "a repeated title or member is refused, however it's typed" {
  expect complaint("member,Emma,EMMA") == "\"EMMA\" is on the ballot twice"
  expect complaint("member,A\nzoe\u{308},no\nZoë,love") == "\"Zoë\" has more than one ballot"
}

test "two titles or members that would be printed alike are refused" {
  expect complaint("member,A\nAnn\tLee,no\nAnn\x0cLee,no")
    == "\"Ann\x0cLee\" has more than one ballot"
  expect complaint("member,Emma\u{200e},Emma\u{200f}") == "\"Emma\u{200f}\" is on the ballot twice"
}

test "a character that can't be seen doesn't hide a repeat" {
  expect complaint("member,A\nAnn,no\nAnn\u{200b},love")
    == "\"Ann\u{200b}\" has more than one ballot"
  expect complaint("member,Jane Eyre,Jane\u{a0}Eyre") == "\"Jane\u{a0}Eyre\" is on the ballot twice"
}

test "a name or a title with nothing to see is refused" {
  expect complaint("member,A\nAnn,no\n\u{200b},love") == "the name on ballot 2 is blank"
  expect complaint("member,A,\u{feff}") == "title 2 is blank"
}

fn expect_repeat(first: Str, second: Str) {
  expect complaint("member,\"{first}\",\"{second}\"") is some(for_titles)
    and for_titles.ends_with("is on the ballot twice")
  expect complaint("member,A\n\"{first}\",no\n\"{second}\",no") is some(for_members)
    and for_members.ends_with("has more than one ballot")
}

test "no invisible character makes a name, or tells two apart, wherever it is" {
  invisible = chars_where(
    char => unicode.is_default_ignorable(char)
      or (unicode.category(char) == :control and not char.is_space())
  )

  for char in invisible {
    expect_repeat("Zoë Lee", "{char} Z{char}oe{char}\u{308} {char} Lee {char}")
    expect complaint("member,A\n{char} {char},no") is some(message) and message.ends_with("blank")
  }
}

test "no kind or amount of space between words tells two names apart" {
  for space in chars_where(char => unicode.category(char) == :space_separator) {
    expect_repeat("Ann Lee", "Ann{space}Lee")
    expect_repeat("Ann Lee", "{space}Ann {space}Lee{space}")
  }
}

test "names that a reader can tell apart are kept, as they were typed" {
  names: List<Text> = [
    "Jo Ann",
    "Joann",
    "Jo-Ann",
    "Ann Jo",
    "José",
    "Jose",
    "C",
    "C++",
    "22",
    "2²",
    "?",
    "李",
    "王",
    "Mary\u{a0}Lee",
    "Hans\u{ad}peter",
  ]

  month = read_month("member,A\n" + names.map(name => "{name},no\n").join(""), limits)
  expect month.members.map(member => member.name) == names
  expect read_month("member," + names.join(","), limits).titles == names
}

test "a damaged file is read or refused, and never crashes the Python" (at: u8, extra: Text) {
  var text = "member,\"A, B\",C\nAnn,love,no\nBo,,like\n"
  text.insert(Int(at) % text.size, extra)
  _ = complaint(text)
}

test "the old module picks the top vote-getters" {
  month = month_of(["230", "320", "320", "xx3"], books: 2, sizes: (1, 3))
  expect old_plan(month) == plan_of("BAA-")
}

test "the old module fills circles in sign-up order" {
  month = month_of(["10", "10", "30", "3x"], books: 2, sizes: (1, 2))
  expect old_plan(month) == plan_of("AAB-")
}

test "the old module calls off a circle that's too small" {
  month = month_of(["31", "31", "31", "13"], books: 2, sizes: (2, 4))
  expect old_plan(month) == plan_of("AAA-")
}

test "the old module's own result always passes the check" (draw: Draw) {
  _ = old_plan(draw.month())
}

test "an old result that breaks a rule is refused" {
  answers: List<List<(Reader, Book)>> = [
    [(0, 0)],                  // too small
    [(0, 0), (2, 0)],          // ruled out
    [(0, 1), (0, 0), (1, 0)],  // in two circles
    [(0, 0), (3, 0)],          // no such member
    [(0, 2), (1, 2)],          // no such book
    [(0, 0), (1, 0), (1, 0)],  // twice in one circle
  ]

  OldModule.pick_and_fill.answer_next(answers[each(0..answers.size)])
  expect old_plan(month_of(["11", "11", "x1"], books: 2, sizes: (2, 3))) fails BrokenRules {}
}
