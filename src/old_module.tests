// These tests call the real Python.

const limits = Limits { max_books: 1, min_size: 1, max_size: 1 }

fn complaint(text: Str) -> Text? {
  _ = read_month(text, limits) catch e { return e.message }
  none
}

test "marks become ratings, in sign-up order" {
  expect read_month("member,A,B,C\nZoe,love,like,maybe\nAnn,,no,\n", limits) == Month {
    titles: ["A", "B", "C"],
    members: [
      Member { name: "Zoe", ratings: [3, 2, 1] },
      Member { name: "Ann", ratings: [0, none, 0] },
    ],
    limits,
  }
}

test "a spreadsheet's export is read" {
  month = read_month("\u{feff}\"name, in full\", \"I, Robot\"\r\n,\r\n Zoë , NO \r\n\r\n", limits)
  expect month.titles == ["I, Robot"]
  expect month.members == [Member { name: "Zoë", ratings: [none] }]
}

test "a mistake is reported with its line" {
  expect complaint("\n") == "the file is empty"
  expect complaint("member;A") == "line 1: expected a heading, and then titles with commas between"
  expect complaint("member,A,") == "line 1: a title is blank"
  expect complaint("member,A\n\n,love") == "line 3: the name is blank"
  expect complaint("member,A,B\nAnn,no") == "line 2: expected 3 cells, but found 2"
  expect complaint("member,A\nAnn,,no") == "line 2: expected 2 cells, but found 3"
  expect complaint("member,A\nAnn,x") == "line 2: \"x\" should be love, like, maybe, no or blank"
  expect complaint("member,A\n\"Ann,no") == "line 2: unexpected end of data"
}

test "a repeated title or member is refused, however it's typed" {
  expect complaint("member,Emma,EMMA") == "\"EMMA\" is on the ballot twice"
  expect complaint("member,A\nzoe\u{308},no\nZoë,love") == "\"Zoë\" has more than one ballot"
}

test "a damaged file is read or refused, and never crashes the Python" (at: u8, extra: Text) {
  var text = "member,\"A, B\",C\nAnn,love,no\nBo,,like\n"
  text.insert(Int(at) % text.size, extra)
  _ = complaint(text)
}
