const sample: List<Text> = [
  "Reading Dune (1965) (2)",
  "  Ann",
  "  Bo",
  "Reading Emma (1)",
  "  Cy",
  "Left out (1)",
  "  Dee",
  "Left out again (1)",
  "  Eli",
  "Against the old result",
  "  Members placed: 3 of 5 (was 2)",
  "  Missed months made up: 10 (was 0)",
  "  Total rating: 6 (was 6)",
  "  Readers who gained: 1",
  "  Readers who lost: 0",
]

fn sample_report() -> PastReport {
  seats: List<(Text, Text?)> = [
    ("ann", "dune (1965)"),
    ("bo", "dune (1965)"),
    ("cy", "emma"),
    ("dee", none),
    ("eli", none),
  ]

  PastReport { seats: Map.of_pairs(seats) }
}

fn complaint(lines: [Text]) -> Text? {
  _ = read_reports(lines.join("\n")) catch e { return "{e.line}: {e.message}" }
  none
}

fn blamed(lines: [Text]) -> Int? {
  _ = read_reports(lines.join("\n")) catch e { return e.line }
  none
}

fn with_line(number: Int, text: Str) -> List<Text> {
  var lines = sample
  lines[number - 1] = text
  lines
}

test "a file with nothing in it has no reports" {
  expect read_reports(each("", "\n \r\n", "\u{feff}")) == []
}

test "blank lines, CRLF and byte-order marks make no difference" {
  line_end = each("\n", "\r\n", "\n\n", "\r\n \t\r\n")
  text = each("", "\u{feff}", "\u{feff}\n") + sample.join(line_end)
  expect read_reports(text + line_end + text) == [sample_report(), sample_report()]
}

test "the closing figures aren't checked, and missed months needn't be among them" {
  expect read_reports(with_line(12, "").join("\n")) == [sample_report()]
  expect blamed(with_line(11, "  Members placed: 99999999999999999999 of 0 (was 7)")) is none
}

test "a stray line is blamed wherever it is" {
  stray: Text = each("March", "Zoe", " Zoe", "\tZoe", "Reading Kim", "Members (1)", "  \u{ad}")
  lines = sample + [""] + sample
  at = each(0..=lines.size)
  expect blamed(lines[..at] + [stray] + lines[at..]) == at + 1
}

test "a line that's nearly right is blamed" {
  (number, text) = each(
    (1, "Reading (2)"),
    (1, "Reading \u{200b} (2)"),
    (1, "Reading Dune(2)"),
    (1, "Reading Dune (+2)"),
    (1, "Reading Dune (02)"),
    (1, "Reading Dune ()"),
    (1, "Reading Dune (99999999999999999999)"),
    (1, "reading Dune (2)"),
    (4, "Reading DUNE (1965) (1)"),
    (8, "Left out (1)"),
    (8, "Reading Kim (1)"),
    (11, "  Members placed: 3 of 5"),
    (12, "  Missed months made up: -1 (was 0)"),
    (13, "  Total rating: six (was 6)"),
    (15, "  Readers who lost: 0 or so"),
    (15, "Readers who lost: 0"),
  )

  expect blamed(with_line(number, text)) == number
}

test "a report's parts have to be there, in their order" {
  expect blamed(sample[each(1, 5, 7, 9, 10)..]) == 1
  expect blamed([no_circle] + sample) == 2
  expect blamed([no_circle] + sample[each(5, 7, 9)..]) is none
  expect blamed(sample[..5] + [no_circle] + sample[5..]) == 6
  expect blamed(sample[..5] + sample[7..9] + sample[5..7] + sample[9..]) == 8
  expect blamed(sample[..5] + ["Left out (0)"] + sample[7..]) == 6
  missing = each(11, 13, 14, 15)
  expect blamed(with_line(missing, "") + sample) == missing + 1
}

test "a wrong count is blamed on its heading" {
  (heading, name) = each((1, 3), (4, 5), (6, 7), (8, 9))
  expect blamed(with_line(name, "")) == heading
  expect blamed(sample[..name] + ["  Zoe"] + sample[name..]) == heading
  expect blamed(sample[..name] + ["  Zoe"]) == heading
}

test "a member who's named twice in a report is blamed the second time" {
  (first, second) = (each(2, 3, 5, 7, 9), each(2, 3, 5, 7, 9))
  expect blamed(with_line(second, "{sample[first - 1].upper_ascii()}\u{200b} "))
    == if first == second { none } else { some(max(first, second)) }
}

test "a last report that stops anywhere is blamed on its last line that isn't blank" {
  kept = each(1..sample.size)
  expect complaint(sample + sample[..kept] + ["", " ", ""])
    == "{sample.size + kept}: the last report stops before \"Readers who lost\""
}

test "a complaint says what's wrong" {
  expect complaint(["March"])
    == "1: expected \"Reading TITLE (#)\" or \"No circle could be formed.\""
  expect complaint(with_line(3, "")) == "1: the heading says 2, but the list has 1"
  expect complaint(with_line(5, "  ANN")) == "5: \"ANN\" is named twice in one report"
  expect complaint(with_line(14, "")) == "15: expected \"  Readers who gained: #\""
}

test "a damaged file is read or refused, and never crashes" (at: u16, cut: u8, extra: Text) {
  text = sample.join("\n")
  start = Int(at) % text.size
  _ = blamed(["{text[..start]}{extra}{text[min(start + cut, text.size)..]}"])
}
