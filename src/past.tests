import ./samples { month_of }

// "ab- " has m0 reading a and m1 reading b, leaves m2 out and doesn't name m3.
fn report_of(seats: Str) -> PastReport {
  var report = PastReport { seats: Map() }
  for reader, seat in seats.bytes {
    if seat == ' ' { continue }
    report.seats["m{reader}"] = if seat == '-' { none } else { some("{Char(seat)}") }
  }

  report
}

fn members_after(ballots: [Text], reports: [Str]) -> List<Member> {
  remember(
    month_of(ballots, books: 1, sizes: (1, 1)),
    reports.map(seats => report_of(seats)),
  ).members
}

test "with no earlier months, the members are as they were" {
  expect members_after(["03", "x0"], []) == month_of(["03", "x0"], books: 1, sizes: (1, 1)).members
}

test "months are missed in the latest six reports, whoever those name" {
  members =
    members_after(["1", "1", "1", "1"], ["--z ", "- - ", "-   ", "-   ", "-   ", "- - ", "-z  "])
  expect members.map(member => Int(member.missed_months)) == [6, 0, 2, 0]
  expect members.map(member => member.missed_last_month) == [true, false, false, false]
}

test "a blank rules out a book that was read, however long ago, and any mark stands" {
  members =
    members_after(["00", "10", "20", "30", "x0", "00"], ["aaaaa-", "", "", "", "", "", "zb"])
  expected = month_of(["x0", "1x", "20", "30", "x0", "00"], books: 1, sizes: (1, 1))
  expect members == expected.members
}

test "names and titles that match nothing are ignored" {
  expect members_after(["0"], ["z-a"]) == members_after(["0"], [])
}
