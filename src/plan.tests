import ./model
import ./samples { Draw, month_of, plan_of, with_missed }

fn is_allowed(seats: Str) -> Bool {
  month = month_of(["300", "300", "300", "030", "030", "x30"], books: 2, sizes: (2, 3))
  plan_of(seats).keeps_rules(month)
}

test "circles may be as small or as large as the limits, and anyone may be left out" {
  expect is_allowed(each("AAABBB", "CC--BB", "AA----", "------"))
}

test "a circle can't be too small or too large" { expect not is_allowed(each("AAAB--", "AAAABB")) }
test "a book that's ruled out can't be given" { expect not is_allowed("BBBAAA") }
test "there can't be too many books" { expect not is_allowed("AABBCC") }
test "a book has to be on the ballot" { expect not is_allowed("AAADDD") }
test "there's a seat for each member" { expect not is_allowed(each("", "AAABB", "AAABBB-")) }

expect plan_of("CA-C").placed() == 3

// The claims only say that the check lets nothing bad through. One that refused too much would stop
// the command on good ballots.
test "a plan is refused only if it breaks a limit" (draw: Draw) {
  month = draw.month()
  for seats in model.every_seating(month) {
    expect Plan { seats }.keeps_rules(month) == (model.books_if_allowed(month, seats) is not none)
  }
}

test "a member is passed over only for someone with fewer missed months, and a book they'd read" {
  month = with_missed(month_of(["33", "0x", "33"], books: 2, sizes: (1, 2)), "122")
  expect plan_of(each("A-B", "BA-", "A--")).passes_anyone_over(month)
  expect not plan_of(each("B-A", "-A-", "AAB", "---")).passes_anyone_over(month)
}
