import ./samples { month_of, plan_of, with_missed }

test "any seat is better than none, and a book that's rated the same is no change" {
  month = month_of(["00", "13", "00", "31", "22", "11"], books: 2, sizes: (1, 6))
  expect Score.of(plan_of("AB-BB-"), month, plan_of("-AAAA-"))
    == Score { placed: 4, made_up: 0, total_rating: 6, gained: 2, lost: 2 }
}

test "the missed months of everyone who's placed are made up" {
  month = with_missed(month_of(["0", "3", "3", "1"], books: 1, sizes: (1, 4)), "6012")
  expect Score.of(plan_of("AA-A"), month, plan_of("AAA-")).made_up == 8
}

test "members come first, then missed months, then ratings and then losses" {
  base = Score { placed: 5, made_up: 3, total_rating: 9, gained: 1, lost: 1 }
  expect Score { ..base, placed: 6, made_up: 0, total_rating: 0, lost: 5 }.beats(base)
  expect Score { ..base, made_up: 4, total_rating: 0, lost: 5 }.beats(base)
  expect Score { ..base, total_rating: 10, lost: 4 }.beats(base)
  expect Score { ..base, lost: 0 }.beats(base)
  expect not Score { ..base, gained: 2 }.beats(base)
}
