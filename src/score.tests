import ./samples { month_of, plan_of }

test "any seat is better than none, and a book that's rated the same is no change" {
  month = month_of(["00", "13", "00", "31", "22", "11"], books: 2, sizes: (1, 6))
  expect Score.of(plan_of("AB-BB-"), month, plan_of("-AAAA-"))
    == Score { placed: 4, total_rating: 6, gained: 2, lost: 2 }
}

test "members come before ratings, and ratings before losses" {
  base = Score { placed: 5, total_rating: 9, gained: 1, lost: 1 }
  expect Score { ..base, placed: 6, total_rating: 0, lost: 5 }.beats(base)
  expect Score { ..base, total_rating: 10, lost: 4 }.beats(base)
  expect Score { ..base, lost: 0 }.beats(base)
  expect not Score { ..base, gained: 2 }.beats(base)
}
