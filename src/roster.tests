import ./samples { month_of, plan_of }

test "circles are in the ballot's order, and readers in sign-up order" {
  month = month_of(["111", "111", "111", "111", "111"], books: 2, sizes: (1, 2))
  roster = Roster.of(plan_of("C-AC-"), month)
  expect roster.circles == [Circle { book: 0, readers: [2] }, Circle { book: 2, readers: [0, 3] }]
  expect roster.left_out == [1, 4]
}

test "those who missed last month are listed apart, if they're left out" {
  var month = month_of(["1", "1", "1", "1"], books: 1, sizes: (1, 1))
  for reader in [0, 1, 3] { month.members[reader].missed_last_month = true }
  roster = Roster.of(plan_of("-A--"), month)
  expect roster.left_out == [2] and roster.left_out_again == [0, 3]
}
