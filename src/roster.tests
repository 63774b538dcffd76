import ./samples { month_of, plan_of }

test "circles are in the ballot's order, and readers in sign-up order" {
  month = month_of(["111", "111", "111", "111", "111"], books: 2, sizes: (1, 2))
  roster = Roster.of(plan_of("C-AC-"), month)
  expect roster.circles == [Circle { book: 0, readers: [2] }, Circle { book: 2, readers: [0, 3] }]
  expect roster.left_out == [1, 4]
}
