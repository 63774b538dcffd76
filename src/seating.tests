import ./model
import ./old_module
import ./samples { Draw, month_of, plan_of }

test "a reader gives up a favorite to make room for someone with no other choice" {
  month = month_of(["30", "0x"], books: 2, sizes: (1, 1))
  expect seat_readers(month, [0, 1], plan_of("A-")) == plan_of("BA")
}

test "a whole chain of readers moves down to bring a circle to its minimum" {
  month = month_of(["3xxx", "30xx", "x30x", "xx30"], books: 4, sizes: (1, 2))
  expect seat_readers(month, [0, 1, 2, 3], plan_of("AABC")) == plan_of("ABCD")
}

test "two circles can't both count on the same reader" {
  month = month_of(["3x", "33", "x3", "xx"], books: 2, sizes: (2, 3))
  expect seat_readers(month, [0, 1], plan_of("AA--")) is none
}

test "the last seat goes to the keener reader, and in a tie to whoever had it" {
  expect seat_readers(month_of(["1", "2"], 1, (1, 1)), [0], plan_of("A-")) == plan_of("-A")
  old_plan = plan_of(each("A-", "-A"))
  expect seat_readers(month_of(["2", "2"], 1, (1, 1)), [0], old_plan) == old_plan
}

test "the limits may be far above the number of members" {
  huge = Int.max_value()
  expect seat_readers(month_of(["1", "1"], huge, (1, huge)), [0], plan_of("--")) == plan_of("AA")
  expect seat_readers(month_of(["1", "1"], huge, (huge, huge)), [0], plan_of("--")) is none
}

test "for every set of books, the flow finds the best seating that there is" (draw: Draw) {
  month = draw.month()
  old_plan = old_module.old_plan(month)
  best = model.best_merits(month, old_plan.seats)
  all_books = month.books()
  for subset in 0..(1 << all_books.size) {
    books = all_books.filter(book => (subset >> book) % 2 == 1)
    if books.size > month.limits.max_books { continue }

    found = seat_readers(month, books, old_plan)
    expect found.map(plan => model.merit(month, plan.seats, old_plan.seats)) == best.get(books)
    if found is some(plan) { expect model.books_if_allowed(month, plan.seats) == books }
  }
}
