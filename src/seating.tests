import ./chairs
import ./model
import ./old_module
import ./samples { Draw, month_of, plan_of, with_missed }

test "a reader gives up a favorite to make room for someone with no other choice" {
  month = month_of(["30", "0x"], books: 2, sizes: (1, 1))
  expect seat_readers(month, [0, 1], plan_of("A-")) == plan_of("BA")
}

test "a whole chain of readers moves down to bring a circle to its minimum" {
  month = month_of(["3xxx", "30xx", "x30x", "xx30"], books: 4, sizes: (1, 2))
  expect seat_readers(month, [0, 1, 2, 3], plan_of("AABC")) == plan_of("ABCD")
}

test "two circles can't both count on the same reader" {
  month = month_of(["3x", "33", "x3", "xx"], books: 2, sizes: (2, 3))
  expect seat_readers(month, [0, 1], plan_of("AA--")) is none
}

test "the last seat goes to the keener reader, and in a tie to whoever had it" {
  expect seat_readers(month_of(["1", "2"], 1, (1, 1)), [0], plan_of("A-")) == plan_of("-A")
  old_plan = plan_of(each("A-", "-A"))
  expect seat_readers(month_of(["2", "2"], 1, (1, 1)), [0], old_plan) == old_plan
}

test "the limits may be far above the number of members" {
  huge = Int.max_value()
  expect seat_readers(month_of(["1", "1"], huge, (1, huge)), [0], plan_of("--")) == plan_of("AA")
  expect seat_readers(month_of(["1", "1"], huge, (huge, huge)), [0], plan_of("--")) is none
}

test "for every set of books, the flow finds the best seating that there is" (draw: Draw) {
  month = draw.month()
  old_plan = old_module.old_plan(month)
  best = model.best_merits(month, old_plan.seats)
  for books in model.book_sets(month) {
    found = seat_readers(month, books, old_plan)
    expect found.map(plan => model.merit(month, plan.seats, old_plan.seats)) == best.get(books)
    if found is some(plan) { expect model.books_if_allowed(month, plan.seats) == books }
  }
}

type CircleCount = Int where 4 <= it <= 16
type SmallSize = Int where 1 <= it <= 4

test "with many circles, the flow still finds the best seating" (
  draw: Draw,
  circles: CircleCount,
  min_size: SmallSize,
  room: SmallSize,
) {
  // Seats are short in some of these months, and readers in others.
  sizes = (min_size, min_size + room - 1)
  month = draw.club(members: 40, titles: circles + 2, books: circles, sizes: sizes)
  old_plan = old_module.old_plan(month)
  books = month.books()[..circles]

  found = seat_readers(month, books, old_plan)
  expect found.map(plan => model.merit(month, plan.seats, old_plan.seats))
    == chairs.best_merit(month, books, old_plan.seats)
  if found is some(plan) { expect model.books_if_allowed(month, plan.seats) == books }
}

// Drawn months seldom need a move that runs through every circle, which is what the prices have to
// allow for. The next tests build such moves.

// A ballot that rules out all but a book and the next one, around a ring.
fn two_choices(title_count: Int, book: Int, rating: Rating, next_rating: Rating) -> Text {
  var marks: List<Text> = List.filled(title_count, "x")
  marks[(book + 1) % title_count] = "{next_rating}"
  marks[book] = "{rating}"
  marks.join("")
}

test "a circle reaches its minimum, however many readers have to give up a favorite" {
  circles = each(2..=60)
  var ballots = List.filled_by(circles - 1, book => two_choices(circles, book, max_rating, 0))
  ballots.push("0" + "x".repeat(circles - 1))
  month = month_of(ballots, books: circles, sizes: (1, 2))

  // Only the last circle is empty, and it takes everyone's move to fill it.
  old_plan = Plan { seats: List.filled_by(circles, reader => some(Book(reader % (circles - 1)))) }
  moved = Plan { seats: List.filled_by(circles, reader => some(Book((reader + 1) % circles))) }
  expect seat_readers(month, month.books(), old_plan) == moved
}

test "one more point of rating outweighs any number of losses, but an equal total doesn't" {
  winners = each(1..=15)
  extra_points = each(Rating(0), 1)

  // If everyone moves on to the next book, each winner gains as much as the losers lose for them.
  var ratings: List<(Rating, Rating)> = [(0, extra_points)]
  ratings.grow_by(winners, (0, max_rating))
  ratings.grow_by(winners * max_rating, (1, 0))

  circles = ratings.size
  ballots = List.filled_by(circles, at => two_choices(circles, at, ratings[at].0, ratings[at].1))
  month = month_of(ballots, books: circles, sizes: (1, 1))
  old_plan = Plan { seats: List.filled_by(circles, reader => some(Book(reader))) }
  moved = Plan { seats: List.filled_by(circles, reader => some(Book((reader + 1) % circles))) }
  expect seat_readers(month, month.books(), old_plan)
    == if extra_points > 0 { moved } else { old_plan }
}

test "one more missed month outweighs any loss of rating, but an equal number doesn't" {
  circles = each(2..=60)
  (missed, rival_missed) = each((1, 0), (6, 5), (6, 6))
  var ballots = List.filled_by(circles - 1, book => two_choices(circles, book, max_rating, 0))
  ballots.push("x".repeat(circles - 1) + "{max_rating}")
  ballots.push("0" + "x".repeat(circles - 1))
  var month = month_of(ballots, books: circles, sizes: (1, 1))
  month.members[circles].missed_months = missed
  month.members[circles - 1].missed_months = rival_missed
  for reader in 0..circles - 1 { month.members[reader].missed_months = 6 }

  // The last member can only be placed if everyone moves on, and the one before them drops out.
  seats = month.books().map(book => some(book))
  old_plan = Plan { seats: seats + [none] }
  moved = Plan { seats: seats[1..] + [none, 0] }
  expect seat_readers(month, month.books(), old_plan)
    == if missed > rival_missed { moved } else { old_plan }
}
