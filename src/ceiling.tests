// It's proved that a ceiling is high enough. These tests show that it's no higher, or the search
// would be slow.
import ./model
import ./old_module
import ./samples { Draw, month_of, plan_of }

test "some seating reaches the ceiling, if only the one book has a limit" (draw: Draw) {
  month = draw.month()
  old_plan = old_module.old_plan(month)
  favorites = Plan { seats: month.members.map(member => member.favorite(month.books())) }
  seatings = model.every_seating(month)
  for needed in 1..=month.members.size {
    best = seatings
        .filter(seats => seats.count(seat => seat == 0) >= needed)
        .map(seats => model.merit(month, seats, old_plan.seats))
        .max()
      else continue

    score = Recruiting { book: 0, favorites, month, old_plan }.ceiling(needed)
    expect (score.placed, score.made_up, score.total_rating, month.members.size - score.lost)
      == best
  }
}

test "the ceiling is everyone's favorite, less what an included book's readers give up" {
  month = month_of(["31", "32", "30"], books: 2, sizes: (1, 3))
  old_plan = plan_of("AA-")
  to_beat = Score.of(old_plan, month, old_plan)
  expect for_books([0, 1], none, to_beat, month, old_plan).total_rating == 9
  expect for_books([0, 1], 1, to_beat, month, old_plan).total_rating == 8
}

test "a book needs its minimum, or the readers whom the other circles can't hold" {
  ballots: List<Text> = List.filled(12, "000")
  month = month_of(ballots, books: 3, sizes: (2, 4))
  expect [0, 10, 11, 12].map(placed => readers_needed([0, 1, 2], Size(placed), month))
    == [2, 2, 3, 4]
  expect readers_needed([0, 1, 2], 12, month_of(ballots, 3, (2, Int.max_value()))) == 2
}
