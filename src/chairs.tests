// A second model, for months that are too large to try every seating of. It lays out each circle's
// chairs, and solves the assignment problem. It calls none of the program's code, and its weights
// outweigh whole totals, so it doesn't rely on the flow's argument about cycles.
import graph
import ./model { Merit }
import ./month { Book, Month, max_rating, months_counted }
import ./old_module
import ./samples { Draw }

data Chair { book: Book, must_be_filled: Bool }

// The best merit for each set of books, in ascending order, that can be read within the limits.
pub fn best_merits(month: Month, old_seats: [Book?]) -> Map<List<Book>, Merit> {
  var merits = Map<List<Book>, Merit>()
  for books in model.book_sets(month) {
    if best_merit(month, books, old_seats) is some(best) { merits[books] = best }
  }

  merits
}

// The best merit with a circle for each of these books and for no other, or none if they can't all
// reach the minimum size.
pub fn best_merit(month: Month, books: [Book], old_seats: [Book?]) -> Merit? {
  chairs = books.flat_map(book => List.filled_by(month.limits.max_size, at => {
    Chair { book, must_be_filled: at < month.limits.min_size }
  }))

  var gains = List<Int>()
  for reader in 0..month.members.size {
    for chair in chairs { gains.push(gain(month, reader, chair, old_seats)) }
  }

  top = gains.max() else 0
  costs = gains.map(each_gain => u32(top - each_gain))
  var seats = List<Book?>(), filled = 0
  for reader, column in graph.min_cost_assignment(month.members.size, chairs.size, costs) {
    if column is some(at) and month.members[reader].ratings[chairs[at].book] is not none {
      seats.push(chairs[at].book)
      filled += Int(chairs[at].must_be_filled)
    } else {
      seats.push(none)
    }
  }

  if filled < books.size * month.limits.min_size { return none }
  model.merit(month, seats, old_seats)
}

// How much better it is to have a reader in a chair than left out. Being assigned a book that they
// ruled out stands for being left out.
fn gain(month: Month, reader: Int, chair: Chair, old_seats: [Book?]) -> Int {
  rating = month.members[reader].ratings[chair.book] else return 0
  old_worth = model.worth(month, old_seats, reader)

  // Each part comes with the most that it can be, so that its total over all the members is one
  // digit of the sum.
  parts: List<(Int, Int)> = [
    (1, 1),
    (month.members[reader].missed_months, months_counted),
    (rating, max_rating),
    (Int(0 <= old_worth <= rating), 1),
  ]

  var total = Int(chair.must_be_filled)
  for (part, most) in parts { total = total * (most * month.members.size + 1) + part }
  total
}

test "it agrees with trying every seating" (draw: Draw) {
  month = draw.month()
  old_seats = old_module.old_plan(month).seats
  expect best_merits(month, old_seats) == model.best_merits(month, old_seats)
}
