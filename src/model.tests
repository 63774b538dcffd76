// A slow model that tries every way to seat the members. It calls none of the program's code.
import ./month { Book, Month }

// The members placed, their missed months, their total rating, and the members who didn't lose.
// More is better.
pub type Merit = (Int, Int, Int, Int)

// What a seat is worth to a member, where being left out is below any rating.
pub fn worth(month: Month, seats: [Book?], reader: Int) -> Int {
  book = seats[reader] else return -1
  month.members[reader].ratings[book] else panic("the book was ruled out")
}

pub fn merit(month: Month, seats: [Book?], old_seats: [Book?]) -> Merit {
  var placed = 0, made_up = 0, total = 0, no_worse = 0
  for reader in 0..seats.size {
    now = worth(month, seats, reader)
    if now >= 0 {
      placed += 1
      made_up += month.members[reader].missed_months
      total += now
    }

    if now >= worth(month, old_seats, reader) { no_worse += 1 }
  }

  (placed, made_up, total, no_worse)
}

// The best merit for each set of books, in ascending order, that can be read within the limits.
pub fn best_merits(month: Month, old_seats: [Book?]) -> Map<List<Book>, Merit> {
  var best = Map<List<Book>, Merit>()
  for seats in every_seating(month) {
    books = books_if_allowed(month, seats) else continue
    found = merit(month, seats, old_seats)
    edit known = best.get_or_insert(books, found)
    if found > known { known = found }
  }

  best
}

pub fn books_if_allowed(month: Month, seats: [Book?]) -> List<Book>? {
  var books = List<Book>()
  for book in 0..month.titles.size {
    size = seats.count(seat => seat == book)
    if size == 0 { continue }
    if size < month.limits.min_size or size > month.limits.max_size { return none }
    books.push(book)
  }

  if books.size <= month.limits.max_books { books } else { none }
}

// Every set of books, in ascending order, that isn't too large.
pub fn book_sets(month: Month) -> List<List<Book>> {
  var sets: List<List<Book>> = [[]]
  for book in 0..month.titles.size {
    sets += sets.map(books => books + [Book(book)])
    sets.retain(books => books.size <= month.limits.max_books)
  }

  sets
}

// Every way to give each member a book that they haven't ruled out, or none.
pub fn every_seating(month: Month) -> List<List<Book?>> {
  var seatings: List<List<Book?>> = [[]]
  for member in month.members {
    var choices: List<Book?> = [none]
    for book, rating in member.ratings {
      if rating is not none { choices.push(book) }
    }

    seatings = seatings.flat_map(seats => choices.map(choice => seats + [choice]))
  }

  seatings
}
