// What it means that no other books would do better, in the terms that the search's claims use.
// Nothing here is built. The flow is taken as given, and none of the search's code is called.
import ./month { Book, Month }
import ./plan { Plan }
import ./seating
import ./welfare { ranks_above, readers_placed }

pub spec fn is_small(month: Month) -> Bool {
  month.members.size <= 200 and ways_to_choose(month.limits.max_books, month.titles.size) <= 10_000
}

// The ways to choose from one to `books` of this many titles. A choice leaves the last title out,
// or has it alone, or has it with others.
pub spec fn ways_to_choose(books: Int, titles: Int) -> Int {
  claim result >= 0

  if books <= 0 or titles <= 0 { return 0 }
  ways_to_choose(books, titles - 1) + 1 + ways_to_choose(books - 1, titles - 1)
}

pub proof fn more_titles_more_ways(books: Int, fewer: Int, titles: Int) {
  require 0 <= fewer <= titles
  claim ways_to_choose(books, fewer) <= ways_to_choose(books, titles)

  if fewer < titles { more_titles_more_ways(books, fewer, titles - 1) }
}

// The set has no more books than were asked for, and they're in the ballot's order.
pub spec fn is_book_set(books: [Book], month: Month) -> Bool {
  books.size <= month.limits.max_books
    and every book in books { book < month.titles.size }
    and every at, book in books { books[..at].all(earlier => earlier < book) }
}

pub spec fn is_exchange(
  after: [Book],
  before: [Book],
  incoming: Book?,
  outgoing: Book?,
  month: Month,
) -> Bool {
  extended = if incoming is some(book) { before + [book] } else { before }
  not (incoming is some(book) and before.has(book))
    and not (outgoing is some(book) and not before.has(book))
    and after == extended.filter(book => book != outgoing)
    and after.size <= month.limits.max_books
}

pub spec fn has_included(books: [Book], included: Book?) -> Bool {
  if included is some(book) { books.has(book) } else { true }
}

// The flow has no seating for these books that ranks above `plan`.
pub spec fn flow_cannot_beat(plan: Plan, books: [Book], month: Month, old_plan: Plan) -> Bool {
  if seating.seat_readers(month, books, old_plan) is some(rival) {
    not ranks_above(rival, plan, month, old_plan)
  } else {
    true
  }
}

// The flow has no seating for these books that places as many as the old result.
pub spec fn flow_places_fewer(books: [Book], month: Month, old_plan: Plan) -> Bool {
  if seating.seat_readers(month, books, old_plan) is some(plan) {
    readers_placed(plan, month) < readers_placed(old_plan, month)
  } else {
    true
  }
}

// The flow can't beat `plan` once `incoming` has joined its books, whichever book makes way for it.
// Either may be none, and an included book never makes way.
pub spec fn no_exchange_helps(
  plan: Plan,
  incoming: Book?,
  included: Book?,
  month: Month,
  old_plan: Plan,
) -> Bool {
  every outgoing: Book? {
    every books: List<Book> {
      if is_exchange(books, plan.books(month), incoming, outgoing, month)
          and has_included(books, included) {
        flow_cannot_beat(plan, books, month, old_plan)
      } else {
        true
      }
    }
  }
}

// No single change helps, whichever title it brings in.
pub spec fn is_settled(plan: Plan, included: Book?, month: Month, old_plan: Plan) -> Bool {
  no_exchange_helps(plan, none, included, month, old_plan) and every title in 0..month.titles.size {
    no_exchange_helps(plan, title, included, month, old_plan)
  }
}
