// Lets the search skip most flows. A ceiling is a score that no seating for a set of books can
// beat, and it's much quicker to find than the best seating.
//
// Giving everyone their favorite of the books makes a ceiling, whatever size that makes the
// circles. But an included book needs readers even if it's nobody's favorite, so that ceiling is
// lowered by what the cheapest of them to recruit would give up.
//
// To see that it's still a ceiling, suppose that the book's readers were paid as much as the last
// recruit gives up. Each member would do best by moving to it just if they give up less than that,
// so no seating would be better for the community, counting its pay. Then take the pay back. A
// seating with at least as many readers as are needed has to give back at least as much.
import ./month { Book, Month, Rating, Reader }
import ./optimality { has_included }
import ./plan { Plan }
import ./score { Score, change_between, rating_in }
import ./welfare {
  has_lawful_sizes, is_readable, months_made_up, placed_is_readers_placed, rating_total,
  readers_placed, readers_preferring, reads_only, worth,
}

// What a reader gives up by moving from their favorite to another book. As in a Score, the points
// matter more than whether it makes them lose.
data Sacrifice { points: Rating = 0, loses: Bool = false }

Sacrifice is Ordered

// Finding readers for a book, among members who each have their favorite.
type Recruiting { book: Book, favorites: read Plan, month: read Month, old_plan: read Plan }
  claim is_readable(@favorites, @month) and @book < @month.titles.size

pub spec fn is_seating_for(plan: Plan, books: [Book], month: Month) -> Bool {
  is_readable(plan, month) and reads_only(plan, books) and has_lawful_sizes(plan, books, month)
}

pub spec fn is_under(plan: Plan, ceiling: Score, month: Month, old_plan: Plan) -> Bool {
  readers_placed(plan, month) <= ceiling.placed
    and months_made_up(plan, month) <= ceiling.made_up
    and (rating_total(plan, month), -readers_preferring(old_plan, plan, month))
      <= (ceiling.total_rating, -ceiling.lost)
}

spec fn nobody_prefers(plan: Plan, favorites: Plan, month: Month) -> Bool {
  is_readable(plan, month) and every reader in 0..month.members.size {
    worth(plan, month, reader) <= worth(favorites, month, reader)
  }
}

// Returns a ceiling for the seatings of these books that place as many as `to_beat`. One that
// places fewer can't beat it anyway.
pub fn for_books(
  books: [Book],
  included: Book?,
  to_beat: Score,
  month: Month,
  old_plan: Plan,
) -> Score {
  proved require has_included(books, included)
  proved require if included is some(book) { book < month.titles.size }
  claim every plan: Plan {
    if is_seating_for(plan, books, month) and readers_placed(plan, month) >= to_beat.placed {
      is_under(plan, result, month, old_plan)
    }
  } by {
    if is_seating_for(plan, books, month) {
      favorites_are_ceiling(plan, favorites_of(month, books), month, old_plan)
      if included is some(book) { has_readers_needed(plan, book, books, to_beat.placed, month) }
    }
  }

  favorites = favorites_of(month, books)
  ceiling = Score.of(favorites, month, old_plan)

  // Lowering it takes longer, so that's only done if it could save a flow.
  if included is some(book) and ceiling.beats(to_beat) {
    recruiting = Recruiting { book, favorites, month, old_plan }
    return recruiting.ceiling(readers_needed(books, to_beat.placed, month))
  }

  ceiling
}

fn favorites_of(month: Month, books: [Book]) -> Plan {
  claim is_readable(result, month)
  claim every plan: Plan {
    if is_readable(plan, month) and reads_only(plan, books) { nobody_prefers(plan, result, month) }
  }

  Plan { seats: month.members.map(member => member.favorite(books)) }
}

// The fewest readers that any one of these books can have, if `placed` members are to get a seat.
fn readers_needed(books: [Book], placed: Size, month: Month) -> Int {
  limits = month.limits
  other_seats = (books.size - 1) * min(limits.max_size, month.members.size)
  max(limits.min_size, placed - other_seats)
}

// Returns the score if everyone had their favorite, but for the `needed` members who give up the
// least by reading the book.
fn Recruiting.ceiling(self, needed: Int) -> Score {
  claim every plan: Plan {
    if nobody_prefers(plan, @favorites, @month) and plan.circle_size(@book) >= needed {
      is_under(plan, result, @month, @old_plan)
    }
  }

  // Those who give up less than the pay are moved. The other recruits each give up exactly that.
  pay = @last_sacrifice(needed)
  moved = @plan_if_paid(pay)
  score = Score.of(moved, @month, @old_plan)
  unfilled = needed - moved.circle_size(@book)
  ceiling = Score {
    ..score,
    total_rating: score.total_rating - unfilled * pay.points,
    lost: score.lost + unfilled * Int(pay.loses),
  }

  prove every plan: Plan {
    if nobody_prefers(plan, @favorites, @month) and plan.circle_size(@book) >= needed {
      is_under(plan, ceiling, @month, @old_plan)
    }
  } by {
    if nobody_prefers(plan, @favorites, @month) { shares_add_up(@offer(pay), moved, plan) }
  }

  ceiling
}

// Returns what the last of the `needed` recruits gives up, when the cheapest are taken first.
fn Recruiting.last_sacrifice(self, needed: Int) -> Sacrifice {
  var sacrifices = List<Sacrifice>()
  for reader in 0..@month.members.size {
    if @sacrifice_of(reader) is some(sacrifice) { sacrifices.push(sacrifice) }
  }

  sacrifices.sort()
  sacrifices.first_items(needed).last() else Sacrifice {}
}

// Returns the seats that members would choose if they were paid this much to read the book.
fn Recruiting.plan_if_paid(self, pay: Sacrifice) -> Plan {
  claim is_readable(result, @month)
  claim every plan: Plan {
    if nobody_prefers(plan, @favorites, @month) { @offer(pay).all_choose(result, plan) }
  }

  Plan {
    seats: List.filled_by(@month.members.size, reader => {
      if @sacrifice_of(reader) is some(sacrifice) and sacrifice < pay {
        some(@book)
      } else {
        @favorites.seats[reader]
      }
    }),
  }
}

// Returns none if the reader has ruled the book out.
fn Recruiting.sacrifice_of(self, reader: Reader) -> Sacrifice? {
  rating = try @month.members[reader].ratings[@book]
  best =
    rating_in(@favorites, @month, reader) else panic("whoever would read a book has a favorite")
  was = rating_in(@old_plan, @month, reader)
  Sacrifice {
    points: Rating(best - rating),
    loses: change_between(was, rating) == :lost and change_between(was, best) != :lost,
  }
}

// The rest of this file is the argument at its top, written out for the prover.

proof fn favorites_are_ceiling(plan: Plan, favorites: Plan, month: Month, old_plan: Plan) {
  require nobody_prefers(plan, favorites, month)
  claim readers_placed(plan, month) <= readers_placed(favorites, month)
  claim months_made_up(plan, month) <= months_made_up(favorites, month)
  claim rating_total(plan, month) <= rating_total(favorites, month)
  claim readers_preferring(old_plan, plan, month) >= readers_preferring(old_plan, favorites, month)
}

// A member's share of a plan is what their seat is worth, with the pay if it's for this book.
spec data Offer { book: Book, pay: Sacrifice, month: Month, old_plan: Plan }

spec fn Recruiting.offer(self, pay: Sacrifice) -> Offer {
  Offer { book: @book, pay, month: @month, old_plan: @old_plan }
}

// Points and, negated, losses, with the pay for this many readers of the book.
spec fn Offer.with_pay(self, points: Int, losses: Int, readers: Int) -> (Int, Int) {
  (points + @pay.points * readers, Int(@pay.loses) * readers - losses)
}

spec fn Offer.share(self, plan: Plan, reader: Int) -> (Int, Int) {
  now = worth(plan, @month, reader)
  is_paid = plan.seats.get(reader) == some(some(@book))
  @with_pay(max(now, 0), Int(worth(@old_plan, @month, reader) > now), Int(is_paid))
}

spec fn Offer.first_shares(self, plan: Plan, count: Int) -> (Int, Int) {
  readers = range_list(0, count)
  @with_pay(
    readers.sum(reader => max(worth(plan, @month, reader), 0)),
    readers.count(reader => worth(@old_plan, @month, reader) > worth(plan, @month, reader)),
    readers.count(reader => plan.seats.get(reader) == some(some(@book))),
  )
}

spec fn Offer.all_shares(self, plan: Plan) -> (Int, Int) {
  losses = readers_preferring(@old_plan, plan, @month)
  @with_pay(rating_total(plan, @month), losses, plan.seats.count(seat => seat == @book))
}

spec fn Offer.all_choose(self, chosen: Plan, other: Plan) -> Bool {
  every reader in 0..@month.members.size {
    (worth(other, @month, reader) < 0 or worth(chosen, @month, reader) >= 0)
      and @share(other, reader) <= @share(chosen, reader)
  }
}

proof fn shares_add_up(offer: Offer, chosen: Plan, other: Plan) {
  spec month = offer.month

  require is_readable(chosen, month), is_readable(other, month), offer.all_choose(chosen, other)

  claim readers_placed(other, month) <= readers_placed(chosen, month)
  claim months_made_up(other, month) <= months_made_up(chosen, month)
  claim offer.all_shares(other) <= offer.all_shares(chosen)

  first_shares_add_up(offer, chosen, other, month.members.size)
  size_by_reader(chosen, offer.book)
  size_by_reader(other, offer.book)
}

proof fn first_shares_add_up(offer: Offer, chosen: Plan, other: Plan, count: Int) {
  require count <= offer.month.members.size, offer.all_choose(chosen, other)
  claim offer.first_shares(other, count) <= offer.first_shares(chosen, count)

  if count > 0 { first_shares_add_up(offer, chosen, other, count - 1) }
}

proof fn size_by_reader(plan: Plan, book: Book) {
  claim plan.circle_size(book)
    == range_list(0, plan.seats.size).count(reader => plan.seats.get(reader) == some(some(book)))
}

proof fn has_readers_needed(plan: Plan, book: Book, books: [Book], placed: Size, month: Month) {
  require is_seating_for(plan, books, month), books.has(book)
  claim if readers_placed(plan, month) >= placed {
    plan.circle_size(book) >= readers_needed(books, placed, month)
  }

  placed_is_readers_placed(plan, month)
  others_hold_at_most(plan, book, books, min(month.limits.max_size, month.members.size))

  // Whoever is placed, and isn't in another circle, reads this book.
  prove plan.placed()
    == plan.circle_size(book)
      + plan.seats.count(seat => seat is some(other) and other != book and books.has(other))
}

proof fn others_hold_at_most(plan: Plan, book: Book, books: [Book], most: Int) {
  require most >= 0, every other in books { plan.circle_size(other) <= most }
  claim plan.seats.count(seat => seat is some(other) and other != book and books.has(other))
    <= (books.size - Int(books.has(book))) * most

  if books.size > 0 {
    others_hold_at_most(plan, book, books[..books.size - 1], most)
  }
}
