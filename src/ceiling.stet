// How good a set of books can be at most, when one of them has to have readers. That's much quicker
// to find than the best seating, and lets the search for an included book skip most flows.
import ./month { Book, Month, Rating, Reader }
import ./plan { Plan }
import ./score { Score, change_between, rating_in }
import ./welfare {
  has_lawful_sizes, is_readable, months_made_up, placed_is_readers_placed, rating_total,
  readers_placed, readers_preferring, reads_only, worth,
}

// What it costs to move a reader from their favorite to another book. As in a Score, the points
// matter more than whether it makes them lose.
data Sacrifice { points: Rating = 0, loses: Bool = false }

Sacrifice is Ordered

pub spec fn is_under(plan: Plan, ceiling: Score, month: Month, old_plan: Plan) -> Bool {
  readers_placed(plan, month) <= ceiling.placed
    and months_made_up(plan, month) <= ceiling.made_up
    and (rating_total(plan, month), -readers_preferring(old_plan, plan, month))
      <= (ceiling.total_rating, -ceiling.lost)
}

pub spec fn nobody_prefers(plan: Plan, favorites: Plan, month: Month) -> Bool {
  is_readable(plan, month) and every reader in 0..month.members.size {
    worth(plan, month, reader) <= worth(favorites, month, reader)
  }
}

// The fewest readers that any one of these books can have, if `placed` members are to get a seat.
pub fn readers_needed(books: [Book], placed: Size, month: Month) -> Int {
  limits = month.limits
  other_seats = (books.size - 1) * min(limits.max_size, month.members.size)
  max(limits.min_size, placed - other_seats)
}

// The score if everyone had their favorite, but for the `needed` members who give up the least by
// reading this book.
pub fn with_readers(
  book: Book,
  needed: Int,
  favorites: Plan,
  month: Month,
  old_plan: Plan,
) -> Score {
  proved require is_readable(favorites, month) and book < month.titles.size
  claim every plan: Plan {
    if nobody_prefers(plan, favorites, month) and plan.circle_size(book) >= needed {
      is_under(plan, result, month, old_plan)
    }
  }

  // Those who give up less than the last one needed are moved. The rest each give up as much.
  price = last_sacrifice(book, needed, favorites, month, old_plan)
  moved = move_for_less(book, price, favorites, month, old_plan)
  score = Score.of(moved, month, old_plan)
  unfilled = needed - moved.circle_size(book)
  ceiling = Score {
    ..score,
    total_rating: score.total_rating - unfilled * price.points,
    lost: score.lost + unfilled * Int(price.loses),
  }

  prove every plan: Plan {
    if nobody_prefers(plan, favorites, month) and plan.circle_size(book) >= needed {
      is_under(plan, ceiling, month, old_plan)
    }
  } by {
    if nobody_prefers(plan, favorites, month) {
      shares_add_up(Offer { book, price, month, old_plan }, moved, plan)
    }
  }

  ceiling
}

fn last_sacrifice(
  book: Book,
  needed: Int,
  favorites: Plan,
  month: Month,
  old_plan: Plan,
) -> Sacrifice {
  var sacrifices = List<Sacrifice>()
  for reader in 0..month.members.size {
    if sacrifice_of(reader, book, favorites, month, old_plan) is some(cost) {
      sacrifices.push(cost)
    }
  }

  sacrifices.sort()
  sacrifices.first_items(needed).last() else Sacrifice {}
}

// The seats that members would choose if they were paid `price` to read the book.
fn move_for_less(
  book: Book,
  price: Sacrifice,
  favorites: Plan,
  month: Month,
  old_plan: Plan,
) -> Plan {
  proved require is_readable(favorites, month) and book < month.titles.size
  claim is_readable(result, month)
  claim every plan: Plan {
    if nobody_prefers(plan, favorites, month) {
      Offer { book, price, month, old_plan }.all_choose(result, plan)
    }
  }

  Plan {
    seats: List.filled_by(month.members.size, reader => {
      if sacrifice_of(reader, book, favorites, month, old_plan) is some(cost) and cost < price {
        some(book)
      } else {
        favorites.seats[reader]
      }
    }),
  }
}

// Returns none if the reader has ruled the book out.
fn sacrifice_of(
  reader: Reader,
  book: Book,
  favorites: Plan,
  month: Month,
  old_plan: Plan,
) -> Sacrifice? {
  rating = try month.members[reader].ratings[book]
  best = rating_in(favorites, month, reader) else panic("whoever would read a book has a favorite")
  was = rating_in(old_plan, month, reader)
  Sacrifice {
    points: Rating(best - rating),
    loses: change_between(was, rating) == :lost and change_between(was, best) != :lost,
  }
}

// Why `with_readers` is a ceiling: if the book's readers were paid `price`, no member would do
// better than in `move_for_less`, so the community wouldn't either. Then the pay is taken back.
spec data Offer { book: Book, price: Sacrifice, month: Month, old_plan: Plan }

// Points and, negated, losses, with the pay for this many readers of the book.
spec fn Offer.with_pay(self, points: Int, losses: Int, readers: Int) -> (Int, Int) {
  (points + @price.points * readers, Int(@price.loses) * readers - losses)
}

spec fn Offer.share(self, plan: Plan, reader: Int) -> (Int, Int) {
  now = worth(plan, @month, reader)
  is_paid = plan.seats.get(reader) == some(some(@book))
  @with_pay(max(now, 0), Int(worth(@old_plan, @month, reader) > now), Int(is_paid))
}

spec fn Offer.first_shares(self, plan: Plan, count: Int) -> (Int, Int) {
  readers = range_list(0, count)
  @with_pay(
    readers.sum(reader => max(worth(plan, @month, reader), 0)),
    readers.count(reader => worth(@old_plan, @month, reader) > worth(plan, @month, reader)),
    readers.count(reader => plan.seats.get(reader) == some(some(@book))),
  )
}

spec fn Offer.all_shares(self, plan: Plan) -> (Int, Int) {
  losses = readers_preferring(@old_plan, plan, @month)
  @with_pay(rating_total(plan, @month), losses, plan.seats.count(seat => seat == @book))
}

spec fn Offer.all_choose(self, chosen: Plan, other: Plan) -> Bool {
  every reader in 0..@month.members.size {
    (worth(other, @month, reader) < 0 or worth(chosen, @month, reader) >= 0)
      and @share(other, reader) <= @share(chosen, reader)
  }
}

proof fn shares_add_up(offer: Offer, chosen: Plan, other: Plan) {
  spec month = offer.month

  require is_readable(chosen, month), is_readable(other, month), offer.all_choose(chosen, other)

  claim readers_placed(other, month) <= readers_placed(chosen, month)
  claim months_made_up(other, month) <= months_made_up(chosen, month)
  claim offer.all_shares(other) <= offer.all_shares(chosen)

  first_shares_add_up(offer, chosen, other, month.members.size)
  size_by_reader(chosen, offer.book)
  size_by_reader(other, offer.book)
}

proof fn first_shares_add_up(offer: Offer, chosen: Plan, other: Plan, count: Int) {
  require count <= offer.month.members.size, offer.all_choose(chosen, other)
  claim offer.first_shares(other, count) <= offer.first_shares(chosen, count)

  if count > 0 { first_shares_add_up(offer, chosen, other, count - 1) }
}

proof fn size_by_reader(plan: Plan, book: Book) {
  claim plan.circle_size(book)
    == range_list(0, plan.seats.size).count(reader => plan.seats.get(reader) == some(some(book)))
}

pub proof fn has_readers_needed(plan: Plan, book: Book, books: [Book], placed: Size, month: Month) {
  require is_readable(plan, month), reads_only(plan, books), books.has(book)
  require has_lawful_sizes(plan, books, month)
  claim if readers_placed(plan, month) >= placed {
    plan.circle_size(book) >= readers_needed(books, placed, month)
  }

  placed_is_readers_placed(plan, month)
  others_hold_at_most(plan, book, books, min(month.limits.max_size, month.members.size))
  prove plan.placed()
    == plan.circle_size(book)
      + plan.seats.count(seat => seat is some(other) and other != book and books.has(other))
}

proof fn others_hold_at_most(plan: Plan, book: Book, books: [Book], most: Int) {
  require most >= 0, every other in books { plan.circle_size(other) <= most }
  claim plan.seats.count(seat => seat is some(other) and other != book and books.has(other))
    <= (books.size - Int(books.has(book))) * most

  if books.size > 0 {
    others_hold_at_most(plan, book, books[..books.size - 1], most)
  }
}
