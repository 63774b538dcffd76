// Gives a circle to the book that `--include` names, or says why it can't have one.
import ./book_sets
import ./month { Book, Month }
import ./optimality {
  flow_cannot_beat, flow_places_fewer, is_book_set, is_exchange, is_settled, is_small,
}
import ./plan { Plan }
import ./search { Search }
import ./welfare {
  circle_is_willing, has_circle, is_better_off, is_fair, lawful_plan_counts, readers_willing,
}

// A club used to count as small only if it had at most this many titles.
const former_max_small_titles = 12

pub data NoCircle { title: Text, obstacle: Obstacle }

pub type Obstacle =
  | too_few_readers(willing: Size, min_size: Int)
  | fewer_placed(placed: Size, was: Size)

pub fn NoCircle.message(self) -> Text {
  why = match @obstacle {
    :too_few_readers(willing, min_size) =>
      "{willing.with_noun("member", "members")} would read it, and a circle needs {min_size}"
    :fewer_placed(placed, was) =>
      "the best result found with it places {placed.with_noun("member", "members")}, "
        + "and the old result places {was}"
  }

  "no circle for \"{@title}\": {why}"
}

// Returns a plan that has a circle for this book. In a small club it's the best such plan, and in a
// large one it's a plan that no single change improves.
pub fn include(book: Book, month: Month, old_plan: Plan) -> Plan {
  proved require book < month.titles.size and old_plan.keeps_rules(month)
  claim if succeeds { has_circle(result, book) and result.keeps_rules(month) }
  claim if succeeds {
    result.placed() >= old_plan.placed() and is_fair(result, month)
  }

  // Naming a book that would have been picked anyway changes nothing.
  claim if search.improve(month, old_plan) returns picked {
    if has_circle(picked, book) { succeeds and result == picked }
  }

  // If the old result has the book, it's never refused, and nobody is moved for nothing.
  claim if has_circle(old_plan, book) {
    succeeds and (result == old_plan or is_better_off(result, old_plan, month))
  }

  // In a small club, no other books would do better beside it. In a larger one, no single change.
  claim if succeeds and is_small(month) {
    every books: List<Book> {
      if is_book_set(books, month) and books.has(book) {
        flow_cannot_beat(result, books, month, old_plan)
      }
    }
  }

  claim if succeeds and not is_small(month) { is_settled(result, book, month, old_plan) }

  // A book that enough members would read is refused only for placing too few: in a small club with
  // any other books, and in any club when it's added to the old ones or exchanged for one of them.
  claim if fails and readers_willing(book, month) >= month.limits.min_size {
    every books: List<Book> {
      if books.has(book) and is_small(month) and is_book_set(books, month) {
        flow_places_fewer(books, month, old_plan)
      }
    }
  }

  claim if fails and readers_willing(book, month) >= month.limits.min_size {
    every outgoing: Book? {
      every books: List<Book> {
        if is_exchange(books, old_plan.books(month), book, outgoing, month) {
          flow_places_fewer(books, month, old_plan)
        }
      }
    }
  }

  check_enough_readers(book, month)
  proof lawful_plan_counts(old_plan, month)

  // If the book is picked anyway, that result stands. A search of its own could break a tie another
  // way, or stop at other books.
  exchanged = search.exchange_titles(Search.from_old(month, old_plan, none))
  usual = exchanged.finish()
  if usual.circle_size(book) > 0 { return usual }

  best = search.exchange_titles(starting_point(book, exchanged, usual)).finish()
  if best.placed() < old_plan.placed() {
    obstacle = Obstacle.fewer_placed(best.placed(), old_plan.placed())
    fail NoCircle { title: month.titles[book], obstacle }
  }

  best
}

fn check_enough_readers(book: Book, month: Month) {
  proved require book < month.titles.size
  claim fails == (readers_willing(book, month) < month.limits.min_size)

  // It never refuses a book that some lawful plan has.
  claim every plan: Plan {
    if plan.keeps_rules(month) and has_circle(plan, book) { succeeds }
  } by {
    circle_is_willing(plan, book, month)
  }

  willing = month.members.count(member => member.would_read(book))
  if willing < month.limits.min_size {
    obstacle = Obstacle.too_few_readers(willing, month.limits.min_size)
    fail NoCircle { title: month.titles[book], obstacle }
  }
}

// Where the search sets out from, for a book that the usual result lacks. The usual result is the
// one without `--include`, and `exchanged` is its search before every set of books was tried.
fn starting_point(book: Book, exchanged: Search, usual: Plan) -> Search {
  proved require exchanged.included is none and not has_circle(usual, book)
  claim result.month == exchanged.month and result.old_plan == exchanged.old_plan
  claim result.included == book

  // Adding the book to the old ones, or exchanging it for one of them, has been tried.
  claim every outgoing: Book? {
    every books: List<Book> {
      if is_exchange(books, result.old_plan.books(result.month), book, outgoing, result.month) {
        flow_cannot_beat(result.best, books, result.month, result.old_plan)
      }
    }
  }

  month = exchanged.month
  old_plan = exchanged.old_plan
  guide = guide_for_ties(exchanged, usual)
  var start = if guide.circle_size(book) > 0 {
    exchanged.including(book)
  } else if old_plan.circle_size(book) > 0 {
    Search.from_old(month, old_plan, book)
  } else {
    Search.from_one_circle(month, old_plan, book)
  }

  // Bringing the book into a good plan is a head start, unless it leaves other circles too small.
  start.try_each(book_sets.exchanges(month, old_plan.books(month), book))
  start.try_each(book_sets.exchanges(month, guide.books(month), book))
  start
}

// The plan that the search stays close to. In a large club these two are the same. In a small one
// either leads to a best result, but if several tie, they may lead to different ones. The same
// ballots have to go on giving the same report, so this is the usual result as it was under the
// former limit, when a club with more titles stopped after the exchanges.
fn guide_for_ties(exchanged: Search, usual: Plan) -> Plan {
  if exchanged.month.titles.size <= former_max_small_titles { usual } else { exchanged.best }
}
