// Picks the books. It starts from the old result, and exchanges titles for as long as that helps.
// In a small club, it then tries every set of books.
import parallel
import ./book_sets
import ./ceiling
import ./month { Book, Month }
import ./optimality {
  flow_cannot_beat, has_included, is_book_set, is_settled, is_small, no_exchange_helps,
}
import ./plan { Plan }
import ./score { Score, describes }
import ./seating
import ./welfare {
  has_circle, is_better_off, is_fair, is_readable, lawful_plan_counts, ranks_above, readers_placed,
  readers_preferring, somebody_gains,
}

// The best plan so far. If a book is included, only the plans that have a circle for it count.
pub type Search {
  pub readonly month: Month,
  pub readonly old_plan: Plan,
  pub readonly included: Book?,
  pub readonly best: Plan,
  best_score: Score,
}
  claim @old_plan.keeps_rules(@month)
  claim @best.keeps_rules(@month) and has_circle(@best, @included)
  claim describes(@best_score, @best, @month, @old_plan)
  claim if has_circle(@old_plan, @included) {
    @best == @old_plan or is_better_off(@best, @old_plan, @month)
  }

pub fn improve(month: Month, old_plan: Plan) -> Plan {
  proved require old_plan.keeps_rules(month)
  claim result.keeps_rules(month)
  claim result.placed() >= old_plan.placed()
  claim is_fair(result, month)

  // Nobody is moved unless the community is better off. That's judged from the ballots alone, so a
  // slip in `Score.of` or `beats` would show.
  claim result == old_plan or is_better_off(result, old_plan, month)

  // Nobody is made to lose unless somebody gains.
  claim if readers_preferring(old_plan, result, month) > 0 {
    readers_preferring(result, old_plan, month) > 0
  }

  // In a small club, no other books would do better.
  claim if is_small(month) {
    every books: List<Book> {
      if is_book_set(books, month) { flow_cannot_beat(result, books, month, old_plan) }
    }
  }

  // What the exchanges found stands, unless the club is small and other books beat it.
  claim result == exchange_titles(Search.from_old(month, old_plan, none)).best
    or (is_small(month)
      and ranks_above(
        result,
        exchange_titles(Search.from_old(month, old_plan, none)).best,
        month,
        old_plan,
      ))

  best = exchange_titles(Search.from_old(month, old_plan, none)).finish()
  proof somebody_gains(best, old_plan, month)
  best
}

pub fn Search.from_old(month: Month, old_plan: Plan, included: Book?) -> Search {
  proved require old_plan.keeps_rules(month) and has_circle(old_plan, included)

  best_score = Score.of(old_plan, month, old_plan)
  Search { month, old_plan, included, best: old_plan, best_score }
}

// Starts with this book alone, which enough members have to be willing to read.
pub fn Search.from_one_circle(month: Month, old_plan: Plan, book: Book) -> Search {
  proved require old_plan.keeps_rules(month) and not has_circle(old_plan, book)

  best = seating.seat_readers(month, [book], old_plan) else panic("enough members would read it")
  if not best.keeps_rules(month) { panic("the flow gave a plan that breaks the rules") }
  Search { month, old_plan, included: book, best, best_score: Score.of(best, month, old_plan) }
}

// Goes on from the same plan, with a book that it has as the included one.
pub fn Search.including(self, book: Book) -> Search {
  proved require @included is none and has_circle(@best, book)

  Search { ..self, included: book }
}

// Returns the best plan that was found, after trying every set of books if the club is small.
pub fn Search.finish(self) -> Plan {
  claim result.keeps_rules(@month) and has_circle(result, @included)
  claim is_fair(result, @month) and result.placed() == readers_placed(result, @month)
  claim if has_circle(@old_plan, @included) {
    result == @old_plan or is_better_off(result, @old_plan, @month)
  }

  claim result == @best or (is_small(@month) and ranks_above(result, @best, @month, @old_plan))
  claim if is_small(@month) {
    every books: List<Book> {
      if is_book_set(books, @month) and has_included(books, @included) {
        flow_cannot_beat(result, books, @month, @old_plan)
      }
    }
  }

  var search = copy self
  if book_sets.all_if_small(@month) is some(sets) { search.try_each(sets) }

  // The best seating for any books passes nobody over, but the flow isn't proved to find it.
  if search.best.passes_anyone_over(@month) { panic("the flow gave a seat out of turn") }

  proof lawful_plan_counts(search.best, @month)
  search.best
}

pub fn exchange_titles(start: Search) -> Search {
  spec month = start.month
  spec old_plan = start.old_plan
  spec included = start.included
  claim result.month == month and result.old_plan == old_plan and result.included == included

  // It only stops when reseating, or adding, dropping or exchanging a title, wouldn't help.
  claim is_settled(result.best, included, month, old_plan)
  claim result.best == start.best or ranks_above(result.best, start.best, month, old_plan)

  var search = start
  loop {
    score_before = search.best_score
    spec plan_before = search.best
    candidates = book_sets.none_or_one_of(start.month.books())
    for at, incoming in candidates {
      // The rank only rises, so a pass that ends on the same score has tried everything on one
      // plan.
      invariant search.best == plan_before or ranks_above(search.best, plan_before, month, old_plan)
      invariant if search.best == plan_before {
        every tried in candidates[..at] {
          no_exchange_helps(plan_before, tried, included, month, old_plan)
        }
      }

      search.try_exchanges(incoming)
    }

    if search.best_score == score_before { return search }
  }
}

fn Search.try_exchanges(edit self, incoming: Book?) {
  claim @month == old @month and @old_plan == old @old_plan and @included == old @included
  claim @best == old @best or ranks_above(@best, old @best, @month, @old_plan)
  claim if @best == old @best {
    no_exchange_helps(@best, incoming, @included, @month, @old_plan)
  }

  @try_each(book_sets.exchanges(@month, @best.books(@month), incoming))
}

pub fn Search.try_each(edit self, choices: [List<Book>]) {
  claim @month == old @month and @old_plan == old @old_plan and @included == old @included
  claim @best == old @best or ranks_above(@best, old @best, @month, @old_plan)
  claim every books in choices {
    if has_included(books, @included) { flow_cannot_beat(@best, books, @month, @old_plan) }
  }

  findings = parallel.map(choices, books => @try_books(books))
  for at, found in findings {
    invariant @best == old @best or ranks_above(@best, old @best, @month, @old_plan)
    invariant every books in choices[..at] {
      if has_included(books, @included) { flow_cannot_beat(@best, books, @month, @old_plan) }
    }

    if found is some(plan) { @keep_if_better(plan) }
  }
}

// Seats the readers, unless these books lack the included one, or their ceiling is no improvement.
fn Search.try_books(self, books: [Book]) -> Plan? {
  claim if result is some(plan) {
    is_readable(plan, @month)
      and has_circle(plan, @included)
      and seating.seat_readers(@month, books, @old_plan) == result
  } else {
    not has_included(books, @included) or flow_cannot_beat(@best, books, @month, @old_plan)
  }

  if @included is some(book) and not books.has(book) { return none }

  highest = ceiling.for_books(books, @included, @best_score, @month, @old_plan)
  if not highest.beats(@best_score) { return none }

  seating.seat_readers(@month, books, @old_plan)
}

fn Search.keep_if_better(edit self, plan: Plan) {
  proved require is_readable(plan, @month) and has_circle(plan, @included)
  claim @best == if ranks_above(plan, old @best, @month, @old_plan) { plan } else { old @best }

  score = Score.of(plan, @month, @old_plan)
  if not score.beats(@best_score) { return }
  if not plan.keeps_rules(@month) { panic("the flow gave a plan that breaks the rules") }

  @best = plan
  @best_score = score
}
