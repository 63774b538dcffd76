// Picks the books. It starts from the old result, and exchanges titles for as long as that helps.
// In a small club, it then tries every set of books.
import parallel
import ./book_sets
import ./ceiling
import ./month { Book, Month }
import ./optimality {
  flow_cannot_beat, flow_places_fewer, has_included, is_book_set, is_exchange, is_settled, is_small,
  no_exchange_helps,
}
import ./plan { Plan }
import ./score { Score, describes }
import ./seating
import ./welfare {
  has_circle, is_fair, is_readable, no_gain_no_higher_rank, ranks_above, reads_only, worth,
  is_better_off, lawful_is_readable, placed_is_readers_placed, readers_placed, readers_preferring,
  readers_willing, somebody_gains, circle_is_willing,
}

// Up to this many titles, the search for an included book sets out from the usual result. With
// more, it sets out from the exchanges' result. The choice only decides ties, but the same ballots
// have to go on giving the same report.
const max_titles_to_follow_usual = 12

// If a book is included, only the plans that have a circle for it count.
type Search { month: Month, old_plan: Plan, included: Book?, best: Plan, best_score: Score }
  claim @best.keeps_rules(@month) and has_circle(@best, @included)
  claim describes(@best_score, @best, @month, @old_plan)
  claim if has_circle(@old_plan, @included) {
    @best == @old_plan or is_better_off(@best, @old_plan, @month)
  }

pub data NoCircle { title: Text, obstacle: Obstacle }

pub type Obstacle =
  | too_few_readers(willing: Size, min_size: Int)
  | fewer_placed(placed: Size, was: Size)

pub fn NoCircle.message(self) -> Text {
  why = match @obstacle {
    :too_few_readers(willing, min_size) =>
      "{willing.with_noun("member", "members")} would read it, and a circle needs {min_size}"
    :fewer_placed(placed, was) =>
      "the best result found with it places {placed.with_noun("member", "members")}, "
        + "and the old result places {was}"
  }

  "no circle for \"{@title}\": {why}"
}

pub fn improve(month: Month, old_plan: Plan) -> Plan {
  proved require old_plan.keeps_rules(month)
  claim result.keeps_rules(month)
  claim result.placed() >= old_plan.placed()
  claim is_fair(result, month)

  // Nobody is moved unless the community is better off. That's judged from the ballots alone, so a
  // slip in `Score.of` or `beats` would show.
  claim result == old_plan or is_better_off(result, old_plan, month)

  // Nobody is made to lose unless somebody gains.
  claim if readers_preferring(old_plan, result, month) > 0 {
    readers_preferring(result, old_plan, month) > 0
  }

  // In a small club, no other books would do better.
  claim if is_small(month) {
    every books: List<Book> {
      if is_book_set(books, month) { flow_cannot_beat(result, books, month, old_plan) }
    }
  }

  // What the exchanges found stands, unless the club is small and other books beat it.
  claim result == exchange_titles(Search.from_old(month, old_plan, none)).best
    or (is_small(month)
      and ranks_above(
        result,
        exchange_titles(Search.from_old(month, old_plan, none)).best,
        month,
        old_plan,
      ))

  best = exchange_titles(Search.from_old(month, old_plan, none)).finish()

  // The search keeps the rules, so the ballots give each of its seats a worth.
  proof lawful_is_readable(best, month)
  proof placed_is_readers_placed(best, month)
  proof somebody_gains(best, old_plan, month)
  best
}

// Returns the best plan that has a circle for this book.
pub fn include(book: Book, month: Month, old_plan: Plan) -> Plan {
  proved require book < month.titles.size and old_plan.keeps_rules(month)
  claim if succeeds { has_circle(result, book) and result.keeps_rules(month) }
  claim if succeeds {
    result.placed() >= old_plan.placed() and is_fair(result, month)
  }

  // Naming a book that would have been picked anyway changes nothing.
  claim if improve(month, old_plan) returns picked {
    if has_circle(picked, book) { succeeds and result == picked }
  }

  // If the old result has the book, it's never refused, and nobody is moved for nothing.
  claim if has_circle(old_plan, book) {
    succeeds and (result == old_plan or is_better_off(result, old_plan, month))
  }

  // In a small club, no other books would do better beside it. In a larger one, no single change.
  claim if succeeds and is_small(month) {
    every books: List<Book> {
      if is_book_set(books, month) and books.has(book) {
        flow_cannot_beat(result, books, month, old_plan)
      }
    }
  }

  claim if succeeds and not is_small(month) { is_settled(result, book, month, old_plan) }

  // A book that enough members would read is refused only for placing too few: in a small club with
  // any other books, and in any club when it's added to the old ones or exchanged for one of them.
  claim if fails and readers_willing(book, month) >= month.limits.min_size {
    every books: List<Book> {
      if books.has(book) and is_small(month) and is_book_set(books, month) {
        flow_places_fewer(books, month, old_plan)
      }
    }
  }

  claim if fails and readers_willing(book, month) >= month.limits.min_size {
    every outgoing: Book? {
      every books: List<Book> {
        if is_exchange(books, old_plan.books(month), book, outgoing, month) {
          flow_places_fewer(books, month, old_plan)
        }
      }
    }
  }

  title = month.titles[book]
  willing = month.members.count(member => member.would_read(book))
  prove willing == readers_willing(book, month)
  prove every plan: Plan {
    if plan.keeps_rules(month) and has_circle(plan, book) { willing >= month.limits.min_size }
  } by {
    circle_is_willing(plan, book, month)
  }

  if willing < month.limits.min_size {
    fail NoCircle { title, obstacle: :too_few_readers(willing, month.limits.min_size) }
  }

  // Another search could break a tie another way, or stop at other books.
  exchanged = exchange_titles(Search.from_old(month, old_plan, none))
  usual = exchanged.finish()
  proof lawful_is_readable(usual, month)
  proof lawful_is_readable(old_plan, month)
  proof placed_is_readers_placed(usual, month)
  proof placed_is_readers_placed(old_plan, month)
  if usual.circle_size(book) > 0 { return usual }
  prove not has_circle(usual, book)

  lead = if month.titles.size <= max_titles_to_follow_usual { usual } else { exchanged.best }
  var start = if lead.circle_size(book) > 0 {
    Search { ..exchanged, included: book }
  } else if old_plan.circle_size(book) > 0 {
    Search.from_old(month, old_plan, book)
  } else {
    Search.from_one_circle(month, old_plan, book)
  }

  // Bringing the book into a good plan is a head start, unless it leaves other circles too small.
  start.try_each(book_sets.exchanges(month, old_plan.books(month), book))
  spec near_old = start.best
  prove every outgoing: Book? {
    every books: List<Book> {
      if is_exchange(books, old_plan.books(month), book, outgoing, month) {
        books.has(book) and flow_cannot_beat(near_old, books, month, old_plan)
      }
    }
  }

  start.try_each(book_sets.exchanges(month, lead.books(month), book))

  best = exchange_titles(start).finish()
  proof lawful_is_readable(best, month)
  proof placed_is_readers_placed(best, month)
  prove readers_placed(near_old, month) <= readers_placed(best, month)
  if best.placed() < old_plan.placed() {
    fail NoCircle { title, obstacle: :fewer_placed(best.placed(), old_plan.placed()) }
  }

  best
}

fn Search.from_old(month: Month, old_plan: Plan, included: Book?) -> Search {
  proved require old_plan.keeps_rules(month) and has_circle(old_plan, included)

  best_score = Score.of(old_plan, month, old_plan)
  Search { month, old_plan, included, best: old_plan, best_score }
}

fn Search.from_one_circle(month: Month, old_plan: Plan, book: Book) -> Search {
  proved require not has_circle(old_plan, book)

  best = seating.seat_readers(month, [book], old_plan) else panic("enough members would read it")
  if not best.keeps_rules(month) { panic("the flow gave a plan that breaks the rules") }
  Search { month, old_plan, included: book, best, best_score: Score.of(best, month, old_plan) }
}

// Returns the best plan, after trying every set of books if the club is small.
fn Search.finish(self) -> Plan {
  claim result.keeps_rules(@month) and has_circle(result, @included)
  claim is_fair(result, @month)
  claim if has_circle(@old_plan, @included) {
    result == @old_plan or is_better_off(result, @old_plan, @month)
  }

  claim result == @best or (is_small(@month) and ranks_above(result, @best, @month, @old_plan))
  claim if is_small(@month) {
    every books: List<Book> {
      if is_book_set(books, @month) and has_included(books, @included) {
        flow_cannot_beat(result, books, @month, @old_plan)
      }
    }
  }

  var search = copy self
  if book_sets.all_if_small(@month) is some(sets) { search.try_each(sets) }

  // The best seating for any books passes nobody over, but the flow isn't proved to find it.
  if search.best.passes_anyone_over(@month) { panic("the flow gave a seat out of turn") }

  search.best
}

fn exchange_titles(start: Search) -> Search {
  spec month = start.month
  spec old_plan = start.old_plan
  spec included = start.included
  claim result.month == month and result.old_plan == old_plan and result.included == included

  // It only stops when reseating, or adding, dropping or exchanging a title, wouldn't help.
  claim is_settled(result.best, included, month, old_plan)
  claim result.best == start.best or ranks_above(result.best, start.best, month, old_plan)

  var search = start
  loop {
    score_before = search.best_score
    spec plan_before = search.best
    candidates = book_sets.none_or_one_of(start.month.books())
    for at, incoming in candidates {
      // The rank only rises, so a pass that ends on the same score has tried everything on one
      // plan.
      invariant search.best == plan_before or ranks_above(search.best, plan_before, month, old_plan)
      invariant if search.best == plan_before {
        every tried in candidates[..at] {
          no_exchange_helps(plan_before, tried, included, month, old_plan)
        }
      }

      search.try_exchanges(incoming)
    }

    if search.best_score == score_before { return search }
  }
}

fn Search.try_exchanges(edit self, incoming: Book?) {
  claim @month == old @month and @old_plan == old @old_plan and @included == old @included
  claim @best == old @best or ranks_above(@best, old @best, @month, @old_plan)
  claim if @best == old @best {
    no_exchange_helps(@best, incoming, @included, @month, @old_plan)
  }

  @try_each(book_sets.exchanges(@month, @best.books(@month), incoming))
}

fn Search.try_each(edit self, choices: [List<Book>]) {
  claim @month == old @month and @old_plan == old @old_plan and @included == old @included
  claim @best == old @best or ranks_above(@best, old @best, @month, @old_plan)
  claim every books in choices {
    if has_included(books, @included) { flow_cannot_beat(@best, books, @month, @old_plan) }
  }

  findings = parallel.map(choices, books => @try_books(books))
  for at, found in findings {
    invariant @best == old @best or ranks_above(@best, old @best, @month, @old_plan)
    invariant every books in choices[..at] {
      if has_included(books, @included) { flow_cannot_beat(@best, books, @month, @old_plan) }
    }

    if found is some(plan) { @keep_if_better(plan) }
  }
}

// Seats the readers, unless these books lack the included one, or wouldn't be an improvement even
// if everyone who could be spared from it got their favorite. That's much quicker than a flow.
fn Search.try_books(self, books: [Book]) -> Plan? {
  claim if result is some(plan) {
    is_readable(plan, @month)
      and has_circle(plan, @included)
      and seating.seat_readers(@month, books, @old_plan) == result
  } else {
    not has_included(books, @included) or flow_cannot_beat(@best, books, @month, @old_plan)
  }

  if @included is some(book) and not books.has(book) { return none }

  favorites = favorites_of(@month, books)
  if not Score.of(favorites, @month, @old_plan).beats(@best_score) {
    proof if seating.seat_readers(@month, books, @old_plan) is some(plan) {
      no_gain_no_higher_rank(plan, favorites, @month, @old_plan)
    }

    return none
  }

  // If the included book is nobody's favorite, the favorites beat every plan that has it.
  if @included is some(book) {
    needed = ceiling.readers_needed(books, @best_score.placed, @month)
    if not ceiling.with_readers(book, needed, favorites, @month, @old_plan).beats(@best_score) {
      proof if seating.seat_readers(@month, books, @old_plan) is some(plan) {
        ceiling.has_readers_needed(plan, book, books, @best_score.placed, @month)
      }

      return none
    }
  }

  seating.seat_readers(@month, books, @old_plan)
}

// Gives everyone their favorite of these books, whatever size that makes the circles.
fn favorites_of(month: Month, books: [Book]) -> Plan {
  claim is_readable(result, month)
  claim every plan: Plan {
    if is_readable(plan, month) and reads_only(plan, books) {
      every reader in 0..month.members.size {
        worth(plan, month, reader) <= worth(result, month, reader)
      }
    }
  }

  Plan { seats: month.members.map(member => member.favorite(books)) }
}

fn Search.keep_if_better(edit self, plan: Plan) {
  proved require is_readable(plan, @month) and has_circle(plan, @included)
  claim @best == if ranks_above(plan, old @best, @month, @old_plan) { plan } else { old @best }

  score = Score.of(plan, @month, @old_plan)
  if not score.beats(@best_score) { return }
  if not plan.keeps_rules(@month) { panic("the flow gave a plan that breaks the rules") }

  @best = plan
  @best_score = score
}
