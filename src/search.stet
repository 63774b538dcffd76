// Picks the books. It starts from the old result, and exchanges titles for as long as that helps.
import parallel
import ./month { Book, Month }
import ./plan { Plan }
import ./score { Score, describes }
import ./seating
import ./welfare {
  is_readable, no_gain_no_higher_rank, ranks_above, reads_only, worth, is_better_off,
  lawful_is_readable, placed_is_readers_placed, readers_preferring, somebody_gains,
}

type Search { month: Month, old_plan: Plan, best: Plan, best_score: Score }
  claim @best.keeps_rules(@month)
  claim describes(@best_score, @best, @month, @old_plan)
  claim @best == @old_plan or is_better_off(@best, @old_plan, @month)

// The flow has no seating for these books that ranks above `plan`.
pub spec fn flow_cannot_beat(plan: Plan, books: [Book], month: Month, old_plan: Plan) -> Bool {
  if seating.seat_readers(month, books, old_plan) is some(rival) {
    not ranks_above(rival, plan, month, old_plan)
  } else {
    true
  }
}

pub fn improve(month: Month, old_plan: Plan) -> Plan {
  proved require old_plan.keeps_rules(month)
  claim result.keeps_rules(month)
  claim result.placed() >= old_plan.placed()

  // Nobody is moved unless the community is better off. That's judged from the ballots alone, so a
  // slip in `Score.of` or `beats` would show.
  claim result == old_plan or is_better_off(result, old_plan, month)

  // Nobody is made to lose unless somebody gains.
  claim if readers_preferring(old_plan, result, month) > 0 {
    readers_preferring(result, old_plan, month) > 0
  }

  proof lawful_is_readable(old_plan, month)
  old_score = Score.of(old_plan, month, old_plan)
  var search = Search { month, old_plan, best: old_plan, best_score: old_score }
  loop {
    invariant search.month == month and search.old_plan == old_plan

    score_before = search.best_score
    for incoming in none_or_one_of(month.books()) {
      choices = exchanges(month, search.best.books(month), incoming)
      for found in parallel.map(choices, books => search.try_books(books)) {
        if found is some(plan) { search.keep_if_better(plan) }
      }
    }

    proof lawful_is_readable(search.best, month)
    proof placed_is_readers_placed(search.best, month)
    proof placed_is_readers_placed(old_plan, month)
    proof somebody_gains(search.best, old_plan, month)
    if search.best_score == score_before { return search.best }
  }
}

// Seats the readers, unless these books wouldn't be an improvement even if everyone got their
// favorite of them. That test is much quicker than a flow.
fn Search.try_books(self, books: [Book]) -> Plan? {
  claim if result is some(plan) {
    is_readable(plan, @month) and seating.seat_readers(@month, books, @old_plan) == result
  } else {
    flow_cannot_beat(@best, books, @month, @old_plan)
  }

  favorites = favorites_of(@month, books)
  if not Score.of(favorites, @month, @old_plan).beats(@best_score) {
    prove not ranks_above(favorites, @best, @month, @old_plan)
    proof if seating.seat_readers(@month, books, @old_plan) is some(plan) {
      no_gain_no_higher_rank(plan, favorites, @month, @old_plan)
    }

    return none
  }

  seating.seat_readers(@month, books, @old_plan)
}

// Gives everyone their favorite of these books, whatever size that makes the circles.
fn favorites_of(month: Month, books: [Book]) -> Plan {
  claim is_readable(result, month)
  claim every plan: Plan {
    if is_readable(plan, month) and reads_only(plan, books) {
      every reader in 0..month.members.size {
        worth(plan, month, reader) <= worth(result, month, reader)
      }
    }
  }

  Plan { seats: month.members.map(member => member.favorite(books)) }
}

fn Search.keep_if_better(edit self, plan: Plan) {
  score = Score.of(plan, @month, @old_plan)
  if not score.beats(@best_score) { return }
  if not plan.keeps_rules(@month) { panic("the flow gave a plan that breaks the rules") }

  proof lawful_is_readable(plan, @month)
  @best = plan
  @best_score = score
}

// The sets of books that come from bringing one title in and taking one out. Either half may be
// skipped, so this also covers adding a title, dropping one, and only reassigning the readers.
fn exchanges(month: Month, books: [Book], incoming: Book?) -> List<List<Book>> {
  if incoming is some(book) and books.has(book) { return [] }

  extended = if incoming is some(book) { books + [book] } else { copy books }
  none_or_one_of(books)
    .map(outgoing => extended.filter(book => book != outgoing))
    .filter(exchanged => exchanged.size <= month.limits.max_books)
}

fn none_or_one_of(books: [Book]) -> List<Book?> {
  var choices: List<Book?> = [none]
  for book in books { choices.push(book) }
  choices
}
