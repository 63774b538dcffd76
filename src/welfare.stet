// What it means for readers to be better off, in the terms that the claims use. Nothing here is
// built, and it calls none of the code that it judges.
import ./month { Book, Member, Month }
import ./plan { Plan }

// What a reader's seat is worth to them: their rating of the book, or -1 if they have none to read.
pub spec fn worth(plan: Plan, month: Month, reader: Int) -> Int {
  if plan.seats.get(reader) is some(some(book))
      and month.members.get(reader) is some(member)
      and member.ratings.get(book) is some(some(rating)) {
    rating
  } else {
    -1
  }
}

// There's a seat for each member, and none is for a book that they ruled out.
pub spec fn is_readable(plan: Plan, month: Month) -> Bool {
  plan.seats.size == month.members.size
    and every reader, seat in plan.seats { seat is none or worth(plan, month, reader) >= 0 }
}

pub spec fn reads_only(plan: Plan, books: [Book]) -> Bool {
  every seat in plan.seats {
    if seat is some(book) { books.has(book) } else { true }
  }
}

pub spec fn has_lawful_sizes(plan: Plan, books: [Book], month: Month) -> Bool {
  every book in books {
    month.limits.min_size <= plan.seats.count(seat => seat == book) <= month.limits.max_size
  }
}

// Somebody reads the included book, if there is one.
pub spec fn has_circle(plan: Plan, included: Book?) -> Bool {
  included is none or plan.seats.has(included)
}

// How many members haven't ruled a book out.
pub spec fn readers_willing(book: Book, month: Month) -> Int {
  month.members.count(member => member.ratings.get(book) is some(some(_)))
}

pub spec fn readers_placed(plan: Plan, month: Month) -> Int {
  range_list(0, month.members.size).count(reader => worth(plan, month, reader) >= 0)
}

// The months that a plan makes up to one reader: all that they missed, if it places them.
pub spec fn made_up_to(plan: Plan, month: Month, reader: Int) -> Int {
  if worth(plan, month, reader) >= 0 and month.members.get(reader) is some(member) {
    member.missed_months
  } else {
    0
  }
}

pub spec fn months_made_up(plan: Plan, month: Month) -> Int {
  range_list(0, month.members.size).sum(reader => made_up_to(plan, month, reader))
}

pub spec fn rating_total(plan: Plan, month: Month) -> Int {
  range_list(0, month.members.size).sum(reader => max(worth(plan, month, reader), 0))
}

// How many readers would rather have `plan` than `other`.
pub spec fn readers_preferring(plan: Plan, other: Plan, month: Month) -> Int {
  claim result >= 0
  claim if plan == other { result == 0 }

  range_list(0, month.members.size)
    .count(reader => worth(plan, month, reader) > worth(other, month, reader))
}

// The community is better off if more members are placed, or as many with more missed months made
// up, or the same on both with a higher total rating.
pub spec fn is_better_off(plan: Plan, other: Plan, month: Month) -> Bool {
  if readers_placed(plan, month) != readers_placed(other, month) {
    readers_placed(plan, month) > readers_placed(other, month)
  } else if months_made_up(plan, month) != months_made_up(other, month) {
    months_made_up(plan, month) > months_made_up(other, month)
  } else {
    rating_total(plan, month) > rating_total(other, month)
  }
}

// Of two plans that are as good as each other, the one with fewer losing ranks higher.
pub spec fn ranks_above(plan: Plan, other: Plan, month: Month, old_plan: Plan) -> Bool {
  is_better_off(plan, other, month)
    or (not is_better_off(other, plan, month)
      and readers_preferring(old_plan, plan, month) < readers_preferring(old_plan, other, month))
}

// Nobody is left out while a book that they haven't ruled out goes to someone with fewer missed
// months.
pub spec fn is_fair(plan: Plan, month: Month) -> Bool {
  every waiting, member in month.members {
    every seated, rival in month.members {
      if plan.seats.get(waiting) is some(none)
          and plan.seats.get(seated) is some(some(book))
          and member.ratings.get(book) is some(some(_)) {
        rival.missed_months >= member.missed_months
      } else {
        true
      }
    }
  }
}

pub proof fn placed_is_readers_placed(plan: Plan, month: Month) {
  claim if is_readable(plan, month) {
    plan.seats.count(seat => seat is not none) == readers_placed(plan, month)
  }
}

// The ballots give each seat of a lawful plan a worth, so both ways to count those placed agree.
pub proof fn lawful_plan_counts(plan: Plan, month: Month) {
  claim if plan.keeps_rules(month) {
    is_readable(plan, month) and plan.placed() == readers_placed(plan, month)
  }
}

pub proof fn circle_is_willing(plan: Plan, book: Book, month: Month) {
  claim if plan.keeps_rules(month) and has_circle(plan, book) {
    readers_willing(book, month) >= month.limits.min_size
  }

  if plan.keeps_rules(month) and has_circle(plan, book) {
    prove book < month.titles.size and plan.circle_size(book) > 0
    prove month.books()[book] == book and plan.books(month).has(book)
  }
}

pub proof fn somebody_gains(plan: Plan, other: Plan, month: Month) {
  claim if is_better_off(plan, other, month) { readers_preferring(plan, other, month) > 0 }
}
