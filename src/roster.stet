// A plan as it's announced: a list of readers for each circle, and two of those left out.
import ./month { Book, Month, Reader }
import ./plan { Plan }

pub data Circle { book: Book, readers: List<Reader> }

pub type Roster {
  pub readonly circles: List<Circle>,
  pub readonly left_out: List<Reader>,
  pub readonly left_out_again: List<Reader>,
}

// These claims state the rules afresh, for the lists that get printed, so they'd fail if
// `keeps_rules` let something through.
pub fn Roster.of(plan: Plan, month: Month) -> Roster {
  proved require plan.keeps_rules(month)

  // No circle is too small or too large.
  claim every circle in result.circles {
    month.limits.min_size <= circle.readers.size <= month.limits.max_size
  }

  // Nobody is given a book that they ruled out.
  claim every circle in result.circles {
    every reader in circle.readers { month.members[reader].ratings[circle.book] is not none }
  }

  // Each member appears exactly once, and as many are placed as the plan says.
  claim every reader in 0..month.members.size {
    result.circles.sum(circle => circle.readers.count(listed => listed == reader))
        + result.left_out.count(listed => listed == reader)
        + result.left_out_again.count(listed => listed == reader)
      == 1
  }

  claim result.left_out.size + result.left_out_again.size == month.members.size - plan.placed()

  // The lists are the plan's, which is what the gains and losses are counted from.
  claim every circle in result.circles {
    every reader in circle.readers { plan.seats[reader] == circle.book }
  }

  claim every seat in plan.seats {
    if seat is some(book) {
      any circle in result.circles { circle.book == book }
    }
  }

  claim every reader in result.left_out {
    plan.seats[reader] is none and not month.members[reader].missed_last_month
  }

  claim every reader in result.left_out_again {
    plan.seats[reader] is none and month.members[reader].missed_last_month
  }

  // There aren't too many books, and none is picked twice.
  claim result.circles.size <= month.limits.max_books
  claim every i in 1..result.circles.size { result.circles[i - 1].book < result.circles[i].book }

  books = plan.books(month)
  prove every seat in plan.seats {
    if seat is some(given) { given < month.titles.size and plan.circle_size(given) > 0 }
  }

  prove every seat in plan.seats {
    if seat is some(given) { month.books()[given] == given and books.has(given) }
  }

  var circles = List<Circle>()
  for at, book in books {
    invariant circles.size == at
    invariant every i, circle in circles {
      circle.book == books[i] and circle.readers == holders(plan.seats, books[i])
    }

    invariant every reader, seat in plan.seats {
      circles.sum(circle => circle.readers.count(listed => listed == reader))
        == Int(seat is some(given) and books[..at].has(given))
    }

    circles.push(Circle { book, readers: holders(plan.seats, book) })
  }

  unplaced = holders(plan.seats, none)
  left_out = unplaced.filter(reader => not month.members[reader].missed_last_month)
  left_out_again = unplaced.filter(reader => month.members[reader].missed_last_month)
  proof split_keeps_size(unplaced, reader => month.members.get(reader)?.missed_last_month == true)
  Roster { circles, left_out, left_out_again }
}

proof fn split_keeps_size(readers: [Reader], passes: fn(Reader) -> Bool) {
  claim readers.filter(reader => not passes(reader)).size + readers.filter(passes).size
    == readers.size
}

fn holders(seats: [Book?], wanted: Book?) -> List<Reader> {
  claim result.size == seats.count(seat => seat == wanted)
  claim every reader in result { reader < seats.size and seats[reader] == wanted }
  claim every reader, seat in seats {
    result.count(listed => listed == reader) == Int(seat == wanted)
  }

  var readers = List<Reader>()
  for reader, seat in seats {
    if seat == wanted { readers.push(reader) }
  }

  readers
}
