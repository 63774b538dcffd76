// Who reads what, and the rules that it has to keep.
import ./month { Book, Month }
import ./welfare { is_fair }

// Each member's book, in sign-up order, or none if they're left out.
pub data Plan { seats: List<Book?> }

pub fn Plan.placed(self) -> Size { @seats.count(seat => seat is not none) }

pub fn Plan.circle_size(self, book: Book) -> Size { @seats.count(seat => seat == book) }

// The books that somebody reads, in the order of the ballot.
pub fn Plan.books(self, month: Month) -> List<Book> {
  month.books().filter(book => @circle_size(book) > 0)
}

pub fn Plan.keeps_rules(self, month: Month) -> Bool {
  books = @books(month)
  limits = month.limits

  @seats.size == month.members.size
    and every reader, seat in @seats {
      if seat is some(book) { month.members[reader].would_read(book) } else { true }
    }
    and books.size <= limits.max_books
    and books.all(book => limits.min_size <= @circle_size(book) <= limits.max_size)
}

// Whether someone is left out who would read the book of a member with fewer missed months.
pub fn Plan.passes_anyone_over(self, month: Month) -> Bool {
  claim result == not is_fair(self, month)

  any reader, member in month.members {
    @seats[reader] is none and member.missed_months > 0 and any other, seat in @seats {
      seat is some(book)
        and member.would_read(book)
        and month.members[other].missed_months < member.missed_months
    }
  }
}
