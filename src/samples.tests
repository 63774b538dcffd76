// Months and plans for the other tests.
import random
import ./month { Book, Limits, Member, MissedMonths, Month, Positive, Rating }
import ./plan { Plan }

// A ballot such as "30x" has a rating for each title, or an x for one that's ruled out. The titles
// are A, B, C and so on, and the members m0, m1, m2.
pub fn month_of(ballots: [Str], books: Positive, sizes: (Positive, Positive)) -> Month {
  Month {
    titles: List.filled_by(ballots[0].size, book => "{Char(u8('A' + book))}"),
    members: List.filled_by(ballots.size, reader => Member {
      name: "m{reader}",
      ratings: ballots[reader].bytes.map(mark => mark.to_digit(10).map(digit => Rating(digit))),
    }),
    limits: Limits { max_books: books, min_size: sizes.0, max_size: sizes.1 },
  }
}

// "061" says that the second member has missed six months, and the third one.
pub fn with_missed(take month: Month, missed: Str) -> Month {
  for reader, digit in missed.bytes {
    month.members[reader].missed_months = MissedMonths(digit - '0')
  }

  month
}

// Adds this many titles that nobody would read, which can make a small club a large one.
pub fn with_titles_ruled_out(month: Month, count: Size) -> Month {
  Month {
    ..month,
    titles: month.titles + List.filled_by(count, at => "unread {at}"),
    members: month.members.map(member => {
      Member { ..member, ratings: member.ratings + List.filled(count, none) }
    }),
  }
}

// "AB-" gives the first member A and the second B, and leaves the third out.
pub fn plan_of(seats: Str) -> Plan {
  Plan { seats: seats.bytes.map(seat => if seat == '-' { none } else { some(Book(seat - 'A')) }) }
}

// A month whose titles are t0, t1, t2, with a row of ratings for each member.
pub fn numbered_month(
  rows: [List<Rating?>],
  books: Positive,
  sizes: (Positive, Positive),
) -> Month {
  Month {
    titles: List.filled_by(rows[0].size, book => "t{book}"),
    members: List.filled_by(rows.size, reader => Member {
      name: "m{reader}",
      ratings: rows[reader],
    }),
    limits: Limits { max_books: books, min_size: sizes.0, max_size: sizes.1 },
  }
}

// Stands for a month that's drawn at random.
pub data Draw { seed: u64, has_past: Bool }

// A month that's small enough to try every plan of.
pub fn Draw.month(self) -> Month {
  var rng = random.new(@seed)
  marks = ["0123", "0123x", "03xx", "123xxxx", "1x"][rng.below(5)]
  title_count = rng.between(1, 4)
  var ballots = List<Text>()
  for _ in 0..rng.between(1, 6) { ballots.push(ballot_of(edit rng, marks, title_count)) }

  min_size = rng.between(1, 3)
  sizes = (min_size, min_size + rng.below(3))
  month = month_of(ballots.map(ballot => ballot[..]), books: rng.between(1, 3), sizes: sizes)
  @with_past(edit rng, month)
}

// A month of a given size. Some have many ties, and in some most books are ruled out.
pub fn Draw.club(
  self,
  members: Size,
  titles: Size,
  books: Positive,
  sizes: (Positive, Positive),
) -> Month {
  var rng = random.new(@seed)
  marks = ["0123", "000123xx", "0123xxxx", "03xxxx", "0112xxxxxxxxxxxx"][rng.below(5)]
  var ballots = List<Text>()
  for _ in 0..members { ballots.push(ballot_of(edit rng, marks, titles)) }
  @with_past(edit rng, month_of(ballots.map(ballot => ballot[..]), books, sizes))
}

fn Draw.with_past(self, edit rng: random.Rng, take month: Month) -> Month {
  if not @has_past { return month }

  counts = ["01", "0006", "000112", "0123456"][rng.below(4)]
  with_missed(month, ballot_of(edit rng, counts, month.members.size))
}

fn ballot_of(edit rng: random.Rng, marks: Str, title_count: Int) -> Text {
  var ballot = ""
  for _ in 0..title_count { ballot.push(marks[rng.below(marks.size)]) }
  ballot
}
