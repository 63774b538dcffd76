// Months, plans and characters for the other tests.
import random
import ./month { Book, Limits, Member, MissedMonths, Month, Positive, Rating }
import ./plan { Plan }

// A ballot such as "30x" has a rating for each title, or an x for one that's ruled out. The titles
// are A to Z and then T27, T28 and so on, and the members m0, m1, m2.
pub fn month_of(ballots: [Text], books: Positive, sizes: (Positive, Positive)) -> Month {
  Month {
    titles: List.filled_by(ballots[0].size, title_of),
    members: List.filled_by(ballots.size, reader => Member {
      name: "m{reader}",
      ratings: ballots[reader].bytes.map(mark => mark.to_digit(10).map(digit => Rating(digit))),
    }),
    limits: Limits { max_books: books, min_size: sizes.0, max_size: sizes.1 },
  }
}

fn title_of(book: Int) -> Text {
  if book < 26 { "{Char(u8('A' + book))}" } else { "T{book + 1}" }
}

// "061" says that the second member has missed six months, and the third one.
pub fn with_missed(take month: Month, missed: Str) -> Month {
  for reader, digit in missed.bytes {
    month.members[reader].missed_months = MissedMonths(digit - '0')
  }

  month
}

// Adds titles that nobody would read, before the others or after them. That can make a small club a
// large one.
pub fn with_titles_ruled_out(month: Month, before: Size = 0, after: Size = 0) -> Month {
  Month {
    ..month,
    titles: List.filled_by(before + month.titles.size + after, title_of),
    members: month.members.map(member => Member {
      ..member,
      ratings: List.filled(before, none) + member.ratings + List.filled(after, none),
    }),
  }
}

// "AB-" gives the first member A and the second B, and leaves the third out.
pub fn plan_of(seats: Str) -> Plan {
  Plan { seats: seats.bytes.map(seat => if seat == '-' { none } else { some(Book(seat - 'A')) }) }
}

// Stands for a month that's drawn at random.
pub data Draw { seed: u64, has_past: Bool }

// A month that's small enough to try every plan of.
pub fn Draw.month(self) -> Month {
  var rng = random.new(@seed)
  marks = ["0123", "0123x", "03xx", "123xxxx", "1x"][rng.below(5)]
  title_count = rng.between(1, 4)
  var ballots = List<Text>()
  for _ in 0..rng.between(1, 6) { ballots.push(draw_text(edit rng, marks, title_count)) }

  min_size = rng.between(1, 3)
  sizes = (min_size, min_size + rng.below(3))
  month = month_of(ballots, books: rng.between(1, 3), sizes: sizes)
  @with_past(edit rng, month)
}

// A month of a given size. Some have many ties, and in some most books are ruled out.
pub fn Draw.club(
  self,
  members: Size,
  titles: Size,
  books: Positive,
  sizes: (Positive, Positive),
) -> Month {
  var rng = random.new(@seed)
  marks = ["0123", "000123xx", "0123xxxx", "03xxxx", "0112xxxxxxxxxxxx"][rng.below(5)]
  var ballots = List<Text>()
  for _ in 0..members { ballots.push(draw_text(edit rng, marks, titles)) }
  @with_past(edit rng, month_of(ballots, books, sizes))
}

// With up to four books, a club with this many titles is small.
pub type TitleCount = Int where 5 <= it <= 20

// There are just enough members to fill the circles, which makes the best books hard to find.
pub fn Draw.tight_club(self, titles: TitleCount, books: Positive, has_room: Bool) -> Month {
  @club(members: 3 * books, titles: titles, books: books, sizes: (3, 3 + Int(has_room)))
}

fn Draw.with_past(self, edit rng: random.Rng, take month: Month) -> Month {
  if not @has_past { return month }

  counts = ["01", "0006", "000112", "0123456"][rng.below(4)]
  with_missed(month, draw_text(edit rng, counts, month.members.size))
}

// Each character is drawn from `choices`, where one that's repeated is likelier.
fn draw_text(edit rng: random.Rng, choices: Str, size: Int) -> Text {
  var text = ""
  for _ in 0..size { text.push(choices[rng.below(choices.size)]) }
  text
}

// Looks at every character in Unicode.
pub fn chars_where(is_wanted: fn(Char) -> Bool) -> List<Char> {
  var chars = List<Char>()
  for code in 0..=0x10ffff {
    if Char.of(u32(code)) is some(char) and is_wanted(char) { chars.push(char) }
  }

  chars
}
