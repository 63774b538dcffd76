// All that a month's circles are made from: the titles, the members' ratings and the limits.
import ./spelling { visible_key }

pub const max_rating = 3

pub type Rating = Int where 0 <= it <= max_rating

// Missed months are counted in this many of the latest reports.
pub const months_counted = 6

pub type MissedMonths = Int where 0 <= it <= months_counted

pub type Book = Size    // A position in a month's titles.
pub type Reader = Size  // A position in a month's members.

// There's a rating for each title, which is none if the member ruled that book out.
pub data Member {
  name: Text,
  ratings: List<Rating?>,
  missed_months: MissedMonths = 0,
  missed_last_month: Bool = false,
}

pub type Positive = Int where it >= 1, "must be at least 1"

pub data Limits { max_books: Positive, min_size: Positive, max_size: Positive }
  where min_size <= max_size

// The members are in sign-up order. A month has a past if `--past` was given, even an empty one.
pub data Month { titles: List<Text>, members: List<Member>, limits: Limits, has_past: Bool = false }
  where every member in members { member.ratings.size == titles.size }

pub fn Member.would_read(self, book: Book) -> Bool {
  book < @ratings.size and @ratings[book] is not none
}

// Returns none if the member has ruled them all out.
pub fn Member.favorite(self, books: [Book]) -> Book? {
  claim if result is some(book) { @would_read(book) }
  claim every other in books {
    if @would_read(other) {
      result is some(book) and (@ratings[book] else -1) >= (@ratings[other] else -1)
    }
  }

  book = try books.max_by(book => @ratings[book] else -1)
  if @would_read(book) { book } else { none }
}

pub fn Month.books(self) -> List<Book> { List.filled_by(@titles.size, book => Book(book)) }

pub fn Month.find_title(self, typed: Str) -> Book? {
  claim if result is some(book) {
    book < @titles.size and visible_key(@titles[book]) == visible_key(typed)
  } else {
    every title in @titles { visible_key(title) != visible_key(typed) }
  }

  key = visible_key(typed)
  @titles.find_where(title => visible_key(title) == key)
}
