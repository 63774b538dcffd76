// Lists the sets of books that a search tries.
import ./month { Book, Month }
import ./optimality { is_book_set, is_exchange, is_small, more_titles_more_ways, ways_to_choose }

// The limits of a small club. The set with no books isn't counted.
const max_small_sets = 10_000
const max_small_members = 200

// The sets of books that come from bringing one title in and taking one out. Either half may be
// skipped, so this also covers adding a title, dropping one, and only reassigning the readers.
pub fn exchanges(month: Month, books: [Book], incoming: Book?) -> List<List<Book>> {
  claim every outgoing: Book? {
    every after: List<Book> {
      if is_exchange(after, books, incoming, outgoing, month) { result.has(after) }
    }
  }

  if incoming is some(book) and books.has(book) { return [] }

  extended = if incoming is some(book) { books + [book] } else { copy books }
  none_or_one_of(books)
    .map(outgoing => extended.filter(book => book != outgoing))
    .filter(exchanged => exchanged.size <= month.limits.max_books)
}

// Every set of books, or none if the club is too large to try them all.
pub fn all_if_small(month: Month) -> List<List<Book>>? {
  claim (result is not none) == is_small(month)
  claim if result is some(sets) {
    every books: List<Book> {
      if is_book_set(books, month) { sets.has(books) }
    }
  }

  if month.members.size > max_small_members { return none }

  var sets: List<List<Book>> = [[]]
  for title in 0..month.titles.size {
    invariant sets.size == 1 + ways_to_choose(month.limits.max_books, title) <= 1 + max_small_sets
    invariant every most in 0..month.limits.max_books {
      sets.count(books => books.size <= most) == 1 + ways_to_choose(most, title)
    }

    invariant every books: List<Book> {
      if is_book_set(books, month) and books.all(book => book < title) { sets.has(books) }
    }

    with_title =
      sets.filter(books => books.size < month.limits.max_books).map(books => books + [Book(title)])

    // A set that ends in this title is an earlier set with the title added.
    prove every books: List<Book> {
      if is_book_set(books, month) and books.last() == title { with_title.has(books) }
    } by {
      if is_book_set(books, month) and books.last() == title {
        spec rest = books[..books.size - 1]
        prove sets.has(rest)
      }
    }

    sets += with_title
    if sets.size - 1 > max_small_sets {
      proof more_titles_more_ways(month.limits.max_books, title + 1, month.titles.size)
      return none
    }
  }

  sets
}

pub fn none_or_one_of(books: [Book]) -> List<Book?> {
  claim result.size == books.size + 1 and result[0] is none
  claim every at, book in books { result[at + 1] == book }

  var choices: List<Book?> = [none]
  for book in books { choices.push(book) }
  choices
}
