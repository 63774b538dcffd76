import ./chairs
import ./inclusion { NoCircle, include }
import ./model
import ./old_module
import ./samples { Draw, TitleCount, month_of, plan_of, with_missed, with_titles_ruled_out }

fn old_and_new(month: Month) -> (Plan, Plan) {
  old_plan = old_module.old_plan(month)
  (old_plan, improve(month, old_plan))
}

fn exchanged(month: Month, old_plan: Plan) -> Plan {
  exchange_titles(Search.from_old(month, old_plan, none)).best
}

// Trying every set of books would hide a fault in the exchanges, which a larger club relies on.
fn expect_outcome(month: Month, old_plan: Plan, expected: Plan) {
  expect exchanged(month, old_plan) == expected
  expect improve(month, old_plan) == expected
}

test "the majority's second choice is exchanged for a minority's first" {
  month = month_of(["320", "320", "320", "320", "013", "013"], books: 2, sizes: (2, 4))
  expect old_module.old_plan(month) == plan_of("AAAABB")
  expect_outcome(month, plan_of("AAAABB"), plan_of("AAAACC"))
}

test "a title is added when the old module called off every circle" {
  month = month_of(["31", "x1"], books: 1, sizes: (2, 4))
  expect old_module.old_plan(month) == plan_of("--")
  expect_outcome(month, plan_of("--"), plan_of("BB"))
}

test "a title is dropped when its readers would be happier elsewhere" {
  month = month_of(["30", "30", "30", "30"], books: 2, sizes: (2, 4))
  expect_outcome(month, plan_of("AABB"), plan_of("AAAA"))
}

test "a title that was no help is tried again after a later one has come in" {
  month = month_of(["3x1x", "x130", "xxx2", "030x"], books: 2, sizes: (1, 2))
  expect_outcome(month, plan_of("CC-B"), plan_of("ADDA"))
}

test "nobody is left out to raise the others' ratings" {
  month = month_of(["03", "03", "0x"], books: 1, sizes: (2, 3))
  expect_outcome(month, plan_of("AAA"), plan_of("AAA"))
}

test "a title is exchanged for the sake of a missed month, even at a lower rating" {
  month = with_missed(month_of(["30", "3x", "x0"], books: 1, sizes: (2, 2)), "001")
  expect_outcome(month, plan_of("AA-"), plan_of("B-B"))
}

test "nobody is left out to make up another's missed months" {
  month = with_missed(month_of(["0x", "0x", "x3"], books: 1, sizes: (1, 2)), "006")
  expect_outcome(month, plan_of("--B"), plan_of("AA-"))
}

test "a tie moves nobody" {
  month = month_of(["222", "222", "222", "222", "222"], books: 2, sizes: (2, 2))
  expect_outcome(month, plan_of("-CBBC"), plan_of("-CBBC"))
}

test "the result keeps the rules, and no other that keeps them is better" (draw: Draw) {
  month = draw.month()
  (old_plan, plan) = old_and_new(month)
  expect model.books_if_allowed(month, plan.seats) is not none
  merit = model.merit(month, plan.seats, old_plan.seats)
  expect plan == old_plan or merit > model.merit(month, old_plan.seats, old_plan.seats)

  for _, best in model.best_merits(month, old_plan.seats) { expect merit >= best }
}

test "no other books would do better in a small club" (
  draw: Draw,
  titles: TitleCount,
  has_room: Bool,
) {
  month = draw.tight_club(titles, books: each(2..=4), has_room: has_room)
  (old_plan, plan) = old_and_new(month)
  expect model.books_if_allowed(month, plan.seats) is not none
  expect chairs.best_merits(month, old_plan.seats).values().max()
    == model.merit(month, plan.seats, old_plan.seats)
}

// Only the last title and the last but two seat four, and no single change leads there from the one
// between them. The members after those four rule out everything.
fn placed_in_padded_club(titles: Int, members: Int) -> Int {
  var ballots: List<Text> = ["3xx", "xx3", "x32", "23x"]
  ballots.grow_to(members, "xxx")
  month = with_titles_ruled_out(month_of(ballots, books: 2, sizes: (2, 4)), before: titles - 3)
  old_and_new(month).1.placed()
}

test "a club is small with two books from up to 140 titles, and up to 200 members" {
  members = each(4, 200)
  for titles in [3, 12, 13, 140] { expect placed_in_padded_club(titles, members) == 4 }
  expect placed_in_padded_club(141, members) == 2
  for titles in [3, 12] { expect placed_in_padded_club(titles, 201) == 2 }
}

fn expect_no_single_change_helps(month: Month) {
  old_plan = old_module.old_plan(month)
  plan = each(exchanged(month, old_plan), improve(month, old_plan))
  merit = model.merit(month, plan.seats, old_plan.seats)
  expect plan == old_plan or merit > model.merit(month, old_plan.seats, old_plan.seats)
  for _, best in nearby_merits(plan, month, old_plan) { expect merit >= best }
}

// Asks the chairs model about every set of books that's at most one title in and one out away.
fn nearby_merits(plan: Plan, month: Month, old_plan: Plan) -> Map<List<Book>, model.Merit> {
  books = model.books_if_allowed(month, plan.seats) else panic("the plan breaks a limit")
  var merits = Map<List<Book>, model.Merit>()
  var kept = List.filled_by(books.size, at => books[..at] + books[at + 1..])
  kept.push(books)
  for some_books in kept {
    var nearby: List<List<Book>> = [some_books]
    for title in 0..month.titles.size {
      has_reader = month.members.any(member => member.ratings[title] is not none)
      if has_reader and not books.has(title) { nearby.push(some_books + [Book(title)]) }
    }

    for others in nearby.filter(set => set.size <= month.limits.max_books) {
      if chairs.best_merit(month, others, old_plan.seats) is some(best) { merits[others] = best }
    }
  }

  merits
}

test "no single change would improve a tiny club" (draw: Draw) {
  expect_no_single_change_helps(draw.month())
}

test "no single change would improve a club of 40" (draw: Draw) {
  expect_no_single_change_helps(draw.club(members: 40, titles: 16, books: 6, sizes: (5, 8)))
}

test "no single change would help when seats are short" (draw: Draw) {
  expect_no_single_change_helps(draw.club(members: 30, titles: 16, books: 6, sizes: (2, 3)))
}

test "no single change would help when there are too few members for every book" (draw: Draw) {
  expect_no_single_change_helps(draw.club(members: 20, titles: 12, books: 8, sizes: (4, 6)))
}

test "nobody is passed over in a club that's too large to try every set of books" (seed: u64) {
  (members, titles) = each((30, 40), (201, 4))
  draw = Draw { seed, has_past: true }
  month = draw.club(members: members, titles: titles, books: 3, sizes: (2, members / 5))
  expect_nobody_passed_over(month, old_and_new(month).1.seats)
}

fn expect_nobody_passed_over(month: Month, seats: [Book?]) {
  for waiting, member in month.members {
    if seats[waiting] is not none { continue }
    for seated, seat in seats {
      if seat is some(book) and member.ratings[book] is not none {
        expect month.members[seated].missed_months >= member.missed_months
      }
    }
  }
}

test "an included book may lower the rating, with nobody gaining" {
  month = month_of(["31", "30", "22"], books: 1, sizes: (2, 3))
  expect include(1, month, plan_of("AAA")) == plan_of("BBB")
}

test "an included book isn't given a circle at the cost of placing fewer than the old result" {
  month = month_of(["31", "30", "2x"], books: 1, sizes: (2, 3))
  expect include(1, month, plan_of("AAA")) fails NoCircle {
    title: "B",
    obstacle: :fewer_placed(2, 3),
  }

  // It's the old result that counts, and not the one without the option.
  expect include(1, month, plan_of("AA-")) == plan_of("BB-")
}

test "an included book needs as many who would read it as the minimum" {
  month = month_of(["30", "3x", "3x"], books: 2, sizes: (2, 2))
  expect include(1, month, plan_of("AA-")) fails NoCircle {
    title: "B",
    obstacle: :too_few_readers(1, 2),
  }
}

test "if the old result has the included book, a tie still moves nobody" {
  month = month_of(["2223", "2223", "2223", "2223"], books: 1, sizes: (2, 2))
  expect improve(month, plan_of("-B-B")).circle_size(1) == 0
  expect include(1, month, plan_of("-B-B")) == plan_of("-B-B")
}

test "a large club finds room for an included book that no single exchange can bring in" {
  voted_on = month_of(["3x2x", "3xx1", "x31x", "x3x2"], books: 2, sizes: (2, 2))
  month = with_titles_ruled_out(voted_on, after: 137)
  expect include(2, month, plan_of("AABB")) == plan_of("CDCD")
}

// What has to hold in a club of any size. Returns none if the book is refused.
fn checked_include(book: Book, month: Month, old_plan: Plan, usual: Plan) -> Plan? {
  plan = include(book, month, old_plan) catch _ {
    expect not usual.seats.has(book) and not old_plan.seats.has(book)
    return none
  }

  expect model.books_if_allowed(month, plan.seats) is some(books) and books.has(book)
  expect_nobody_passed_over(month, plan.seats)
  if usual.seats.has(book) { expect plan == usual }

  merit = model.merit(month, plan.seats, old_plan.seats)
  old_merit = model.merit(month, old_plan.seats, old_plan.seats)
  expect merit.0 >= old_merit.0
  if old_plan.seats.has(book) { expect plan == old_plan or merit > old_merit }
  plan
}

// The best of the merits whose books have this one, unless it places fewer than the old result.
fn best_with(book: Book, merits: Map<List<Book>, model.Merit>, old_plan: Plan) -> model.Merit? {
  old_placed = old_plan.seats.count(seat => seat is not none)
  merits
    .filter_map((books, merit) => {
      if books.has(book) and merit.0 >= old_placed { some(merit) } else { none }
    })
    .max()
}

fn expect_best_with_each_book(month: Month, old_plan: Plan, merits: Map<List<Book>, model.Merit>) {
  usual = improve(month, old_plan)
  for book in month.books() {
    plan = checked_include(book, month, old_plan, usual)
    expect plan.map(found => model.merit(month, found.seats, old_plan.seats))
      == best_with(book, merits, old_plan)
  }
}

test "no seating with the included book is better, and none is missed" (draw: Draw) {
  month = draw.month()
  old_plan = old_module.old_plan(month)
  expect_best_with_each_book(month, old_plan, model.best_merits(month, old_plan.seats))
}

test "no other books would do better beside the included one in a small club" (
  draw: Draw,
  titles: TitleCount,
  has_room: Bool,
) {
  month = draw.tight_club(titles, books: each(2..=4), has_room: has_room)
  old_plan = old_module.old_plan(month)
  expect_best_with_each_book(month, old_plan, chairs.best_merits(month, old_plan.seats))
}

test "no single change that keeps the included book would improve a large club" (draw: Draw) {
  (members, sizes) = each((12, (3, 3)), (30, (2, 3)), (20, (4, 6)))
  voted_on = draw.club(members: members, titles: 13, books: 4, sizes: sizes)
  month = with_titles_ruled_out(voted_on, after: 10)
  (old_plan, usual) = old_and_new(month)
  near_old = nearby_merits(old_plan, month, old_plan)
  near_usual = nearby_merits(usual, month, old_plan)
  for book in voted_on.books() {
    // Bringing the book into the usual result, or into the old one if both lack it, would do no
    // better either.
    is_new = not old_plan.seats.has(book) and not usual.seats.has(book)
    starts: List<Map<List<Book>, model.Merit>> = if is_new {
      [near_old, near_usual]
    } else {
      [near_usual]
    }

    var rivals = starts.filter_map(merits => best_with(book, merits, old_plan))
    plan = checked_include(book, month, old_plan, usual) else {
      expect rivals.is_empty()
      continue
    }

    if best_with(book, nearby_merits(plan, month, old_plan), old_plan) is some(best) {
      rivals.push(best)
    }

    expect rivals.max() == model.merit(month, plan.seats, old_plan.seats)
  }
}

// Several results are the best in each of the next months. The one that's expected is the one that
// organisers have been given before.

test "with up to 12 titles, an included book's tie is settled from the usual result" {
  ballots: List<Text> = ["xxxx00xxxxxx", "xxx0x00xxxxx", "3xxxx0xxxx33", "xxx00xx3xxxx"]
  month = month_of(ballots, books: 3, sizes: (1, 3))
  expect include(3, month, plan_of("--AH")) == plan_of("FDFH")
}

test "with more titles, an included book's tie is settled from the exchanges' result" {
  ballots: List<Text> = [
    "x0xxxxxxx000xx", "3x3x03x3xx3xxx", "x03x0xxx33xxx0", "0xx3xxxxxxx30x", "xxxx3x0xxxxxx0",
  ]
  month = month_of(ballots, books: 3, sizes: (1, 3))
  expect include(0, month, plan_of("-CCD-")) == plan_of("JAJAE")
}

test "with more titles, the exchanges' result stands if it's the best with the included book" {
  ballots: List<Text> = [
    "0xxx0xxx30x0003", "00xxxxx03xx0x3x", "xx3x0x3xx3x3xxx", "0xxxx0xxx03x00x", "0xxx0xxxxx0x0xx",
  ]
  month = month_of(ballots, books: 2, sizes: (2, 4))
  expect exchanged(month, plan_of("II---")) == plan_of("AAJJA")
  expect improve(month, plan_of("II---")) == plan_of("LLLKK")
  expect include(9, month, plan_of("II---")) == plan_of("AAJJA")
}

test "books that are picked anyway give one result, though their own searches would tie two ways" {
  ballots: List<Text> = [
    "xxx3x3xxxxxxx", "0xxxxx03xxxxx", "000x3xxxxxxxx", "3x03x30x33xx0", "xx3xx0x30xxxx",
  ]
  month = month_of(ballots, books: 2, sizes: (2, 3))
  (old_plan, usual) = old_and_new(month)
  expect usual == plan_of("FAAAF")
  expect include(each(0, 5), month, old_plan) == usual
}
