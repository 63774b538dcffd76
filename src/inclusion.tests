import ./chairs
import ./model
import ./old_module
import ./samples { Draw, TitleCount, month_of, plan_of, with_titles_ruled_out }
import ./search { exchanged, expect_nobody_passed_over, improve, nearby_merits, old_and_new }

test "an included book may lower the rating, with nobody gaining" {
  month = month_of(["31", "30", "22"], books: 1, sizes: (2, 3))
  expect include(1, month, plan_of("AAA")) == plan_of("BBB")
}

test "an included book isn't given a circle at the cost of placing fewer than the old result" {
  month = month_of(["31", "30", "2x"], books: 1, sizes: (2, 3))
  expect include(1, month, plan_of("AAA")) fails NoCircle {
    title: "B",
    obstacle: :fewer_placed(2, 3),
  }

  // It's the old result that counts, and not the one without the option.
  expect include(1, month, plan_of("AA-")) == plan_of("BB-")
}

test "an included book needs as many who would read it as the minimum" {
  month = month_of(["30", "3x", "3x"], books: 2, sizes: (2, 2))
  expect include(1, month, plan_of("AA-")) fails NoCircle {
    title: "B",
    obstacle: :too_few_readers(1, 2),
  }
}

test "if the old result has the included book, a tie still moves nobody" {
  month = month_of(["2223", "2223", "2223", "2223"], books: 1, sizes: (2, 2))
  expect improve(month, plan_of("-B-B")).circle_size(1) == 0
  expect include(1, month, plan_of("-B-B")) == plan_of("-B-B")
}

test "a large club finds room for an included book that no single exchange can bring in" {
  voted_on = month_of(["3x2x", "3xx1", "x31x", "x3x2"], books: 2, sizes: (2, 2))
  month = with_titles_ruled_out(voted_on, after: 137)
  expect include(2, month, plan_of("AABB")) == plan_of("CDCD")
}

// What has to hold in a club of any size. Returns none if the book is refused.
fn checked_include(book: Book, month: Month, old_plan: Plan, usual: Plan) -> Plan? {
  plan = include(book, month, old_plan) catch _ {
    expect not usual.seats.has(book) and not old_plan.seats.has(book)
    return none
  }

  expect model.books_if_allowed(month, plan.seats) is some(books) and books.has(book)
  expect_nobody_passed_over(month, plan.seats)
  if usual.seats.has(book) { expect plan == usual }

  merit = model.merit(month, plan.seats, old_plan.seats)
  old_merit = model.merit(month, old_plan.seats, old_plan.seats)
  expect merit.0 >= old_merit.0
  if old_plan.seats.has(book) { expect plan == old_plan or merit > old_merit }
  plan
}

// The best of the merits whose books have this one, unless it places fewer than the old result.
fn best_with(book: Book, merits: Map<List<Book>, model.Merit>, old_plan: Plan) -> model.Merit? {
  old_placed = old_plan.seats.count(seat => seat is not none)
  merits
    .filter_map((books, merit) => {
      if books.has(book) and merit.0 >= old_placed { some(merit) } else { none }
    })
    .max()
}

fn expect_best_with_each_book(month: Month, old_plan: Plan, merits: Map<List<Book>, model.Merit>) {
  usual = improve(month, old_plan)
  for book in month.books() {
    plan = checked_include(book, month, old_plan, usual)
    expect plan.map(found => model.merit(month, found.seats, old_plan.seats))
      == best_with(book, merits, old_plan)
  }
}

test "no seating with the included book is better, and none is missed" (draw: Draw) {
  month = draw.month()
  old_plan = old_module.old_plan(month)
  expect_best_with_each_book(month, old_plan, model.best_merits(month, old_plan.seats))
}

test "no other books would do better beside the included one in a small club" (
  draw: Draw,
  titles: TitleCount,
  has_room: Bool,
) {
  month = draw.tight_club(titles, books: each(2..=4), has_room: has_room)
  old_plan = old_module.old_plan(month)
  expect_best_with_each_book(month, old_plan, chairs.best_merits(month, old_plan.seats))
}

test "no single change that keeps the included book would improve a large club" (draw: Draw) {
  (members, sizes) = each((12, (3, 3)), (30, (2, 3)), (20, (4, 6)))
  voted_on = draw.club(members: members, titles: 13, books: 4, sizes: sizes)
  month = with_titles_ruled_out(voted_on, after: 10)
  (old_plan, usual) = old_and_new(month)
  near_old = nearby_merits(old_plan, month, old_plan)
  near_usual = nearby_merits(usual, month, old_plan)
  for book in voted_on.books() {
    // Bringing the book into the usual result, or into the old one if both lack it, would do no
    // better either.
    is_new = not old_plan.seats.has(book) and not usual.seats.has(book)
    starts: List<Map<List<Book>, model.Merit>> = if is_new {
      [near_old, near_usual]
    } else {
      [near_usual]
    }

    var rivals = starts.filter_map(merits => best_with(book, merits, old_plan))
    plan = checked_include(book, month, old_plan, usual) else {
      expect rivals.is_empty()
      continue
    }

    if best_with(book, nearby_merits(plan, month, old_plan), old_plan) is some(best) {
      rivals.push(best)
    }

    expect rivals.max() == model.merit(month, plan.seats, old_plan.seats)
  }
}

// Several results are the best in each of the next months. The one that's expected is the one that
// organisers have been given before.

test "with up to 12 titles, an included book's tie is settled from the usual result" {
  ballots: List<Text> = ["xxxx00xxxxxx", "xxx0x00xxxxx", "3xxxx0xxxx33", "xxx00xx3xxxx"]
  month = month_of(ballots, books: 3, sizes: (1, 3))
  expect include(3, month, plan_of("--AH")) == plan_of("FDFH")
}

test "with more titles, an included book's tie is settled from the exchanges' result" {
  ballots: List<Text> = [
    "x0xxxxxxx000xx", "3x3x03x3xx3xxx", "x03x0xxx33xxx0", "0xx3xxxxxxx30x", "xxxx3x0xxxxxx0",
  ]
  month = month_of(ballots, books: 3, sizes: (1, 3))
  expect include(0, month, plan_of("-CCD-")) == plan_of("JAJAE")
}

test "with more titles, the exchanges' result stands if it's the best with the included book" {
  ballots: List<Text> = [
    "0xxx0xxx30x0003", "00xxxxx03xx0x3x", "xx3x0x3xx3x3xxx", "0xxxx0xxx03x00x", "0xxx0xxxxx0x0xx",
  ]
  month = month_of(ballots, books: 2, sizes: (2, 4))
  expect exchanged(month, plan_of("II---")) == plan_of("AAJJA")
  expect improve(month, plan_of("II---")) == plan_of("LLLKK")
  expect include(9, month, plan_of("II---")) == plan_of("AAJJA")
}

test "books that are picked anyway give one result, though their own searches would tie two ways" {
  ballots: List<Text> = [
    "xxx3x3xxxxxxx", "0xxxxx03xxxxx", "000x3xxxxxxxx", "3x03x30x33xx0", "xx3xx0x30xxxx",
  ]
  month = month_of(ballots, books: 2, sizes: (2, 3))
  (old_plan, usual) = old_and_new(month)
  expect usual == plan_of("FAAAF")
  expect include(each(0, 5), month, old_plan) == usual
}
