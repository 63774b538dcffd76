import ./chairs
import ./model
import ./old_module
import ./samples { Draw, TitleCount, month_of, plan_of, with_missed, with_titles_ruled_out }

pub fn old_and_new(month: Month) -> (Plan, Plan) {
  old_plan = old_module.old_plan(month)
  (old_plan, improve(month, old_plan))
}

pub fn exchanged(month: Month, old_plan: Plan) -> Plan {
  exchange_titles(Search.from_old(month, old_plan, none)).best
}

// Trying every set of books would hide a fault in the exchanges, which a larger club relies on.
fn expect_outcome(month: Month, old_plan: Plan, expected: Plan) {
  expect exchanged(month, old_plan) == expected
  expect improve(month, old_plan) == expected
}

test "the majority's second choice is exchanged for a minority's first" {
  month = month_of(["320", "320", "320", "320", "013", "013"], books: 2, sizes: (2, 4))
  expect old_module.old_plan(month) == plan_of("AAAABB")
  expect_outcome(month, plan_of("AAAABB"), plan_of("AAAACC"))
}

test "a title is added when the old module called off every circle" {
  month = month_of(["31", "x1"], books: 1, sizes: (2, 4))
  expect old_module.old_plan(month) == plan_of("--")
  expect_outcome(month, plan_of("--"), plan_of("BB"))
}

test "a title is dropped when its readers would be happier elsewhere" {
  month = month_of(["30", "30", "30", "30"], books: 2, sizes: (2, 4))
  expect_outcome(month, plan_of("AABB"), plan_of("AAAA"))
}

test "a title that was no help is tried again after a later one has come in" {
  month = month_of(["3x1x", "x130", "xxx2", "030x"], books: 2, sizes: (1, 2))
  expect_outcome(month, plan_of("CC-B"), plan_of("ADDA"))
}

test "nobody is left out to raise the others' ratings" {
  month = month_of(["03", "03", "0x"], books: 1, sizes: (2, 3))
  expect_outcome(month, plan_of("AAA"), plan_of("AAA"))
}

test "a title is exchanged for the sake of a missed month, even at a lower rating" {
  month = with_missed(month_of(["30", "3x", "x0"], books: 1, sizes: (2, 2)), "001")
  expect_outcome(month, plan_of("AA-"), plan_of("B-B"))
}

test "nobody is left out to make up another's missed months" {
  month = with_missed(month_of(["0x", "0x", "x3"], books: 1, sizes: (1, 2)), "006")
  expect_outcome(month, plan_of("--B"), plan_of("AA-"))
}

test "a tie moves nobody" {
  month = month_of(["222", "222", "222", "222", "222"], books: 2, sizes: (2, 2))
  expect_outcome(month, plan_of("-CBBC"), plan_of("-CBBC"))
}

test "the result keeps the rules, and no other that keeps them is better" (draw: Draw) {
  month = draw.month()
  (old_plan, plan) = old_and_new(month)
  expect model.books_if_allowed(month, plan.seats) is not none
  merit = model.merit(month, plan.seats, old_plan.seats)
  expect plan == old_plan or merit > model.merit(month, old_plan.seats, old_plan.seats)

  for _, best in model.best_merits(month, old_plan.seats) { expect merit >= best }
}

test "no other books would do better in a small club" (
  draw: Draw,
  titles: TitleCount,
  has_room: Bool,
) {
  month = draw.tight_club(titles, books: each(2..=4), has_room: has_room)
  (old_plan, plan) = old_and_new(month)
  expect model.books_if_allowed(month, plan.seats) is not none
  expect chairs.best_merits(month, old_plan.seats).values().max()
    == model.merit(month, plan.seats, old_plan.seats)
}

// Only the last title and the last but two seat four, and no single change leads there from the one
// between them. The members after those four rule out everything.
fn placed_in_padded_club(titles: Int, members: Int) -> Int {
  var ballots: List<Text> = ["3xx", "xx3", "x32", "23x"]
  ballots.grow_to(members, "xxx")
  month = with_titles_ruled_out(month_of(ballots, books: 2, sizes: (2, 4)), before: titles - 3)
  old_and_new(month).1.placed()
}

test "a club is small with two books from up to 140 titles, and up to 200 members" {
  members = each(4, 200)
  for titles in [3, 12, 13, 140] { expect placed_in_padded_club(titles, members) == 4 }
  expect placed_in_padded_club(141, members) == 2
  for titles in [3, 12] { expect placed_in_padded_club(titles, 201) == 2 }
}

fn expect_no_single_change_helps(month: Month) {
  old_plan = old_module.old_plan(month)
  plan = each(exchanged(month, old_plan), improve(month, old_plan))
  merit = model.merit(month, plan.seats, old_plan.seats)
  expect plan == old_plan or merit > model.merit(month, old_plan.seats, old_plan.seats)
  for _, best in nearby_merits(plan, month, old_plan) { expect merit >= best }
}

// Asks the chairs model about every set of books that's at most one title in and one out away.
pub fn nearby_merits(plan: Plan, month: Month, old_plan: Plan) -> Map<List<Book>, model.Merit> {
  books = model.books_if_allowed(month, plan.seats) else panic("the plan breaks a limit")
  var merits = Map<List<Book>, model.Merit>()
  var kept = List.filled_by(books.size, at => books[..at] + books[at + 1..])
  kept.push(books)
  for some_books in kept {
    var nearby: List<List<Book>> = [some_books]
    for title in 0..month.titles.size {
      has_reader = month.members.any(member => member.ratings[title] is not none)
      if has_reader and not books.has(title) { nearby.push(some_books + [Book(title)]) }
    }

    for others in nearby.filter(set => set.size <= month.limits.max_books) {
      if chairs.best_merit(month, others, old_plan.seats) is some(best) { merits[others] = best }
    }
  }

  merits
}

test "no single change would improve a tiny club" (draw: Draw) {
  expect_no_single_change_helps(draw.month())
}

test "no single change would improve a club of 40" (draw: Draw) {
  expect_no_single_change_helps(draw.club(members: 40, titles: 16, books: 6, sizes: (5, 8)))
}

test "no single change would help when seats are short" (draw: Draw) {
  expect_no_single_change_helps(draw.club(members: 30, titles: 16, books: 6, sizes: (2, 3)))
}

test "no single change would help when there are too few members for every book" (draw: Draw) {
  expect_no_single_change_helps(draw.club(members: 20, titles: 12, books: 8, sizes: (4, 6)))
}

test "nobody is passed over in a club that's too large to try every set of books" (seed: u64) {
  (members, titles) = each((30, 40), (201, 4))
  draw = Draw { seed, has_past: true }
  month = draw.club(members: members, titles: titles, books: 3, sizes: (2, members / 5))
  expect_nobody_passed_over(month, old_and_new(month).1.seats)
}

pub fn expect_nobody_passed_over(month: Month, seats: [Book?]) {
  for waiting, member in month.members {
    if seats[waiting] is not none { continue }
    for seated, seat in seats {
      if seat is some(book) and member.ratings[book] is not none {
        expect month.members[seated].missed_months >= member.missed_months
      }
    }
  }
}
