// How good a plan is, for one reader and for the whole community.
import ./month { Month, Rating, Reader }
import ./plan { Plan }
import ./welfare {
  is_readable, made_up_to, months_made_up, placed_is_readers_placed, rating_total, readers_placed,
  readers_preferring, worth,
}

pub type Change = gained | unchanged | lost

// Compares a reader's ratings of their old and new books, where none is being left out.
pub fn change_between(before: Rating?, after: Rating?) -> Change {
  match (before, after) {
    (none, some(_)) => :gained
    (some(_), none) => :lost
    (some(was), some(now)) if now > was => :gained
    (some(was), some(now)) if now < was => :lost
    else => :unchanged
  }
}

// A reader's rating of the book that they're given, or none if they're left out.
pub fn rating_in(plan: Plan, month: Month, reader: Reader) -> Rating? {
  claim (result else -1) == worth(plan, month, reader)

  month.members[reader].ratings[try plan.seats[reader]]
}

pub data Score { placed: Size, made_up: Int, total_rating: Int, gained: Size, lost: Size }

// What each part of a score has to be.
pub spec fn describes(score: Score, plan: Plan, month: Month, old_plan: Plan) -> Bool {
  score.placed == readers_placed(plan, month)
    and score.made_up == months_made_up(plan, month)
    and score.total_rating == rating_total(plan, month)
    and score.gained == readers_preferring(plan, old_plan, month)
    and score.lost == readers_preferring(old_plan, plan, month)
}

pub fn Score.of(plan: Plan, month: Month, old_plan: Plan) -> Score {
  claim result.placed == plan.placed()
  claim if is_readable(plan, month) { describes(result, plan, month, old_plan) }

  var made_up = 0, total_rating = 0, gained = 0, lost = 0
  for reader in 0..month.members.size {
    invariant made_up == range_list(0, reader).sum(done => made_up_to(plan, month, done))
    invariant total_rating == range_list(0, reader).sum(done => max(worth(plan, month, done), 0))
    invariant gained == range_list(0, reader)
      .count(done => worth(plan, month, done) > worth(old_plan, month, done))
    invariant lost == range_list(0, reader)
      .count(done => worth(old_plan, month, done) > worth(plan, month, done))

    rating = rating_in(plan, month, reader)
    if rating is some(points) {
      made_up += month.members[reader].missed_months
      total_rating += points
    }

    match change_between(rating_in(old_plan, month, reader), rating) {
      :gained => gained += 1
      :lost => lost += 1
      :unchanged => {}
    }
  }

  proof placed_is_readers_placed(plan, month)
  Score { placed: plan.placed(), made_up, total_rating, gained, lost }
}

// Placing more members matters most, then the missed months made up, then the total rating, and
// then having fewer lose.
pub fn Score.beats(self, other: Score) -> Bool {
  (@placed, @made_up, @total_rating, -@lost)
    > (other.placed, other.made_up, other.total_rating, -other.lost)
}
