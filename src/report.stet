// The text that the command prints.
import printf
import ./month { Book, Month, Reader }
import ./plan { Plan }
import ./roster { Circle, Roster }
import ./score { Score }
import ./welfare {
  has_circle, is_better_off, is_fair, is_readable, months_made_up, rating_total, readers_placed,
  readers_preferring,
}

pub fn text(plan: Plan, month: Month, old_plan: Plan, included: Book? = none) -> Text {
  proved require plan.keeps_rules(month)
  proved require is_fair(plan, month)
  proved require plan.placed() >= old_plan.placed()
  proved require old_plan.keeps_rules(month)
  proved require has_circle(plan, included)
  proved require if has_circle(old_plan, included) {
    plan == old_plan or is_better_off(plan, old_plan, month)
  }

  // It lists exactly the roster, so the roster's rules hold of what's printed.
  claim result.bytes
    == true_lists(Roster.of(plan, month), month) + true_comparison(plan, month, old_plan)

  lists(Roster.of(plan, month), month) + comparison(plan, month, old_plan)
}

// Each circle under its own title, and then those left out.
pub spec fn true_lists(roster: Roster, month: Month) -> [u8] {
  circles = roster.circles.flat_map(circle => true_circle(circle, month))
  placed = if roster.circles.is_empty() { "No circle could be formed.\n\n".bytes } else { circles }
  placed
    + true_list_if_any("Left out", roster.left_out, month)
    + true_list_if_any("Left out again", roster.left_out_again, month)
}

spec fn true_list_if_any(heading: [u8], readers: [Reader], month: Month) -> [u8] {
  if readers.is_empty() { [] } else { true_list(heading, readers, month) }
}

spec fn true_circle(circle: Circle, month: Month) -> [u8] {
  title = as_printed(month.titles.get(circle.book))
  true_list("Reading ".bytes + title, circle.readers, month)
}

spec fn true_list(heading: [u8], readers: [Reader], month: Month) -> [u8] {
  names = readers.flat_map(reader => true_line(reader, month))
  heading + " ({readers.size})\n".bytes + names + ['\n']
}

spec fn true_line(reader: Reader, month: Month) -> [u8] {
  "  ".bytes + as_printed(month.members.get(reader)?.name) + ['\n']
}

spec fn as_printed(name: Text?) -> [u8] {
  if name is some(typed) { printf.replace_control_chars(typed).bytes } else { [] }
}

fn lists(roster: Roster, month: Month) -> Text {
  claim result.bytes == true_lists(roster, month)

  var lines = ""
  for at, circle in roster.circles {
    invariant lines.bytes == roster.circles[..at].flat_map(done => true_circle(done, month))

    title = printf.replace_control_chars(month.titles[circle.book])
    lines.add(listing("Reading {title}", circle.readers, month))
  }

  if roster.circles.is_empty() { lines.add("No circle could be formed.\n\n") }
  if not roster.left_out.is_empty() { lines.add(listing("Left out", roster.left_out, month)) }
  if not roster.left_out_again.is_empty() {
    lines.add(listing("Left out again", roster.left_out_again, month))
  }

  lines
}

spec fn line_count(bytes: [u8]) -> Int { bytes.count(byte => byte == '\n') }

fn listing(heading: Str, readers: [Reader], month: Month) -> Text {
  proved require line_count(heading.bytes) == 0
  claim result.bytes == true_list(heading.bytes, readers, month)

  // Whatever is in the names, there's a line for the heading, one for each reader and a blank one.
  claim line_count(result.bytes) == 2 + readers.size

  // Members type their own names, which mustn't be able to add a line or control the terminal.
  var names = ""
  for at, reader in readers {
    invariant line_count(names.bytes) == at
    invariant names.bytes == readers[..at].flat_map(done => true_line(done, month))

    names.add("  {printf.replace_control_chars(month.members[reader].name)}\n")
  }

  "{heading} ({readers.size})\n{names}\n"
}

// The last lines of the report, with each figure worked out from the ballots.
pub spec fn true_comparison(plan: Plan, month: Month, old_plan: Plan) -> [u8] {
  "Against the old result\n".bytes
    + "  Members placed: {readers_placed(plan, month)} of {month.members.size}".bytes
    + " (was {readers_placed(old_plan, month)})\n".bytes
    + true_made_up(plan, month, old_plan)
    + "  Total rating: {rating_total(plan, month)} (was {rating_total(old_plan, month)})\n".bytes
    + "  Readers who gained: {readers_preferring(plan, old_plan, month)}\n".bytes
    + "  Readers who lost: {readers_preferring(old_plan, plan, month)}\n".bytes
}

spec fn true_made_up(plan: Plan, month: Month, old_plan: Plan) -> [u8] {
  if not month.has_past { return [] }
  "  Missed months made up: {months_made_up(plan, month)}".bytes
    + " (was {months_made_up(old_plan, month)})\n".bytes
}

fn comparison(plan: Plan, month: Month, old_plan: Plan) -> Text {
  proved require is_readable(plan, month) and is_readable(old_plan, month)
  claim result.bytes == true_comparison(plan, month, old_plan)

  before = Score.of(old_plan, month, old_plan)
  after = Score.of(plan, month, old_plan)

  made_up = if month.has_past {
    "  Missed months made up: {after.made_up} (was {before.made_up})\n"
  } else {
    ""
  }

  "Against the old result\n"
    + "  Members placed: {after.placed} of {month.members.size} (was {before.placed})\n"
    + made_up
    + "  Total rating: {after.total_rating} (was {before.total_rating})\n"
    + "  Readers who gained: {after.gained}\n"
    + "  Readers who lost: {after.lost}\n"
}
