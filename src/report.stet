// The text that the command prints.
import printf
import ./month { Month, Reader }
import ./plan { Plan }
import ./roster { Roster }
import ./score { Score }
import ./welfare { is_better_off, is_readable, rating_total, readers_placed, readers_preferring }

pub fn text(plan: Plan, month: Month, old_plan: Plan) -> Text {
  proved require plan.keeps_rules(month)
  proved require plan.placed() >= old_plan.placed()
  proved require old_plan.keeps_rules(month)
  proved require plan == old_plan or is_better_off(plan, old_plan, month)
  claim result.bytes.ends_with(true_comparison(plan, month, old_plan))

  roster = Roster.of(plan, month)
  var sections = roster.circles.map(circle => {
    listing("Reading {month.titles[circle.book]}", circle.readers, month)
  })

  if sections.is_empty() { sections.push("No circle could be formed.\n") }
  if not roster.left_out.is_empty() { sections.push(listing("Left out", roster.left_out, month)) }
  sections.push(comparison(plan, month, old_plan))
  sections.join("\n")
}

spec fn line_count(bytes: [u8]) -> Int { bytes.count(byte => byte == '\n') }

fn listing(heading: Str, readers: [Reader], month: Month) -> Text {
  // Whatever is in the names, there's one line for the heading and one for each reader.
  claim line_count(result.bytes) == 1 + readers.size

  // Members type their own names, which mustn't be able to add a line or control the terminal.
  var lines = "{printf.replace_control_chars(heading)} ({readers.size})\n"
  for at, reader in readers {
    invariant line_count(lines.bytes) == 1 + at

    lines.add("  {printf.replace_control_chars(month.members[reader].name)}\n")
  }

  lines
}

// The last lines of the report, with each figure worked out from the ballots.
pub spec fn true_comparison(plan: Plan, month: Month, old_plan: Plan) -> [u8] {
  "Against the old result\n".bytes
    + "  Members placed: {readers_placed(plan, month)} of {month.members.size}".bytes
    + " (was {readers_placed(old_plan, month)})\n".bytes
    + "  Total rating: {rating_total(plan, month)} (was {rating_total(old_plan, month)})\n".bytes
    + "  Readers who gained: {readers_preferring(plan, old_plan, month)}\n".bytes
    + "  Readers who lost: {readers_preferring(old_plan, plan, month)}\n".bytes
}

fn comparison(plan: Plan, month: Month, old_plan: Plan) -> Text {
  proved require is_readable(plan, month) and is_readable(old_plan, month)
  claim result.bytes == true_comparison(plan, month, old_plan)

  before = Score.of(old_plan, month, old_plan)
  after = Score.of(plan, month, old_plan)

  """
    Against the old result
      Members placed: {after.placed} of {month.members.size} (was {before.placed})
      Total rating: {after.total_rating} (was {before.total_rating})
      Readers who gained: {after.gained}
      Readers who lost: {after.lost}

    """
}
