// The text that the command prints.
import printf
import ./month { Month, Reader }
import ./plan { Plan }
import ./roster { Roster }
import ./score { Score }

pub fn text(plan: Plan, month: Month, old_plan: Plan) -> Text {
  proved require plan.keeps_rules(month)
  proved require plan.placed() >= old_plan.placed()

  roster = Roster.of(plan, month)
  var sections = roster.circles.map(circle => {
    listing("Reading {month.titles[circle.book]}", circle.readers, month)
  })

  if sections.is_empty() { sections.push("No circle could be formed.\n") }
  if not roster.left_out.is_empty() { sections.push(listing("Left out", roster.left_out, month)) }
  sections.push(comparison(plan, month, old_plan))
  sections.join("\n")
}

fn listing(heading: Str, readers: [Reader], month: Month) -> Text {
  // Members type their own names, which mustn't be able to add a line or control the terminal.
  var lines = "{printf.replace_control_chars(heading)} ({readers.size})\n"
  for reader in readers {
    lines.add("  {printf.replace_control_chars(month.members[reader].name)}\n")
  }

  lines
}

fn comparison(plan: Plan, month: Month, old_plan: Plan) -> Text {
  before = Score.of(old_plan, month, old_plan)
  after = Score.of(plan, month, old_plan)

  """
    Against the old result
      Members placed: {after.placed} of {month.members.size} (was {before.placed})
      Total rating: {after.total_rating} (was {before.total_rating})
      Readers who gained: {after.gained}
      Readers who lost: {after.lost}

    """
}
