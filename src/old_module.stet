// Calls the community's old Python module, which is in legacy/, and checks what it returns.
// old_module.py answers the port.
import unicode
import ./month { Book, Limits, Member, Month, Reader }
import ./plan { Plan }
import ./spelling

pub data Ballots { titles: List<Text>, members: List<Member> }
pub data BadBallots { message: Text }
pub data BrokenRules {}

pub port OldModule {
  read_ballots(text: Str) readonly -> Ballots fails BadBallots
  pick_and_fill(month: Month) readonly -> List<(Reader, Book)>
}

pub fn read_month(text: Str, limits: Limits) -> Month {
  // The month has all the ballots that the module read, unchanged, and the limits that were given.
  claim if succeeds { result.limits == limits }
  claim if succeeds {
    any OldModule.read_ballots(asked) returned answer {
      asked == text and result.titles == answer.titles and result.members == answer.members
    }
  }

  Ballots { titles, members } = OldModule.read_ballots(text)
  check_names(titles, members.map(member => member.name))
  Month { titles, members, limits }
}

// Fails unless whoever reads the report could make out each title and each member.
fn check_names(titles: [Text], names: [Text]) {
  if first_blank(titles) is some(at) { fail BadBallots { message: "title {at + 1} is blank" } }
  if first_blank(names) is some(at) {
    fail BadBallots { message: "the name on ballot {at + 1} is blank" }
  }

  // Everything else knows titles and members by position, so a repeat would be picked or placed
  // twice.
  if first_repeat(titles) is some(title) {
    fail BadBallots { message: "\"{title}\" is on the ballot twice" }
  }

  if first_repeat(names) is some(name) {
    fail BadBallots { message: "\"{name}\" has more than one ballot" }
  }
}

fn first_blank(names: [Text]) -> Size? {
  names.find_where(name => spelling.visible_key(name).is_empty())
}

fn first_repeat(names: [Text]) -> Text? {
  var seen = Set<Text>()
  for name in names {
    if not seen.add(spelling.visible_key(name)) { return name }
  }

  none
}

// The result that the old module would have announced.
pub fn old_plan(month: Month) -> Plan {
  claim if succeeds { result.keeps_rules(month) }

  // It's exactly what the module answered, so the new result isn't measured against less.
  claim if succeeds {
    any OldModule.pick_and_fill(asked) returned answer {
      asked == month
        and result.placed() == answer.size
        and every pair in answer { result.seats.get(pair.0) == some(some(pair.1)) }
    }
  }

  var plan = Plan { seats: List.filled(month.members.size, none) }
  pairs = OldModule.pick_and_fill(month)
  for at, (reader, book) in pairs {
    invariant plan.placed() == at

    if reader >= plan.seats.size or plan.seats[reader] is not none { fail BrokenRules {} }
    plan.seats[reader] = book
  }

  if not plan.keeps_rules(month) { fail BrokenRules {} }
  plan
}
