// Calls the community's old Python module, which is in legacy/, and checks what it returns.
// old_module.py answers the port.
import printf
import unicode
import ./month { Book, Limits, Member, Month, Reader }
import ./plan { Plan }

pub data Ballots { titles: List<Text>, members: List<Member> }
pub data BadBallots { message: Text }
pub data BrokenRules {}

pub port OldModule {
  read_ballots(text: Str) readonly -> Ballots fails BadBallots
  pick_and_fill(month: Month) readonly -> List<(Reader, Book)>
}

pub fn read_month(text: Str, limits: Limits) -> Month {
  Ballots { titles, members } = OldModule.read_ballots(text)

  // Everything else knows titles and members by position, so a repeat would be picked or placed
  // twice.
  if first_repeat(titles) is some(title) {
    fail BadBallots { message: "\"{title}\" is on the ballot twice" }
  }

  if first_repeat(members.map(member => member.name)) is some(name) {
    fail BadBallots { message: "\"{name}\" has more than one ballot" }
  }

  Month { titles, members, limits }
}

fn first_repeat(names: [Text]) -> Text? {
  var seen = Set<Text>()
  for name in names {
    // The report prints every control character alike, so those can't tell two names apart.
    key = printf.replace_control_chars(unicode.name_key(name))
    if not seen.add(key) { return name }
  }

  none
}

// The result that the old module would have announced.
pub fn old_plan(month: Month) -> Plan {
  claim if succeeds { result.keeps_rules(month) }

  // It's exactly what the module answered, so the new result isn't measured against less.
  claim if succeeds {
    any OldModule.pick_and_fill(asked) returned answer {
      asked == month
        and result.placed() == answer.size
        and every pair in answer { result.seats.get(pair.0) == some(some(pair.1)) }
    }
  }

  var plan = Plan { seats: List.filled(month.members.size, none) }
  pairs = OldModule.pick_and_fill(month)
  for at, (reader, book) in pairs {
    invariant plan.placed() == at

    if reader >= plan.seats.size or plan.seats[reader] is not none { fail BrokenRules {} }
    plan.seats[reader] = book
  }

  if not plan.keeps_rules(month) { fail BrokenRules {} }
  plan
}
