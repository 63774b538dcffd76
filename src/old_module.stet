// Calls the community's old Python module, which is in legacy/, and checks what it returns.
// old_module.py answers the port.
import unicode
import ./month { Limits, Member, Month }

pub data Ballots { titles: List<Text>, members: List<Member> }
pub data BadBallots { message: Text }

pub port OldModule {
  read_ballots(text: Str) readonly -> Ballots fails BadBallots
}

pub fn read_month(text: Str, limits: Limits) -> Month {
  Ballots { titles, members } = OldModule.read_ballots(text)

  // Everything else knows titles and members by position, so a repeat would be picked or placed
  // twice.
  if first_repeat(titles) is some(title) {
    fail BadBallots { message: "\"{title}\" is on the ballot twice" }
  }

  if first_repeat(members.map(member => member.name)) is some(name) {
    fail BadBallots { message: "\"{name}\" has more than one ballot" }
  }

  Month { titles, members, limits }
}

fn first_repeat(names: [Text]) -> Text? {
  var seen = Set<Text>()
  for name in names {
    if not seen.add(unicode.name_key(name)) { return name }
  }

  none
}
