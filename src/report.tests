// Whatever is printed has to be read back from the file of past months.
import unicode
import ./archive
import ./old_module
import ./samples { Draw, chars_where, month_of, plan_of }
import ./search
import ./spelling { visible_key }

fn expect_read_back(plan: Plan, month: Month, old_plan: Plan) {
  var seats = Map<Text, Text?>()
  for reader, member in month.members {
    seats[visible_key(member.name)] =
      plan.seats[reader].map(book => visible_key(month.titles[book]))
  }

  printed = text(plan, month, old_plan)
  expect archive.read_reports(printed + printed).map(report => report.seats) == [seats, seats]
}

test "the report of any month is read back" (draw: Draw, has_members: Bool) {
  var month = Month { ..draw.month(), has_past: draw.has_past }
  if not has_members { month.members.clear() }
  for edit member in month.members { member.missed_last_month = member.missed_months % 2 == 1 }

  old_plan = old_module.old_plan(month)
  expect_read_back(search.improve(month, old_plan), month, old_plan)
}

// Tries a name in each of the three kinds of list, and as a title, unless the ballots would refuse
// it.
fn expect_name_read_back(name: Str) {
  if visible_key(name) is "" | "m0" | "m1" | "m2" { return }

  plan = plan_of("A--")
  for reader in 0..3 {
    var month = Month { ..month_of(["1", "1", "1"], books: 1, sizes: (1, 1)), has_past: true }
    month.members[2].missed_last_month = true
    month.members[reader].name = name
    month.titles[0] = name
    expect_read_back(plan, month, plan)
  }
}

test "any name or title is read back" (name: Text) { expect_name_read_back(name) }

test "a name or a title that looks like a line of the report is read back" {
  name = each(
    "Reading Emma (1)",
    "No circle could be formed.",
    "Left out",
    "Left out (1)",
    "Left out again (1)",
    "Against the old result",
    "Members placed: 1 of 3 (was 1)",
    "Readers who lost: 0",
    "(1)",
    "#",
  )

  expect_name_read_back(each("", "\u{feff}", "\u{200b}  ", "\r\n") + name + each("", " (2)", "\r"))
}

test "every mark, space, symbol and control character is read back, alone or inside a name" {
  unusual = chars_where(char => {
    is_plain = unicode.category(char) is :unassigned | :private_use | :other_letter
    not is_plain or char.is_unsafe_to_print() or unicode.is_default_ignorable(char)
  })

  for char in unusual {
    expect_name_read_back("{char}")
    expect_name_read_back("e{char}\u{308}{char}")
  }
}
