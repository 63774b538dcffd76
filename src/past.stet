// What the earlier months mean for this one.
import ./archive { PastReport }
import ./month { Member, MissedMonths, Month, months_counted }
import ./spelling { visible_key }

// The reports are oldest first.
pub fn remember(month: Month, reports: [PastReport]) -> Month {
  claim result.has_past and result.titles == month.titles and result.limits == month.limits
  claim result.members.size == month.members.size
  claim every reader, member in month.members {
    is_remembered(
      result.members[reader],
      member,
      month.titles.map(title => visible_key(title)),
      reports,
    )
  }

  title_keys = month.titles.map(title => visible_key(title))
  members = month.members.map(member => remember_member(member, title_keys, reports))
  Month { titles: month.titles, members, limits: month.limits, has_past: true }
}

// What has to become of the ballot that a member cast.
spec fn is_remembered(
  member: Member,
  cast: Member,
  title_keys: [Text],
  reports: [PastReport],
) -> Bool {
  name = visible_key(cast.name)
  latest_six = reports[max(reports.size - 6, 0)..]

  member.name == cast.name
    and member.missed_months == latest_six.count(report => report.seats.get(name) is some(none))
    and member.missed_last_month
      == (reports.last() is some(latest) and latest.seats.get(name) is some(none))
    and member.ratings.size == cast.ratings.size
    and every book, title in title_keys {
      if cast.ratings.get(book) == some(some(0))
          and reports.any(report => report.seats.get(name) == some(some(title))) {
        member.ratings.get(book) is some(none)
      } else {
        member.ratings.get(book) == cast.ratings.get(book)
      }
    }
}

fn remember_member(member: Member, title_keys: [Text], reports: [PastReport]) -> Member {
  proved require title_keys.size == member.ratings.size
  claim is_remembered(result, member, title_keys, reports)

  name = visible_key(member.name)
  titles_read = reports.filter_map(report => report.seats.get(name) else none)
  missed = reports.last_items(months_counted).count(report => is_left_out(name, report))

  Member {
    name: member.name,
    // Only a blank rates a book 0.
    ratings: List.filled_by(member.ratings.size, book => {
      rating = member.ratings[book]
      if rating == 0 and titles_read.has(title_keys[book]) { none } else { rating }
    }),
    missed_months: MissedMonths(missed),
    missed_last_month: reports.last() is some(latest) and is_left_out(name, latest),
  }
}

fn is_left_out(name: Str, report: PastReport) -> Bool { report.seats.get(name) is some(none) }
