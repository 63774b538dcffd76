// circles BALLOTS --books N --min N --max N [--past FILE] [--include TITLE]
//
// The old Python module reads the ballots and gives its own result, which this then improves on.
import cli
import io
import system
import ./archive { BadPast }
import ./inclusion { NoCircle }
import ./month { Book, Limits, Positive }
import ./old_module { BadBallots, BrokenRules }
import ./past
import ./report
import ./search

// Picks the month's books, and divides the members among them.
data Options {
  ballots: cli.File,   // a CSV file, with a column for each title and a row for each member
  books: Positive,     // pick at most N books
  min_size: Positive,  // a circle has at least N readers
  max_size: Positive,  // a circle has at most N readers
  past: cli.File?,     // the reports of earlier months, oldest first
  include: Text?,      // give this one book a circle, whatever the vote
} where min_size <= max_size, "--min is above --max"

Options is cli.Cli {
  ballots as "BALLOTS",
  books as "--books N",
  min_size as "--min N",
  max_size as "--max N",
  past as "--past FILE",
  include as "--include TITLE"
}

data UnknownTitle { typed: Text }

fn UnknownTitle.message(self) -> Text { "\"{@typed}\" is not on the ballots" }

fn run(options: Options) -> Text {
  // The rules are kept for the limits that the user chose, and the ballots in their file.
  claim before report.text(_, reported, _, _) {
    reported.limits.max_books == options.books
      and reported.limits.min_size == options.min_size
      and reported.limits.max_size == options.max_size
  }

  claim before report.text(_, reported, _, _) {
    if options.past is none {
      any old_module.read_month(_, _) returned answer { answer == reported }
    } else {
      any past.remember(_, _) returned answer { answer == reported }
    }
  }

  // Only the reports in the user's file change those ballots.
  claim before past.remember(cast, _) {
    any old_module.read_month(_, _) returned answer { answer == cast }
  }

  claim before past.remember(_, reports) {
    any archive.read_reports(_) returned answer { answer == reports }
  }

  claim before archive.read_reports(text) {
    last io.read_text(_, _) returned contents and contents == text
  }

  claim before old_module.read_month(ballots, _) {
    any io.read_text(_, _) returned contents { contents == ballots }
  }

  // The plan in the report is the search's, so what's proved of the search holds of it.
  claim before report.text(plan, reported, baseline, included) {
    if included is some(book) {
      any inclusion.include(named, asked, start) returned answer {
        named == book and asked == reported and start == baseline and answer == plan
      }
    } else {
      any search.improve(asked, start) returned answer {
        asked == reported and start == baseline and answer == plan
      }
    }
  }

  // The book that has to have a circle is the one that the user named.
  claim before report.text(_, reported, _, included) {
    if options.include is some(typed) {
      included is not none and included == reported.find_title(typed)
    } else {
      included is none
    }
  }

  // The report compares with the old module's result, and with no other plan.
  claim before report.text(_, reported, baseline, _) {
    any old_module.old_plan(asked) returned answer { asked == reported and answer == baseline }
  }

  limits = Limits {
    max_books: options.books,
    min_size: options.min_size,
    max_size: options.max_size,
  }

  var month = old_module.read_month(io.read_text(options.ballots.path()), limits)
  if options.past is some(file) {
    month = past.remember(month, archive.read_reports(io.read_text(file.path())))
  }

  var included: Book? = none
  if options.include is some(typed) {
    included = month.find_title(typed) else fail UnknownTitle { typed }
  }

  old_plan = old_module.old_plan(month)
  plan = if included is some(book) {
    inclusion.include(book, month, old_plan)
  } else {
    search.improve(month, old_plan)
  }

  report.text(plan, month, old_plan, included)
}

fn main() -> u8 {
  // What's written is the whole of a report, and success means that it was written.
  claim before io.write_stdout(output) {
    any report.text(_, _, _, _) returned made { output == made.bytes }
  }

  claim if result == 0 {
    after report.text(_, _, _, _) returned _ { io.write_stdout returned _ }
  }

  // Only the command line, as with --help, can make it succeed without a report.
  claim if result == 0 { io.write_stdout returned _ or cli.report called }

  options = cli.read<Options>("circles", reject_repeats: true) catch e { return cli.report(e) }
  text = run(options) catch failure {
    return match failure {
      BadBallots(e) => io.report(1, "circles: {system.unquoted_line(e.message)}")
      BadPast(e) =>
        io.report(1, "circles: past months, line {e.line}: {system.unquoted_line(e.message)}")
      io.Error(e) => io.report(2, "circles: {e}")
      UnknownTitle(e) => io.report(2, "circles: {system.unquoted_line(e.message())}")
      BrokenRules(_) => io.report(4, "circles: the old module's result breaks the circles' rules")
      NoCircle(e) => io.report(5, "circles: {system.unquoted_line(e.message())}")
    }
  }

  io.write_stdout(text) catch e {
    return io.report(3, "circles: the output is incomplete: {e}")
  }

  0
}
