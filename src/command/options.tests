// The command line.
import server/scenarios { CommandResult, run_command }
import ./helpers { four_ballots, keen_to_cool, two_left_out, two_seats, with_ballots }

test "the help shows --include" with scenarios {
  with_ballots("", () => {
    expect run_command("--help").stdout.contains("--include TITLE")
  })
}

table Misuse | arguments: Str                    | complaint: Str {
  no_books   | "in --books 0 --min 1 --max 1"    | "must be at least 1"
  crossed    | "in --books 1 --min 3 --max 2"    | "--min is above --max"
  incomplete | "in --books 1 --min 1"            | "--max"
  missing    | "other --books 1 --min 1 --max 1" | "no such file"
  not_utf8   | "in --books 1 --min 1 --max 1"    | "UTF-8"
}

test "a wrong option or a file that can't be read exits with 2" with scenarios {
  with_ballots([0xff], () => {
    for misuse in Misuse.all {
      outcome = run_command(misuse.arguments)
      expect outcome.exit_code == 2 and outcome.stdout == ""
      expect outcome.stderr.contains(misuse.complaint)
    }
  })
}

test "a minimum above the maximum exits with 2, though the ballots are good" with scenarios {
  with_ballots(keen_to_cool, () => {
    outcome = run_command("in --books 1 --min 3 --max 2")
    expect outcome.exit_code == 2 and outcome.stdout == ""
    expect outcome.stderr.contains("--min is above --max")
  })
}

fn expect_given_twice(outcome: CommandResult, option: Str) {
  expect outcome.exit_code == 2 and outcome.stdout == ""
  expect outcome.stderr.contains("{option} was given twice")
}

test "a second included title is refused" with scenarios {
  with_ballots("member,Emma,Dune\nAnn,love,like\nBo,like,love\n", () => {
    outcome = run_command("in --books 1 --min 1 --max 2 --include Emma --include Dune")
    expect_given_twice(outcome, "--include")
  })
}

test "a second file of past months is refused" with scenarios {
  with_ballots("member,Emma,Dune\nAnn,love,like\nBo,like,love\n", () => {
    scenarios.write_file("past", two_left_out)
    scenarios.write_file("empty", "")
    outcome = run_command("in --books 2 --min 1 --max 2 --past past --past empty")
    expect_given_twice(outcome, "--past")
  })
}

test "any option that's given twice is refused, before a file is read" with scenarios {
  // None of the files exists.
  once = "missing --books 1 --min 1 --max 1 --past 1 --include 1"
  with_ballots("", () => {
    for option in ["--books", "--min", "--max", "--past", "--include"] {
      for again in ["{option} 1", "{option} 2", "{option}=1"] {
        expect_given_twice(run_command("{once} {again}"), option)
        expect_given_twice(run_command("{again} {once}"), option)
      }
    }
  })
}

test "a second file of ballots, or a title's word outside the quotes, is refused" with scenarios {
  with_ballots(four_ballots, () => {
    for extra in ["in", "-- in", "--include Emma Dune"] {
      outcome = run_command("in {two_seats} {extra}")
      expect outcome.exit_code == 2 and outcome.stdout == ""
      expect outcome.stderr.contains("too many arguments")
    }
  })
}
