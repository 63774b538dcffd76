// These tests run the real main, and the real Python, on a simulated machine.
import server/scenarios { CommandResult, run_command, start_command }
import ./month { Member }
import ./old_module { Ballots, OldModule }

const example: [u8] = embed "../examples/ballots.csv"

fn with_ballots(ballots: [u8], scene: fn()) {
  scenarios.run(main, autostart: false, () => {
    scenarios.write_file("in", ballots)
    scene()
  })
}

test "it prints the circles, who is left out, and who gained or lost" with scenarios {
  stdout = """
    Reading Middlemarch (4)
      Ann
      Bo
      Cy
      Eli

    Reading Solaris (3)
      Dee
      Fay
      Gus

    Left out (1)
      Hal

    Against the old result
      Members placed: 7 of 8 (was 6)
      Total rating: 18 (was 16)
      Readers who gained: 2
      Readers who lost: 2

    """

  with_ballots(example, () => {
    expect run_command("in --books 2 --min 2 --max 4") == CommandResult { stdout }
  })
}

test "a month with no members has no circles" with scenarios {
  with_ballots("member,Emma\n", () => {
    expect run_command("in --books 1 --min 1 --max 1").stdout.starts_with(
      "No circle could be formed.\n\nAgainst the old result\n  Members placed: 0 of 0 (was 0)\n"
    )
  })
}

test "when no circle can be formed, everyone is listed as left out" with scenarios {
  with_ballots("member,Emma\nAnn,love\nBo,\nCy,no\n", () => {
    expect run_command("in --books 1 --min 3 --max 3").stdout
      .starts_with("No circle could be formed.\n\nLeft out (3)\n  Ann\n  Bo\n  Cy\n\nAgainst")
  })
}

test "a name or a title can't add a line or control the terminal" with scenarios {
  // The Python refuses a line break in a name, but the report mustn't rely on that.
  members: List<Member> = [Member { name: "Ann\n  Bo", ratings: [3] }]
  OldModule.read_ballots.answer_next(Ballots { titles: ["\x1b[2J"], members })
  with_ballots("", () => {
    expect run_command("in --books 1 --min 1 --max 1").stdout
      .starts_with("Reading \u{fffd}[2J (1)\n  Ann\u{fffd}  Bo\n\nAgainst")
  })
}

test "a mistake in the ballots exits with 1" with scenarios {
  with_ballots("member,Emma\n,love\n", () => {
    expect run_command("in --books 1 --min 1 --max 1")
      == CommandResult { exit_code: 1, stderr: "circles: line 2: the name is blank\n" }
  })
}

table Misuse | arguments: Str                    | complaint: Str {
  no_books   | "in --books 0 --min 1 --max 1"    | "must be at least 1"
  crossed    | "in --books 1 --min 3 --max 2"    | "--min is above --max"
  incomplete | "in --books 1 --min 1"            | "--max"
  missing    | "other --books 1 --min 1 --max 1" | "no such file"
  not_utf8   | "in --books 1 --min 1 --max 1"    | "UTF-8"
}

test "a wrong option or a file that can't be read exits with 2" with scenarios {
  with_ballots([0xff], () => {
    for misuse in Misuse.all {
      outcome = run_command(misuse.arguments)
      expect outcome.exit_code == 2 and outcome.stdout == ""
      expect outcome.stderr.contains(misuse.complaint)
    }
  })
}

test "lost output exits with 3" with scenarios {
  with_ballots(example, () => {
    process = start_command("in --books 2 --min 2 --max 4")
    process.close_output()
    expect process.wait_for_exit(1m) == 3
  })
}

test "an old result that breaks the rules exits with 4" with scenarios {
  OldModule.pick_and_fill.answer_next([(0, 0)])
  with_ballots(example, () => {
    expect run_command("in --books 2 --min 2 --max 4") == CommandResult {
      exit_code: 4,
      stderr: "circles: the old module's result breaks the circles' rules\n",
    }
  })
}

fn expect_report(ballots: Str, options: Str, stdout: Str) {
  with_ballots(ballots, () => {
    expect run_command("in {options}") == CommandResult { stdout }
  })
}

test "everyone is seated, though it takes two other books" with scenarios {
  ballots = """
    member,Emma,Dune,Beloved
    Ann,love,no,no
    Bo,no,no,love
    Cy,no,love,like
    Dee,like,love,no
    """

  report = """
    Reading Emma (2)
      Ann
      Dee

    Reading Beloved (2)
      Bo
      Cy

    Against the old result
      Members placed: 4 of 4 (was 2)
      Total rating: 10 (was 6)
      Readers who gained: 2
      Readers who lost: 2

    """

  expect_report(padded(ballots, each(3, 13, 140)), "--books 2 --min 2 --max 4", report)
}

test "the favorite is given up when two other books seat everyone" with scenarios {
  ballots = """
    member,Emma,Dune,Beloved,Solaris
    Ann,no,like,no,love
    Bo,maybe,like,love,love
    Cy,no,no,like,maybe
    Dee,love,like,no,no
    """

  report = """
    Reading Dune (2)
      Ann
      Dee

    Reading Beloved (2)
      Bo
      Cy

    Against the old result
      Members placed: 4 of 4 (was 3)
      Total rating: 9 (was 7)
      Readers who gained: 2
      Readers who lost: 1

    """

  expect_report(ballots, "--books 2 --min 2 --max 3", report)
}

test "the best three of twelve titles are found" with scenarios {
  ballots = """
    member,Emma,Dune,Beloved,Solaris,Rebecca,Ulysses,Kindred,Dracula,Ivanhoe,Matilda,Walden,Candide
    Ann,no,no,love,no,no,love,no,no,like,no,no,no
    Bo,no,no,no,no,no,like,no,no,love,no,no,like
    Cy,no,love,no,like,like,no,no,no,no,no,no,like
    Dee,like,maybe,maybe,no,no,maybe,like,no,like,no,no,no
    Eli,no,no,no,no,no,maybe,no,no,no,no,no,like
    Fay,no,no,no,love,love,no,no,no,no,no,no,maybe
    Gus,no,no,like,maybe,no,no,no,love,no,no,no,no
    Hal,like,no,no,no,no,like,no,love,no,no,no,like
    Ivy,no,love,like,no,no,no,no,no,no,no,no,no
    """

  report = """
    Reading Beloved (3)
      Ann
      Dee
      Ivy

    Reading Solaris (3)
      Cy
      Fay
      Gus

    Reading Candide (3)
      Bo
      Eli
      Hal

    Against the old result
      Members placed: 9 of 9 (was 7)
      Total rating: 18 (was 13)
      Readers who gained: 3
      Readers who lost: 0

    """

  expect_report(ballots, "--books 3 --min 3 --max 4", report)
}

test "one more member placed outweighs any loss of rating" with scenarios {
  ballots = "member,Emma,Dune\nAnn,love,\nBo,love,\nCy,love,\nDee,no,maybe\n"
  report = """
    Reading Dune (4)
      Ann
      Bo
      Cy
      Dee

    Against the old result
      Members placed: 4 of 4 (was 3)
      Total rating: 1 (was 9)
      Readers who gained: 1
      Readers who lost: 3

    """

  expect_report(ballots, "--books 1 --min 2 --max 4", report)
}

fn expect_stray_quote(ballots: Str, line: Int) {
  with_ballots(ballots, () => {
    expect run_command("in --books 2 --min 2 --max 4") == CommandResult {
      exit_code: 1,
      stderr: "circles: line {line}: a cell has a line break in it, so look for a stray quote\n",
    }
  })
}

test "two stray quotes don't turn three ballots into one" with scenarios {
  expect_stray_quote("member,Emma,Dune\n\"Ann,love,no\nBo,love,no\nCy\",no,love\nDee,no,love\n", 2)
}

test "two stray quotes don't turn a ballot into part of a title" with scenarios {
  expect_stray_quote("member,Emma,\"Dune\nAnn,love,no\"\nBo,love,no\nCy,love,no\n", 1)
}

test "stray quotes are found when lines end in CR" with scenarios {
  expect_stray_quote("member,Emma,Dune\rAnn,love,no\r\r\"Bo,love,no\rCy\",no\rDee,no,love\r", 4)
}

test "a line break at the start or the end of a cell is trimmed" with scenarios {
  ballots =
    "member,Emma,\"I, Robot\n\"\n\"Ann\r\n\",love,no\nBo,\"\nlike\",no\nCy,no,love\nDee,no,maybe\n"

  report = """
    Reading Emma (2)
      Ann
      Bo

    Reading I, Robot (2)
      Cy
      Dee

    Against the old result
      Members placed: 4 of 4 (was 4)
      Total rating: 9 (was 9)
      Readers who gained: 0
      Readers who lost: 0

    """

  expect_report(ballots, "--books 2 --min 2 --max 4", report)
}

fn run_with_past(ballots: Str, past: [u8], options: Str) -> CommandResult {
  var outcome = CommandResult {}
  with_ballots(ballots, () => {
    scenarios.write_file("past", past)
    outcome = run_command("in {options} --past past")
    expect scenarios.read_file_bytes("past") is some(after) and after == past
  })

  outcome
}

const keen_to_cool = "member,Emma\nAnn,love\nBo,like\nCy,maybe\n"
const two_seats = "--books 1 --min 2 --max 2"

// The end of a report, for one whose figures don't matter.
const closing = """
  Against the old result
    Members placed: 2 of 3 (was 2)
    Total rating: 6 (was 6)
    Readers who gained: 0
    Readers who lost: 0

  """

const cy_left_out = "Reading Dune (2)\n  Ann\n  Bo\n\nLeft out (1)\n  Cy\n\n" + closing

test "a seat goes to whoever missed a month, ahead of a keener reader" with scenarios {
  stdout = """
    Reading Emma (2)
      Ann
      Cy

    Left out (1)
      Bo

    Against the old result
      Members placed: 2 of 3 (was 2)
      Missed months made up: 1 (was 0)
      Total rating: 4 (was 5)
      Readers who gained: 1
      Readers who lost: 1

    """

  expect run_with_past(keen_to_cool, cy_left_out, two_seats) == CommandResult { stdout }
}

test "missed months change the book, and someone is left out again" with scenarios {
  ballots = """
    member,Emma,Dune,Beloved
    Ann,love,maybe,no
    Bo,love,like,no
    Cy,love,love,no
    Dee,no,like,love
    Eli,no,no,love
    """

  past = "Reading Solaris (3)\n  Ann\n  Bo\n  Cy\n\nLeft out (2)\n  Dee\n  Eli\n\n" + closing
  stdout = """
    Reading Dune (3)
      Bo
      Cy
      Dee

    Left out (1)
      Ann

    Left out again (1)
      Eli

    Against the old result
      Members placed: 3 of 5 (was 3)
      Missed months made up: 1 (was 0)
      Total rating: 7 (was 9)
      Readers who gained: 1
      Readers who lost: 2

    """

  expect run_with_past(ballots, past, "--books 1 --min 2 --max 3") == CommandResult { stdout }
}

test "only the latest six reports count, whoever they name" with scenarios {
  lists = [
    "Reading Kim (2)\n  Bo\n  Cy\n\nLeft out (1)\n  Ann\n\n",
    "Reading Ulysses (2)\n  Bo\n  Cy\n\nLeft out again (1)\n  Ann\n\n",
    "Reading Rebecca (2)\n  Ann\n  Bo\n\nLeft out (1)\n  Cy\n\n",
    "Reading Ivanhoe (2)\n  Ann\n  Bo\n\nLeft out again (1)\n  Cy\n\n",
    "Reading Dracula (2)\n  Ann\n  Cy\n\nLeft out (1)\n  Bo\n\n",
    "Reading Walden (2)\n  Bo\n  Cy\n\n",
    "Reading Candide (2)\n  Bo\n  Cy\n\n",
    "Reading Hamlet (2)\n  Bo\n  Cy\n\n",
  ]

  past = lists.map(list => list + closing).join("")
  stdout = """
    Reading Emma (2)
      Bo
      Cy

    Left out (1)
      Ann

    Against the old result
      Members placed: 2 of 3 (was 2)
      Missed months made up: 3 (was 1)
      Total rating: 3 (was 5)
      Readers who gained: 1
      Readers who lost: 1

    """

  expect run_with_past(keen_to_cool, past, two_seats) == CommandResult { stdout }
}

test "a blank rules out a book that was read, however long ago" with scenarios {
  ballots = "member,Emma,Dune\nAnn,,no\nBo,maybe,no\nCy,,\nDee,,no\nEli,love,no\nFay,no,love\n"
  lists = [
    "Reading Emma (3)\n  Ann\n  Bo\n  Cy\n\n",
    "Reading Kim (4)\n  Ann\n  Bo\n  Cy\n  Dee\n\n",
    "Reading Ulysses (4)\n  Ann\n  Bo\n  Cy\n  Dee\n\n",
    "Reading Rebecca (4)\n  Ann\n  Bo\n  Cy\n  Dee\n\n",
    "Reading Ivanhoe (4)\n  Ann\n  Bo\n  Cy\n  Dee\n\n",
    "Reading Dracula (4)\n  Ann\n  Bo\n  Cy\n  Dee\n\n",
    "Reading Walden (4)\n  Ann\n  Bo\n  Cy\n  Dee\n\n",
  ]

  past = lists.map(list => list + closing).join("")
  stdout = """
    Reading Emma (3)
      Bo
      Dee
      Eli

    Reading Dune (2)
      Cy
      Fay

    Left out (1)
      Ann

    Against the old result
      Members placed: 5 of 6 (was 5)
      Missed months made up: 0 (was 0)
      Total rating: 7 (was 7)
      Readers who gained: 0
      Readers who lost: 0

    """

  expect run_with_past(ballots, past, "--books 2 --min 2 --max 4") == CommandResult { stdout }
}

test "past names and titles match however they're typed, and may look like headings"
    with scenarios {
  ballots = "member,Dune (1965)\nBo,\nCy,love\nAnn Lee,maybe\nLeft out (1),\n"
  lists = [
    "\u{feff}No circle could be formed.\n\n"
      + "Left out (4)\n  Bo\n  Left out (1)\n  Zed\n  ann  LEE\n\n",
    "Reading DUNE (1965) (2)\n  Bo\n  Zed\n\nLeft out again (2)\n  Left out (1)\n  ann  LEE\n\n",
  ]

  past = lists.map(list => "{list}{closing}\n").join("").replace("\n", "\r\n")
  stdout = """
    Reading Dune (1965) (2)
      Ann Lee
      Left out (1)

    Left out (2)
      Bo
      Cy

    Against the old result
      Members placed: 2 of 4 (was 2)
      Missed months made up: 4 (was 2)
      Total rating: 1 (was 4)
      Readers who gained: 1
      Readers who lost: 1

    """

  expect run_with_past(ballots, past, two_seats) == CommandResult { stdout }
}

test "an empty file means no earlier months" with scenarios {
  ballots = "member,Emma\nAnn,maybe\nBo,like\nCy,love\n"
  stdout = """
    Reading Emma (2)
      Bo
      Cy

    Left out (1)
      Ann

    Against the old result
      Members placed: 2 of 3 (was 2)
      Missed months made up: 0 (was 0)
      Total rating: 5 (was 3)
      Readers who gained: 1
      Readers who lost: 1

    """

  expect run_with_past(ballots, "", two_seats) == CommandResult { stdout }
}

test "a mistake in the past months exits with 1, and gives its line" with scenarios {
  miscounted = cy_left_out + "Reading Kim (2)\n  Cy\n\nLeft out (1)\n  Bo\n\n" + closing
  expect run_with_past(keen_to_cool, miscounted, two_seats) == CommandResult {
    exit_code: 1,
    stderr: "circles: past months, line 13: the heading says 2, but the list has 1\n",
  }
}

test "past months that stop early exit with 1" with scenarios {
  cut_short = cy_left_out.cut_text("  Readers who gained").0 + "\n"
  expect run_with_past(keen_to_cool, cut_short, two_seats) == CommandResult {
    exit_code: 1,
    stderr: "circles: past months, line 10: the last report stops before \"Readers who lost\"\n",
  }
}

test "past months that can't be read exit with 2, but a mistake in the ballots comes first"
    with scenarios {
  with_ballots(keen_to_cool, () => {
    scenarios.write_file("binary", [0xff])
    scenarios.write_file("stray", "March\n")
    for (file, complaint) in [("missing", "no such file"), ("binary", "UTF-8")] {
      outcome = run_command("in {two_seats} --past {file}")
      expect outcome.exit_code == 2 and outcome.stdout == "" and outcome.stderr.contains(complaint)
    }

    scenarios.write_file("in", "member,Emma\n,love\n")
    for file in ["missing", "binary", "stray"] {
      expect run_command("in {two_seats} --past {file}")
        == CommandResult { exit_code: 1, stderr: "circles: line 2: the name is blank\n" }
    }
  })
}

const four_ballots = """
  member,Emma,Dune,Beloved
  Ann,love,no,maybe
  Bo,love,like,no
  Cy,no,love,like
  Dee,maybe,love,maybe
  """

test "an included book takes one of the circles" with scenarios {
  report = """
    Reading Emma (2)
      Ann
      Bo

    Reading Beloved (2)
      Cy
      Dee

    Against the old result
      Members placed: 4 of 4 (was 4)
      Total rating: 9 (was 12)
      Readers who gained: 0
      Readers who lost: 2

    """

  expect_report(four_ballots, "--books 2 --min 2 --max 2 --include Beloved", report)
}

test "an included book gets its circle though nobody gains" with scenarios {
  ballots = """
    member,Emma,Dune
    Ann,love,maybe
    Bo,love,
    Cy,like,like
    """

  report = """
    Reading Dune (3)
      Ann
      Bo
      Cy

    Against the old result
      Members placed: 3 of 3 (was 3)
      Total rating: 3 (was 8)
      Readers who gained: 0
      Readers who lost: 2

    """

  expect_report(ballots, "--books 1 --min 2 --max 3 --include Dune", report)
}

test "an included title matches however it's typed" with scenarios {
  ballots = """
    member,Emma,Dune,Silas Marner
    Ann,love,like,no
    Bo,love,like,no
    Cy,no,no,love
    Dee,no,like,like
    """

  report = """
    Reading Emma (2)
      Ann
      Bo

    Reading Silas Marner (2)
      Cy
      Dee

    Against the old result
      Members placed: 4 of 4 (was 2)
      Total rating: 11 (was 6)
      Readers who gained: 2
      Readers who lost: 0

    """

  expect_report(ballots, "--books 2 --min 2 --max 3 --include ' silas  MARNER'", report)
}

test "the other books change to make room for an included one" with scenarios {
  ballots = """
    member,Emma,Dune,Beloved,Solaris
    Ann,love,no,like,no
    Bo,love,no,no,maybe
    Cy,no,love,maybe,no
    Dee,no,love,no,like
    """

  report = """
    Reading Beloved (2)
      Ann
      Cy

    Reading Solaris (2)
      Bo
      Dee

    Against the old result
      Members placed: 4 of 4 (was 4)
      Total rating: 6 (was 12)
      Readers who gained: 0
      Readers who lost: 4

    """

  expect_report(ballots, "--books 2 --min 2 --max 2 --include Beloved", report)
}

const two_left_out = "Reading Dune (2)\n  Ann\n  Bo\n\nLeft out (2)\n  Cy\n  Dee\n\n" + closing

test "an included book's seats go first to those who missed a month" with scenarios {
  ballots = "member,Emma,Beloved\nAnn,love,maybe\nBo,love,like\nCy,like,\nDee,like,no\n"
  stdout = """
    Reading Beloved (2)
      Bo
      Cy

    Left out (1)
      Ann

    Left out again (1)
      Dee

    Against the old result
      Members placed: 2 of 4 (was 2)
      Missed months made up: 1 (was 0)
      Total rating: 2 (was 6)
      Readers who gained: 1
      Readers who lost: 2

    """

  expect run_with_past(ballots, two_left_out, "{two_seats} --include Beloved")
    == CommandResult { stdout }
}

test "an included book that too few would read exits with 5" with scenarios {
  // Ann's and Bo's blanks count as `no`, since they've read it.
  ballots = "member,Emma,Dune\nAnn,love,\nBo,like,\nCy,maybe,love\nDee,like,no\n"
  expect run_with_past(ballots, two_left_out, "--books 1 --min 2 --max 4 --include dune")
    == CommandResult {
      exit_code: 5,
      stderr: "circles: no circle for \"Dune\": 1 member would read it, and a circle needs 2\n",
    }
}

test "an included book that would place fewer than the old result exits with 5" with scenarios {
  with_ballots(four_ballots, () => {
    expect run_command("in --books 1 --min 2 --max 4 --include Beloved").exit_code == 0
    scenarios.write_file("in", four_ballots + "\nEli,love,like,no")
    expect run_command("in --books 1 --min 2 --max 4 --include Beloved") == CommandResult {
      exit_code: 5,
      stderr: "circles: no circle for \"Beloved\": "
        + "the best result found with it places 3 members, and the old result places 4\n",
    }
  })
}

test "including a book that would have been picked anyway changes nothing" with scenarios {
  with_ballots(example, () => {
    usual = run_command("in --books 2 --min 2 --max 4")
    for title in ["Middlemarch", "Solaris"] {
      expect run_command("in --books 2 --min 2 --max 4 --include {title}") == usual
    }
  })
}

test "an included title that matches nothing exits with 2" with scenarios {
  with_ballots(four_ballots, () => {
    for title in ["Solaris", " silas  MARNER", "Emm", "member", "", `AC\DC "Live"`] {
      expect run_command("in --books 2 --min 2 --max 2 --include '{title}'")
        == CommandResult { exit_code: 2, stderr: "circles: \"{title}\" is not on the ballots\n" }
    }
  })
}

test "a mistake in the ballots or the past months comes before one about the included book"
    with scenarios {
  options = "--books 1 --min 2 --max 2 --include {each("Solaris", "Dune")}"
  with_ballots("member,Emma,Dune\nAnn,love,like\nBo,adore,like\n", () => {
    outcome = run_command("in {options}")
    expect outcome.exit_code == 1 and outcome.stdout == "" and outcome.stderr.contains("adore")

    scenarios.write_file("in", "member,Emma,Dune\nAnn,love,no\n")
    scenarios.write_file("stray", "March\n")
    stray = run_command("in {options} --past stray")
    expect stray.exit_code == 1 and stray.stdout == "" and stray.stderr.contains("past months")
  })
}

test "the help shows --include" with scenarios {
  with_ballots("", () => {
    expect run_command("--help").stdout.contains("--include TITLE")
  })
}

fn expect_given_twice(outcome: CommandResult, option: Str) {
  expect outcome.exit_code == 2 and outcome.stdout == ""
  expect outcome.stderr.contains("{option} was given twice")
}

test "a second included title is refused" with scenarios {
  with_ballots("member,Emma,Dune\nAnn,love,like\nBo,like,love\n", () => {
    outcome = run_command("in --books 1 --min 1 --max 2 --include Emma --include Dune")
    expect_given_twice(outcome, "--include")
  })
}

test "a second file of past months is refused" with scenarios {
  with_ballots("member,Emma,Dune\nAnn,love,like\nBo,like,love\n", () => {
    scenarios.write_file("past", two_left_out)
    scenarios.write_file("empty", "")
    outcome = run_command("in --books 2 --min 1 --max 2 --past past --past empty")
    expect_given_twice(outcome, "--past")
  })
}

test "any option that's given twice is refused, before a file is read" with scenarios {
  // None of the files exists.
  once = "missing --books 1 --min 1 --max 1 --past 1 --include 1"
  with_ballots("", () => {
    for option in ["--books", "--min", "--max", "--past", "--include"] {
      for again in ["{option} 1", "{option} 2", "{option}=1"] {
        expect_given_twice(run_command("{once} {again}"), option)
        expect_given_twice(run_command("{again} {once}"), option)
      }
    }
  })
}

test "a second file of ballots, or a title's word outside the quotes, is refused" with scenarios {
  with_ballots(four_ballots, () => {
    for extra in ["in", "-- in", "--include Emma Dune"] {
      outcome = run_command("in {two_seats} {extra}")
      expect outcome.exit_code == 2 and outcome.stdout == ""
      expect outcome.stderr.contains("too many arguments")
    }
  })
}

test "a name keeps its missed months with another apostrophe, or in Turkish capitals"
    with scenarios {
  ballots = "member,Emma\nAnn,love\nBo,love\nO’Neil,like\nIŞIK,like\n"
  past = "Reading Dune (2)\n  Ann\n  Bo\n\nLeft out (2)\n  O'Neil\n  Işık\n\n" + closing
  stdout = """
    Reading Emma (2)
      O’Neil
      IŞIK

    Left out (2)
      Ann
      Bo

    Against the old result
      Members placed: 2 of 4 (was 2)
      Missed months made up: 2 (was 0)
      Total rating: 4 (was 6)
      Readers who gained: 2
      Readers who lost: 2

    """

  expect run_with_past(ballots, past, two_seats) == CommandResult { stdout }
}

test "two such spellings are a repeat, on the ballots or in a past report" with scenarios {
  (first, second) = each(("Işık", "IŞIK"), ("O'Neil", "O’Neil"))
  mistakes: List<(Text, Text, Text)> = [
    ("member,Emma\n{first},love\n{second},love\n", "", "has more than one ballot"),
    ("member,{first},{second}\n", "", "is on the ballot twice"),
    (keen_to_cool, "Reading Kim (2)\n  {first}\n  {second}\n", "is named twice"),
    (keen_to_cool, "Reading {first} (1)\n  Bo\nReading {second} (1)\n", "has two circles"),
  ]

  (ballots, past, complaint) = mistakes[each(0..mistakes.size)]
  outcome = run_with_past(ballots, past, two_seats)
  expect outcome.exit_code == 1 and outcome.stdout == ""
  expect outcome.stderr.contains("\"{second}\" {complaint}")
}

test "an included title matches without the dot on its İ" with scenarios {
  ballots = "member,Emma,İnce Memed\nAnn,love,like\nBo,love,maybe\n"
  report = """
    Reading İnce Memed (2)
      Ann
      Bo

    Against the old result
      Members placed: 2 of 2 (was 2)
      Total rating: 3 (was 6)
      Readers who gained: 0
      Readers who lost: 2

    """

  expect_report(ballots, "{two_seats} --include 'ince memed'", report)
}

// Adds titles that everyone has ruled out, until there are this many.
fn padded(ballots: Str, titles: Int) -> Text {
  var text = ""
  for at, row in ballots.lines() {
    text.add(row)
    for title in row.count(",")..titles {
      text.add(if at == 0 { ",T{title + 1}" } else { ",no" })
    }

    text.add("\n")
  }

  text
}

test "an included book isn't refused because of titles that everyone ruled out" with scenarios {
  ballots = """
    member,A,B,C,X,Y,Z
    Ann,love,no,no,no,no,like
    Bo,love,no,no,like,no,no
    Cy,no,love,no,like,no,no
    Dee,no,love,no,no,like,no
    Eli,no,no,love,no,like,no
    Fay,no,no,love,no,no,like
    """

  report = """
    Reading X (2)
      Bo
      Cy

    Reading Y (2)
      Dee
      Eli

    Reading Z (2)
      Ann
      Fay

    Against the old result
      Members placed: 6 of 6 (was 6)
      Total rating: 12 (was 18)
      Readers who gained: 0
      Readers who lost: 6

    """

  expect_report(padded(ballots, each(12, 13, 39)), "--books 3 --min 2 --max 2 --include X", report)
}

test "with 12 titles, an included book's tie is settled as it always was" with scenarios {
  ballots = """
    member,A,B,C,D,E,F,G,H,I,J,K,L
    Ann,no,no,no,no,,,no,no,no,no,no,no
    Bo,no,no,no,,no,,,no,no,no,no,no
    Cy,love,no,no,no,no,,no,no,no,no,love,love
    Dee,no,no,no,,,no,no,love,no,no,no,no
    """

  report = """
    Reading D (1)
      Bo

    Reading F (2)
      Ann
      Cy

    Reading H (1)
      Dee

    Against the old result
      Members placed: 4 of 4 (was 2)
      Total rating: 3 (was 6)
      Readers who gained: 2
      Readers who lost: 1

    """

  expect_report(ballots, "--books 3 --min 1 --max 3 --include D", report)
}

test "with 14 titles, an included book's tie is settled as it always was" with scenarios {
  ballots = """
    member,A,B,C,D,E,F,G,H,I,J,K,L,M,N
    Ann,no,,no,no,no,no,no,no,no,,,,no,no
    Bo,love,no,love,no,,love,no,love,no,no,love,no,no,no
    Cy,no,,love,no,,no,no,no,love,love,no,no,no,
    Dee,,no,no,love,no,no,no,no,no,no,no,love,,no
    Eli,no,no,no,no,love,no,,no,no,no,no,no,no,
    """

  report = """
    Reading A (2)
      Bo
      Dee

    Reading E (1)
      Eli

    Reading J (2)
      Ann
      Cy

    Against the old result
      Members placed: 5 of 5 (was 3)
      Total rating: 9 (was 9)
      Readers who gained: 2
      Readers who lost: 1

    """

  expect_report(ballots, "--books 3 --min 1 --max 3 --include A", report)
}

test "a book that's picked anyway gives the usual report, though others tie with it"
    with scenarios {
  ballots = """
    member,A,B,C,D,E,F,G,H,I,J,K,L,M
    Ann,no,no,no,love,no,love,no,no,no,no,no,no,no
    Bo,,no,no,no,no,no,,love,no,no,no,no,no
    Cy,,,,no,love,no,no,no,no,no,no,no,no
    Dee,love,no,,love,no,love,,no,love,love,no,no,
    Eli,no,no,love,no,no,,no,love,,no,no,no,no
    """

  report = """
    Reading A (3)
      Bo
      Cy
      Dee

    Reading F (2)
      Ann
      Eli

    Against the old result
      Members placed: 5 of 5 (was 2)
      Total rating: 6 (was 6)
      Readers who gained: 3
      Readers who lost: 0

    """

  expect_report(ballots, "--books 2 --min 2 --max 3 {each("", "--include F")}", report)
}

test "a large club makes room for a book that everyone left blank" with scenarios {
  ballots = """
    member,T1,T2,T3,T4,T5,T6,T7,T8,T9,T10,T11,T12,T13,T14,T15,T16,T17,T18,T19,T20,T21,T22,Visit
    Ann,no,no,,maybe,,,no,maybe,,no,no,,maybe,no,no,maybe,no,no,no,no,maybe,no,
    Bo,no,no,,like,,no,no,no,,no,maybe,no,no,love,no,,no,no,love,,no,maybe,
    Cy,maybe,no,like,no,maybe,no,no,,like,maybe,,no,like,no,no,no,no,no,no,no,no,,
    Dee,no,,no,maybe,like,like,no,no,,like,no,no,no,no,no,no,no,,no,maybe,no,no,
    Eli,no,no,no,no,,no,no,no,no,like,no,,no,no,maybe,no,like,like,no,maybe,no,like,
    Fay,like,no,love,no,no,,no,love,no,no,no,,maybe,no,love,love,no,like,like,like,no,no,
    Gus,love,,like,maybe,like,no,maybe,like,,love,like,no,like,maybe,no,no,no,like,no,no,love,no,
    Hal,no,maybe,maybe,no,,like,,,no,,maybe,maybe,no,maybe,no,love,no,maybe,love,maybe,maybe,no,
    Ivy,maybe,maybe,maybe,no,no,no,no,,,no,love,like,maybe,maybe,no,maybe,no,no,,,no,,
    Jo,no,love,,maybe,like,,,no,no,no,,maybe,,no,no,no,like,no,no,like,no,no,
    """

  report = """
    Reading T3 (3)
      Cy
      Fay
      Ivy

    Reading T10 (3)
      Dee
      Eli
      Gus

    Reading T19 (2)
      Bo
      Hal

    Reading Visit (2)
      Ann
      Jo

    Against the old result
      Members placed: 10 of 10 (was 8)
      Total rating: 19 (was 17)
      Readers who gained: 2
      Readers who lost: 1

    """

  expect_report(ballots, "--books 4 --min 2 --max 3 --include Visit", report)
}

test "one `no` can keep an included book from having a circle" with scenarios {
  with_ballots("member,Emma,Dune\nAnn,love,love\nBo,love,love\nCy,love,love\nDee,love,no\n", () => {
    expect run_command("in --books 1 --min 2 --max 4 --include Dune") == CommandResult {
      exit_code: 5,
      stderr: "circles: no circle for \"Dune\": "
        + "the best result found with it places 3 members, and the old result places 4\n",
    }
  })
}

test "someone is left out again when no circle can be formed" with scenarios {
  ballots = "member,Emma\nAnn,love\nBo,\nCy,no\n"
  stdout = """
    No circle could be formed.

    Left out (2)
      Ann
      Bo

    Left out again (1)
      Cy

    Against the old result
      Members placed: 0 of 3 (was 0)
      Missed months made up: 0 (was 0)
      Total rating: 0 (was 0)
      Readers who gained: 0
      Readers who lost: 0

    """

  expect run_with_past(ballots, cy_left_out, "--books 1 --min 3 --max 3")
    == CommandResult { stdout }
}

test "ballots with no row of titles exit with 1" with scenarios {
  with_ballots("Ann,love,no\nBo,like,love\nCy,no,love\n", () => {
    expect run_command("in --books 1 --min 1 --max 2") == CommandResult {
      exit_code: 1,
      stderr: "circles: line 1: expected \"member\" and the titles, but this looks like a ballot\n",
    }
  })
}

test "a minimum above the maximum exits with 2, though the ballots are good" with scenarios {
  with_ballots(keen_to_cool, () => {
    outcome = run_command("in --books 1 --min 3 --max 2")
    expect outcome.exit_code == 2 and outcome.stdout == ""
    expect outcome.stderr.contains("--min is above --max")
  })
}
