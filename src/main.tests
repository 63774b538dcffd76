// These tests run the real main, and the real Python, on a simulated machine.
import server/scenarios { CommandResult, run_command, start_command }
import ./month { Member }
import ./old_module { Ballots, OldModule }

const example: [u8] = embed "../examples/ballots.csv"

fn with_ballots(ballots: [u8], scene: fn()) {
  scenarios.run(main, autostart: false, () => {
    scenarios.write_file("in", ballots)
    scene()
  })
}

test "it prints the circles, who is left out, and who gained or lost" with scenarios {
  stdout = """
    Reading Middlemarch (4)
      Ann
      Bo
      Cy
      Eli

    Reading Solaris (3)
      Dee
      Fay
      Gus

    Left out (1)
      Hal

    Against the old result
      Members placed: 7 of 8 (was 6)
      Total rating: 18 (was 16)
      Readers who gained: 2
      Readers who lost: 2

    """

  with_ballots(example, () => {
    expect run_command("in --books 2 --min 2 --max 4") == CommandResult { stdout }
  })
}

test "a month with no members has no circles" with scenarios {
  with_ballots("member,Emma\n", () => {
    expect run_command("in --books 1 --min 1 --max 1").stdout.starts_with(
      "No circle could be formed.\n\nAgainst the old result\n  Members placed: 0 of 0 (was 0)\n"
    )
  })
}

test "when no circle can be formed, everyone is listed as left out" with scenarios {
  with_ballots("member,Emma\nAnn,love\nBo,\nCy,no\n", () => {
    expect run_command("in --books 1 --min 3 --max 3").stdout
      .starts_with("No circle could be formed.\n\nLeft out (3)\n  Ann\n  Bo\n  Cy\n\nAgainst")
  })
}

test "a name or a title can't add a line or control the terminal" with scenarios {
  // The Python refuses a line break in a name, but the report mustn't rely on that.
  members: List<Member> = [Member { name: "Ann\n  Bo", ratings: [3] }]
  OldModule.read_ballots.answer_next(Ballots { titles: ["\x1b[2J"], members })
  with_ballots("", () => {
    expect run_command("in --books 1 --min 1 --max 1").stdout
      .starts_with("Reading \u{fffd}[2J (1)\n  Ann\u{fffd}  Bo\n\nAgainst")
  })
}

test "a mistake in the ballots exits with 1" with scenarios {
  with_ballots("member,Emma\n,love\n", () => {
    expect run_command("in --books 1 --min 1 --max 1")
      == CommandResult { exit_code: 1, stderr: "circles: line 2: the name is blank\n" }
  })
}

table Misuse | arguments: Str                    | complaint: Str {
  no_books   | "in --books 0 --min 1 --max 1"    | "must be at least 1"
  crossed    | "in --books 1 --min 3 --max 2"    | "--min is above --max"
  incomplete | "in --books 1 --min 1"            | "--max"
  missing    | "other --books 1 --min 1 --max 1" | "no such file"
  not_utf8   | "in --books 1 --min 1 --max 1"    | "UTF-8"
}

test "a wrong option or a file that can't be read exits with 2" with scenarios {
  with_ballots([0xff], () => {
    for misuse in Misuse.all {
      outcome = run_command(misuse.arguments)
      expect outcome.exit_code == 2 and outcome.stdout == ""
      expect outcome.stderr.contains(misuse.complaint)
    }
  })
}

test "lost output exits with 3" with scenarios {
  with_ballots(example, () => {
    process = start_command("in --books 2 --min 2 --max 4")
    process.close_output()
    expect process.wait_for_exit(1m) == 3
  })
}

test "an old result that breaks the rules exits with 4" with scenarios {
  OldModule.pick_and_fill.answer_next([(0, 0)])
  with_ballots(example, () => {
    expect run_command("in --books 2 --min 2 --max 4") == CommandResult {
      exit_code: 4,
      stderr: "circles: the old module's result breaks the circles' rules\n",
    }
  })
}

fn expect_report(ballots: Str, options: Str, stdout: Str) {
  with_ballots(ballots, () => {
    expect run_command("in {options}") == CommandResult { stdout }
  })
}

test "everyone is seated, though it takes two other books" with scenarios {
  ballots = """
    member,Emma,Dune,Beloved
    Ann,love,no,no
    Bo,no,no,love
    Cy,no,love,like
    Dee,like,love,no
    """

  report = """
    Reading Emma (2)
      Ann
      Dee

    Reading Beloved (2)
      Bo
      Cy

    Against the old result
      Members placed: 4 of 4 (was 2)
      Total rating: 10 (was 6)
      Readers who gained: 2
      Readers who lost: 2

    """

  expect_report(ballots, "--books 2 --min 2 --max 4", report)
}

test "the favorite is given up when two other books seat everyone" with scenarios {
  ballots = """
    member,Emma,Dune,Beloved,Solaris
    Ann,no,like,no,love
    Bo,maybe,like,love,love
    Cy,no,no,like,maybe
    Dee,love,like,no,no
    """

  report = """
    Reading Dune (2)
      Ann
      Dee

    Reading Beloved (2)
      Bo
      Cy

    Against the old result
      Members placed: 4 of 4 (was 3)
      Total rating: 9 (was 7)
      Readers who gained: 2
      Readers who lost: 1

    """

  expect_report(ballots, "--books 2 --min 2 --max 3", report)
}

test "the best three of twelve titles are found" with scenarios {
  ballots = """
    member,Emma,Dune,Beloved,Solaris,Rebecca,Ulysses,Kindred,Dracula,Ivanhoe,Matilda,Walden,Candide
    Ann,no,no,love,no,no,love,no,no,like,no,no,no
    Bo,no,no,no,no,no,like,no,no,love,no,no,like
    Cy,no,love,no,like,like,no,no,no,no,no,no,like
    Dee,like,maybe,maybe,no,no,maybe,like,no,like,no,no,no
    Eli,no,no,no,no,no,maybe,no,no,no,no,no,like
    Fay,no,no,no,love,love,no,no,no,no,no,no,maybe
    Gus,no,no,like,maybe,no,no,no,love,no,no,no,no
    Hal,like,no,no,no,no,like,no,love,no,no,no,like
    Ivy,no,love,like,no,no,no,no,no,no,no,no,no
    """

  report = """
    Reading Beloved (3)
      Ann
      Dee
      Ivy

    Reading Solaris (3)
      Cy
      Fay
      Gus

    Reading Candide (3)
      Bo
      Eli
      Hal

    Against the old result
      Members placed: 9 of 9 (was 7)
      Total rating: 18 (was 13)
      Readers who gained: 3
      Readers who lost: 0

    """

  expect_report(ballots, "--books 3 --min 3 --max 4", report)
}

test "one more member placed outweighs any loss of rating" with scenarios {
  ballots = "member,Emma,Dune\nAnn,love,\nBo,love,\nCy,love,\nDee,no,maybe\n"
  report = """
    Reading Dune (4)
      Ann
      Bo
      Cy
      Dee

    Against the old result
      Members placed: 4 of 4 (was 3)
      Total rating: 1 (was 9)
      Readers who gained: 1
      Readers who lost: 3

    """

  expect_report(ballots, "--books 1 --min 2 --max 4", report)
}

fn expect_stray_quote(ballots: Str, line: Int) {
  with_ballots(ballots, () => {
    expect run_command("in --books 2 --min 2 --max 4") == CommandResult {
      exit_code: 1,
      stderr: "circles: line {line}: a cell has a line break in it, so look for a stray quote\n",
    }
  })
}

test "two stray quotes don't turn three ballots into one" with scenarios {
  expect_stray_quote("member,Emma,Dune\n\"Ann,love,no\nBo,love,no\nCy\",no,love\nDee,no,love\n", 2)
}

test "two stray quotes don't turn a ballot into part of a title" with scenarios {
  expect_stray_quote("member,Emma,\"Dune\nAnn,love,no\"\nBo,love,no\nCy,love,no\n", 1)
}

test "stray quotes are found when lines end in CR" with scenarios {
  expect_stray_quote("member,Emma,Dune\rAnn,love,no\r\r\"Bo,love,no\rCy\",no\rDee,no,love\r", 4)
}

test "a line break at the start or the end of a cell is trimmed" with scenarios {
  ballots =
    "member,Emma,\"I, Robot\n\"\n\"Ann\r\n\",love,no\nBo,\"\nlike\",no\nCy,no,love\nDee,no,maybe\n"

  report = """
    Reading Emma (2)
      Ann
      Bo

    Reading I, Robot (2)
      Cy
      Dee

    Against the old result
      Members placed: 4 of 4 (was 4)
      Total rating: 9 (was 9)
      Readers who gained: 0
      Readers who lost: 0

    """

  expect_report(ballots, "--books 2 --min 2 --max 4", report)
}
