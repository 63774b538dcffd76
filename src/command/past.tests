// The past months, with `--past`.
import server/scenarios { CommandResult, run_command }
import ./helpers { closing, cy_left_out, keen_to_cool, run_with_past, two_seats, with_ballots }

test "a seat goes to whoever missed a month, ahead of a keener reader" with scenarios {
  stdout = """
    Reading Emma (2)
      Ann
      Cy

    Left out (1)
      Bo

    Against the old result
      Members placed: 2 of 3 (was 2)
      Missed months made up: 1 (was 0)
      Total rating: 4 (was 5)
      Readers who gained: 1
      Readers who lost: 1

    """

  expect run_with_past(keen_to_cool, cy_left_out, two_seats) == CommandResult { stdout }
}

test "missed months change the book, and someone is left out again" with scenarios {
  ballots = """
    member,Emma,Dune,Beloved
    Ann,love,maybe,no
    Bo,love,like,no
    Cy,love,love,no
    Dee,no,like,love
    Eli,no,no,love
    """

  past = "Reading Solaris (3)\n  Ann\n  Bo\n  Cy\n\nLeft out (2)\n  Dee\n  Eli\n\n" + closing
  stdout = """
    Reading Dune (3)
      Bo
      Cy
      Dee

    Left out (1)
      Ann

    Left out again (1)
      Eli

    Against the old result
      Members placed: 3 of 5 (was 3)
      Missed months made up: 1 (was 0)
      Total rating: 7 (was 9)
      Readers who gained: 1
      Readers who lost: 2

    """

  expect run_with_past(ballots, past, "--books 1 --min 2 --max 3") == CommandResult { stdout }
}

test "someone is left out again when no circle can be formed" with scenarios {
  ballots = "member,Emma\nAnn,love\nBo,\nCy,no\n"
  stdout = """
    No circle could be formed.

    Left out (2)
      Ann
      Bo

    Left out again (1)
      Cy

    Against the old result
      Members placed: 0 of 3 (was 0)
      Missed months made up: 0 (was 0)
      Total rating: 0 (was 0)
      Readers who gained: 0
      Readers who lost: 0

    """

  expect run_with_past(ballots, cy_left_out, "--books 1 --min 3 --max 3")
    == CommandResult { stdout }
}

test "only the latest six reports count, whoever they name" with scenarios {
  lists = [
    "Reading Kim (2)\n  Bo\n  Cy\n\nLeft out (1)\n  Ann\n\n",
    "Reading Ulysses (2)\n  Bo\n  Cy\n\nLeft out again (1)\n  Ann\n\n",
    "Reading Rebecca (2)\n  Ann\n  Bo\n\nLeft out (1)\n  Cy\n\n",
    "Reading Ivanhoe (2)\n  Ann\n  Bo\n\nLeft out again (1)\n  Cy\n\n",
    "Reading Dracula (2)\n  Ann\n  Cy\n\nLeft out (1)\n  Bo\n\n",
    "Reading Walden (2)\n  Bo\n  Cy\n\n",
    "Reading Candide (2)\n  Bo\n  Cy\n\n",
    "Reading Hamlet (2)\n  Bo\n  Cy\n\n",
  ]

  past = lists.map(list => list + closing).join("")
  stdout = """
    Reading Emma (2)
      Bo
      Cy

    Left out (1)
      Ann

    Against the old result
      Members placed: 2 of 3 (was 2)
      Missed months made up: 3 (was 1)
      Total rating: 3 (was 5)
      Readers who gained: 1
      Readers who lost: 1

    """

  expect run_with_past(keen_to_cool, past, two_seats) == CommandResult { stdout }
}

test "a blank rules out a book that was read, however long ago" with scenarios {
  ballots = "member,Emma,Dune\nAnn,,no\nBo,maybe,no\nCy,,\nDee,,no\nEli,love,no\nFay,no,love\n"
  lists = [
    "Reading Emma (3)\n  Ann\n  Bo\n  Cy\n\n",
    "Reading Kim (4)\n  Ann\n  Bo\n  Cy\n  Dee\n\n",
    "Reading Ulysses (4)\n  Ann\n  Bo\n  Cy\n  Dee\n\n",
    "Reading Rebecca (4)\n  Ann\n  Bo\n  Cy\n  Dee\n\n",
    "Reading Ivanhoe (4)\n  Ann\n  Bo\n  Cy\n  Dee\n\n",
    "Reading Dracula (4)\n  Ann\n  Bo\n  Cy\n  Dee\n\n",
    "Reading Walden (4)\n  Ann\n  Bo\n  Cy\n  Dee\n\n",
  ]

  past = lists.map(list => list + closing).join("")
  stdout = """
    Reading Emma (3)
      Bo
      Dee
      Eli

    Reading Dune (2)
      Cy
      Fay

    Left out (1)
      Ann

    Against the old result
      Members placed: 5 of 6 (was 5)
      Missed months made up: 0 (was 0)
      Total rating: 7 (was 7)
      Readers who gained: 0
      Readers who lost: 0

    """

  expect run_with_past(ballots, past, "--books 2 --min 2 --max 4") == CommandResult { stdout }
}

test "an empty file means no earlier months" with scenarios {
  ballots = "member,Emma\nAnn,maybe\nBo,like\nCy,love\n"
  stdout = """
    Reading Emma (2)
      Bo
      Cy

    Left out (1)
      Ann

    Against the old result
      Members placed: 2 of 3 (was 2)
      Missed months made up: 0 (was 0)
      Total rating: 5 (was 3)
      Readers who gained: 1
      Readers who lost: 1

    """

  expect run_with_past(ballots, "", two_seats) == CommandResult { stdout }
}

test "a mistake in the past months exits with 1, and gives its line" with scenarios {
  miscounted = cy_left_out + "Reading Kim (2)\n  Cy\n\nLeft out (1)\n  Bo\n\n" + closing
  expect run_with_past(keen_to_cool, miscounted, two_seats) == CommandResult {
    exit_code: 1,
    stderr: "circles: past months, line 13: the heading says 2, but the list has 1\n",
  }
}

test "past months that stop early exit with 1" with scenarios {
  cut_short = cy_left_out.cut_text("  Readers who gained").0 + "\n"
  expect run_with_past(keen_to_cool, cut_short, two_seats) == CommandResult {
    exit_code: 1,
    stderr: "circles: past months, line 10: the last report stops before \"Readers who lost\"\n",
  }
}

test "past months that can't be read exit with 2, but a mistake in the ballots comes first"
    with scenarios {
  with_ballots(keen_to_cool, () => {
    scenarios.write_file("binary", [0xff])
    scenarios.write_file("stray", "March\n")
    for (file, complaint) in [("missing", "no such file"), ("binary", "UTF-8")] {
      outcome = run_command("in {two_seats} --past {file}")
      expect outcome.exit_code == 2 and outcome.stdout == "" and outcome.stderr.contains(complaint)
    }

    scenarios.write_file("in", "member,Emma\n,love\n")
    for file in ["missing", "binary", "stray"] {
      expect run_command("in {two_seats} --past {file}")
        == CommandResult { exit_code: 1, stderr: "circles: line 2: the name is blank\n" }
    }
  })
}
