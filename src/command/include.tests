// A book that has to be read, with `--include`.
import server/scenarios { CommandResult, run_command }
import ./helpers {
  example, expect_report, four_ballots, padded, run_with_past, two_left_out, two_seats,
  with_ballots,
}

test "an included book takes one of the circles" with scenarios {
  report = """
    Reading Emma (2)
      Ann
      Bo

    Reading Beloved (2)
      Cy
      Dee

    Against the old result
      Members placed: 4 of 4 (was 4)
      Total rating: 9 (was 12)
      Readers who gained: 0
      Readers who lost: 2

    """

  expect_report(four_ballots, "--books 2 --min 2 --max 2 --include Beloved", report)
}

test "an included book gets its circle though nobody gains" with scenarios {
  ballots = """
    member,Emma,Dune
    Ann,love,maybe
    Bo,love,
    Cy,like,like
    """

  report = """
    Reading Dune (3)
      Ann
      Bo
      Cy

    Against the old result
      Members placed: 3 of 3 (was 3)
      Total rating: 3 (was 8)
      Readers who gained: 0
      Readers who lost: 2

    """

  expect_report(ballots, "--books 1 --min 2 --max 3 --include Dune", report)
}

test "the other books change to make room for an included one" with scenarios {
  ballots = """
    member,Emma,Dune,Beloved,Solaris
    Ann,love,no,like,no
    Bo,love,no,no,maybe
    Cy,no,love,maybe,no
    Dee,no,love,no,like
    """

  report = """
    Reading Beloved (2)
      Ann
      Cy

    Reading Solaris (2)
      Bo
      Dee

    Against the old result
      Members placed: 4 of 4 (was 4)
      Total rating: 6 (was 12)
      Readers who gained: 0
      Readers who lost: 4

    """

  expect_report(ballots, "--books 2 --min 2 --max 2 --include Beloved", report)
}

test "an included book's seats go first to those who missed a month" with scenarios {
  ballots = "member,Emma,Beloved\nAnn,love,maybe\nBo,love,like\nCy,like,\nDee,like,no\n"
  stdout = """
    Reading Beloved (2)
      Bo
      Cy

    Left out (1)
      Ann

    Left out again (1)
      Dee

    Against the old result
      Members placed: 2 of 4 (was 2)
      Missed months made up: 1 (was 0)
      Total rating: 2 (was 6)
      Readers who gained: 1
      Readers who lost: 2

    """

  expect run_with_past(ballots, two_left_out, "{two_seats} --include Beloved")
    == CommandResult { stdout }
}

test "an included book isn't refused because of titles that everyone ruled out" with scenarios {
  ballots = """
    member,A,B,C,X,Y,Z
    Ann,love,no,no,no,no,like
    Bo,love,no,no,like,no,no
    Cy,no,love,no,like,no,no
    Dee,no,love,no,no,like,no
    Eli,no,no,love,no,like,no
    Fay,no,no,love,no,no,like
    """

  report = """
    Reading X (2)
      Bo
      Cy

    Reading Y (2)
      Dee
      Eli

    Reading Z (2)
      Ann
      Fay

    Against the old result
      Members placed: 6 of 6 (was 6)
      Total rating: 12 (was 18)
      Readers who gained: 0
      Readers who lost: 6

    """

  expect_report(padded(ballots, each(12, 13, 39)), "--books 3 --min 2 --max 2 --include X", report)
}

test "a large club makes room for a book that everyone left blank" with scenarios {
  ballots = """
    member,T1,T2,T3,T4,T5,T6,T7,T8,T9,T10,T11,T12,T13,T14,T15,T16,T17,T18,T19,T20,T21,T22,Visit
    Ann,no,no,,maybe,,,no,maybe,,no,no,,maybe,no,no,maybe,no,no,no,no,maybe,no,
    Bo,no,no,,like,,no,no,no,,no,maybe,no,no,love,no,,no,no,love,,no,maybe,
    Cy,maybe,no,like,no,maybe,no,no,,like,maybe,,no,like,no,no,no,no,no,no,no,no,,
    Dee,no,,no,maybe,like,like,no,no,,like,no,no,no,no,no,no,no,,no,maybe,no,no,
    Eli,no,no,no,no,,no,no,no,no,like,no,,no,no,maybe,no,like,like,no,maybe,no,like,
    Fay,like,no,love,no,no,,no,love,no,no,no,,maybe,no,love,love,no,like,like,like,no,no,
    Gus,love,,like,maybe,like,no,maybe,like,,love,like,no,like,maybe,no,no,no,like,no,no,love,no,
    Hal,no,maybe,maybe,no,,like,,,no,,maybe,maybe,no,maybe,no,love,no,maybe,love,maybe,maybe,no,
    Ivy,maybe,maybe,maybe,no,no,no,no,,,no,love,like,maybe,maybe,no,maybe,no,no,,,no,,
    Jo,no,love,,maybe,like,,,no,no,no,,maybe,,no,no,no,like,no,no,like,no,no,
    """

  report = """
    Reading T3 (3)
      Cy
      Fay
      Ivy

    Reading T10 (3)
      Dee
      Eli
      Gus

    Reading T19 (2)
      Bo
      Hal

    Reading Visit (2)
      Ann
      Jo

    Against the old result
      Members placed: 10 of 10 (was 8)
      Total rating: 19 (was 17)
      Readers who gained: 2
      Readers who lost: 1

    """

  expect_report(ballots, "--books 4 --min 2 --max 3 --include Visit", report)
}

// Ties. Each report that's expected here is the one that organisers have been given before.

test "including a book that would have been picked anyway changes nothing" with scenarios {
  with_ballots(example, () => {
    usual = run_command("in --books 2 --min 2 --max 4")
    for title in ["Middlemarch", "Solaris"] {
      expect run_command("in --books 2 --min 2 --max 4 --include {title}") == usual
    }
  })
}

test "a book that's picked anyway gives the usual report, though others tie with it"
    with scenarios {
  ballots = """
    member,A,B,C,D,E,F,G,H,I,J,K,L,M
    Ann,no,no,no,love,no,love,no,no,no,no,no,no,no
    Bo,,no,no,no,no,no,,love,no,no,no,no,no
    Cy,,,,no,love,no,no,no,no,no,no,no,no
    Dee,love,no,,love,no,love,,no,love,love,no,no,
    Eli,no,no,love,no,no,,no,love,,no,no,no,no
    """

  report = """
    Reading A (3)
      Bo
      Cy
      Dee

    Reading F (2)
      Ann
      Eli

    Against the old result
      Members placed: 5 of 5 (was 2)
      Total rating: 6 (was 6)
      Readers who gained: 3
      Readers who lost: 0

    """

  expect_report(ballots, "--books 2 --min 2 --max 3 {each("", "--include F")}", report)
}

test "with 12 titles, an included book's tie is settled as it always was" with scenarios {
  ballots = """
    member,A,B,C,D,E,F,G,H,I,J,K,L
    Ann,no,no,no,no,,,no,no,no,no,no,no
    Bo,no,no,no,,no,,,no,no,no,no,no
    Cy,love,no,no,no,no,,no,no,no,no,love,love
    Dee,no,no,no,,,no,no,love,no,no,no,no
    """

  report = """
    Reading D (1)
      Bo

    Reading F (2)
      Ann
      Cy

    Reading H (1)
      Dee

    Against the old result
      Members placed: 4 of 4 (was 2)
      Total rating: 3 (was 6)
      Readers who gained: 2
      Readers who lost: 1

    """

  expect_report(ballots, "--books 3 --min 1 --max 3 --include D", report)
}

test "with 14 titles, an included book's tie is settled as it always was" with scenarios {
  ballots = """
    member,A,B,C,D,E,F,G,H,I,J,K,L,M,N
    Ann,no,,no,no,no,no,no,no,no,,,,no,no
    Bo,love,no,love,no,,love,no,love,no,no,love,no,no,no
    Cy,no,,love,no,,no,no,no,love,love,no,no,no,
    Dee,,no,no,love,no,no,no,no,no,no,no,love,,no
    Eli,no,no,no,no,love,no,,no,no,no,no,no,no,
    """

  report = """
    Reading A (2)
      Bo
      Dee

    Reading E (1)
      Eli

    Reading J (2)
      Ann
      Cy

    Against the old result
      Members placed: 5 of 5 (was 3)
      Total rating: 9 (was 9)
      Readers who gained: 2
      Readers who lost: 1

    """

  expect_report(ballots, "--books 3 --min 1 --max 3 --include A", report)
}

// Refusals.

test "an included book that too few would read exits with 5" with scenarios {
  // Ann's and Bo's blanks count as `no`, since they've read it.
  ballots = "member,Emma,Dune\nAnn,love,\nBo,like,\nCy,maybe,love\nDee,like,no\n"
  expect run_with_past(ballots, two_left_out, "--books 1 --min 2 --max 4 --include dune")
    == CommandResult {
      exit_code: 5,
      stderr: "circles: no circle for \"Dune\": 1 member would read it, and a circle needs 2\n",
    }
}

test "an included book that would place fewer than the old result exits with 5" with scenarios {
  with_ballots(four_ballots, () => {
    expect run_command("in --books 1 --min 2 --max 4 --include Beloved").exit_code == 0
    scenarios.write_file("in", four_ballots + "\nEli,love,like,no")
    expect run_command("in --books 1 --min 2 --max 4 --include Beloved") == CommandResult {
      exit_code: 5,
      stderr: "circles: no circle for \"Beloved\": "
        + "the best result found with it places 3 members, and the old result places 4\n",
    }
  })
}

test "one `no` can keep an included book from having a circle" with scenarios {
  with_ballots("member,Emma,Dune\nAnn,love,love\nBo,love,love\nCy,love,love\nDee,love,no\n", () => {
    expect run_command("in --books 1 --min 2 --max 4 --include Dune") == CommandResult {
      exit_code: 5,
      stderr: "circles: no circle for \"Dune\": "
        + "the best result found with it places 3 members, and the old result places 4\n",
    }
  })
}

test "an included title that matches nothing exits with 2" with scenarios {
  with_ballots(four_ballots, () => {
    for title in ["Solaris", " silas  MARNER", "Emm", "member", "", `AC\DC "Live"`] {
      expect run_command("in --books 2 --min 2 --max 2 --include '{title}'")
        == CommandResult { exit_code: 2, stderr: "circles: \"{title}\" is not on the ballots\n" }
    }
  })
}

test "a mistake in the ballots or the past months comes before one about the included book"
    with scenarios {
  options = "--books 1 --min 2 --max 2 --include {each("Solaris", "Dune")}"
  with_ballots("member,Emma,Dune\nAnn,love,like\nBo,adore,like\n", () => {
    outcome = run_command("in {options}")
    expect outcome.exit_code == 1 and outcome.stdout == "" and outcome.stderr.contains("adore")

    scenarios.write_file("in", "member,Emma,Dune\nAnn,love,no\n")
    scenarios.write_file("stray", "March\n")
    stray = run_command("in {options} --past stray")
    expect stray.exit_code == 1 and stray.stdout == "" and stray.stderr.contains("past months")
  })
}
