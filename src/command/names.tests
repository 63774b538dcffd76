// Matching names and titles, on the ballots, in the past months and after `--include`.
import server/scenarios { CommandResult }
import ./helpers { closing, expect_report, keen_to_cool, run_with_past, two_seats }

test "past names and titles match however they're typed, and may look like headings"
    with scenarios {
  ballots = "member,Dune (1965)\nBo,\nCy,love\nAnn Lee,maybe\nLeft out (1),\n"
  lists = [
    "\u{feff}No circle could be formed.\n\n"
      + "Left out (4)\n  Bo\n  Left out (1)\n  Zed\n  ann  LEE\n\n",
    "Reading DUNE (1965) (2)\n  Bo\n  Zed\n\nLeft out again (2)\n  Left out (1)\n  ann  LEE\n\n",
  ]

  past = lists.map(list => "{list}{closing}\n").join("").replace("\n", "\r\n")
  stdout = """
    Reading Dune (1965) (2)
      Ann Lee
      Left out (1)

    Left out (2)
      Bo
      Cy

    Against the old result
      Members placed: 2 of 4 (was 2)
      Missed months made up: 4 (was 2)
      Total rating: 1 (was 4)
      Readers who gained: 1
      Readers who lost: 1

    """

  expect run_with_past(ballots, past, two_seats) == CommandResult { stdout }
}

test "a name keeps its missed months with another apostrophe, or in Turkish capitals"
    with scenarios {
  ballots = "member,Emma\nAnn,love\nBo,love\nO’Neil,like\nIŞIK,like\n"
  past = "Reading Dune (2)\n  Ann\n  Bo\n\nLeft out (2)\n  O'Neil\n  Işık\n\n" + closing
  stdout = """
    Reading Emma (2)
      O’Neil
      IŞIK

    Left out (2)
      Ann
      Bo

    Against the old result
      Members placed: 2 of 4 (was 2)
      Missed months made up: 2 (was 0)
      Total rating: 4 (was 6)
      Readers who gained: 2
      Readers who lost: 2

    """

  expect run_with_past(ballots, past, two_seats) == CommandResult { stdout }
}

test "two such spellings are a repeat, on the ballots or in a past report" with scenarios {
  (first, second) = each(("Işık", "IŞIK"), ("O'Neil", "O’Neil"))
  mistakes: List<(Text, Text, Text)> = [
    ("member,Emma\n{first},love\n{second},love\n", "", "has more than one ballot"),
    ("member,{first},{second}\n", "", "is on the ballot twice"),
    (keen_to_cool, "Reading Kim (2)\n  {first}\n  {second}\n", "is named twice"),
    (keen_to_cool, "Reading {first} (1)\n  Bo\nReading {second} (1)\n", "has two circles"),
  ]

  (ballots, past, complaint) = mistakes[each(0..mistakes.size)]
  outcome = run_with_past(ballots, past, two_seats)
  expect outcome.exit_code == 1 and outcome.stdout == ""
  expect outcome.stderr.contains("\"{second}\" {complaint}")
}

test "an included title matches however it's typed" with scenarios {
  ballots = """
    member,Emma,Dune,Silas Marner
    Ann,love,like,no
    Bo,love,like,no
    Cy,no,no,love
    Dee,no,like,like
    """

  report = """
    Reading Emma (2)
      Ann
      Bo

    Reading Silas Marner (2)
      Cy
      Dee

    Against the old result
      Members placed: 4 of 4 (was 2)
      Total rating: 11 (was 6)
      Readers who gained: 2
      Readers who lost: 0

    """

  expect_report(ballots, "--books 2 --min 2 --max 3 --include ' silas  MARNER'", report)
}

test "an included title matches without the dot on its İ" with scenarios {
  ballots = "member,Emma,İnce Memed\nAnn,love,like\nBo,love,maybe\n"
  report = """
    Reading İnce Memed (2)
      Ann
      Bo

    Against the old result
      Members placed: 2 of 2 (was 2)
      Total rating: 3 (was 6)
      Readers who gained: 0
      Readers who lost: 2

    """

  expect_report(ballots, "{two_seats} --include 'ince memed'", report)
}
