// Reading the ballots.
import server/scenarios { CommandResult, run_command }
import ./helpers { expect_report, with_ballots }

test "a mistake in the ballots exits with 1" with scenarios {
  with_ballots("member,Emma\n,love\n", () => {
    expect run_command("in --books 1 --min 1 --max 1")
      == CommandResult { exit_code: 1, stderr: "circles: line 2: the name is blank\n" }
  })
}

test "ballots with no row of titles exit with 1" with scenarios {
  with_ballots("Ann,love,no\nBo,like,love\nCy,no,love\n", () => {
    expect run_command("in --books 1 --min 1 --max 2") == CommandResult {
      exit_code: 1,
      stderr: "circles: line 1: expected \"member\" and the titles, but this looks like a ballot\n",
    }
  })
}

fn expect_stray_quote(ballots: Str, line: Int) {
  with_ballots(ballots, () => {
    expect run_command("in --books 2 --min 2 --max 4") == CommandResult {
      exit_code: 1,
      stderr: "circles: line {line}: a cell has a line break in it, so look for a stray quote\n",
    }
  })
}

test "two stray quotes don't turn three ballots into one" with scenarios {
  expect_stray_quote("member,Emma,Dune\n\"Ann,love,no\nBo,love,no\nCy\",no,love\nDee,no,love\n", 2)
}

test "two stray quotes don't turn a ballot into part of a title" with scenarios {
  expect_stray_quote("member,Emma,\"Dune\nAnn,love,no\"\nBo,love,no\nCy,love,no\n", 1)
}

test "stray quotes are found when lines end in CR" with scenarios {
  expect_stray_quote("member,Emma,Dune\rAnn,love,no\r\r\"Bo,love,no\rCy\",no\rDee,no,love\r", 4)
}

test "a line break at the start or the end of a cell is trimmed" with scenarios {
  ballots =
    "member,Emma,\"I, Robot\n\"\n\"Ann\r\n\",love,no\nBo,\"\nlike\",no\nCy,no,love\nDee,no,maybe\n"

  report = """
    Reading Emma (2)
      Ann
      Bo

    Reading I, Robot (2)
      Cy
      Dee

    Against the old result
      Members placed: 4 of 4 (was 4)
      Total rating: 9 (was 9)
      Readers who gained: 0
      Readers who lost: 0

    """

  expect_report(ballots, "--books 2 --min 2 --max 4", report)
}
