// What the command prints, and when it can't print it.
import server/scenarios { CommandResult, run_command, start_command }
import ../month { Member }
import ../old_module { Ballots, OldModule }
import ./helpers { example, with_ballots }

test "it prints the circles, who is left out, and who gained or lost" with scenarios {
  stdout = """
    Reading Middlemarch (4)
      Ann
      Bo
      Cy
      Eli

    Reading Solaris (3)
      Dee
      Fay
      Gus

    Left out (1)
      Hal

    Against the old result
      Members placed: 7 of 8 (was 6)
      Total rating: 18 (was 16)
      Readers who gained: 2
      Readers who lost: 2

    """

  with_ballots(example, () => {
    expect run_command("in --books 2 --min 2 --max 4") == CommandResult { stdout }
  })
}

test "a month with no members has no circles" with scenarios {
  with_ballots("member,Emma\n", () => {
    expect run_command("in --books 1 --min 1 --max 1").stdout.starts_with(
      "No circle could be formed.\n\nAgainst the old result\n  Members placed: 0 of 0 (was 0)\n"
    )
  })
}

test "when no circle can be formed, everyone is listed as left out" with scenarios {
  with_ballots("member,Emma\nAnn,love\nBo,\nCy,no\n", () => {
    expect run_command("in --books 1 --min 3 --max 3").stdout
      .starts_with("No circle could be formed.\n\nLeft out (3)\n  Ann\n  Bo\n  Cy\n\nAgainst")
  })
}

test "a name or a title can't add a line or control the terminal" with scenarios {
  // The Python refuses a line break in a name, but the report mustn't rely on that.
  members: List<Member> = [Member { name: "Ann\n  Bo", ratings: [3] }]
  OldModule.read_ballots.answer_next(Ballots { titles: ["\x1b[2J"], members })
  with_ballots("", () => {
    expect run_command("in --books 1 --min 1 --max 1").stdout
      .starts_with("Reading \u{fffd}[2J (1)\n  Ann\u{fffd}  Bo\n\nAgainst")
  })
}

test "lost output exits with 3" with scenarios {
  with_ballots(example, () => {
    process = start_command("in --books 2 --min 2 --max 4")
    process.close_output()
    expect process.wait_for_exit(1m) == 3
  })
}

test "an old result that breaks the rules exits with 4" with scenarios {
  OldModule.pick_and_fill.answer_next([(0, 0)])
  with_ballots(example, () => {
    expect run_command("in --books 2 --min 2 --max 4") == CommandResult {
      exit_code: 4,
      stderr: "circles: the old module's result breaks the circles' rules\n",
    }
  })
}
