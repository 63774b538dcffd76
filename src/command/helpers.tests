// What the tests in this folder share. They run the real main, and the real Python, on a simulated
// machine.
import server/scenarios { CommandResult, run_command }
import ../main

pub const example: [u8] = embed "../../examples/ballots.csv"

pub const keen_to_cool = "member,Emma\nAnn,love\nBo,like\nCy,maybe\n"

pub const four_ballots = """
  member,Emma,Dune,Beloved
  Ann,love,no,maybe
  Bo,love,like,no
  Cy,no,love,like
  Dee,maybe,love,maybe
  """

pub const two_seats = "--books 1 --min 2 --max 2"

// The end of a report, for one whose figures don't matter.
pub const closing = """
  Against the old result
    Members placed: 2 of 3 (was 2)
    Total rating: 6 (was 6)
    Readers who gained: 0
    Readers who lost: 0

  """

pub const cy_left_out = "Reading Dune (2)\n  Ann\n  Bo\n\nLeft out (1)\n  Cy\n\n" + closing

pub const two_left_out = "Reading Dune (2)\n  Ann\n  Bo\n\nLeft out (2)\n  Cy\n  Dee\n\n" + closing

// Runs a scene on a machine whose file "in" has these ballots.
pub fn with_ballots(ballots: [u8], scene: fn()) {
  scenarios.run(main.main, autostart: false, () => {
    scenarios.write_file("in", ballots)
    scene()
  })
}

pub fn expect_report(ballots: Str, options: Str, stdout: Str) {
  with_ballots(ballots, () => {
    expect run_command("in {options}") == CommandResult { stdout }
  })
}

// Also checks that the file of past months is left as it was.
pub fn run_with_past(ballots: Str, past: [u8], options: Str) -> CommandResult {
  var outcome = CommandResult {}
  with_ballots(ballots, () => {
    scenarios.write_file("past", past)
    outcome = run_command("in {options} --past past")
    expect scenarios.read_file_bytes("past") is some(after) and after == past
  })

  outcome
}

// Adds titles that everyone has ruled out, until there are this many.
pub fn padded(ballots: Str, titles: Int) -> Text {
  var text = ""
  for at, row in ballots.lines() {
    text.add(row)
    for title in row.count(",")..titles {
      text.add(if at == 0 { ",T{title + 1}" } else { ",no" })
    }

    text.add("\n")
  }

  text
}
