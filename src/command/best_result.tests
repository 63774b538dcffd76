// Which result is the best.
import server/scenarios
import ./helpers { expect_report, padded }

test "one more member placed outweighs any loss of rating" with scenarios {
  ballots = "member,Emma,Dune\nAnn,love,\nBo,love,\nCy,love,\nDee,no,maybe\n"
  report = """
    Reading Dune (4)
      Ann
      Bo
      Cy
      Dee

    Against the old result
      Members placed: 4 of 4 (was 3)
      Total rating: 1 (was 9)
      Readers who gained: 1
      Readers who lost: 3

    """

  expect_report(ballots, "--books 1 --min 2 --max 4", report)
}

test "everyone is seated, though it takes two other books" with scenarios {
  ballots = """
    member,Emma,Dune,Beloved
    Ann,love,no,no
    Bo,no,no,love
    Cy,no,love,like
    Dee,like,love,no
    """

  report = """
    Reading Emma (2)
      Ann
      Dee

    Reading Beloved (2)
      Bo
      Cy

    Against the old result
      Members placed: 4 of 4 (was 2)
      Total rating: 10 (was 6)
      Readers who gained: 2
      Readers who lost: 2

    """

  expect_report(padded(ballots, each(3, 13, 140)), "--books 2 --min 2 --max 4", report)
}

test "the favorite is given up when two other books seat everyone" with scenarios {
  ballots = """
    member,Emma,Dune,Beloved,Solaris
    Ann,no,like,no,love
    Bo,maybe,like,love,love
    Cy,no,no,like,maybe
    Dee,love,like,no,no
    """

  report = """
    Reading Dune (2)
      Ann
      Dee

    Reading Beloved (2)
      Bo
      Cy

    Against the old result
      Members placed: 4 of 4 (was 3)
      Total rating: 9 (was 7)
      Readers who gained: 2
      Readers who lost: 1

    """

  expect_report(ballots, "--books 2 --min 2 --max 3", report)
}

test "the best three of twelve titles are found" with scenarios {
  ballots = """
    member,Emma,Dune,Beloved,Solaris,Rebecca,Ulysses,Kindred,Dracula,Ivanhoe,Matilda,Walden,Candide
    Ann,no,no,love,no,no,love,no,no,like,no,no,no
    Bo,no,no,no,no,no,like,no,no,love,no,no,like
    Cy,no,love,no,like,like,no,no,no,no,no,no,like
    Dee,like,maybe,maybe,no,no,maybe,like,no,like,no,no,no
    Eli,no,no,no,no,no,maybe,no,no,no,no,no,like
    Fay,no,no,no,love,love,no,no,no,no,no,no,maybe
    Gus,no,no,like,maybe,no,no,no,love,no,no,no,no
    Hal,like,no,no,no,no,like,no,love,no,no,no,like
    Ivy,no,love,like,no,no,no,no,no,no,no,no,no
    """

  report = """
    Reading Beloved (3)
      Ann
      Dee
      Ivy

    Reading Solaris (3)
      Cy
      Fay
      Gus

    Reading Candide (3)
      Bo
      Eli
      Hal

    Against the old result
      Members placed: 9 of 9 (was 7)
      Total rating: 18 (was 13)
      Readers who gained: 3
      Readers who lost: 0

    """

  expect_report(ballots, "--books 3 --min 3 --max 4", report)
}
