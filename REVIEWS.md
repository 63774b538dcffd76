# Reviews

## 2027-01-08, after `--include`
One bug was found, in speed. No report broke a rule.

### Bug: `--include` can take 26 times as long, and minutes in place of seconds
Make the ballots with `python3 ballots.py 2000 199 > ballots.csv`, from this script. They're drawn
evenly, with one more title, Visit, that everyone left blank, as they might a visiting author's.

    import random, sys
    members, titles = map(int, sys.argv[1:])
    rng = random.Random(1)
    print("member", *(f"T{t}" for t in range(titles)), "Visit", sep=",")
    for m in range(members):
        marks = rng.choices(["love", "like", "maybe", "", "no"], [1, 2, 2, 4, 1], k=titles)
        print(f"m{m}", *marks, "", sep=",")

**The right answer** is a report in about twice the time that it takes without the option, as
README.md says under "A book that has to be read".

**What it did,** on four cores:

| Script's arguments | Options | Without | With `--include Visit` | Ratio |
|-|-|-|-|-|
| `500 99` | `--books 60 --min 5 --max 10` | 0.5 s | 4.3 s | 9 |
| `1000 149` | `--books 110 --min 5 --max 12` | 1.9 s | 30 s | 15 |
| `2000 199` | `--books 150 --min 5 --max 20` | 4.9 s | 127 s | 26 |

The first two are sizes that README.md itself gives times for. Each report placed everyone, five of
them with Visit. With 200 members, and 12 or 41 titles, it took 0.2 s at most.

### For the owner to decide
README.md or NOTES.md allows each of these, but they could hurt a user.

1. **A large club's book can be refused though it could have a circle.** With these ballots,
   `--books 3 --min 2 --max 2 --include X` exits with 5: "the best result found with it places 4
   members, and the old result places 6". But X, Y and Z place all six, and that's what is printed
   once the column V, which everyone ruled out, is deleted. The ticket gives 5 for a book that
   *can't* be given a circle. This was built by hand, and 5,000 drawn clubs had no such case.

       member,A,B,C,X,Y,Z,P,Q,R,S,T,U,V
       Ann,love,no,no,no,no,like,no,no,no,no,no,no,no
       Bo,love,no,no,like,no,no,no,no,no,no,no,no,no
       Cy,no,love,no,like,no,no,no,no,no,no,no,no,no
       Dee,no,love,no,no,like,no,no,no,no,no,no,no,no
       Eli,no,no,love,no,like,no,no,no,no,no,no,no,no
       Fay,no,no,love,no,no,like,no,no,no,no,no,no,no

2. **One `no` can block the included book.** This is the open question in NOTES.md. Four members
   love Emma, and three love Dune, which the fourth rules out. With `--books 1 --min 2 --max 4`,
   `--include Dune` exits with 5. In drawn clubs of 20, with one mark in ten a `no` and room for
   all, so did 40 of 100 requests with `--books 1`, and none with 2 or 3.
3. **A second `--include` silently drops the first.** On examples/ballots.csv, `--books 2 --min 2
   --max 4 --include Middlemarch --include Persuasion` exits with 0, and has no Middlemarch.
4. **A report that's added to the past months twice counts twice, with no warning.** Ann missed one
   month and Bo the next, and the one seat goes to Ann, who is keener. With the last report added
   again, it goes to Bo.
5. **Another kind of apostrophe makes a new member, with no warning.** O'Neil, left out last month,
   gets the one seat ahead of a keener reader. Typed as O’Neil, as a phone would, they're left out
   again, and listed as if for the first time.
6. **Ballots with no row of titles lose their first member, if that row has a typo.** With the rows
   `Ann,lvoe,no`, `Bo,love,no` and `Cy,love,no`, it prints `Reading lvoe (2)`, and Ann is nowhere.

### What else was tried
- 4,000 drawn clubs of up to 11 members and 5 titles, with and without `--past` and `--include`,
  against a separate exhaustive solver. Every result was the best, every refusal was right, and
  naming a book that was picked anyway changed nothing.
- 5,000 tight clubs padded to 13 titles. Each of the 72 refusals for placing too few was also
  refused without the padding, when every set of books is tried.
- Limits of 0 and 2^63 - 1, 20,000 members, 501 titles, and ballots that are all blank.
- Included titles that are empty, aren't UTF-8, look like options or paths, or differ in case or in
  how an accent is typed. Names with control characters, joiners and right-to-left text.
- Past months cut short at every byte, joined with no line break, read through a link or a pipe, and
  appended to by the command itself. Each kind of file in place of the other, the ballots twice
  over, semicolons, UTF-16, and output that's full or closed.

## 2027-01-08, a second look
This looked where the review above didn't. One small bug was found, in matching names. The code
hasn't changed since that review, so its bug and its questions still stand.

### Bug: a name or a title with a dotless ı doesn't match itself in capitals
Keep the report for the rows `member,Emma`, `Ann,love` and `Işık,like`, with `--books 1 --min 1
--max 1`. It leaves Işık out. Give that as `--past` next month, with the same ballots and limits,
but with the name typed as `IŞIK`.

**The right answer** gives IŞIK the seat, and makes up one missed month, as it does for `Işık`.
README.md says that names and titles are matched without regard to case, and names no exception.

**What it did:** it seated Ann again, listed IŞIK under `Left out` as if for the first time, and
exited with 0. Likewise:
- The rows `Işık,love` and `IŞIK,love` aren't refused as a repeat, and one person makes a circle of
  two.
- With the titles `Kırmızı` and `İnce Memed`, both `--include KIRMIZI` and `--include "ince memed"`
  exit with 2, as not on the ballots.

It was seen only with the Turkish ı and İ. `Ödön` and `ΟΔΥΣΣΕΥΣ` matched in another case.

### For the owner to decide
README.md or NOTES.md allows each of these, but they could hurt a user.

1. **Sitting a month out earns priority.** A member who marks every title `no` is listed as left
   out, and that counts as a missed month. With one seat, Cy rules everything out for two months,
   and in the second Bo wants the seat and is turned away. In the third, Bo loves the book and Cy
   leaves it blank. Cy gets the seat, and Bo is left out again.
2. **A thirteenth title can cost many members their seats, with no warning.** README.md says that a
   better set of books may exist, and this is how often one did. 2,000 drawn clubs of 20 to 200
   members, many with tight limits and most books ruled out, were padded to 13 titles with columns
   that everyone ruled out. 61 then placed fewer, as when 11 were placed of a possible 21, or 20 of
   30. Another 85 placed as many but did worse on missed months or ratings. To see it, pad these
   ballots, with `--books 2 --min 2 --max 4`. With 12 titles all four are placed, and with 13 two
   are. With 13 and `--include Emma`, all four are again.

       member,Emma,Dune,Beloved
       Ann,love,no,no
       Bo,no,no,love
       Cy,no,love,like
       Dee,like,love,no

3. **A second `--past` silently drops the first.** An organiser who keeps a file for each year, and
   gives both, loses the first one's missed months and books read. In the bug's example, spelled
   `Işık` both times, adding `--past empty.txt` gives Ann the seat again.
4. **A tab between words doesn't count as a space.** `Ann Lee` with a space and with a tab are two
   members, and `--include "Silas Marner"` doesn't find that title with a tab in it. NOTES.md can be
   read either way, since a tab is a control character too. The report does show it, as U+FFFD.
5. **Two members called Ann Weiß and Ann Weiss are refused,** as one member with two ballots.

### What else was tried
- Those 2,000 clubs, half of them with `--past`, padded and not, against a build from before
  `--include`. Every report was the same, and so was the time for a club of 500.
- The same clubs with their rows and columns shuffled. The members placed, the months made up and
  the total rating never changed, and no padded or `--include` result beat the unpadded one.
- Speed without `--include`, for eight patterns of votes, with seats short, spare or exact, and with
  an old result that places nobody. 500 members and 100 titles took up to 7 seconds, or 14 with
  `--past`, and 1,000 and 150 up to 67. Those are within README.md's times. 100,000 members with 5
  titles took 2 seconds, 200 with 1,000 titles 29, and 20,000 with ten years of reports 4.
- Three real reports with each line doubled, each line moved to every place, and every run of lines
  cut out. None of the 4,293 files crashed it. A doubled or moved line was refused or changed
  nothing. A cut that takes a whole list is accepted, since the closing figures aren't checked.
- Byte-order marks and odd blank lines between reports. Ballots with CR endings, a NUL, a `sep=`
  row, an empty last column, or no members. Options with a missing, empty or malformed value.
- An empty or misleading environment, a csv.py in the current folder, the program run through a link
  or without main.foreign, and four signals at three points in a run. No signal left a partial
  report or a Python process behind.
