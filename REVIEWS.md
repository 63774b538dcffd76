# Reviews

## 2027-01-08, after `--include`
One bug was found, in speed. No report broke a rule.

### Bug: `--include` can take 26 times as long, and minutes in place of seconds
Make the ballots with `python3 ballots.py 2000 199 > ballots.csv`, from this script. They're drawn
evenly, with one more title, Visit, that everyone left blank, as they might a visiting author's.

    import random, sys
    members, titles = map(int, sys.argv[1:])
    rng = random.Random(1)
    print("member", *(f"T{t}" for t in range(titles)), "Visit", sep=",")
    for m in range(members):
        marks = rng.choices(["love", "like", "maybe", "", "no"], [1, 2, 2, 4, 1], k=titles)
        print(f"m{m}", *marks, "", sep=",")

**The right answer** is a report in about twice the time that it takes without the option, as
README.md says under "A book that has to be read".

**What it did,** on four cores:

| Script's arguments | Options | Without | With `--include Visit` | Ratio |
|-|-|-|-|-|
| `500 99` | `--books 60 --min 5 --max 10` | 0.5 s | 4.3 s | 9 |
| `1000 149` | `--books 110 --min 5 --max 12` | 1.9 s | 30 s | 15 |
| `2000 199` | `--books 150 --min 5 --max 20` | 4.9 s | 127 s | 26 |

The first two are sizes that README.md itself gives times for. Each report placed everyone, five of
them with Visit. With 200 members, and 12 or 41 titles, it took 0.2 s at most.

### For the owner to decide
README.md or NOTES.md allows each of these, but they could hurt a user.

1. **A large club's book can be refused though it could have a circle.** With these ballots,
   `--books 3 --min 2 --max 2 --include X` exits with 5: "the best result found with it places 4
   members, and the old result places 6". But X, Y and Z place all six, and that's what is printed
   once the column V, which everyone ruled out, is deleted. The ticket gives 5 for a book that
   *can't* be given a circle. This was built by hand, and 5,000 drawn clubs had no such case.

       member,A,B,C,X,Y,Z,P,Q,R,S,T,U,V
       Ann,love,no,no,no,no,like,no,no,no,no,no,no,no
       Bo,love,no,no,like,no,no,no,no,no,no,no,no,no
       Cy,no,love,no,like,no,no,no,no,no,no,no,no,no
       Dee,no,love,no,no,like,no,no,no,no,no,no,no,no
       Eli,no,no,love,no,like,no,no,no,no,no,no,no,no
       Fay,no,no,love,no,no,like,no,no,no,no,no,no,no

2. **One `no` can block the included book.** This is the open question in NOTES.md. Four members
   love Emma, and three love Dune, which the fourth rules out. With `--books 1 --min 2 --max 4`,
   `--include Dune` exits with 5. In drawn clubs of 20, with one mark in ten a `no` and room for
   all, so did 40 of 100 requests with `--books 1`, and none with 2 or 3.
3. **A second `--include` silently drops the first.** On examples/ballots.csv, `--books 2 --min 2
   --max 4 --include Middlemarch --include Persuasion` exits with 0, and has no Middlemarch.
4. **A report that's added to the past months twice counts twice, with no warning.** Ann missed one
   month and Bo the next, and the one seat goes to Ann, who is keener. With the last report added
   again, it goes to Bo.
5. **Another kind of apostrophe makes a new member, with no warning.** O'Neil, left out last month,
   gets the one seat ahead of a keener reader. Typed as O’Neil, as a phone would, they're left out
   again, and listed as if for the first time.
6. **Ballots with no row of titles lose their first member, if that row has a typo.** With the rows
   `Ann,lvoe,no`, `Bo,love,no` and `Cy,love,no`, it prints `Reading lvoe (2)`, and Ann is nowhere.

### What else was tried
- 4,000 drawn clubs of up to 11 members and 5 titles, with and without `--past` and `--include`,
  against a separate exhaustive solver. Every result was the best, every refusal was right, and
  naming a book that was picked anyway changed nothing.
- 5,000 tight clubs padded to 13 titles. Each of the 72 refusals for placing too few was also
  refused without the padding, when every set of books is tried.
- Limits of 0 and 2^63 - 1, 20,000 members, 501 titles, and ballots that are all blank.
- Included titles that are empty, aren't UTF-8, look like options or paths, or differ in case or in
  how an accent is typed. Names with control characters, joiners and right-to-left text.
- Past months cut short at every byte, joined with no line break, read through a link or a pipe, and
  appended to by the command itself. Each kind of file in place of the other, the ballots twice
  over, semicolons, UTF-16, and output that's full or closed.
