# Books and Reading Circles

This command is for a community that splits into small reading circles each month, with one book for
each circle. It reads the members' ballots, picks the books and divides the members among them.

It replaces an old Python module that takes the most popular titles and fills their circles in
sign-up order, which leaves minority tastes unserved. Each report compares the new result with the
one that the old module would have given, and the new one never places fewer members.

## Making a month's circles
Build the program from the project's top folder, where all of the examples below are run. That needs
Stet, Python 3.11 or later and a C compiler. If you move tmp/main, keep tmp/main.foreign beside it.

    $ stet build

The ballots are a CSV file in UTF-8, with a column for each title and a row for each member, in
sign-up order. The mark `love` rates a book 3, `like` 2, `maybe` 1 and a blank 0, and `no` rules it
out. A cell with a line break inside it is refused, since that's how stray quotes swallow ballots.

    $ cat examples/ballots.csv
    member,Middlemarch,Persuasion,Solaris
    Ann,love,like,
    Bo,love,like,no
    Cy,love,love,
    Dee,love,like,maybe
    Eli,like,love,no
    Fay,no,no,love
    Gus,no,maybe,love
    Hal,no,no,no

This picks at most two books, for circles of two to four readers:

    $ tmp/main examples/ballots.csv --books 2 --min 2 --max 4
    Reading Middlemarch (4)
      Ann
      Bo
      Cy
      Eli

    Reading Solaris (3)
      Dee
      Fay
      Gus

    Left out (1)
      Hal

    Against the old result
      Members placed: 7 of 8 (was 6)
      Total rating: 18 (was 16)
      Readers who gained: 2
      Readers who lost: 2

One result is better than another if it places more members. If they place as many, the better one
makes up more missed months (see "The monthly routine"), then has the higher total rating, and then
has fewer readers losing against the old result. A small club gets the best result that there is,
and "Limits" says which clubs are small.

## A book that has to be read
When an author is visiting, or the library has lent a set of copies, `--include TITLE` gives that
one book a circle whatever the vote. Put a title of several words in quotes.

    $ tmp/main examples/ballots.csv --books 2 --min 2 --max 4 --include Persuasion
    Reading Persuasion (4)
      Ann
      Bo
      Cy
      Eli

    Reading Solaris (3)
      Dee
      Fay
      Gus

    Left out (1)
      Hal

    Against the old result
      Members placed: 7 of 8 (was 6)
      Total rating: 17 (was 16)
      Readers who gained: 2
      Readers who lost: 3

- The book counts as one of `--books`, and the others may change to go with it.
- If it would have been picked anyway, the report is the same as without the option.
- If the old result lacks the book, the new one may be worse. The total rating or the missed months
  made up may be lower, and readers may lose with nobody gaining.
- The book is refused if fewer members than `--min` would read it, or if the best result that's
  found with it places fewer members than the old result. The command then says why, and prints no
  report. Other values of `--books`, `--min` or `--max` may make room for it.

## The monthly routine
`--past FILE` remembers earlier months, so that the same people aren't always left out. It works
with `--include` too. The file holds the command's own reports, oldest first. Start it once, either
empty or with any reports that you've kept:

    $ touch past.txt

Then do this each month, with that month's ballots in place of the example's.
1. Leave anyone who's away off the ballots, since ruling out every title counts as a missed month.
2. Make the report. The command never changes past.txt, so you can do this as often as you like.

       $ tmp/main examples/ballots.csv --books 2 --min 2 --max 4 --past past.txt > report.txt

3. Read report.txt, and announce the circles.
4. Once they're final, add the report to the file. Do that only once, or the month counts twice.

       $ cat report.txt >> past.txt

The past months change the result in three ways.
- Missed months come before ratings. A member's missed months are how many of the latest six reports
  left them out, and placing them makes those up. That may change the books, and lower the total
  rating. Nobody is left out while a circle whose book they haven't ruled out seats someone with
  fewer missed months.
- A blank counts as `no` for a book that the member has read, however long ago. Any mark stands.
- The report lists those who were left out last month too under `Left out again`, and has a line
  such as `Missed months made up: 3 (was 1)`. The old result doesn't try to make any up.

To record a late swap, move the names in past.txt, each indented by two spaces. Keep the count in
each heading right, and take out the heading of a list that's now empty. The closing figures can
stay as they are. If you slip, the next run says which line is wrong.

## Spelling names and titles
On the ballots, in the past months and after `--include`, names and titles are matched without
regard to case, extra spaces or invisible characters. I, i, ı and İ are one letter, and the
apostrophes ', ‘, ’ and ʼ are one character. Any other change of spelling makes a new member or
book. Two spellings that match are refused as a repeat, on the ballots or in one report. The report
spells names as the ballots do.

## Exit codes
| Code | Meaning |
|-|-|
| 0 | The whole report was printed. |
| 1 | There's a mistake in the ballots or the past months. |
| 2 | An option is wrong, a file can't be read, or the included title isn't on the ballots. |
| 3 | Some of the output was lost. |
| 4 | The old module's result breaks the rules. |
| 5 | The included book can't have a circle. |
| 101 | The old module crashed, or returned something impossible such as a rating off the scale. |

An option that's given twice is wrong, even with the same value, and is refused before any file is
read.

## How it works
The old module, legacy/reading_circles.py, still turns the ballots into ratings, and gives its own
result. Starting from that, the command tries adding, dropping and exchanging one title at a time,
and keeps each change that gives a better result. For each set of books, it seats the members by
minimum-cost flow, which is called the flow below. In a small club, it then tries every set of
books. If the result lacks an included book, the search runs again among the sets that have it.

## Limits
A club is **small** if it has at most 200 members, and there are at most 10,000 ways to choose from
one to `--books` of the titles on the ballots. That allows this many titles:

| `--books` | 1 | 2 | 3 | 4 | 5 | 6 | 7 | any |
|-|-|-|-|-|-|-|-|-|
| Titles, at most | 10,000 | 140 | 39 | 22 | 17 | 15 | 14 | 13 |

In a small club, no result that keeps the rules is better than the one that's printed. Any other
club is **large**. There the search stops when no single change helps, so a better set of books may
still exist, and an included book may be refused though other books would have placed enough. With
`--include`, only the results that have that book count, in a club of either size.

The command would crash above 37,836 circles, or above 15,446 if someone has missed six months.

## How long it takes
These are the slowest times that were measured for a small club of 200 members, in seconds:

| Titles | On four cores | With `--include` and ten years of `--past` | The same on one core |
|-|-|-|-|
| 13 to 1,000 | 1.4 | 5.4 | 18 |
| 10,000 | 40 | 60 | 62 |

Large clubs were slowest when a few titles had most of the votes. On four cores, picking 60 of 100
titles for 500 members has taken up to 17 seconds, and 110 of 150 for 1,000 members up to 83.
`--past` can double those times.

In 230 drawn clubs, `--include` took at most 2.1 times as long as the same run without it. For 1,000
members and 150 titles, it took 2 seconds in place of 1.3. It can be much slower if the book's only
readers are needed to fill another circle. The worst that was measured, on ballots built that way,
was 24 times as long: 116 seconds in place of 5, for 2,000 members and 200 titles.

## What's proved, checked and tested
`stet prove` proves the claims, and `stet test --scripts` runs the tests.

### Checked on every run
Neither the Python nor the flow is proved, so their answers are checked. It's proved that the checks
ensure these rules, and that no result reaches the report without passing them.
- Each circle is within its minimum and maximum size, and there are no more books than were asked
  for. The old module's result gives nobody a book that they ruled out.
- Nobody is left out while a circle whose book they haven't ruled out seats someone with fewer
  missed months.

### Proved
These rules are proved for any run that finishes, from the ratings that the Python gives. Names and
titles are proved only as rows and columns. Telling whether two spellings match is only tested.
- Every ballot that the Python read is used, with the limits in the options. Without `--past`, the
  ballots are unchanged.
- With `--past`, each member's missed months, and whether they missed the last, are as the reports
  say. A blank becomes `no` just where a report has them reading that title, and no other mark
  changes. Reading the reports from the file is only tested.
- In the report, each member appears exactly once, under their own book's title or as left out, and
  no book has two circles. Those left out are under `Left out again` just if they missed last month.
- The search gives nobody a book that they ruled out.
- The new result never places fewer members than the old module did.
- It differs from the old result only if it places more members, or as many with more missed months
  made up, or the same on both with a higher total rating. If anyone loses, someone gains. Neither
  is promised if the old result lacks an included book.
- Every report that's printed with `--include` has a circle for that book. If it would have been
  picked anyway, the result is the same. If the old result has it, it's never refused.
- The figures at the end of the report are right, including who gained and lost and the missed
  months made up. They're compared with separate definitions, in src/welfare.stet.
- No name or title can add a line to a list, and a report counts as a success only if all of it was
  written.

### Proved, if the flow is right
It's only tested that the flow finds the best seating for its books, and finds one whenever there is
one. If it does, these rules are proved too.
- In a small club, no other set of books would give a better result. With `--include`, that's among
  the sets that have the book, and so is the next rule.
- In a large club, reseating the members, or adding, dropping or exchanging one title, wouldn't
  give a better result.
- In a small club, an included book is refused only if no result with it places as many as the old
  one, or fewer members than `--min` would read it.
- In a large club, less is proved: the book isn't refused if adding it to the old result's books,
  or exchanging it for one of them, would place as many. It may be refused though changing several
  books would have worked.

The flow weighs seats, missed months, ratings and losses by giving each a price. It's proved that
the prices are far enough apart for any number of circles, but using them rightly is only tested.

### Only tested
- The flow finds the best seating for its books. That, and the results that rest on it, are tried
  with and without missed months, and with and without an included book.
  - The flow and the result are compared with trying every seating, for up to 6 members and 3
    circles.
  - The flow is compared with a separate solver, for 40 members and up to 16 circles. That solver
    also tries every set of up to 4 books from 20 titles, for up to 12 members, and every single
    change for up to 40 members and 16 titles, or 30 and 23 with an included book.
  - The flow has to find moves that run through every one of up to 61 circles.
  - For 200, 300 and 6,000 members, the printed circles are searched for a better seating with the
    same books. Other books aren't tried at those sizes.
- `--include` takes at most three times as long on evenly drawn ballots, for a book that everyone
  left blank. That's tried with up to 1,000 members.
- The search finishes, gives the same result on one core as on several, and never fails its checks.
  The checks refuse no lawful plan.
- The options and the ballots are read correctly. Repeated options are refused, and so are blank or
  repeated names.
- A name matches itself in either case, with any kind of i and any of the apostrophes. That's tried
  with every character, and with drawn names.
- Each failure gets the right message and exit code.
- No ballot is lost to stray quotes. Two are tried at every pair of places in a small file.
- Every report is read back with the same readers, books and people left out. That's tried with
  drawn names, names that look like the report's own lines, and every mark, space, symbol and
  control character.
- Mistakes in the past months are refused, on the right line.
- The old module picks the most popular titles, and fills their circles in sign-up order.
