# Books and Reading Circles

Picks a month's books and divides the members among them together, so that minority tastes get a
circle too.

The old Python module, legacy/reading_circles.py, still turns ballots into ratings, and gives its
own result to compare with. Starting from that, the command tries adding, dropping and exchanging
one title at a time, and reassigns the readers by minimum-cost flow after each. It keeps a change
that gives a better result: the most members placed, then the most missed months made up, then the
highest total rating, and then the fewest readers losing. What it promises depends on the size of
the club:
- **In a small club,** it goes on to try every set of books. No result that keeps the rules is
  better than the one that's printed.
- **In a large club,** it stops when no single change helps, so a better set of books may still
  exist.

A club is small if it has at most 200 members, and there are at most 10,000 ways to choose from one
to `--books` of the titles on the ballots:

| `--books` | 1 | 2 | 3 | 4 | 5 | 6 | 7 | any |
|-|-|-|-|-|-|-|-|-|
| Titles, at most | 10,000 | 140 | 39 | 22 | 17 | 15 | 14 | 13 |

## Running it
Build it with `stet build`, which needs Python 3.11 or later and a C compiler. Keep the folder
main.foreign beside the program. This picks at most two books, for circles of two to four:

    $ tmp/main examples/ballots.csv --books 2 --min 2 --max 4
    Reading Middlemarch (4)
      Ann
      Bo
      Cy
      Eli

    Reading Solaris (3)
      Dee
      Fay
      Gus

    Left out (1)
      Hal

    Against the old result
      Members placed: 7 of 8 (was 6)
      Total rating: 18 (was 16)
      Readers who gained: 2
      Readers who lost: 2

The ballots are a CSV file in UTF-8, with a column for each title, and a row for each member in
sign-up order. `love` rates a book 3, `like` 2, `maybe` 1 and a blank 0. `no` rules it out. A
cell with a line break inside it is refused, since that's how stray quotes swallow ballots.

    member,Middlemarch,Persuasion,Solaris
    Ann,love,like,
    Gus,no,maybe,love

It exits with 1 for a mistake in the ballots or the past months, 2 for a wrong option or a file that
can't be read, 3 if output was lost, 4 if the old module's result breaks the rules, and 5 if the
book that `--include` names can't have a circle. It exits with 101 if the old module crashes, or
returns something impossible such as a rating off the scale. An option that's given twice is a wrong
option, even with the same value, and is refused before any file is read.

The slowest small club that was measured took 62 seconds, picking one of 10,000 titles. These are
the slowest times for 200 members, in seconds:

| | On four cores | With `--include` and ten years of `--past` | The same on one core |
|-|-|-|-|
| 13 to 1,000 titles | 1.4 | 5.4 | 18 |
| 10,000 titles | 40 | 60 | 62 |

On four cores, picking 60 of 100 titles for 500 members has taken up to 17 seconds, and 110 of 150
for 1,000 members up to 83. It was slowest when a few titles had most of the votes. `--past` can
double those times.

## A book that has to be read
When an author is visiting, or the library has lent a set of copies, `--include TITLE` gives that
one book a circle whatever the vote:

    $ tmp/main examples/ballots.csv --books 2 --min 2 --max 4 --include Persuasion

Put a title of several words in quotes. It's matched as under "The monthly routine", so case doesn't
matter, and a title that isn't on the ballots exits with 2. It works with `--past`.
- **The book counts as one of `--books`,** and the others may change to go with it. The promises for
  small and large clubs hold among the results that have it.
- **If it would have been picked anyway,** the report is the same as without the option. If not, the
  search runs a second time. In 230 drawn clubs that took at most 2.1 times as long, and 1,000
  members with 150 titles took 2 seconds in place of 1.3.
- **It can be much slower if its only readers are needed to fill another circle.** The worst that
  was measured, on ballots built that way, was 24 times as long: 116 seconds in place of 5, for
  2,000 members and 200 titles.
- **If the old result lacks the book, the new one may be worse.** The total rating or the missed
  months made up may be lower, and readers may lose with nobody gaining.
- **It still never places fewer members than the old result.** If the best result that's found with
  the book would, or if fewer members than `--min` would read it, there's no report. The command
  says why, and exits with 5. Other limits may make room for it. In a large club, the search can
  miss a set of books that would have placed enough.

## The monthly routine
`--past FILE` remembers earlier months, so that the same people aren't always left out. The file
holds the command's own reports, oldest first. Start it once, empty or with any reports you've kept:

    $ touch past.txt

Then each month:
1. Make the report. The command never changes past.txt, so you can do this as often as you like.
   Leave anyone who's away off the ballots, since ruling out every title counts as a missed month.

       $ tmp/main ballots.csv --books 2 --min 2 --max 4 --past past.txt > report.txt

2. Read report.txt, and announce the circles.
3. Once they're final, add the report to the file. Do that only once, or the month counts twice.

       $ cat report.txt >> past.txt

To record a late swap, move the names in past.txt, each indented by two spaces. Keep the count in
each heading right, and take out the heading of a list that's now empty. The closing figures can
stay as they are. If you slip, the next run says which line is wrong.

With `--past`:
- **Missed months come before ratings.** A member's missed months are how many of the latest six
  reports left them out, and placing them makes those up. That may change the books, and lower the
  total rating. Nobody is left out while a circle whose book they haven't ruled out seats someone
  with fewer missed months.
- **A blank counts as `no` for a book that the member has read,** however long ago. Any mark stands.
- **The report** lists those who were left out last month too under `Left out again`, and has a
  line such as `Missed months made up: 3 (was 1)`. The old result doesn't try to make any up.

Names and titles are matched without regard to case, extra spaces or invisible characters. I, i, ı
and İ are one letter, and the apostrophes ', ‘, ’ and ʼ are one character. Any other change of
spelling makes a new member or book. Two spellings that match are refused as a repeat, on the
ballots or in one report. The report spells names as the ballots do.

## What's proved, checked and tested
**Checked on every run.** Each circle is within its minimum and maximum size, and there are no more
books than were asked for. The old module's result is also checked for a book that a reader ruled
out. Neither the Python nor the flow algorithm is proved, so their answers are checked. It's proved
that the check ensures those rules, and that no result reaches the report without passing it. The
same goes for a second check: that nobody is left out while a circle whose book they haven't ruled
out seats someone with fewer missed months.

**Proved,** for any run that finishes, from the ratings that the Python gives. Names and titles are
proved only as rows and columns: telling whether two spellings are the same is only tested.
- Every ballot that the Python read is used, with the limits in the options. Without `--past`, the
  ballots are unchanged.
- With `--past`, each member's missed months, and whether they missed the last, are as the reports
  say. A blank becomes `no` just where a report has them reading that title, and no other mark
  changes. Reading the reports from the file is only tested.
- In the report, each member appears exactly once, under their own book's title or as left out, and
  no book has two circles. Those left out are under `Left out again` just if they missed last month.
- The search gives nobody a book that they ruled out.
- The new result never places fewer members than the old module did.
- It differs from the old result only if it places more members, or as many with more missed months
  made up, or the same on both with a higher total rating. If anyone loses, someone gains. Neither
  is promised if the old result lacks an included book.
- Every report that's printed with `--include` has a circle for that book. If it would have been
  picked anyway, the result is the same. If the old result has it, it's never refused.
- The figures at the end of the report are right, including who gained and lost and the missed
  months made up. They're compared with separate definitions, in src/welfare.stet.
- No name or title can add a line to a list, and a report counts as a success only if all of it was
  written.

**Proved, if the flow is right.** The flow is the step that seats the members once a set of books is
chosen. That it finds the best seating, and finds one whenever there is one, is only tested. Given
that:
- In a small club, no other set of books would give a better result. With `--include`, that's among
  the sets that have the book, and so is the next rule.
- In a larger club, reseating the members, or adding, dropping or exchanging one title, wouldn't
  give a better result.
- In a small club, an included book is refused only if no result with it places as many as the old
  one, or fewer members than `--min` would read it.
- In a larger club, less is proved: the book isn't refused if adding it to the old result's books,
  or exchanging it for one of them, would place as many. It may be refused though changing several
  books would have worked.

The flow weighs seats, missed months, ratings and losses by giving each a price. It's proved that
the prices are far enough apart for any number of circles, but using them rightly is only tested.
Above 37,836 circles, or 15,446 if someone has missed six months, they'd crash the command.

**Only tested.**
- The flow finds the best seating for its books. That, and the results that rest on it, are tried
  with and without missed months, and with and without an included book.
  - The flow and the result are compared with trying every seating, for up to 6 members and 3
    circles.
  - The flow is compared with a separate solver, for 40 members and up to 16 circles. That solver
    also tries every set of up to 4 books from 12 titles, or 3 from 20, for up to 12 members, and
    every single change for up to 40 members and 16 titles, or 30 and 23 with an included book.
  - The flow has to find moves that run through every one of up to 61 circles.
  - For 200, 300 and 6,000 members, the printed circles are searched for a better seating with the
    same books. Other books aren't tried at those sizes.
- `--include` takes at most three times as long on evenly drawn ballots, for a book that everyone
  left blank. That's tried with up to 1,000 members.
- The search finishes, gives the same result on one core as on several, and never fails its checks.
  The checks refuse no lawful plan.
- Reading the options and the ballots, and refusing repeated options and blank or repeated names.
- A name matches itself in either case, with any kind of i and any of the apostrophes. That's tried
  with every character, and with drawn names.
- The messages, and which exit code each failure gets.
- No ballot is lost to stray quotes. Two are tried at every pair of places in a small file.
- Every report is read back with the same readers, books and people left out. That's tried with
  drawn names, names that look like the report's own lines, and every mark, space, symbol and
  control character.
- Mistakes in the past months are refused, on the right line.
- The old module's own result.
