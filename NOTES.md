# Notes

## Open questions
- **Which tie is printed, when a book that's picked anyway is included in a small club of more than
  12 titles?** A report that was one of the best before that club counted as small should stay the
  same, but rule 13 wants the report without the option, which may now be another of the best.
  Including each of two such books could give two reports, so both can't always hold. Rule 13 wins.

## What must always hold
1. No circle is smaller than the minimum or larger than the maximum.
2. Nobody is given a book that they ruled out.
3. Each member appears exactly once, in a circle or among those left out.
4. The new result never places fewer members than the old one, even with `--include`.
5. No more books are picked than were asked for, and none is picked twice.
6. The result differs from the old one only if the community is better off. That's judged of the
   result as a whole, and not of each move. It doesn't apply if the old result lacks the book that
   `--include` names.
7. In a small club, no result that keeps the rules is better than the one printed. A small club has
   up to 200 members, and at most 10,000 ways to choose from one to `--books` of its titles. Better
   means more members placed, then more missed months made up, then a higher total rating, then
   fewer who lost. Rule 6 goes by that order too. With `--include`, only the results that have that
   book count, and it's refused only if none keeps the rules.
8. Two members' rows are never read as one ballot, and no member's row is read as part of a title.
9. In a club of any size, nobody is left out while a circle whose book they haven't ruled out seats
   someone with fewer missed months.
10. Every report that's printed is read back with the same readers, books and people left out,
    whatever their names.
11. The file of past months is never written to.
12. Every report that's printed with `--include` has a circle for that book.
13. Naming a book that would have been picked anyway changes nothing in the report.
14. No value on the command line is silently ignored.
15. A name or a title matches itself in capitals, in small letters, and with any of the four
    apostrophes.

## Other rules
- The old module is legacy/reading_circles.py, with its ballots and ratings, and there's no other.
  If its result breaks the rules, the command prints no circles, and exits with 4.
- Someone whom the old result placed may be left out. They count as having lost.
- A title has one circle at most.
- A reader may be moved between books that they rate the same. Members never see the old result, so
  that does no harm.
- One more member placed outweighs any loss of rating. Whoever won't read a book can mark it `no`.
- A reader gains if they're newly placed, or rate their new book above their old one, and loses in
  the opposite cases. Another book with the same rating is neither.
- A blank isn't a refusal, so a member may be given a book that they didn't vote for. But it counts
  as `no`, for the old result too, if any past report has them reading that title.
- Sign-up order gives no right to a seat. When seats are short, they go to those who have missed the
  most months, and then to the keenest readers.
- Titles that everyone ruled out count towards a small club's 10,000 ways.
- If changing one title at a time finds one of the best results, that's the one that's printed.
- The same ballots and options always give the same result.
- Circles are listed in the ballot's order, and members in sign-up order.
- A blank or repeated name or title is refused. That ignores case, invisible and control characters,
  U+FFFD, and the kind and number of spaces between words. Letters that only look alike, such as a
  Latin and a Cyrillic A, count as different.
- The kinds of i are one letter under an accent too, and a dot straight above any of them is
  ignored. Weiß matches Weiss. A tab is a control character, and not a space.
- A line break (LF or CR) inside a cell is refused, on the line where its row starts, before any
  other complaint about that row's cells. One at the start or the end of a cell is trimmed, unless
  the rest is a whole ballot: a name, and a mark for each title. Then it's refused too.
- `member,Emma,"` with `Ann",love,no` on the next line is a lawful row of four titles. The next
  ballot is then refused as too short, so only a club of one could lose its member that way.
- A file that can't be split into cells is refused for that first. That's a quote that's never
  closed, text straight after a closing quote, or a cell of more than 131,072 characters.
- Marks may be in any case, and blank rows are skipped.
- The first column may have any heading. But if every title is also a mark, the row is refused as a
  ballot with no titles above it, unless that heading is `member`.
- A control character in a name or a title is printed as U+FFFD.
- The old result has the titles whose ratings add up to the most. In sign-up order, each member
  joins their favorite of those with room, and a circle that ends up too small is called off.

## Past months
- A member's missed months are how many of the latest six reports list them as left out, in either
  list. A report that doesn't name them is one of the six. The old result knows nothing of them.
- `Left out again` has those whom the latest report left out too. In the file, it isn't checked
  against the report before, so the oldest reports can be deleted.
- Names and titles match by the rule for repeats. Those that match nothing are ignored, but their
  lines are still checked, so whether a file is accepted doesn't depend on the ballots.
- A line has to be as the command prints it, and a name is indented by two spaces or more. No report
  has a count of 0, a number with a sign or a leading zero, a blank name or title, or a second
  circle for one title, so each is refused on its line.
- If a list is short because the file ends, or a stray line follows, the last line or the stray one
  is blamed. Any other wrong count is blamed on its heading, unless a name in it is refused first.
- A line of spaces is blank. A byte-order mark may start any line, as when saved reports are joined.
- A file that isn't UTF-8 can't be read, and exits with 2. The ballots are read and checked first.

## A book that has to be read
- Those who would read it are those who haven't ruled it out, so a blank counts, unless `--past` has
  made it a `no`.
- A title that matches nothing is refused before the old result is worked out. An old result that
  breaks the rules exits with 4, even if the book could have no circle.
- In a large club, a book is refused if the exchanges end with fewer placed than the old result,
  though other books might have placed enough. So the message says "the best result found".
