# Notes

## Open questions
- **Is a line break at a cell's edge trimmed even if the rest of the cell is a whole ballot?** Taken
  as no, since rule 8 comes first. In `member,Emma,"` with `Ann,love,no"` on the next line, trimming
  would make Ann's row a title. So such a cell is refused like one with a line break inside it.
  If the quote closes sooner, as in `Ann",love,no`, the two lines are a lawful row of four titles.
  The next ballot is then refused as too short, so only a club of one could lose its member.

## What must always hold
1. No circle is smaller than the minimum or larger than the maximum.
2. Nobody is given a book that they ruled out.
3. Each member appears exactly once, in a circle or among those left out.
4. The new result never places fewer members than the old one.
5. No more books are picked than were asked for, and none is picked twice.
6. The result differs from the old one only if the community is better off. That's judged of the
   result as a whole, and not of each move.
7. With up to 12 titles and 200 members, no result that keeps the rules is better than the one
   printed. Better means more members placed, then a higher total rating, then fewer who lost.
8. Two members' rows are never read as one ballot, and no member's row is read as part of a title.

## Other rules
- The old module is legacy/reading_circles.py, with its ballots and ratings, and there's no other.
  If its result breaks the rules, the command prints no circles, and exits with 4.
- Someone whom the old result placed may be left out. They count as having lost.
- A title has one circle at most.
- A reader may be moved between books that they rate the same. Members never see the old result, so
  that does no harm.
- One more member placed outweighs any loss of rating. Whoever won't read a book can mark it `no`.
- A reader gains if they're newly placed, or rate their new book above their old one, and loses in
  the opposite cases. Another book with the same rating is neither.
- A blank isn't a refusal, so a member may be given a book that they didn't vote for.
- Sign-up order gives no right to a seat. When seats are short, they go to the keenest readers.
- If changing one title at a time finds one of the best results, that's the one that's printed.
- The same ballots and options always give the same result.
- Circles are listed in the ballot's order, and members in sign-up order.
- A blank or repeated name or title is refused. That ignores case, invisible and control characters,
  U+FFFD, and the kind and number of spaces between words. Letters that only look alike, such as a
  Latin and a Cyrillic A, count as different.
- A line break (LF or CR) inside a cell is refused, on the line where its row starts, before any
  other complaint about that row's cells. One at the start or the end of a cell is trimmed, unless
  the rest is a whole ballot: a name, and a mark for each title.
- A file that can't be split into cells is refused for that first. That's a quote that's never
  closed, text straight after a closing quote, or a cell of more than 131,072 characters.
- Marks may be in any case, and blank rows are skipped.
- The first column may have any heading. But if every title is also a mark, the row is refused as a
  ballot with no titles above it, unless that heading is `member`.
- A control character in a name or a title is printed as U+FFFD.
- The old result has the titles whose ratings add up to the most. In sign-up order, each member
  joins their favorite of those with room, and a circle that ends up too small is called off.
