# Notes

## What must always hold
1. No circle is smaller than the minimum or larger than the maximum.
2. Nobody is given a book that they ruled out.
3. Each member appears exactly once, in a circle or among those left out.
4. The new result never places fewer members than the old one, even with `--include`.
5. No more books are picked than were asked for, and no title has two circles.
6. The result differs from the old one only if the community as a whole is better off: more members
   are placed, or as many with more missed months made up, or the same on both with a higher total
   rating. That doesn't apply if the old result lacks the book that `--include` names.
7. In a small club, as README.md defines it, no result that keeps the rules is better than the one
   printed. Better is as in rule 6, and then fewer who lost. With `--include`, only the results that
   have that book count, and it's refused only if none keeps the rules.
8. Two members' rows are never read as one ballot, and no member's row is read as part of a title.
9. In a club of any size, nobody is left out while a circle whose book they haven't ruled out seats
   someone with fewer missed months.
10. Every report that's printed is read back with the same readers, books and people left out,
    whatever their names.
11. The file of past months is never written to.
12. Every report that's printed with `--include` has a circle for that book.
13. Naming a book that would have been picked anyway gives the report without the option.
14. No value on the command line is silently ignored.
15. A name or a title matches itself in capitals, in small letters, and with any of the four
    apostrophes.

## Other rules

### The result
- The old result has the titles whose ratings add up to the most. In sign-up order, each member
  joins their favorite of those with room, and a circle that ends up too small is called off.
- Neither signing up early nor a place in the old result gives a right to a seat.
- A blank isn't a refusal. A member may be given a book that they left blank, and counts among those
  who would read an included one.
- A reader gains if they're newly placed, or rate their new book above their old one, and loses in
  the opposite cases. They may be moved to a book that they rate the same, which is neither.
- The same ballots and options always give the same report. Of several best results, it has the one
  that changing one title at a time finds, if that finds one. Which that is for an included book
  depends on whether there are more than 12 titles.
- Titles that everyone ruled out count towards a small club's 10,000 ways.
- Circles are listed in the ballot's order, and members in sign-up order.

### Names and titles
- Matching also ignores control characters such as a tab, U+FFFD, the kind of space between words,
  and a dot straight above any kind of i. The kinds of i are one letter under an accent too. Letters
  that only look alike, such as a Latin and a Cyrillic A, are different.
- A name or a title is refused as blank if it has only what matching ignores.
- A control character in a name or a title is printed as U+FFFD.

### The ballots
- Marks may be in any case, and blank rows are skipped.
- The first column may have any heading. But if every title is also a mark, the row is refused as a
  ballot with no titles above it, unless that heading is `member`.
- A line break (LF or CR) inside a cell is blamed on the line where its row starts. One at the start
  or the end of a cell is trimmed, unless the rest is a whole ballot: a name, and a mark for each
  title. Then it's refused too.
- `member,Emma,"` with `Ann",love,no` on the next line is a lawful row of four titles. The next
  ballot is then refused as too short, so only a club of one could lose its member that way.

### Past months
- Either list of those left out counts as a missed month, and a report that doesn't name a member is
  still one of their latest six.
- A blank that counts as `no` does so for the old result and for an included book too.
- `Left out again` isn't checked against the report before, so the oldest reports can be deleted.
- Names and titles that match nothing on the ballots are ignored, but their lines are still checked,
  so whether a file is accepted doesn't depend on the ballots.
- A line has to be as the command prints it, though a name may be indented further. No report has a
  count of 0, a number with a sign or a leading zero, a blank name or title, or a second circle for
  one title, so each is refused on its line.
- If a list is short because the file ends, or a stray line follows, the last line or the stray one
  is blamed. Any other wrong count is blamed on its heading, unless a name in it is refused first.
- A line of spaces is blank. A byte-order mark may start any line, as when saved reports are joined.

### Which mistake is reported
- A file that isn't UTF-8 counts as one that can't be read.
- The ballots are read and checked first, then the past months, then that the included title is on
  the ballots, then the old result, and last whether that book can have a circle.
- Ballots that can't be split into cells are refused for that first. That's a quote that's never
  closed, text straight after a closing quote, or a cell of more than 131,072 characters. Within a
  row, a line break inside a cell comes before any other complaint.
