#!/bin/sh
# Checks that the built program, $PROGRAM, finds its Python. It runs in an empty folder.
set -eu

printf 'member,Emma,Solaris\nAnn,love,maybe\nBo,no,maybe\n' > ballots.csv
"$PROGRAM" ballots.csv --books 1 --min 1 --max 2 > out
diff - out <<END
Reading Solaris (2)
  Ann
  Bo

Against the old result
  Members placed: 2 of 2 (was 1)
  Total rating: 2 (was 3)
  Readers who gained: 1
  Readers who lost: 1
END
