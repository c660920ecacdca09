#!/bin/sh
# Runs the built program, $PROGRAM, on real files. It starts in an empty folder.
set -e

printf 'id,year\na,1990\nb,1991\n' > papers.csv
printf 'citing,cited\nb,a\n' > citations.csv
"$PROGRAM" papers.csv citations.csv > report
grep -q '^2 papers' report

code=0
"$PROGRAM" papers.csv missing.csv 2> errors || code=$?
test "$code" = 2
grep -q 'no such file or folder' errors
