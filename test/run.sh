#!/bin/sh
# Runs the built program, $PROGRAM, on the README's larger example.
set -eu
examples=$(dirname "$0")/../examples

"$PROGRAM" "$examples/grades.json" "$examples/job.json" > out
diff "$examples/report.txt" out

sed 's/22\.5/22/' "$examples/job.json" > short.json
code=0
"$PROGRAM" "$examples/grades.json" short.json > out 2> err || code=$?
test "$code" = 1
test ! -s out
grep -qF 'total 99.50%' err
