#!/bin/sh
# Grades the largest jobs there can be: 10,000 tasks of 0.01% each.
set -eu
grades=$(dirname "$0")/../examples/grades.json

# Prints such a job, with $1 tasks in each process. The last 4,999 call for thorough knowledge, and
# a dispute moves the first task to the last process.
largest_job() {
  awk -v size="$1" 'BEGIN {
    printf "{\"title\": \"Clerk\", \"processes\": ["
    for (at = 0; at < 10000; at++) {
      if (at > 0) printf ","
      if (at % size == 0) printf "{\"result\": \"P%d\", \"tasks\": [", at
      qualities = at > 5000 ? "\"knowledge\": \"thorough\"" : ""
      printf "{\"name\": \"T%d\", \"percent\": 0.01, \"qualities\": {%s}}", at, qualities
      if ((at + 1) % size == 0) printf "]}"
    }
    printf "], \"disputes\": [{\"name\": \"D\", \"moves\": {\"T0\": \"P%d\"}}]}", 10000 - size
  }'
}

largest_job 1 > apart.json
"$PROGRAM" "$grades" apart.json > out
grep -qxF 'Clerk: E3' out
grep -qxF '    0.01% gives E5' out
grep -qxF '  "D" alone gives E5' out

largest_job 10000 > together.json
"$PROGRAM" "$grades" together.json > out
grep -qxF 'Clerk: E5' out
grep -qxF '  no single shift would' out
