#!/bin/sh
# Grades the largest jobs there can be: 10,000 tasks of 0.01% each.
set -eu
grades=$(dirname "$0")/../examples/grades.json

# Prints such a job, with $1 tasks in each process. The last 4,999 call for thorough knowledge, and
# a dispute moves the first task to the last process.
largest_job() {
  awk -v size="$1" 'BEGIN {
    printf "{\"title\": \"Clerk\", \"processes\": ["
    for (at = 0; at < 10000; at++) {
      if (at > 0) printf ","
      if (at % size == 0) printf "{\"result\": \"P%d\", \"tasks\": [", at
      qualities = at > 5000 ? "\"knowledge\": \"thorough\"" : ""
      printf "{\"name\": \"T%d\", \"percent\": 0.01, \"qualities\": {%s}}", at, qualities
      if ((at + 1) % size == 0) printf "]}"
    }
    printf "], \"disputes\": [{\"name\": \"D\", \"moves\": {\"T0\": \"P%d\"}}]}", 10000 - size
  }'
}

largest_job 1 > apart.json
"$PROGRAM" "$grades" apart.json > out
grep -qxF 'Clerk: E3' out
grep -qxF '    0.01% gives E5' out
grep -qxF '  "D" alone gives E5' out

# A grade has 1,000 case groups, each with its own allowance. Each builds on either of the two before
# it, and needs a thousandth more of the time.
awk 'BEGIN {
  printf "{\"title\": \"Many ways\", \"qualities\": {\"knowledge\": [\"thorough\"]},"
  printf "\"criteria\": [{\"name\": \"C\", \"needs\": {\"knowledge\": \"thorough\"}}],"
  printf "\"grades\": [{\"name\": \"E5\", \"case_groups\": ["
  for (at = 1; at <= 1000; at++) {
    printf "%s{\"name\": \"%d\", \"allowance\": \"A%d\", ", at == 1 ? "" : ",", at, at
    if (at > 2) printf "\"builds_on_any\": [\"E5/%d\", \"E5/%d\"], ", at - 1, at - 2
    printf "\"requires\": {\"C\": \"%d/1000\"}}", at
  }
  printf "]}]}"
}' > groups.json
"$PROGRAM" groups.json apart.json > out
grep -qxF 'Clerk: E5 with A499' out
grep -qxF '  in case group E5/499' out
grep -qxF '    50.01% gives E5 with A1000' out
grep -qxF '  "D" alone gives E5 with A500' out

# Each of 300 criteria combines all of those before it, so a process meets it in very many ways.
awk 'BEGIN {
  printf "{\"title\": \"Many parts\", \"qualities\": {\"knowledge\": [\"thorough\"]},"
  printf "\"criteria\": [{\"name\": \"C1\", \"needs\": {\"knowledge\": \"thorough\"}}"
  for (at = 2; at <= 300; at++) {
    printf ", {\"name\": \"C%d\", \"combines\": [\"C1\"", at
    for (part = 2; part < at; part++) printf ", \"C%d\"", part
    printf "]}"
  }
  printf "], \"grades\": [{\"name\": \"E5\", \"requires\": {\"C300\": \"1/2\"}}]}"
}' > combined.json
"$PROGRAM" combined.json apart.json > out
grep -qxF 'Clerk: no grade' out
grep -qxF '   49.99% C3 (combines C1 and C2)' out
grep -qxF '    needs 50.00% C300, has 49.99% (0.01% short)' out
grep -qxF '    0.01% gives E5' out
grep -qxF '  "D" alone gives E5' out

largest_job 10000 > together.json
"$PROGRAM" "$grades" together.json > out
grep -qxF 'Clerk: E5' out
test "$(grep -c '^  from ' out)" = 1
grep -q '^  from the tasks "T5001" and .* and "T9999" to the rest of "P0"$' out
grep -qxF '    all of their time gives E3' out

# Two disputes take turns to merge each of 10,000 processes into the next. The last goes to process
# $1, and only the first calls for thorough knowledge.
longest_chain() {
  awk -v last="$1" 'BEGIN {
    printf "{\"title\": \"Clerk\", \"processes\": ["
    for (at = 0; at < 10000; at++) {
      qualities = at == 0 ? "\"knowledge\": \"thorough\"" : ""
      printf "%s{\"result\": \"P%d\", \"tasks\": [", at == 0 ? "" : ",", at
      printf "{\"name\": \"T%d\", \"percent\": 0.01, \"qualities\": {%s}}]}", at, qualities
    }
    printf "], \"disputes\": ["
    for (turn = 0; turn < 2; turn++) {
      printf "%s{\"name\": \"D%d\", \"new_results\": [\"P10000\"], \"moves\": {", turn ? "," : "", turn
      for (at = turn; at < 10000; at += 2) {
        printf "%s\"T%d\": \"P%d\"", at == turn ? "" : ",", at, at == 9999 ? last : at + 1
      }
      printf "}}"
    }
    printf "]}"
  }'
}

# It ends in a new process, or is a ring.
for last in 10000 0; do
  longest_chain "$last" > chain.json
  "$PROGRAM" "$grades" chain.json > out
  grep -qxF '  "D0" and "D1" together give E5' out
  grep -qxF '    thorough knowledge goes from 0.01% to 100.00%' out
done

# One process has all the tasks. Each of 100 levels gives a grade, and is the highest of 50 tasks.
awk 'BEGIN {
  printf "{\"title\": \"Many levels\", \"qualities\": {\"knowledge\": ["
  for (at = 1; at <= 100; at++) printf "%s\"L%d\"", at == 1 ? "" : ",", at
  printf "]}, \"criteria\": ["
  for (at = 1; at <= 100; at++) {
    printf "%s{\"name\": \"C%d\", \"needs\": {\"knowledge\": \"L%d\"}}", at == 1 ? "" : ",", at, at
  }
  printf "], \"grades\": ["
  for (at = 1; at <= 100; at++) {
    printf "%s{\"name\": \"G%d\", \"requires\": {\"C%d\": \"1/2\"}}", at == 1 ? "" : ",", at, at
  }
  printf "]}"
}' > levels.json
awk 'BEGIN {
  printf "{\"title\": \"Clerk\", \"processes\": [{\"result\": \"P\", \"tasks\": ["
  for (at = 0; at < 10000; at++) {
    qualities = at < 5000 ? sprintf("\"knowledge\": \"L%d\"", 1 + at % 100) : ""
    printf "%s{\"name\": \"T%d\", \"percent\": 0.01, \"qualities\": {%s}}", at ? "," : "", at, qualities
  }
  printf "]}]}"
}' > rated.json
"$PROGRAM" levels.json rated.json > out
test "$(grep -c '^  from the tasks ' out)" = 100
grep -qxF '    all of their time gives G99' out
grep -qxF '    all of their time gives no grade' out

# Each of 200 disputes gives the last task a process of its own, so every pair disagrees.
awk 'BEGIN {
  for (at = 0; at < 200; at++) {
    printf "%s{\"name\": \"D%d\", \"new_results\": [\"N%d\"], ", at ? "," : "", at, at
    printf "\"moves\": {\"T9999\": \"N%d\"}}", at
  }
  printf "]}"
}' > disputes.json
sed 's/"disputes": .*/"disputes": [/' together.json | cat - disputes.json > opposed.json
"$PROGRAM" "$grades" opposed.json > out
test "$(grep -c ' disagree over "T9999", ' out)" = 19900
