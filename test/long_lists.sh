#!/bin/sh
# Deciding which combinations of disputes to list mustn't take much longer than grading them. So each
# job here is timed against one that tries as many, and lists none.
set -eu
here=$(dirname "$0")

# Prints a scheme with a grade for each of these percentages of thorough knowledge.
scheme() {
  printf '{"title": "Steps", "qualities": {"knowledge": ["thorough"]},'
  printf '"criteria": [{"name": "C", "needs": {"knowledge": "thorough"}}],'
  printf '"grades": [{"name": "G0", "requires": {}}'
  for least in "$@"; do printf ', {"name": "G%d", "requires": {"C": "%d%%"}}' "$least" "$least"; done
  printf ']}'
}

# The job has 50%, with $1 disputes for more and $2 for less, and up to $3 are tried together. Each
# further argument has the grades of a scheme. The limit leaves room for a busy machine.
compare() {
  awk -v cases=50 -v gains="$1" -v losses="$2" -f "$here/clerk.awk" > job.json
  together=$3
  shift 3

  scheme 100 > grades.json
  start=$(date +%s%N)
  "$PROGRAM" grades.json job.json --together "$together" > out
  seconds=$((1 + 5 * ($(date +%s%N) - start) / 1000000000))

  for grades in "$@"; do
    scheme $grades > grades.json
    echo "grades at $grades, within $seconds s"
    timeout "$seconds" "$PROGRAM" grades.json job.json --together "$together" > out
    grep -qF ' together give ' out
  done
}

compare 36 0 4 53 54 "53 54" "51 52 53 54"
compare 18 18 4 50 "48 50 52"
compare 16 0 16 55 58 61 "54 61" "$(seq -s " " 51 66)"
compare 8 8 16 50 53 "47 50 54"
