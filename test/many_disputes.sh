#!/bin/sh
# Grades jobs that are a few disputes short of E5, so that very many combinations are listed.
set -eu
here=$(dirname "$0")

# With $1% in "Cases", $2 disputes and --together $3, the report has to come within 30 seconds. It
# lists $5 different combinations, each of $4 disputes, and no others.
check() {
  awk -v cases="$1" -v gains="$2" -f "$here/clerk.awk" > job.json
  timeout 30 "$PROGRAM" "$here/../examples/grades.json" job.json --together "$3" > out
  test "$(grep -c ' together give ' out)" = "$5"
  grep -E "^  \"D[0-9]+\"( and \"D[0-9]+\"){$(($4 - 1))} together give E5\$" out > listed
  test "$(sort -u listed | wc -l)" -eq "$5"
}

check 46 50 4 4 230300
check 41 18 18 9 48620
