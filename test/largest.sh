#!/bin/sh
# Grades the largest jobs there can be: 10,000 tasks of 0.01% each.
#
# Each check makes its own files, in a folder of its own. To run just some of them, name them:
#   PROGRAM=tmp/main test/largest.sh longest_ring
set -eu

checks='most_processes many_case_groups many_combined_criteria largest_process longest_chain
  longest_ring many_sets_of_tasks many_disagreements'
program=$(realpath "$PROGRAM")
example_grades=$(realpath "$(dirname "$0")/../examples/grades.json")

# The checks

# Each task is a process, and the job is one task short of E5.
most_processes() {
  job 1 last_4999_thorough "$(first_task_to P9999)" > job.json
  grade "$example_grades"
  shows 'Clerk: E3'
  shows '    0.01% gives E5'
  shows '  "D" alone gives E5'
}

# A grade has 1,000 case groups, each with its own allowance. Each builds on either of the two before
# it, and needs a thousandth more of the time.
many_case_groups() {
  case_group() {
    printf '{"name": "%d", "allowance": "A%d", ' "$1" "$1"
    if [ "$1" -gt 2 ]; then printf '"builds_on_any": ["E5/%d", "E5/%d"], ' $(($1 - 1)) $(($1 - 2)); fi
    printf '"requires": {"C1": "%d/1000"}}' "$1"
  }

  scheme '"thorough"' "$(criterion 1 thorough)" \
    "{\"name\": \"E5\", \"case_groups\": [$(list 1 1000 case_group)]}" > grades.json
  job 1 last_4999_thorough "$(first_task_to P9999)" > job.json
  grade grades.json
  shows 'Clerk: E5 with A499'
  shows '  in case group E5/499'
  shows '    50.01% gives E5 with A1000'
  shows '  "D" alone gives E5 with A500'
}

# Each of 300 criteria combines all of those before it, so a process meets it in very many ways.
many_combined_criteria() {
  combined() {
    printf '{"name": "C%d", "combines": [%s]}' "$1" "$(list 1 $(($1 - 1)) printf '"C%d"')"
  }

  scheme '"thorough"' "$(criterion 1 thorough), $(list 2 300 combined)" \
    "$(half_time_grade E5 300)" > grades.json
  job 1 last_4999_thorough "$(first_task_to P9999)" > job.json
  grade grades.json
  shows 'Clerk: no grade'
  shows '   49.99% C3 (combines C1 and C2)'
  shows '    needs 50.00% C300, has 49.99% (0.01% short)'
  shows '    0.01% gives E5'
  shows '  "D" alone gives E5'
}

# One process has all the tasks, and 4,999 of them carry its grade.
largest_process() {
  job 10000 last_4999_thorough "$(first_task_to P0)" > job.json
  grade "$example_grades"
  shows 'Clerk: E5'
  counts 1 '^  from '
  counts 1 '^  from the tasks "T5001" and .* and "T9999" to the rest of "P0"$'
  shows '    all of their time gives E3'
}

longest_chain() { merge_all_ending_in 10000; }

longest_ring() { merge_all_ending_in 0; }

# Two disputes take turns to merge each of 10,000 processes into the next. The last goes to process
# $1, and only the first calls for thorough knowledge.
merge_all_ending_in() {
  end=$1
  first_thorough() { if [ "$1" -eq 0 ]; then knowledge thorough; fi; }
  merger() {
    from=$(($1 + 2 * $2))
    printf '"T%d": "P%d"' "$from" $((from == 9999 ? end : from + 1))
  }
  turn() { dispute "D$1" "$(list 0 4999 merger "$1")" '"P10000"'; }

  job 1 first_thorough "$(list 0 1 turn)" > job.json
  grade "$example_grades"
  shows '  "D0" and "D1" together give E5'
  shows '    thorough knowledge goes from 0.01% to 100.00%'
}

# One process has all the tasks. Each of 100 levels gives a grade, and is the highest of 50 tasks.
many_sets_of_tasks() {
  level_criterion() { criterion "$1" "L$1"; }
  level_grade() { half_time_grade "G$1" "$1"; }
  levels_in_turn() { if [ "$1" -lt 5000 ]; then knowledge "L$((1 + $1 % 100))"; fi; }

  scheme "$(list 1 100 printf '"L%d"')" "$(list 1 100 level_criterion)" \
    "$(list 1 100 level_grade)" > grades.json
  job 10000 levels_in_turn '' > job.json
  grade grades.json
  counts 100 '^  from the tasks '
  shows '    all of their time gives G99'
  shows '    all of their time gives no grade'
}

# Each of 200 disputes gives the last task a process of its own, so every pair disagrees.
many_disagreements() {
  split_off() { dispute "D$1" "\"T9999\": \"N$1\"" "\"N$1\""; }

  job 10000 last_4999_thorough "$(list 0 199 split_off)" > job.json
  grade "$example_grades"
  counts 19900 ' disagree over "T9999", '
}

# Writing the input

# list FIRST LAST COMMAND...: runs the command with each number, and prints commas in between.
list() {
  local number="$1" last="$2"
  shift 2
  while [ "$number" -le "$last" ]; do
    "$@" "$number"
    if [ "$number" -lt "$last" ]; then printf ', '; fi
    number=$((number + 1))
  done
}

# scheme LEVELS CRITERIA GRADES: its one quality is knowledge.
scheme() {
  printf '{"title": "Large", "qualities": {"knowledge": [%s]}, "criteria": [%s], "grades": [%s]}' "$@"
}

# criterion NUMBER LEVEL
criterion() { printf '{"name": "C%d", "needs": {"knowledge": "%s"}}' "$@"; }

# half_time_grade NAME CRITERION_NUMBER
half_time_grade() { printf '{"name": "%s", "requires": {"C%d": "1/2"}}' "$@"; }

# job SIZE RATING DISPUTES: the tasks T0 to T9999, with SIZE of them in each of P0, P1 and so on.
# RATING is a function that prints a task's qualities, given its number.
job() {
  printf '{"title": "Clerk", "processes": ['
  list 0 $((10000 / $1 - 1)) process "$1" "$2"
  printf '], "disputes": [%s]}' "$3"
}

# process SIZE RATING NUMBER
process() {
  printf '{"result": "P%d", "tasks": [' "$3"
  list $(($3 * $1)) $((($3 + 1) * $1 - 1)) task "$2"
  printf ']}'
}

# task RATING NUMBER
task() {
  printf '{"name": "T%d", "percent": 0.01, "qualities": {' "$2"
  "$1" "$2"
  printf '}}'
}

knowledge() { printf '"knowledge": "%s"' "$1"; }

last_4999_thorough() { if [ "$1" -gt 5000 ]; then knowledge thorough; fi; }

# dispute NAME MOVES NEW_RESULTS
dispute() { printf '{"name": "%s", "moves": {%s}, "new_results": [%s]}' "$@"; }

first_task_to() { dispute D "\"T0\": \"$1\"" ''; }

# Running the program and reading its report

# Grades job.json under these definitions.
grade() { "$program" "$1" job.json > report; }

shows() { grep -qxF "$1" report || fail "the report has no line '$1'"; }

counts() { [ "$(grep -c "$2" report)" = "$1" ] || fail "the report doesn't have $1 lines like '$2'"; }

fail() {
  echo "$check: $1" >&2
  exit 1
}

scratch=$(mktemp -d)
trap 'rm -r "$scratch"' EXIT
for check in ${*:-$checks}; do
  echo "$check"
  mkdir "$scratch/$check"
  (cd "$scratch/$check"; "$check")
done
