#!/bin/sh
# Adds the library to another project, and grades the example there.
set -eu
project=$(cd "$(dirname "$0")/.." && pwd)

mkdir src
head -n 1 "$project/package.stet" > package.stet
cp "$project/examples/grades.json" "$project/examples/job.json" src
cat > src/main.stet <<'END'
import office/grading { Job, Scheme }

const definitions: Str = embed "grades.json"
const description: Str = embed "job.json"

fn main() {
  scheme = Scheme.from_json(definitions)
  job = Job.from_json(scheme, description)
  Console.print(scheme.grade_name(grading.assess(job).grade))
}
END

stet add "$project" office/grading
test "$(stet run src/main.stet)" = E8
