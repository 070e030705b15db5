// How the report explains a grade. Its last two parts are in shifts.tests and disputes.tests.
import ./samples { clerk, grades_json, job_json, numbered, read_job }

test "it says why a quality didn't count" {
  expect explain(clerk(numbered([(100, "judgment: independent")]))).contains("""
    P0: 100.00%
        - T0 (100.00%, judgment: independent)
        misses independent work, which builds on varied knowledge
        meets no criterion
    """)
}

test "it says when no grade is reached" {
  strict = grades_json.replace(`"requires": {}`, `"requires": {"thorough knowledge": "4/5"}`)
  expect explain(Job.from_json(Scheme.from_json(strict), job_json))
    .starts_with("Housing benefit officer: no grade\n")
}

test "a name can't forge a line" {
  job = read_job(job_json.replace("Housing benefit officer", `Clerk: E12\nBürgerbüro`))
  expect explain(job).starts_with("Clerk: E12\u{FFFD}Bürgerbüro: E8\n")
}
