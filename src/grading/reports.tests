import json
import ./samples { clerk, dispute, grades_json, job_json, numbered, read_job }

test "it says why a quality didn't count" {
  expect explain(clerk(numbered([(100, "judgment: independent")]))).contains("""
    P0: 100.00%
        - T0 (100.00%, judgment: independent)
        misses independent work, which builds on varied knowledge
        meets no criterion
    """)
}

test "it says when no grade is reached" {
  strict = grades_json.replace(`"requires": {}`, `"requires": {"thorough knowledge": "4/5"}`)
  expect explain(Job.from_json(Scheme.from_json(strict), job_json))
    .starts_with("Housing benefit officer: no grade\n")
}

test "a name can't forge a line" {
  job = read_job(job_json.replace("Housing benefit officer", `Clerk: E12\nBürgerbüro`))
  expect explain(job).starts_with("Clerk: E12\u{FFFD}Bürgerbüro: E8\n")
}

test "it tells what disputes do together from what they do alone" {
  job = clerk(numbered([(40, "knowledge: thorough"), (5, ""), (5, ""), (50, "")]), [
    dispute("A", [("T1", "P0")]),
    dispute("B", [("T2", "P0")]),
  ])

  expect explain(job).ends_with("""
    Disputed groupings
      "A" and "B" together give E5
        thorough knowledge goes from 40.00% to 50.00%
      "A" alone leaves the grade as it is
      "B" alone leaves the grade as it is

    """)
}

// The least shift from "Applications decided" to "Files archived" is shown as 9.17%.
test "it shows that a task's time changes the grade when it goes to another process" {
  var job = json.decode<jobs.Description>(job_json)
  job.disputes.clear()
  hardship_cases = job.processes[0].tasks.remove(2)
  job.processes[3].tasks[0].percent += hardship_cases.percent
  expect hardship_cases.percent == 3
  expect explain(Job.new(Scheme.from_json(grades_json), job))
    .starts_with("Housing benefit officer: E6\n")

  expect explain(read_job()).contains("""
    from a task of another process to "Files archived"
        all of "Decide hardship cases" gives E6
    """)
}
