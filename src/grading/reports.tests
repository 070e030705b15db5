// How the report explains a grade. Its last two parts are in shifts.tests and disputes.tests.
import ./samples {
  clerk, court_grades, grades_json, job_json, numbered, process, read_job, report, task,
}

test "it says why a quality didn't count" {
  expect explain(clerk(numbered([(100, "judgment: independent")]))).contains("""
    P0: 100.00%
        - T0 (100.00%, judgment: independent)
        misses independent work, which builds on varied knowledge
        meets no criterion
    """)
}

test "it says when no grade is reached" {
  strict = grades_json.replace(`"requires": {}`, `"requires": {"thorough knowledge": "4/5"}`)
  expect explain(Job.from_json(Scheme.from_json(strict), job_json))
    .starts_with("Housing benefit officer: no grade\n")
}

test "a name can't forge a line" {
  job = read_job(job_json.replace("Housing benefit officer", `Clerk: E12\nBürgerbüro`))
  expect explain(job).starts_with("Clerk: E12\u{FFFD}Bürgerbüro: E8\n")
}

test "a job that's a hundredth short of the lowest grade is shown how to reach it" {
  grades = court_grades([`{"name": "E5", "requires": {"registry work": "12.5%"}}`])
  job = """
    \{"title": "Messenger", "processes": [
      \{"result": "Files kept", "tasks": [
        \{"name": "Keep files", "percent": 12.49, "qualities": \{"registry": "ordinary"}}
      ]},
      \{"result": "Post delivered", "tasks": [\{"name": "Carry post", "percent": 87.51}]}
    ], "jobholder": \{"name": "Name withheld", "salary": 4200}}
    """

  expect report(grades, job) == """
    Messenger: no grade
      under Court registries

    Work processes
      Files kept: 12.49%
        - Keep files (12.49%, registry: ordinary)
        meets registry work, through "Keep files"
      Post delivered: 87.51%
        - Carry post (87.51%)
        meets no criterion

    Time on each criterion
       12.49% registry work
        0.00% court minutes

    Grades
      E5: not reached
        needs 12.50% registry work, has 12.49% (0.01% short)

    Shifts of time that would change the grade
      from "Post delivered" to "Files kept"
        0.01% gives E5

    Disputed groupings
      none

    """
}

test "German names are shown as written, and a line break in the title isn't" {
  job = clerk(
    [
      process("Akten geführt", [task("Akten führen", 49.99, "registry: ordinary")]),
      process("Post verteilt", [task("Post öffnen", 50.01)]),
    ],
    grades: court_grades(),
    title: "Geschäftsstelle: E6\nZimmer 4",
  )

  expect explain(job) == """
    Geschäftsstelle: E6\u{FFFD}Zimmer 4: E3
      under Court registries

    Work processes
      Akten geführt: 49.99%
        - Akten führen (49.99%, registry: ordinary)
        meets registry work, through "Akten führen"
      Post verteilt: 50.01%
        - Post öffnen (50.01%)
        meets no criterion

    Time on each criterion
       49.99% registry work
        0.00% court minutes

    Grades
      E3: reached
      E6: not reached
        builds on E3
        needs 50.00% registry work, has 49.99% (0.01% short)

    Shifts of time that would change the grade
      from "Post verteilt" to "Akten geführt"
        0.01% gives E6

    Disputed groupings
      none

    """
}
