// Whole reports under schemes in which case groups of E6 carry allowances.
import ./reports
import ./samples { clerk, court_grades, e3, process, report, task }
import ./schemes { Scheme }

const grades: Str = embed "../../examples/registry_grades.json"
const example_job: Str = embed "../../examples/registry_job.json"
const example_report: Str = embed "../../examples/registry_report.txt"

test "a case group with an allowance applies before a later one without" {
  expect report(grades, example_job) == example_report
}

test "moving to another case group with the same pay is no change" {
  job = """
    \{
      "title": "Civil registry clerk",
      "processes": [
        \{"result": "Files kept", "tasks": [
          \{"name": "Keep files", "percent": 45, "qualities": \{"registry": "ordinary"}},
          \{"name": "Summon parties", "percent": 15}
        ]},
        \{"result": "Hearings recorded", "tasks": [
          \{"name": "Take minutes", "percent": 40, "qualities": \{"minutes": "verbatim"}}
        ]}
      ],
      "disputes": [
        \{"name": "Summonses belong to hearings", "moves": \{
          "Summon parties": "Hearings recorded"
        }}
      ]
    }
    """

  expect report(grades, job) == """
    Civil registry clerk: E6
      under Court registries
      in case group E6/4

    Work processes
      Files kept: 60.00%
        - Keep files (45.00%, registry: ordinary)
        - Summon parties (15.00%)
        meets registry work, through "Keep files"
      Hearings recorded: 40.00%
        - Take minutes (40.00%, minutes: verbatim)
        meets court minutes, through "Take minutes"

    Time on each criterion
       60.00% registry work
        0.00% difficult work
       40.00% court minutes

    Grades
      E3: reached
      E6: reached
        case group E6/4: reached
          builds on E3
          needs 50.00% registry work, has 60.00% (10.00% to spare)
        case group E6/2: not reached
          builds on E6/4
          needs 20.00% difficult work, has 0.00% (20.00% short)
          carries registry allowance
        case group E6/3: not reached
          builds on E3
          needs 50.00% court minutes, has 40.00% (10.00% short)
      E8: not reached
        builds on E6
        needs 33.34% difficult work, has 0.00% (33.34% short)

    Shifts of time that would change the grade
      from the task "Keep files" to the rest of "Files kept"
        all of its time gives E3

    Disputed groupings
      "Summonses belong to hearings" alone leaves the grade as it is

    """
}

test "a lower grade's allowance isn't kept" {
  job = """
    \{"title": "Costs clerk", "processes": [
      \{"result": "Costs fixed", "tasks": [
        \{"name": "Fix costs", "percent": 35, "qualities": \{"registry": "difficult"}}
      ]},
      \{"result": "Files kept", "tasks": [
        \{"name": "Keep files", "percent": 65, "qualities": \{"registry": "ordinary"}}
      ]}
    ]}
    """

  expect report(grades, job) == """
    Costs clerk: E8
      under Court registries

    Work processes
      Costs fixed: 35.00%
        - Fix costs (35.00%, registry: difficult)
        meets registry work, through "Fix costs"
        meets difficult work, through "Fix costs"
      Files kept: 65.00%
        - Keep files (65.00%, registry: ordinary)
        meets registry work, through "Keep files"

    Time on each criterion
      100.00% registry work
       35.00% difficult work
        0.00% court minutes

    Grades
      E3: reached
      E6: reached
        case group E6/4: reached
          builds on E3
          needs 50.00% registry work, has 100.00% (50.00% to spare)
        case group E6/2: reached
          builds on E6/4
          needs 20.00% difficult work, has 35.00% (15.00% to spare)
          carries registry allowance
        case group E6/3: not reached
          builds on E3
          needs 50.00% court minutes, has 0.00% (50.00% short)
      E8: reached
        builds on E6
        needs 33.34% difficult work, has 35.00% (1.66% to spare)

    Shifts of time that would change the grade
      from "Costs fixed" to "Files kept"
        1.67% gives E6 with registry allowance
        15.01% gives E6

    Disputed groupings
      none

    """
}

test "the last allowance applies, and another is a change only if its name differs" {
  other = report(grades.replace(`"3",`, `"3", "allowance": "minutes allowance",`), example_job)
  expect other.starts_with("Criminal registry clerk: E6 with minutes allowance\n")
  expect other.contains("all of its time gives E6 with registry allowance\n")

  same = report(grades.replace(`"3",`, `"3", "allowance": "registry allowance",`), example_job)
  expect same.contains("in case group E6/3\n")
  expect not same.contains("gives E6")
}

test "a plain grade gets no allowance from the case groups that are its alternatives" {
  changed =
    grades.replace(`"E8",`, `"E8", "builds_on_any": ["E6/2", "E6/3"],`).replace("1/3", "1/5")
  expect report(changed, example_job)
    .starts_with("Criminal registry clerk: E8\n  under Court registries\n\n")
}

test "a grade can't have requirements beside its case groups" {
  mixed = grades.replace(`"E6",`, `"E6", "requires": {"registry work": "1/2"},`)
  expect Scheme.from_json(mixed) fails :in_grade("E6", :beside_case_groups)
}

test "a shift can exchange one allowance for another" {
  grouped = """
    \{"name": "E6", "case_groups": [
      \{"name": "1", "requires": \{"registry work": "1/2"}, "allowance": "registry allowance"},
      \{"name": "2", "requires": \{"court minutes": "1/4"}, "allowance": "minutes allowance"},
      \{"name": "3", "requires": \{"registry work": "1/3"}}
    ]}
    """

  job = clerk(
    [
      process("Files kept", [task("Keep files", 60, "registry: ordinary")]),
      process("Hearings recorded", [task("Take minutes", 30, "minutes: verbatim")]),
      process("Post delivered", [task("Carry post", 10)]),
    ],
    grades: court_grades([e3, grouped]),
    title: "Session clerk",
  )

  expect reports.explain(job) == """
    Session clerk: E6 with minutes allowance
      under Court registries
      in case group E6/2

    Work processes
      Files kept: 60.00%
        - Keep files (60.00%, registry: ordinary)
        meets registry work, through "Keep files"
      Hearings recorded: 30.00%
        - Take minutes (30.00%, minutes: verbatim)
        meets court minutes, through "Take minutes"
      Post delivered: 10.00%
        - Carry post (10.00%)
        meets no criterion

    Time on each criterion
       60.00% registry work
       30.00% court minutes

    Grades
      E3: reached
      E6: reached
        case group E6/1: reached
          builds on E3
          needs 50.00% registry work, has 60.00% (10.00% to spare)
          carries registry allowance
        case group E6/2: reached
          builds on E3
          needs 25.00% court minutes, has 30.00% (5.00% to spare)
          carries minutes allowance
        case group E6/3: reached
          builds on E3
          needs 33.34% registry work, has 60.00% (26.66% to spare)

    Shifts of time that would change the grade
      from "Hearings recorded" to "Files kept"
        5.01% gives E6 with registry allowance
      from "Hearings recorded" to "Post delivered"
        5.01% gives E6 with registry allowance

    Disputed groupings
      none

    """
}
