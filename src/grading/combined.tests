// Reports under schemes in which a criterion combines others.
import ./samples { report }

const grades: Str = embed "../../examples/mixed_grades.json"
const example_job: Str = embed "../../examples/mixed_job.json"
const example_report: Str = embed "../../examples/mixed_report.txt"

test "two kinds of work reach a grade together that neither reaches alone" {
  expect report(grades, example_job) == example_report
}

// Adding up the two criteria's times would give 60%, and E6.
test "a process that meets two parts counts once" {
  job = """
    \{"title": "Session clerk", "processes": [
      \{"result": "Hearings held", "tasks": [
        \{"name": "Keep files", "percent": 20, "qualities": \{"registry": "ordinary"}},
        \{"name": "Take minutes", "percent": 10, "qualities": \{"minutes": "verbatim"}}
      ]},
      \{"result": "Post delivered", "tasks": [\{"name": "Carry post", "percent": 70}]}
    ]}
    """

  expect report(grades, job).starts_with("Session clerk: E3\n")
  expect report(grades, job).contains("""
    Time on each criterion
       30.00% registry work
       30.00% court minutes
       30.00% clerical work (combines registry work and court minutes)
    """)
  expect report(grades, job).contains("""
    from "Post delivered" to "Hearings held"
        20.00% gives E6
    """)
}

test "a part that's listed twice is counted and named once" {
  repeated = grades.replace(`"court minutes"]`, `"court minutes", "registry work"]`)
  expect repeated != grades
  expect report(repeated, example_job) == example_report
}
