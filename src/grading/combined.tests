// Reports under schemes in which a criterion combines others.
import ./samples { refusal, report }

const grades: Str = embed "../../examples/mixed_grades.json"
const example_job: Str = embed "../../examples/mixed_job.json"
const example_report: Str = embed "../../examples/mixed_report.txt"

test "two kinds of work reach a grade together that neither reaches alone" {
  expect report(grades, example_job) == example_report
}

// Adding up the two criteria's times would give 60%, and E6.
test "a process that meets two parts counts once" {
  job = """
    \{"title": "Session clerk", "processes": [
      \{"result": "Hearings held", "tasks": [
        \{"name": "Keep files", "percent": 20, "qualities": \{"registry": "ordinary"}},
        \{"name": "Take minutes", "percent": 10, "qualities": \{"minutes": "verbatim"}}
      ]},
      \{"result": "Post delivered", "tasks": [\{"name": "Carry post", "percent": 70}]}
    ]}
    """

  expect report(grades, job).starts_with("Session clerk: E3\n")
  expect report(grades, job).contains("""
    Time on each criterion
       30.00% registry work
       30.00% court minutes
       30.00% clerical work (combines registry work and court minutes)
    """)
  expect report(grades, job).contains("""
    from "Post delivered" to "Hearings held"
        20.00% gives E6
    """)
}

test "a part that's listed twice is counted and named once" {
  repeated = grades.replace(`"court minutes"]`, `"court minutes", "registry work"]`)
  expect repeated != grades
  expect report(repeated, example_job) == example_report
}

// A scheme with these further criteria after registry work and court minutes, and these grades
// above E3.
fn registries(criteria: Str, higher: Str) -> Text {
  """
    \{
      "title": "Court registries",
      "qualities": \{
        "registry": ["ordinary"],
        "minutes": ["verbatim"],
        "cash": ["handled"],
        "difficulty": ["special"]
      },
      "criteria": [
        \{"name": "registry work", "needs": \{"registry": "ordinary"}},
        \{"name": "court minutes", "needs": \{"minutes": "verbatim"}},
        {criteria}
      ],
      "grades": [\{"name": "E3", "requires": \{}}, {higher}]
    }
    """
}

test "three parts are named as they're listed, and rounding doesn't decide" {
  criteria = """
    \{"name": "cash work", "needs": \{"cash": "handled"}},
    \{"name": "office work", "combines": ["cash work", "registry work", "court minutes"]}
    """

  higher = """
    \{"name": "E5", "requires": \{"office work": "1/3"}}
    """

  job = """
    \{"title": "Messenger", "processes": [
      \{"result": "Files kept", "tasks": [
        \{"name": "Keep files", "percent": 11.11, "qualities": \{"registry": "ordinary"}}
      ]},
      \{"result": "Hearings recorded", "tasks": [
        \{"name": "Take minutes", "percent": 11.11, "qualities": \{"minutes": "verbatim"}}
      ]},
      \{"result": "Fees collected", "tasks": [
        \{"name": "Collect fees", "percent": 11.11, "qualities": \{"cash": "handled"}}
      ]},
      \{"result": "Post delivered", "tasks": [
        \{"name": "Carry post", "percent": 66.67}
      ]}
    ]}
    """

  expect report(registries(criteria, higher), job) == """
    Messenger: E3
      under Court registries

    Work processes
      Files kept: 11.11%
        - Keep files (11.11%, registry: ordinary)
        meets registry work, through "Keep files"
        meets office work
      Hearings recorded: 11.11%
        - Take minutes (11.11%, minutes: verbatim)
        meets court minutes, through "Take minutes"
        meets office work
      Fees collected: 11.11%
        - Collect fees (11.11%, cash: handled)
        meets cash work, through "Collect fees"
        meets office work
      Post delivered: 66.67%
        - Carry post (66.67%)
        meets no criterion

    Time on each criterion
       11.11% registry work
       11.11% court minutes
       11.11% cash work
       33.33% office work (combines cash work and registry work and court minutes)

    Grades
      E3: reached
      E5: not reached
        builds on E3
        needs 33.34% office work, has 33.33% (0.01% short)

    Shifts of time that would change the grade
      from "Post delivered" to "Files kept"
        0.01% gives E5
      from "Post delivered" to "Hearings recorded"
        0.01% gives E5
      from "Post delivered" to "Fees collected"
        0.01% gives E5

    Disputed groupings
      none

    """
}

test "a later criterion builds on a combined one" {
  criteria = """
    \{"name": "clerical work", "combines": ["registry work", "court minutes"]},
    \{
      "name": "difficult work",
      "builds_on": ["clerical work"],
      "needs": \{"difficulty": "special"}
    }
    """

  higher = """
    \{"name": "E6", "case_groups": [
      \{"name": "1", "requires": \{"clerical work": "1/2"}},
      \{"name": "2", "requires": \{"registry work": "1/2"}},
      \{"name": "3", "requires": \{"court minutes": "1/2"}},
      \{
        "name": "4",
        "builds_on": ["E6/1"],
        "requires": \{"difficult work": "1/5"},
        "allowance": "registry allowance"
      }
    ]}
    """

  job = """
    \{"title": "Senior clerk", "processes": [
      \{"result": "Files kept", "tasks": [
        \{"name": "Keep files", "percent": 30, "qualities": \{"registry": "ordinary"}}
      ]},
      \{"result": "Hearings recorded", "tasks": [
        \{
          "name": "Take minutes",
          "percent": 20,
          "qualities": \{"minutes": "verbatim", "difficulty": "special"}
        }
      ]},
      \{"result": "Post delivered", "tasks": [
        \{"name": "Carry secret post", "percent": 50, "qualities": \{"difficulty": "special"}}
      ]}
    ]}
    """

  expect report(registries(criteria, higher), job) == """
    Senior clerk: E6 with registry allowance
      under Court registries
      in case group E6/4

    Work processes
      Files kept: 30.00%
        - Keep files (30.00%, registry: ordinary)
        meets registry work, through "Keep files"
        meets clerical work
      Hearings recorded: 20.00%
        - Take minutes (20.00%, minutes: verbatim, difficulty: special)
        meets court minutes, through "Take minutes"
        meets clerical work
        meets difficult work, through "Take minutes"
      Post delivered: 50.00%
        - Carry secret post (50.00%, difficulty: special)
        misses difficult work, which builds on clerical work
        meets no criterion

    Time on each criterion
       30.00% registry work
       20.00% court minutes
       50.00% clerical work (combines registry work and court minutes)
       20.00% difficult work

    Grades
      E3: reached
      E6: reached
        case group E6/1: reached
          builds on E3
          needs 50.00% clerical work, has 50.00% (0.00% to spare)
        case group E6/2: not reached
          builds on E3
          needs 50.00% registry work, has 30.00% (20.00% short)
        case group E6/3: not reached
          builds on E3
          needs 50.00% court minutes, has 20.00% (30.00% short)
        case group E6/4: reached
          builds on E6/1
          needs 20.00% difficult work, has 20.00% (0.00% to spare)
          carries registry allowance

    Shifts of time that would change the grade
      from "Files kept" to "Post delivered"
        0.01% gives E3
      from "Hearings recorded" to "Files kept"
        0.01% gives E6
      from "Hearings recorded" to "Post delivered"
        0.01% gives E3

    Disputed groupings
      none

    """
}

test "a later criterion combines a combined one" {
  criteria = """
    \{"name": "clerical work", "combines": ["registry work", "court minutes"]},
    \{"name": "cash work", "needs": \{"cash": "handled"}},
    \{"name": "office work", "combines": ["clerical work", "cash work"]}
    """

  higher = """
    \{"name": "E5", "requires": \{"office work": "1/2"}},
    \{"name": "E6", "case_groups": [
      \{"name": "1", "requires": \{"clerical work": "1/2"}},
      \{"name": "2", "requires": \{"registry work": "1/2"}},
      \{"name": "3", "requires": \{"court minutes": "1/2"}}
    ]}
    """

  job = """
    \{"title": "Counter clerk", "processes": [
      \{"result": "Files kept", "tasks": [
        \{"name": "Keep files", "percent": 20, "qualities": \{"registry": "ordinary"}}
      ]},
      \{"result": "Hearings recorded", "tasks": [
        \{"name": "Take minutes", "percent": 15, "qualities": \{"minutes": "verbatim"}}
      ]},
      \{"result": "Fees collected", "tasks": [
        \{"name": "Collect fees", "percent": 25, "qualities": \{"cash": "handled"}}
      ]},
      \{"result": "Post delivered", "tasks": [
        \{"name": "Carry post", "percent": 40}
      ]}
    ]}
    """

  expect report(registries(criteria, higher), job) == """
    Counter clerk: E5
      under Court registries

    Work processes
      Files kept: 20.00%
        - Keep files (20.00%, registry: ordinary)
        meets registry work, through "Keep files"
        meets clerical work
        meets office work
      Hearings recorded: 15.00%
        - Take minutes (15.00%, minutes: verbatim)
        meets court minutes, through "Take minutes"
        meets clerical work
        meets office work
      Fees collected: 25.00%
        - Collect fees (25.00%, cash: handled)
        meets cash work, through "Collect fees"
        meets office work
      Post delivered: 40.00%
        - Carry post (40.00%)
        meets no criterion

    Time on each criterion
       20.00% registry work
       15.00% court minutes
       35.00% clerical work (combines registry work and court minutes)
       25.00% cash work
       60.00% office work (combines clerical work and cash work)

    Grades
      E3: reached
      E5: reached
        builds on E3
        needs 50.00% office work, has 60.00% (10.00% to spare)
      E6: not reached
        case group E6/1: not reached
          builds on E5
          needs 50.00% clerical work, has 35.00% (15.00% short)
        case group E6/2: not reached
          builds on E5
          needs 50.00% registry work, has 20.00% (30.00% short)
        case group E6/3: not reached
          builds on E5
          needs 50.00% court minutes, has 15.00% (35.00% short)

    Shifts of time that would change the grade
      from "Files kept" to "Post delivered"
        10.01% gives E3
      from "Hearings recorded" to "Post delivered"
        10.01% gives E3
      from "Fees collected" to "Files kept"
        15.00% gives E6
      from "Fees collected" to "Hearings recorded"
        15.00% gives E6
      from "Fees collected" to "Post delivered"
        10.01% gives E3
      from "Post delivered" to "Files kept"
        15.00% gives E6
      from "Post delivered" to "Hearings recorded"
        15.00% gives E6

    Disputed groupings
      none

    """
}

test "ended tasks and disputes change the time on a combined criterion" {
  job = """
    \{"title": "Hearings clerk", "processes": [
      \{"result": "Files kept", "tasks": [
        \{"name": "Keep files", "percent": 30, "qualities": \{"registry": "ordinary"}}
      ]},
      \{"result": "Hearings recorded", "tasks": [
        \{"name": "Take minutes", "percent": 15, "qualities": \{"minutes": "verbatim"}},
        \{"name": "Book rooms", "percent": 10}
      ]},
      \{"result": "Post delivered", "tasks": [
        \{"name": "Carry post", "percent": 40},
        \{"name": "Fetch files", "percent": 5}
      ]}
    ], "disputes": [
      \{
        "name": "Booking is separate",
        "new_results": ["Rooms booked"],
        "moves": \{"Book rooms": "Rooms booked"}
      },
      \{"name": "Fetching is filing", "moves": \{"Fetch files": "Files kept"}}
    ]}
    """

  expect report(grades, job) == """
    Hearings clerk: E6
      under Court registries
      in case group E6/1

    Work processes
      Files kept: 30.00%
        - Keep files (30.00%, registry: ordinary)
        meets registry work, through "Keep files"
        meets clerical work
      Hearings recorded: 25.00%
        - Take minutes (15.00%, minutes: verbatim)
        - Book rooms (10.00%)
        meets court minutes, through "Take minutes"
        meets clerical work
      Post delivered: 45.00%
        - Carry post (40.00%)
        - Fetch files (5.00%)
        meets no criterion

    Time on each criterion
       30.00% registry work
       25.00% court minutes
       55.00% clerical work (combines registry work and court minutes)

    Grades
      E3: reached
      E6: reached
        case group E6/1: reached
          builds on E3
          needs 50.00% clerical work, has 55.00% (5.00% to spare)
        case group E6/2: not reached
          builds on E3
          needs 50.00% registry work, has 30.00% (20.00% short)
        case group E6/3: not reached
          builds on E3
          needs 50.00% court minutes, has 25.00% (25.00% short)

    Shifts of time that would change the grade
      from "Files kept" to "Post delivered"
        5.01% gives E3
      from "Hearings recorded" to "Post delivered"
        5.01% gives E3
      from the task "Take minutes" to the rest of "Hearings recorded"
        all of its time gives E3
      from a task of another process to "Files kept"
        all of "Take minutes" gives E3

    Disputed groupings
      "Booking is separate" alone gives E3
        court minutes goes from 25.00% to 15.00%
        clerical work goes from 55.00% to 45.00%
      "Booking is separate" and "Fetching is filing" together give E6
        registry work goes from 30.00% to 35.00%
        court minutes goes from 25.00% to 15.00%
        clerical work goes from 55.00% to 50.00%
      "Fetching is filing" alone leaves the grade as it is

    """
}

test "a mistake in a combined criterion is refused by its name" {
  (fields, mistake) = each(
    (
      `["registry work", "cash work"]`,
      `combines "cash work", which isn't a criterion that's defined before it`,
    ),
    (
      `["registry work", "court minutes"], "needs": {"difficulty": "special"}`,
      "has combines beside needs or builds_on",
    ),
    ("[]", "has an empty combines"),
  )
  criteria = """
    \{"name": "clerical work", "combines": {fields}},
    \{"name": "cash work", "needs": \{"cash": "handled"}}
    """

  higher = `{"name": "E6", "requires": {"clerical work": "1/2"}}`
  expect refusal(registries(criteria, higher)) == "criterion \"clerical work\" {mistake}"
}
