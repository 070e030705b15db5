// Whole reports under a scheme with several ways into E9b, of which E10 builds on just one.
import ./samples { report }
import ./schemes { Scheme }

const grades = """
  \{
    "title": "General administration",
    "qualities": \{
      "knowledge": ["varied", "comprehensive"],
      "training": ["college"],
      "responsibility": ["special"],
      "significance": ["special"]
    },
    "criteria": [
      \{"name": "varied knowledge", "needs": \{"knowledge": "varied"}},
      \{"name": "comprehensive knowledge", "needs": \{"knowledge": "comprehensive"}},
      \{"name": "college work", "needs": \{"training": "college"}},
      \{"name": "special responsibility", "needs": \{"responsibility": "special"}},
      \{
        "name": "special significance",
        "builds_on": ["special responsibility"],
        "needs": \{"significance": "special"}
      }
    ],
    "grades": [
      \{"name": "E3", "requires": \{}},
      \{"name": "E6", "requires": \{"varied knowledge": "1/2"}},
      \{"name": "E9b", "case_groups": [
        \{"name": "3", "builds_on": [], "requires": \{"college work": "1/2"}},
        \{"name": "2", "requires": \{"comprehensive knowledge": "1/2"}},
        \{
          "name": "1",
          "builds_on_any": ["E9b/2", "E9b/3"],
          "requires": \{"special responsibility": "1/2"}
        }
      ]},
      \{"name": "E10", "builds_on": ["E9b/1"], "requires": \{"special significance": "1/3"}}
    ]
  }
  """

test "either alternative leads on to the higher grade" {
  job = """
    \{"title": "Grants officer", "processes": [
      \{"result": "Grants decided", "tasks": [
        \{"name": "Decide grants", "percent": 40, "qualities": \{
          "training": "college", "responsibility": "special", "significance": "special"
        }}
      ]},
      \{"result": "Spending audited", "tasks": [
        \{"name": "Audit accounts", "percent": 60, "qualities": \{
          "training": "college", "responsibility": "special"
        }}
      ]}
    ]}
    """

  expect report(grades, job) == """
    Grants officer: E10
      under General administration

    Work processes
      Grants decided: 40.00%
        - Decide grants (40.00%, training: college, responsibility: special, significance: special)
        meets college work, through "Decide grants"
        meets special responsibility, through "Decide grants"
        meets special significance, through "Decide grants"
      Spending audited: 60.00%
        - Audit accounts (60.00%, training: college, responsibility: special)
        meets college work, through "Audit accounts"
        meets special responsibility, through "Audit accounts"

    Time on each criterion
        0.00% varied knowledge
        0.00% comprehensive knowledge
      100.00% college work
      100.00% special responsibility
       40.00% special significance

    Grades
      E3: reached
      E6: not reached
        builds on E3
        needs 50.00% varied knowledge, has 0.00% (50.00% short)
      E9b: reached
        case group E9b/3: reached
          needs 50.00% college work, has 100.00% (50.00% to spare)
        case group E9b/2: not reached
          builds on E6, which isn't reached
          needs 50.00% comprehensive knowledge, has 0.00% (50.00% short)
        case group E9b/1: reached
          builds on E9b/2 or E9b/3, through E9b/3
          needs 50.00% special responsibility, has 100.00% (50.00% to spare)
      E10: reached
        builds on E9b/1
        needs 33.34% special significance, has 40.00% (6.66% to spare)

    Shifts of time that would change the grade
      from "Grants decided" to "Spending audited"
        6.67% gives E9b

    Disputed groupings
      none

    """
}

test "no case group stands in for the one that's named" {
  job = """
    \{"title": "Planning officer", "processes": [
      \{"result": "Plans approved", "tasks": [
        \{"name": "Approve plans", "percent": 40, "qualities": \{
          "knowledge": "comprehensive", "responsibility": "special", "significance": "special"
        }}
      ]},
      \{"result": "Builders advised", "tasks": [
        \{"name": "Advise builders", "percent": 60, "qualities": \{
          "knowledge": "comprehensive", "training": "college"
        }}
      ]}
    ]}
    """

  expect report(grades, job) == """
    Planning officer: E9b
      under General administration
      in case group E9b/2

    Work processes
      Plans approved: 40.00%
        - Approve plans (40.00%, knowledge: comprehensive, responsibility: special, significance: special)
        meets varied knowledge, through "Approve plans"
        meets comprehensive knowledge, through "Approve plans"
        meets special responsibility, through "Approve plans"
        meets special significance, through "Approve plans"
      Builders advised: 60.00%
        - Advise builders (60.00%, knowledge: comprehensive, training: college)
        meets varied knowledge, through "Advise builders"
        meets comprehensive knowledge, through "Advise builders"
        meets college work, through "Advise builders"

    Time on each criterion
      100.00% varied knowledge
      100.00% comprehensive knowledge
       60.00% college work
       40.00% special responsibility
       40.00% special significance

    Grades
      E3: reached
      E6: reached
        builds on E3
        needs 50.00% varied knowledge, has 100.00% (50.00% to spare)
      E9b: reached
        case group E9b/3: reached
          needs 50.00% college work, has 60.00% (10.00% to spare)
        case group E9b/2: reached
          builds on E6
          needs 50.00% comprehensive knowledge, has 100.00% (50.00% to spare)
        case group E9b/1: not reached
          builds on E9b/2 or E9b/3, through E9b/2
          needs 50.00% special responsibility, has 40.00% (10.00% short)
      E10: not reached
        builds on E9b/1, which isn't reached
        needs 33.34% special significance, has 40.00% (6.66% to spare)

    Shifts of time that would change the grade
      from "Builders advised" to "Plans approved"
        10.00% gives E10

    Disputed groupings
      none

    """
}

test "a case group isn't reached without one of its alternatives" {
  job = """
    \{"title": "Cashier", "processes": [
      \{"result": "Payments released", "tasks": [
        \{"name": "Release payments", "percent": 55, "qualities": \{
          "knowledge": "varied", "responsibility": "special", "significance": "special"
        }}
      ]},
      \{"result": "Accounts closed", "tasks": [
        \{"name": "Close accounts", "percent": 45, "qualities": \{
          "knowledge": "comprehensive", "responsibility": "special"
        }}
      ]}
    ]}
    """

  expect report(grades, job) == """
    Cashier: E6
      under General administration

    Work processes
      Payments released: 55.00%
        - Release payments (55.00%, knowledge: varied, responsibility: special, significance: special)
        meets varied knowledge, through "Release payments"
        meets special responsibility, through "Release payments"
        meets special significance, through "Release payments"
      Accounts closed: 45.00%
        - Close accounts (45.00%, knowledge: comprehensive, responsibility: special)
        meets varied knowledge, through "Close accounts"
        meets comprehensive knowledge, through "Close accounts"
        meets special responsibility, through "Close accounts"

    Time on each criterion
      100.00% varied knowledge
       45.00% comprehensive knowledge
        0.00% college work
      100.00% special responsibility
       55.00% special significance

    Grades
      E3: reached
      E6: reached
        builds on E3
        needs 50.00% varied knowledge, has 100.00% (50.00% to spare)
      E9b: not reached
        case group E9b/3: not reached
          needs 50.00% college work, has 0.00% (50.00% short)
        case group E9b/2: not reached
          builds on E6
          needs 50.00% comprehensive knowledge, has 45.00% (5.00% short)
        case group E9b/1: not reached
          builds on E9b/2 or E9b/3, none of which is reached
          needs 50.00% special responsibility, has 100.00% (50.00% to spare)
      E10: not reached
        builds on E9b/1, which isn't reached
        needs 33.34% special significance, has 55.00% (21.66% to spare)

    Shifts of time that would change the grade
      from "Payments released" to "Accounts closed"
        5.00% gives E10
        21.67% gives E9b

    Disputed groupings
      none

    """
}

test "a case group's own grade can't be one of its alternatives" {
  circular = grades.replace(`"E9b/3"]`, `"E9b"]`)
  expect Scheme.from_json(circular) fails :in_case_group("E9b/1", :misplaced(:unknown_base("E9b")))
}
