// Which disputes are listed as changing the pay, and what the report says of them. Mergers that
// follow one another are in mergers.tests.
import ./reports
import ./samples {
  clerk, court_grades, dispute, disputed_groupings, grades_to_e8, numbered, process, read_job, task,
}

const thorough = "knowledge: thorough"

const files = "Files kept"
const costs = "Costs fixed"
const post = "Post delivered"
const copies = "Copies made"
const scans = "Scans made"

fn summary(job: Job, together: Together = default_together) -> List<Text> {
  decisive(job, together)
    .map(outcome => "{outcome.upheld.join(" + ")}: {job.scheme.pay_name(outcome.pay)}")
}

test "a split or a move can lower or raise the grade" {
  expect summary(read_job()) == [
    "Hardship cases are separate: E6",
    "Advice is part of an application: E9a",
    "Checking is part of filing: E6",
    "Hardship cases are separate + Advice is part of an application: E6",
    // With both, only 20 + 3 + 10 + 7.5 = 40.5% calls for varied knowledge.
    "Advice is part of an application + Checking is part of filing: E5",
    "Hardship cases are separate + Advice is part of an application + Checking is part of filing: E5",
  ]
}

test "disputes can change the grade together where none does alone" {
  job = clerk(numbered([(35, thorough), (5, ""), (5, ""), (5, ""), (50, "")]), [
    dispute("A", [("T1", "P0")]),
    dispute("B", [("T2", "P0")]),
    dispute("C", [("T3", "P0")]),
  ])
  expect summary(job) == ["A + B + C: E5"]
  expect summary(job, together: 2).is_empty()
}

test "disputes that disagree aren't combined" {
  both = dispute("A", [("T1", "P0"), ("T2", "P3")])
  job = clerk(numbered([(40, thorough), (5, ""), (5, ""), (50, "")]), [
    both,
    dispute("B", [("T2", "P0")]),
  ])
  expect summary(job).is_empty()
}

test "a merged process can meet a criterion that neither part did" {
  job = clerk(numbered([(50, "judgment: independent"), (50, "knowledge: varied")]), [
    dispute("A", [("T0", "P1")]),
  ])
  expect summary(job) == ["A: E9a"]
}

test "the report tells what disputes do together from what they do alone" {
  job = clerk(numbered([(40, "knowledge: thorough"), (5, ""), (5, ""), (50, "")]), [
    dispute("A", [("T1", "P0")]),
    dispute("B", [("T2", "P0")]),
  ])

  expect reports.explain(job).ends_with("""
    Disputed groupings
      "A" and "B" together give E5
        thorough knowledge goes from 40.00% to 50.00%
      "A" alone leaves the grade as it is
      "B" alone leaves the grade as it is

    """)
}

test "disputes that cancel each other are shown with the present pay" {
  job = clerk(
    [
      process(files, [task("Keep files", 45, "registry: ordinary"), task("Copy files", 10)]),
      process(post, [task("Sort post", 10), task("Carry post", 35)]),
    ],
    [dispute("X", [("Copy files", post)]), dispute("Y", [("Sort post", files)])],
    grades_to_e8,
  )

  expect disputed_groupings(job) == [
    `"X" alone gives E3`,
    "registry work goes from 55.00% to 45.00%",
    `"X" and "Y" together give E6`,
    `"Y" alone leaves the grade as it is`,
  ]
}

// X, Y and Z are shown though X and Y each give their pay, since X and Z together don't.
test "a combination is shown unless each of its largest listed parts gives its pay" {
  job = clerk(
    [
      process(files, [
        task("Keep files", 20, "registry: ordinary"),
        task("Copy files", 10),
        task("Label files", 4),
      ]),
      process(costs, [task("Fix costs", 21, "registry: difficult")]),
      process(post, [task("Sort post", 7), task("Carry post", 38)]),
    ],
    [
      dispute("X", [("Copy files", post)]),
      dispute("Y", [("Keep files", costs)]),
      dispute("Z", [("Sort post", files)]),
      dispute("W", [("Label files", post)]),
    ],
    grades_to_e8,
  )

  expect disputed_groupings(job) == [
    `"X" alone gives E3`,
    "registry work goes from 55.00% to 45.00%",
    `"Y" alone gives E3`,
    "registry work goes from 55.00% to 41.00%",
    "difficult work goes from 21.00% to 41.00%",
    `"X" and "Z" together give E6`,
    "registry work goes from 55.00% to 52.00%",
    `"X" and "Y" and "Z" together give E3`,
    "registry work goes from 55.00% to 41.00%",
    "difficult work goes from 21.00% to 41.00%",
    `"X" and "Z" and "W" together give E3`,
    "registry work goes from 55.00% to 48.00%",
    `"Z" alone leaves the grade as it is`,
    `"W" alone leaves the grade as it is`,
  ]
}

fn copying_clerk() -> Job {
  clerk(
    [
      process(files, [task("Keep files", 30, "registry: ordinary")]),
      process(copies, [task("Copy files", 10), task("Bind copies", 5)]),
      process(scans, [task("Scan files", 10)]),
      process(post, [task("Carry post", 45)]),
    ],
    [
      dispute("X", [("Bind copies", files), ("Copy files", files)]),
      dispute("Y", [("Bind copies", scans), ("Copy files", scans)]),
      dispute("Z", [("Bind copies", scans)]),
    ],
    grades_to_e8,
  )
}

test "disputes that disagree are named, with the first such task in the job's order" {
  expect disputed_groupings(copying_clerk(), together: 2) == [
    `"X" alone leaves the grade as it is`,
    `"Y" alone leaves the grade as it is`,
    `"Z" alone leaves the grade as it is`,
    `"X" and "Y" disagree over "Copy files", so weren't tried together`,
    `"X" and "Z" disagree over "Bind copies", so weren't tried together`,
    "combinations of more than 2 disputes weren't tried",
  ]
}

test "disagreements aren't named if disputes are only tried alone" {
  expect disputed_groupings(copying_clerk(), together: 1) == [
    `"X" alone leaves the grade as it is`,
    `"Y" alone leaves the grade as it is`,
    `"Z" alone leaves the grade as it is`,
    "combinations of more than 1 dispute weren't tried",
  ]
}

test "disputes that propose the same new result share one process" {
  job = clerk(
    [
      process("Files kept", [
        task("Keep files", 30, "registry: ordinary"),
        task("Check appeals", 1, "registry: ordinary"),
      ]),
      process("Post delivered", [task("Log appeals", 25), task("Carry post", 44)]),
    ],
    [
      dispute("X", [("Check appeals", "Appeals handled")], new_results: ["Appeals handled"]),
      dispute("Y", [("Log appeals", "Appeals handled")], new_results: ["Appeals handled"]),
    ],
    grades: court_grades(),
    title: "Registry clerk",
  )

  expect reports.explain(job) == """
    Registry clerk: E3
      under Court registries

    Work processes
      Files kept: 31.00%
        - Keep files (30.00%, registry: ordinary)
        - Check appeals (1.00%, registry: ordinary)
        meets registry work, through "Keep files"
      Post delivered: 69.00%
        - Log appeals (25.00%)
        - Carry post (44.00%)
        meets no criterion

    Time on each criterion
       31.00% registry work
        0.00% court minutes

    Grades
      E3: reached
      E6: not reached
        builds on E3
        needs 50.00% registry work, has 31.00% (19.00% short)

    Shifts of time that would change the grade
      from "Post delivered" to "Files kept"
        19.00% gives E6

    Disputed groupings
      "X" and "Y" together give E6
        registry work goes from 31.00% to 56.00%
      "X" alone leaves the grade as it is
      "Y" alone leaves the grade as it is

    """
}
