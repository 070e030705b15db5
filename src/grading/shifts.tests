// Which shifts of time and ended tasks are listed as changing the pay, and what the report says of
// them.
import json
import ./reports
import ./samples {
  clerk, court_grades, e3, e6, grades_json, grades_to_e8, job_json, numbered, process, read_job,
  shifts_of_time, task,
}

const files = "Files kept"
const costs = "Costs fixed"
const post = "Post delivered"

fn summary(job: Job) -> List<Text> {
  between_processes(job).map(shift => {
    points = shift.tipping_points.map(point => "{point.time} {job.scheme.pay_name(point.pay)}")
    "{shift.from.join("+")} > {shift.to.join("+")}: {points.join(", ")}"
  })
}

test "a shift lists each grade that it passes through" {
  expect summary(read_job()) == [
    "Applications decided > Citizens advised: 9.17 E6",
    "Applications decided > Files archived: 9.17 E6, 27.51 E3",
    "Citizens advised > Applications decided: 7.50 E9a",
    "Citizens advised > Objections answered: 7.50 E9a",
    "Citizens advised > Files archived: 27.51 E3",
    "Files archived > Applications decided: 7.50 E9a",
    "Files archived > Objections answered: 7.50 E9a",
  ]
}

test "processes that are alike can give more time than any one of them has" {
  job = clerk(numbered([(25, ""), (25, ""), (20, "knowledge: thorough"), (25, ""), (5, "")]))
  expect summary(job) == ["P0+P1+P3+P4 > P2: 30.00 E5"]
}

test "a shift may take all of a process, or one hundredth" {
  job = clerk(numbered([(49.99, "knowledge: thorough"), (0.01, "knowledge: varied"), (50, "")]))
  expect summary(job)
    == ["P0 > P1: 49.99 E6", "P0 > P2: 0.01 E3", "P1 > P2: 0.01 E3", "P2 > P1: 49.99 E6"]
}

test "one process has nowhere to shift time to" {
  expect summary(clerk(numbered([(100, "")]))).is_empty()
}

test "a task is decisive if the grade falls without it" {
  expect within_processes(read_job()) == [
    DecisiveTask {
      name: "Decide hardship cases",
      process: "Applications decided",
      pay: Pay { grade: 2 },
    },
    DecisiveTask { name: "Advise applicants", process: "Citizens advised", pay: Pay { grade: 1 } },
  ]
}

test "a task isn't decisive if another shows the same quality" {
  job = read_job(job_json.replace("thorough", "varied"))
  expect within_processes(job).map(decisive => decisive.name) == ["Decide hardship cases"]
}

test "a process's only task has nowhere to shift time to" {
  expect within_processes(clerk(numbered([(100, "knowledge: varied")]))).is_empty()
}

test "a task's time can go to a process that's like its own" {
  job = clerk([
    process("P0", [task("key", 10, "knowledge: thorough"), task("rest", 5)]),
    process("P1", [task("T1", 35, "knowledge: thorough")]),
    process("P2", [task("T2", 50)]),
  ])

  expect out_of_processes(job)
    == [Handover { to: ["P0", "P1"], tasks: [EndedTask { name: "key", pay: Pay { grade: 0 } }] }]
}

// The least shift from "Applications decided" to "Files archived" is shown as 9.17%.
test "the report shows that a task's time changes the grade when it goes to another process" {
  var job = json.decode<jobs.Description>(job_json)
  job.disputes.clear()
  hardship_cases = job.processes[0].tasks.remove(2)
  job.processes[3].tasks[0].percent += hardship_cases.percent
  expect hardship_cases.percent == 3
  expect reports.explain(Job.new(Scheme.from_json(grades_json), job))
    .starts_with("Housing benefit officer: E6\n")

  expect reports.explain(read_job()).contains("""
    from a task of another process to "Files archived"
        all of "Decide hardship cases" gives E6
    """)
}

test "sets of the same size are in the job's order, and each is listed once" {
  job = clerk([
    process("P0", [
      task("Weigh", 1, "judgment: independent"),
      task("Read", 1, "knowledge: varied"),
      task("Check", 1, "knowledge: varied"),
      task("Decide", 1, "judgment: independent"),
      task("File", 96),
    ]),
  ])

  expect sets_within_processes(job).map(set => (set.names.join("+"), job.scheme.pay_name(set.pay)))
    == [("Weigh+Decide", "E6"), ("Read+Check", "E3")]
}

test "short tasks that carry a grade between them are shown" {
  job = clerk(
    [
      process(files, [
        task("Open files", 1, "registry: ordinary"),
        task("Close files", 1, "registry: ordinary"),
        task("Shelve files", 98),
      ]),
    ],
    grades: grades_to_e8,
  )

  expect shifts_of_time(job) == [
    `from the tasks "Open files" and "Close files" to the rest of "Files kept"`,
    "all of their time gives E3",
  ]
}

test "each level has its set of tasks, and the smaller comes first" {
  job = clerk(
    [
      process(files, [
        task("Open files", 2, "registry: ordinary"),
        task("Fix costs", 1, "registry: difficult"),
        task("Check appeals", 1, "registry: difficult"),
        task("Shelve files", 56),
      ]),
      process(post, [task("Carry post", 40)]),
    ],
    grades: grades_to_e8,
  )

  expect shifts_of_time(job) == [
    `from "Files kept" to "Post delivered"`,
    "10.01% gives E3",
    `from the tasks "Fix costs" and "Check appeals" to the rest of "Files kept"`,
    "all of their time gives E6",
    `from the tasks "Open files" and "Fix costs" and "Check appeals" to the rest of "Files kept"`,
    "all of their time gives E3",
  ]
}

test "a set isn't shown if one of its tasks gives the same pay, or if it's the whole process" {
  job = clerk(
    [
      process(costs, [
        task("Fix costs", 2, "registry: difficult"),
        task("Send bills", 3, "registry: ordinary"),
        task("Copy bills", 30),
      ]),
      process(files, [
        task("Open files", 25, "registry: ordinary"),
        task("Close files", 30, "registry: ordinary"),
      ]),
      process(post, [task("Carry post", 10)]),
    ],
    grades: grades_to_e8,
  )

  expect shifts_of_time(job) == [
    `from "Costs fixed" to "Files kept"`,
    "1.67% gives E6",
    `from "Costs fixed" to "Post delivered"`,
    "1.67% gives E6",
    `from "Files kept" to "Post delivered"`,
    "40.01% gives E3",
    `from the task "Fix costs" to the rest of "Costs fixed"`,
    "all of its time gives E6",
  ]
}

test "a job whose work is all alike isn't said to be safe from every shift" {
  job = clerk(
    [
      process(files, [task("Keep files", 60, "registry: ordinary")]),
      process("Registers kept", [task("Keep registers", 40, "registry: ordinary")]),
    ],
    grades: grades_to_e8,
  )

  expect shifts_of_time(job)
    == ["no single shift among the present processes would; see the margins under Grades"]
}

test "the sets of two qualities go by their first tasks, and each gives its own pay" {
  both = `{"name": "session work", "needs": {"registry": "ordinary", "minutes": "verbatim"}}`
  e7 = `{"name": "E7", "requires": {"session work": "1/2"}}`
  job = clerk(
    [
      process("Hearings held", [
        task("Take minutes", 2, "minutes: verbatim"),
        task("Open files", 1, "registry: ordinary"),
        task("Close files", 1, "registry: ordinary"),
        task("Correct minutes", 1, "minutes: verbatim"),
        task("Usher parties", 95),
      ]),
    ],
    grades: court_grades([e3, e6, e7], both),
    title: "Hearings clerk",
  )

  expect reports.explain(job) == """
    Hearings clerk: E7
      under Court registries

    Work processes
      Hearings held: 100.00%
        - Take minutes (2.00%, minutes: verbatim)
        - Open files (1.00%, registry: ordinary)
        - Close files (1.00%, registry: ordinary)
        - Correct minutes (1.00%, minutes: verbatim)
        - Usher parties (95.00%)
        meets registry work, through "Open files"
        meets session work, through "Open files" and "Take minutes"

    Time on each criterion
      100.00% registry work
      100.00% session work

    Grades
      E3: reached
      E6: reached
        builds on E3
        needs 50.00% registry work, has 100.00% (50.00% to spare)
      E7: reached
        builds on E6
        needs 50.00% session work, has 100.00% (50.00% to spare)

    Shifts of time that would change the grade
      from the tasks "Take minutes" and "Correct minutes" to the rest of "Hearings held"
        all of their time gives E6
      from the tasks "Open files" and "Close files" to the rest of "Hearings held"
        all of their time gives E3

    Disputed groupings
      none

    """
}

test "a shift can gain a grade and then lose it, and an ended task may keep the present pay" {
  both = `{"name": "E6", "requires": {"registry work": "1/2", "court minutes": "1/4"}}`
  job = clerk(
    [
      process("Files kept", [task("Keep files", 45, "registry: ordinary")]),
      process("Hearings recorded", [
        task("Take minutes", 5, "minutes: verbatim"),
        task("Book rooms", 30),
      ]),
      process("Post delivered", [task("Carry post", 20)]),
    ],
    grades: court_grades([e3, both]),
    title: "Counter clerk",
  )

  expect reports.explain(job) == """
    Counter clerk: E3
      under Court registries

    Work processes
      Files kept: 45.00%
        - Keep files (45.00%, registry: ordinary)
        meets registry work, through "Keep files"
      Hearings recorded: 35.00%
        - Take minutes (5.00%, minutes: verbatim)
        - Book rooms (30.00%)
        meets court minutes, through "Take minutes"
      Post delivered: 20.00%
        - Carry post (20.00%)
        meets no criterion

    Time on each criterion
       45.00% registry work
       35.00% court minutes

    Grades
      E3: reached
      E6: not reached
        builds on E3
        needs 50.00% registry work, has 45.00% (5.00% short)
        needs 25.00% court minutes, has 35.00% (10.00% to spare)

    Shifts of time that would change the grade
      from "Hearings recorded" to "Files kept"
        5.00% gives E6
        10.01% gives E3
      from "Post delivered" to "Files kept"
        5.00% gives E6
      from a task of another process to "Files kept"
        all of "Take minutes" gives E3

    Disputed groupings
      none

    """
}
