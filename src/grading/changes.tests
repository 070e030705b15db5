// What the report's last two parts say would change the grade of a registry clerk.
import ./jobs { Job }
import ./samples { clerk, dispute, disputed_groupings, process, shifts_of_time, task }

const grades = """
  \{
    "title": "Court registries",
    "qualities": \{"registry": ["ordinary", "difficult"]},
    "criteria": [
      \{"name": "registry work", "needs": \{"registry": "ordinary"}},
      \{"name": "difficult work", "needs": \{"registry": "difficult"}}
    ],
    "grades": [
      \{"name": "E3", "requires": \{}},
      \{"name": "E6", "requires": \{"registry work": "1/2"}},
      \{"name": "E8", "requires": \{"difficult work": "1/3"}}
    ]
  }
  """

const files = "Files kept"
const costs = "Costs fixed"
const post = "Post delivered"

const ordinary = "registry: ordinary"
const difficult = "registry: difficult"

test "disputes that cancel each other are shown with the present pay" {
  job = clerk(
    [
      process(files, [task("Keep files", 45, ordinary), task("Copy files", 10)]),
      process(post, [task("Sort post", 10), task("Carry post", 35)]),
    ],
    [dispute("X", [("Copy files", post)]), dispute("Y", [("Sort post", files)])],
    grades,
  )

  expect disputed_groupings(job) == [
    `"X" alone gives E3`,
    "registry work goes from 55.00% to 45.00%",
    `"X" and "Y" together give E6`,
    `"Y" alone leaves the grade as it is`,
  ]
}

// X, Y and Z are shown though X and Y each give their pay, since X and Z together don't.
test "a combination is shown unless each of its largest listed parts gives its pay" {
  job = clerk(
    [
      process(files, [
        task("Keep files", 20, ordinary),
        task("Copy files", 10),
        task("Label files", 4),
      ]),
      process(costs, [task("Fix costs", 21, difficult)]),
      process(post, [task("Sort post", 7), task("Carry post", 38)]),
    ],
    [
      dispute("X", [("Copy files", post)]),
      dispute("Y", [("Keep files", costs)]),
      dispute("Z", [("Sort post", files)]),
      dispute("W", [("Label files", post)]),
    ],
    grades,
  )

  expect disputed_groupings(job) == [
    `"X" alone gives E3`,
    "registry work goes from 55.00% to 45.00%",
    `"Y" alone gives E3`,
    "registry work goes from 55.00% to 41.00%",
    "difficult work goes from 21.00% to 41.00%",
    `"X" and "Z" together give E6`,
    "registry work goes from 55.00% to 52.00%",
    `"X" and "Y" and "Z" together give E3`,
    "registry work goes from 55.00% to 41.00%",
    "difficult work goes from 21.00% to 41.00%",
    `"X" and "Z" and "W" together give E3`,
    "registry work goes from 55.00% to 48.00%",
    `"Z" alone leaves the grade as it is`,
    `"W" alone leaves the grade as it is`,
  ]
}

const copies = "Copies made"
const scans = "Scans made"

fn copying_clerk() -> Job {
  clerk(
    [
      process(files, [task("Keep files", 30, ordinary)]),
      process(copies, [task("Copy files", 10), task("Bind copies", 5)]),
      process(scans, [task("Scan files", 10)]),
      process(post, [task("Carry post", 45)]),
    ],
    [
      dispute("X", [("Bind copies", files), ("Copy files", files)]),
      dispute("Y", [("Bind copies", scans), ("Copy files", scans)]),
      dispute("Z", [("Bind copies", scans)]),
    ],
    grades,
  )
}

test "disputes that disagree are named, with the first such task in the job's order" {
  expect disputed_groupings(copying_clerk(), together: 2) == [
    `"X" alone leaves the grade as it is`,
    `"Y" alone leaves the grade as it is`,
    `"Z" alone leaves the grade as it is`,
    `"X" and "Y" disagree over "Copy files", so weren't tried together`,
    `"X" and "Z" disagree over "Bind copies", so weren't tried together`,
    "combinations of more than 2 disputes weren't tried",
  ]
}

test "disagreements aren't named if disputes are only tried alone" {
  expect disputed_groupings(copying_clerk(), together: 1) == [
    `"X" alone leaves the grade as it is`,
    `"Y" alone leaves the grade as it is`,
    `"Z" alone leaves the grade as it is`,
    "combinations of more than 1 dispute weren't tried",
  ]
}

test "short tasks that carry a grade between them are shown" {
  job = clerk(
    [
      process(files, [
        task("Open files", 1, ordinary),
        task("Close files", 1, ordinary),
        task("Shelve files", 98),
      ]),
    ],
    grades: grades,
  )

  expect shifts_of_time(job) == [
    `from the tasks "Open files" and "Close files" to the rest of "Files kept"`,
    "all of their time gives E3",
  ]
}

test "each level has its set of tasks, and the smaller comes first" {
  job = clerk(
    [
      process(files, [
        task("Open files", 2, ordinary),
        task("Fix costs", 1, difficult),
        task("Check appeals", 1, difficult),
        task("Shelve files", 56),
      ]),
      process(post, [task("Carry post", 40)]),
    ],
    grades: grades,
  )

  expect shifts_of_time(job) == [
    `from "Files kept" to "Post delivered"`,
    "10.01% gives E3",
    `from the tasks "Fix costs" and "Check appeals" to the rest of "Files kept"`,
    "all of their time gives E6",
    `from the tasks "Open files" and "Fix costs" and "Check appeals" to the rest of "Files kept"`,
    "all of their time gives E3",
  ]
}

test "a set isn't shown if one of its tasks gives the same pay, or if it's the whole process" {
  job = clerk(
    [
      process(costs, [
        task("Fix costs", 2, difficult),
        task("Send bills", 3, ordinary),
        task("Copy bills", 30),
      ]),
      process(files, [task("Open files", 25, ordinary), task("Close files", 30, ordinary)]),
      process(post, [task("Carry post", 10)]),
    ],
    grades: grades,
  )

  expect shifts_of_time(job) == [
    `from "Costs fixed" to "Files kept"`,
    "1.67% gives E6",
    `from "Costs fixed" to "Post delivered"`,
    "1.67% gives E6",
    `from "Files kept" to "Post delivered"`,
    "40.01% gives E3",
    `from the task "Fix costs" to the rest of "Costs fixed"`,
    "all of its time gives E6",
  ]
}

test "a job whose work is all alike isn't said to be safe from every shift" {
  job = clerk(
    [
      process(files, [task("Keep files", 60, ordinary)]),
      process("Registers kept", [task("Keep registers", 40, ordinary)]),
    ],
    grades: grades,
  )

  expect shifts_of_time(job)
    == ["no single shift among the present processes would; see the margins under Grades"]
}
