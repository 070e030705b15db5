// What the report says of a registry clerk whose processes are merged by several disputes.
import ./jobs { Description, Dispute, Job, ProcessDescription, TaskDescription }
import ./reports
import ./schemes { Scheme }
import ./shares { Share }

const clerical_grades = """
  \{
    "title": "Clerical grades",
    "qualities": \{"knowledge": ["thorough", "varied"]},
    "criteria": [
      \{"name": "thorough knowledge", "needs": \{"knowledge": "thorough"}},
      \{"name": "varied knowledge", "needs": \{"knowledge": "varied"}}
    ],
    "grades": [
      \{"name": "E3", "requires": \{}},
      \{"name": "E5", "requires": \{"thorough knowledge": "1/2"}},
      \{"name": "E6", "requires": \{"varied knowledge": "1/2"}}
    ]
  }
  """

const cases = "Cases managed"
const files = "Files kept"
const post = "Post handled"
const calls = "Calls answered"

fn task(name: Str, percent: Share, knowledge: Text? = none) -> TaskDescription {
  var qualities = Map<Text, Text>()
  if knowledge is some(level) { qualities["knowledge"] = level }
  TaskDescription { name, percent, qualities }
}

fn dispute(name: Str, moves: List<(Text, Text)>, new_results: List<Text> = []) -> Dispute {
  Dispute { name, moves: Map.of_pairs(moves), new_results }
}

// The tasks of each process.
data Clerk {
  in_cases: List<TaskDescription> = [task("Check deadlines", 30, "thorough")],
  in_files: List<TaskDescription> = [task("File papers", 15)],
  in_post: List<TaskDescription> = [task("Open post", 10)],
  in_calls: List<TaskDescription> = [task("Answer calls", 45)],
}

fn Clerk.job(self, disputes: List<Dispute>) -> Job {
  processes: List<ProcessDescription> = [
    ProcessDescription { name: cases, tasks: @in_cases },
    ProcessDescription { name: files, tasks: @in_files },
    ProcessDescription { name: post, tasks: @in_post },
    ProcessDescription { name: calls, tasks: @in_calls },
  ]

  description = Description { title: "Registry clerk", processes, disputes }
  Job.new(Scheme.from_json(clerical_grades), description)
}

// The last section of the report, without its indentation.
fn Clerk.disputed_groupings(self, disputes: List<Dispute>) -> List<Text> {
  report = reports.explain(@job(disputes))
  (_, some(section)) = report.cut_text("\nDisputed groupings\n") else panic("no such section")
  section.lines().map(line => line.trim())
}

const filing_to_cases = dispute("Filing is part of a case", [("File papers", cases)])
const post_to_files = dispute("Post is part of filing", [("Open post", files)])

test "a task follows the process that it's moved into, when that's merged away" {
  expect Clerk {}.disputed_groupings([filing_to_cases, post_to_files]) == [
    `"Filing is part of a case" and "Post is part of filing" together give E5`,
    "thorough knowledge goes from 30.00% to 55.00%",
    `"Filing is part of a case" alone leaves the grade as it is`,
    `"Post is part of filing" alone leaves the grade as it is`,
  ]
}

test "a task follows a chain of mergers into a new process" {
  clerk = Clerk {
    in_files: [task("File papers", 5), task("Fetch files", 3)],
    in_post: [task("Open post", 7)],
    in_calls: [task("Note messages", 5), task("Answer calls", 50)],
  }

  both = "Proceedings run"
  expect clerk.disputed_groupings([
    dispute("Messages are post", [("Note messages", post)]),
    post_to_files,
    dispute(
      "Cases and files are one",
      [("Check deadlines", both), ("File papers", both), ("Fetch files", both)],
      new_results: [both],
    ),
  ])
    == [
      `"Messages are post" and "Post is part of filing" and "Cases and files are one" together give E5`,
      "thorough knowledge goes from 30.00% to 50.00%",
      `"Messages are post" alone leaves the grade as it is`,
      `"Post is part of filing" alone leaves the grade as it is`,
      `"Cases and files are one" alone leaves the grade as it is`,
    ]
}

test "two mergers can give a higher grade than either does alone" {
  clerk = Clerk {
    in_cases: [task("Assess claims", 25, "varied")],
    in_post: [task("Route post", 10, "thorough")],
    in_calls: [task("Answer calls", 50)],
  }

  routing = dispute("Post is part of filing", [("Route post", files)])
  expect clerk.disputed_groupings([routing, filing_to_cases]) == [
    `"Post is part of filing" alone gives E5`,
    "thorough knowledge goes from 35.00% to 50.00%",
    `"Filing is part of a case" alone gives E5`,
    "thorough knowledge goes from 35.00% to 50.00%",
    "varied knowledge goes from 25.00% to 40.00%",
    `"Post is part of filing" and "Filing is part of a case" together give E6`,
    "thorough knowledge goes from 35.00% to 50.00%",
    "varied knowledge goes from 25.00% to 50.00%",
  ]
}

test "processes that are merged in a ring become one" {
  expect Clerk {}.disputed_groupings([
    filing_to_cases,
    dispute("A case is part of filing", [("Check deadlines", files)]),
    dispute("Post is part of a case", [("Open post", cases)]),
  ])
    == [
      `"Filing is part of a case" and "Post is part of a case" together give E5`,
      "thorough knowledge goes from 30.00% to 55.00%",
      `"A case is part of filing" and "Post is part of a case" together give E5`,
      "thorough knowledge goes from 30.00% to 55.00%",
      `"Filing is part of a case" alone leaves the grade as it is`,
      `"A case is part of filing" alone leaves the grade as it is`,
      `"Post is part of a case" alone leaves the grade as it is`,
    ]
}

test "a single dispute is taken as written" {
  name = "Filing goes to cases, and post takes its place"
  both_moves = dispute(name, [("File papers", cases), ("Open post", files)])
  expect Clerk {}.disputed_groupings([both_moves]) == ["\"{name}\" alone leaves the grade as it is"]
}

test "a process that two disputes empty between them isn't merged away" {
  clerk = Clerk { in_files: [task("File papers", 9), task("Fetch files", 6)] }
  fetching = dispute("Fetching is part of a case", [("Fetch files", cases)])
  expect clerk.disputed_groupings([filing_to_cases, fetching, post_to_files]) == [
    `"Filing is part of a case" alone leaves the grade as it is`,
    `"Fetching is part of a case" alone leaves the grade as it is`,
    `"Post is part of filing" alone leaves the grade as it is`,
  ]
}

// Each process and its time, after all of these disputes.
fn Clerk.processes_after(self, disputes: List<Dispute>) -> List<Text>? {
  regrouped = try @job(disputes).regrouped(disputes.map(upheld => upheld.name))
  regrouped.processes().map(process => "{process.name} {process.time()}")
}

test "a chain of mergers ends in its last process, and a ring in one of its own" {
  expect Clerk {}.processes_after([post_to_files, filing_to_cases])
    == ["Cases managed 55.00", "Calls answered 45.00"]

  cases_to_post = dispute("A case is part of the post", [("Check deadlines", post)])
  expect Clerk {}.processes_after([post_to_files, cases_to_post, filing_to_cases])
    == ["Cases managed 55.00", "Calls answered 45.00"]
}

test "a task stays in a process that loses only some tasks, is shared out or is refilled" {
  clerk = Clerk { in_files: [task("File papers", 9), task("Fetch files", 6)] }
  expect clerk.processes_after([filing_to_cases, post_to_files])
    == ["Cases managed 39.00", "Files kept 16.00", "Calls answered 45.00"]

  sharing = dispute("Shared out", [("File papers", cases), ("Fetch files", calls)])
  expect clerk.processes_after([sharing, post_to_files])
    == ["Cases managed 39.00", "Calls answered 51.00", "Files kept 10.00"]

  refilling = dispute("Refilled", [("File papers", cases), ("Answer calls", files)])
  expect Clerk {}.processes_after([refilling, post_to_files])
    == ["Cases managed 45.00", "Files kept 55.00"]
}

test "disputes that name two processes for a task contradict each other, even if those are merged" {
  post_to_cases = dispute("Post is part of a case", [("Open post", cases)])
  expect Clerk {}.processes_after([filing_to_cases, post_to_files, post_to_cases]) is none
}

test "a job is regrouped only by its own disputes, and only once" {
  job = Clerk {}.job([filing_to_cases, post_to_files])
  expect job.regrouped(["Post is part of fling"]) is none

  once = job.regrouped([post_to_files.name]) else panic("it's one of the job's")
  expect once.regrouped([filing_to_cases.name]) is none
}

test "two processes can't each have a task of the same name" {
  clerk = Clerk { in_post: [task("File papers", 10)] }
  expect clerk.job([]) fails jobs.Problem.repeated_task("File papers")
}
