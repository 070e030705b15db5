// What the report says of a registry clerk whose processes are merged by several disputes.
import ./jobs { Dispute, ProcessDescription, TaskDescription }
import ./samples { clerk, dispute, disputed_groupings, process, task }

const cases = "Cases managed"
const files = "Files kept"
const post = "Post handled"
const calls = "Calls answered"

// The clerk's four processes. A test may give any of them other tasks.
fn duties(
  in_cases: List<TaskDescription> = [task("Check deadlines", 30, "knowledge: thorough")],
  in_files: List<TaskDescription> = [task("File papers", 15)],
  in_post: List<TaskDescription> = [task("Open post", 10)],
  in_calls: List<TaskDescription> = [task("Answer calls", 45)],
) -> List<ProcessDescription> {
  [
    process(cases, in_cases),
    process(files, in_files),
    process(post, in_post),
    process(calls, in_calls),
  ]
}

const filing_to_cases = dispute("Filing is part of a case", [("File papers", cases)])
const post_to_files = dispute("Post is part of filing", [("Open post", files)])

test "a task follows the process that it's moved into, when that's merged away" {
  expect disputed_groupings(clerk(duties(), [filing_to_cases, post_to_files])) == [
    `"Filing is part of a case" and "Post is part of filing" together give E5`,
    "thorough knowledge goes from 30.00% to 55.00%",
    `"Filing is part of a case" alone leaves the grade as it is`,
    `"Post is part of filing" alone leaves the grade as it is`,
  ]
}

test "a task follows a chain of mergers into a new process" {
  work = duties(
    in_files: [task("File papers", 5), task("Fetch files", 3)],
    in_post: [task("Open post", 7)],
    in_calls: [task("Note messages", 5), task("Answer calls", 50)],
  )

  both = "Proceedings run"
  expect disputed_groupings(clerk(work, [
    dispute("Messages are post", [("Note messages", post)]),
    post_to_files,
    dispute(
      "Cases and files are one",
      [("Check deadlines", both), ("File papers", both), ("Fetch files", both)],
      new_results: [both],
    ),
  ]))
    == [
      `"Messages are post" and "Post is part of filing" and "Cases and files are one" together give E5`,
      "thorough knowledge goes from 30.00% to 50.00%",
      `"Messages are post" alone leaves the grade as it is`,
      `"Post is part of filing" alone leaves the grade as it is`,
      `"Cases and files are one" alone leaves the grade as it is`,
    ]
}

test "two mergers can give a higher grade than either does alone" {
  work = duties(
    in_cases: [task("Assess claims", 25, "knowledge: varied")],
    in_post: [task("Route post", 10, "knowledge: thorough")],
    in_calls: [task("Answer calls", 50)],
  )

  routing = dispute("Post is part of filing", [("Route post", files)])
  expect disputed_groupings(clerk(work, [routing, filing_to_cases])) == [
    `"Post is part of filing" alone gives E5`,
    "thorough knowledge goes from 35.00% to 50.00%",
    `"Filing is part of a case" alone gives E5`,
    "thorough knowledge goes from 35.00% to 50.00%",
    "varied knowledge goes from 25.00% to 40.00%",
    `"Post is part of filing" and "Filing is part of a case" together give E6`,
    "thorough knowledge goes from 35.00% to 50.00%",
    "varied knowledge goes from 25.00% to 50.00%",
  ]
}

test "processes that are merged in a ring become one" {
  expect disputed_groupings(clerk(duties(), [
    filing_to_cases,
    dispute("A case is part of filing", [("Check deadlines", files)]),
    dispute("Post is part of a case", [("Open post", cases)]),
  ]))
    == [
      `"Filing is part of a case" and "Post is part of a case" together give E5`,
      "thorough knowledge goes from 30.00% to 55.00%",
      `"A case is part of filing" and "Post is part of a case" together give E5`,
      "thorough knowledge goes from 30.00% to 55.00%",
      `"Filing is part of a case" alone leaves the grade as it is`,
      `"A case is part of filing" alone leaves the grade as it is`,
      `"Post is part of a case" alone leaves the grade as it is`,
    ]
}

test "a single dispute is taken as written" {
  name = "Filing goes to cases, and post takes its place"
  both_moves = dispute(name, [("File papers", cases), ("Open post", files)])
  expect disputed_groupings(clerk(duties(), [both_moves]))
    == ["\"{name}\" alone leaves the grade as it is"]
}

test "a process that two disputes empty between them isn't merged away" {
  work = duties(in_files: [task("File papers", 9), task("Fetch files", 6)])
  fetching = dispute("Fetching is part of a case", [("Fetch files", cases)])
  expect disputed_groupings(clerk(work, [filing_to_cases, fetching, post_to_files])) == [
    `"Filing is part of a case" alone leaves the grade as it is`,
    `"Fetching is part of a case" alone leaves the grade as it is`,
    `"Post is part of filing" alone leaves the grade as it is`,
  ]
}

// Each process and its time, after all of these disputes.
fn processes_after(work: List<ProcessDescription>, disputes: List<Dispute>) -> List<Text>? {
  regrouped = try clerk(work, disputes).regrouped(disputes.map(upheld => upheld.name))
  regrouped.processes().map(left => "{left.name} {left.time()}")
}

test "a chain of mergers ends in its last process, and a ring in one of its own" {
  expect processes_after(duties(), [post_to_files, filing_to_cases])
    == ["Cases managed 55.00", "Calls answered 45.00"]

  cases_to_post = dispute("A case is part of the post", [("Check deadlines", post)])
  expect processes_after(duties(), [post_to_files, cases_to_post, filing_to_cases])
    == ["Cases managed 55.00", "Calls answered 45.00"]
}

test "a task stays in a process that loses only some tasks, is shared out or is refilled" {
  work = duties(in_files: [task("File papers", 9), task("Fetch files", 6)])
  expect processes_after(work, [filing_to_cases, post_to_files])
    == ["Cases managed 39.00", "Files kept 16.00", "Calls answered 45.00"]

  sharing = dispute("Shared out", [("File papers", cases), ("Fetch files", calls)])
  expect processes_after(work, [sharing, post_to_files])
    == ["Cases managed 39.00", "Calls answered 51.00", "Files kept 10.00"]

  refilling = dispute("Refilled", [("File papers", cases), ("Answer calls", files)])
  expect processes_after(duties(), [refilling, post_to_files])
    == ["Cases managed 45.00", "Files kept 55.00"]
}

test "disputes that name two processes for a task disagree, even if those are merged" {
  post_to_cases = dispute("Post is part of a case", [("Open post", cases)])
  expect processes_after(duties(), [filing_to_cases, post_to_files, post_to_cases]) is none
}

test "a job is regrouped only by its own disputes, and only once" {
  job = clerk(duties(), [filing_to_cases, post_to_files])
  expect job.regrouped(["Post is part of fling"]) is none

  once = job.regrouped([post_to_files.name]) else panic("it's one of the job's")
  expect once.regrouped([filing_to_cases.name]) is none
}

test "two processes can't each have a task of the same name" {
  work = duties(in_post: [task("File papers", 10)])
  expect clerk(work, []) fails jobs.Problem.repeated_task("File papers")
}
