import ./samples { erika, job_json, read_job, refusal }

test "a process takes the time of its tasks" {
  expect read_job().processes().map(process => "{process.name} {process.time()}") == [
    "Applications decided 35.00",
    "Objections answered 7.50",
    "Citizens advised 35.00",
    "Files archived 22.50",
  ]
}

test "a total that's off by a hundredth is refused" {
  expect refusal(job: job_json.replace("22.5", "22.49"))
    == "the time shares total 99.99%, and must total exactly 100%"
  expect refusal(job: job_json.replace("22.5", "22.51"))
    == "the time shares total 100.01%, and must total exactly 100%"
  expect read_job(`{"title": "", "processes": []}`) fails Problem.wrong_total(0)
}

test "a share is never rounded, zero, negative or over 100" {
  expect refusal(job: job_json.replace("22.5", each("22.501", "0", "-22.5", "100.01", "1e30")))
    .contains("processes[3].tasks[0].percent")
}

test "no process or task can be entered twice" {
  expect refusal(job: job_json.replace("Files archived", "citizens advised "))
    == `two processes have the result "citizens advised "`
  expect refusal(job: job_json.replace("Scan and file", "Draft rulings"))
    == `task "Draft rulings" is listed twice`
}

test "a process has tasks, and their levels are the scheme's" {
  expect refusal(job: job_json.replace(`{ "name": "Scan and file", "percent": 22.5 }`, ""))
    == `process "Files archived" has no tasks`
  expect refusal(job: job_json.replace("comprehensive", "vast"))
    == `task "Draft rulings" has "knowledge: vast", which isn't among the qualities`
}

fn times_after(job: Job, upheld: Size) -> List<Percent> {
  regrouped = job.regrouped([job.disputes[upheld].name]) else panic("it's one of the job's")
  regrouped.processes().map(process => process.time())
}

test "a dispute can split a process, move a task or merge two processes" {
  expect times_after(read_job(), 0) == [32, 3, 7.5, 35, 22.5]
  expect times_after(read_job(), 1) == [45, 7.5, 25, 22.5]

  merging = read_job(job_json.replace(`"Advise applicants":`, `"Draft rulings":`))
  expect times_after(merging, 1) == [42.5, 35, 22.5]
}

test "a dispute's names are checked" {
  expect refusal(job: job_json.replace(`"Check documents":`, `"Check papers":`))
    == `dispute "Checking is part of filing" moves "Check papers", which isn't a task`
  expect refusal(job: job_json.replace(`"Files archived" }`, `"Files" }`))
    == `dispute "Checking is part of filing" names "Files", which isn't a process or in its new_results`
  expect refusal(job: job_json.replace("Hardship cases decided", "files archived"))
    == `two processes have the result "files archived"`
  expect refusal(job: job_json.replace("Checking is part of filing", "Hardship cases are separate"))
    == `dispute "Hardship cases are separate" is listed twice`
}

test "a dispute can't put a task in two processes" {
  twice = `"Check documents": "Citizens advised", "Check documents":`
  expect read_job(job_json.replace(`"Check documents":`, twice)) fails json.Error { .. }
}

test "any jobholder gives the same job" (jobholder: json.Sample) {
  job = read_job(job_json.replace(erika, json.encode(jobholder.tree())))
  expect job.tasks == read_job().tasks and job.disputes == read_job().disputes
}

test "a mistake is reported where it is in the file, whoever the jobholder is" {
  source = job_json.replace(erika, each(erika, `{"name": "a", "name": "b"}`))
  cases = [
    (`"title"`, `"titel"`, "line 2: titel isn't allowed here. Did you mean title?"),
    (`"title"`, `"title": "", "title"`, `"title": appears twice`),
    (
      `"percent": 12`,
      `"percnt": 12`,
      `"processes[0].tasks[0]": line 8: percnt isn't allowed here. Did you mean percent?`,
    ),
    ("Scan and file", `\ud83d`, `"*": has half of a surrogate pair`),
  ]

  for (before, after, message) in cases {
    expect refusal(job: source.replace(before, after)) == message
  }
}
