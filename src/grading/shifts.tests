import ./samples { clerk, job_json, numbered, process, read_job, task }

fn summary(job: Job) -> List<Text> {
  between_processes(job).map(shift => {
    points = shift.tipping_points.map(point => "{point.time} {job.scheme.pay_name(point.pay)}")
    "{shift.from.join("+")} > {shift.to.join("+")}: {points.join(", ")}"
  })
}

test "a shift lists each grade that it passes through" {
  expect summary(read_job()) == [
    "Applications decided > Citizens advised: 9.17 E6",
    "Applications decided > Files archived: 9.17 E6, 27.51 E3",
    "Citizens advised > Applications decided: 7.50 E9a",
    "Citizens advised > Objections answered: 7.50 E9a",
    "Citizens advised > Files archived: 27.51 E3",
    "Files archived > Applications decided: 7.50 E9a",
    "Files archived > Objections answered: 7.50 E9a",
  ]
}

test "processes that are alike can give more time than any one of them has" {
  job = clerk(numbered([(25, ""), (25, ""), (20, "knowledge: thorough"), (25, ""), (5, "")]))
  expect summary(job) == ["P0+P1+P3+P4 > P2: 30.00 E5"]
}

test "a shift may take all of a process, or one hundredth" {
  job = clerk(numbered([(49.99, "knowledge: thorough"), (0.01, "knowledge: varied"), (50, "")]))
  expect summary(job)
    == ["P0 > P1: 49.99 E6", "P0 > P2: 0.01 E3", "P1 > P2: 0.01 E3", "P2 > P1: 49.99 E6"]
}

test "one process has nowhere to shift time to" {
  expect summary(clerk(numbered([(100, "")]))).is_empty()
}

test "a task is decisive if the grade falls without it" {
  expect within_processes(read_job()) == [
    DecisiveTask {
      name: "Decide hardship cases",
      process: "Applications decided",
      pay: Pay { grade: 2 },
    },
    DecisiveTask { name: "Advise applicants", process: "Citizens advised", pay: Pay { grade: 1 } },
  ]
}

test "a task isn't decisive if another shows the same quality" {
  job = read_job(job_json.replace("thorough", "varied"))
  expect within_processes(job).map(decisive => decisive.name) == ["Decide hardship cases"]
}

test "a process's only task has nowhere to shift time to" {
  expect within_processes(clerk(numbered([(100, "knowledge: varied")]))).is_empty()
}

test "a task's time can go to a process that's like its own" {
  job = clerk([
    process("P0", [task("key", 10, "knowledge: thorough"), task("rest", 5)]),
    process("P1", [task("T1", 35, "knowledge: thorough")]),
    process("P2", [task("T2", 50)]),
  ])

  expect out_of_processes(job)
    == [Handover { to: ["P0", "P1"], tasks: [EndedTask { name: "key", pay: Pay { grade: 0 } }] }]
}

test "sets of the same size are in the job's order, and each is listed once" {
  job = clerk([
    process("P0", [
      task("Weigh", 1, "judgment: independent"),
      task("Read", 1, "knowledge: varied"),
      task("Check", 1, "knowledge: varied"),
      task("Decide", 1, "judgment: independent"),
      task("File", 96),
    ]),
  ])

  expect sets_within_processes(job).map(set => (set.names.join("+"), job.scheme.pay_name(set.pay)))
    == [("Weigh+Decide", "E6"), ("Read+Check", "E3")]
}
