// Uses the library as another project would, so it sees only what grading.stet makes public.
import grading { Job, Scheme }
import ./grading/model_report { expected_report }
import ./grading/worlds

test "a user can get each result, and it's the model's" (seed: u64) {
  world = worlds.draw(seed)
  job = Job.from_json(Scheme.from_json(worlds.grades_json(world)), worlds.job_json(world))
  report = expected_report(world, 2)
  expect grading.explain(job, 2) == report
  expect grading.assess(job).grade == world.grade()
  expect grading.assess(job).pay() == world.pay()
  expect grading.assess(job).case_group?.name == world.case_group().map(group => group.name())
  expect grading.decisive_disputes(job, 2).map(outcome => outcome.pay)
    == world.outcomes(2).map(((_, pay)) => pay)
  expect grading.disagreeing_disputes(job) == world.disagreements().map(((first, second, task)) => {
    grading.Disagreement { first: "D{first}", second: "D{second}", task: "T{task}" }
  })

  expect grading.shifts_between_processes(job).size == report.count("\n  from \"")
  expect grading.shifts_within_processes(job).size == report.count("\n  from the task ")
  expect grading.sets_within_processes(job).size == report.count("\n  from the tasks ")
  expect grading.shifts_out_of_processes(job).size == report.count("\n  from a task ")
}

test "a user can get the job that disputes would give, and it's graded as the report says" (
  seed: u64,
) {
  job = worlds.job_of(worlds.draw(seed))
  for outcome in grading.decisive_disputes(job) {
    assessment = grading.assess(job.regrouped(outcome.upheld) else panic("they can all be upheld"))
    expect assessment.pay() == outcome.pay and assessment.time_on == outcome.time_on
  }
}

test "a user can define a combined criterion" {
  needs: Map<Text, Text> = Map.of_pairs([("skill", "some")])
  scheme = Scheme.new(grading.Definitions {
    title: "",
    qualities: Map.of_pairs([("skill", ["some"])]),
    criteria: [
      grading.CriterionDefinition { name: "skilled", needs },
      grading.CriterionDefinition { name: "also skilled", builds_on: ["skilled"], needs: Map() },
      grading.CriterionDefinition { name: "either", combines: ["skilled", "also skilled"] },
    ],
    grades: [grading.GradeDefinition { name: "E1", requires: Map.of_pairs([("either", "1/2")]) }],
  })

  filing = grading.TaskDescription { name: "Filing", percent: 50, qualities: needs }
  carrying = grading.TaskDescription { name: "Carrying", percent: 50 }
  processes: List<grading.ProcessDescription> = [
    grading.ProcessDescription { name: "Files", tasks: [filing] },
    grading.ProcessDescription { name: "Post", tasks: [carrying] },
  ]

  assessment = grading.assess(Job.new(scheme, grading.Description { title: "", processes }))
  expect assessment.time_on == [50, 50, 50]
  expect scheme.grade_name(assessment.grade) == "E1"
}

test "a user can give records in place of JSON, and tell why they're refused" {
  grade = grading.GradeDefinition { name: "E1", requires: Map() }
  scheme =
    Scheme.new(grading.Definitions { title: "", qualities: Map(), criteria: [], grades: [grade] })
  task = grading.TaskDescription { name: "Filing", percent: 99 }
  processes: List<grading.ProcessDescription> = [
    grading.ProcessDescription { name: "Files", tasks: [task] },
  ]
  expect Job.new(scheme, grading.Description {
    title: "",
    processes,
  }) fails grading.JobProblem.wrong_total(99)
}
