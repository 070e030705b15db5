import ./samples { clerk, grades_json, job_json, numbered, read_job }
import ./shares

fn grade_name(job: Job) -> Text? { job.scheme.grades.rungs[try assess(job).grade].name }

const independent = "knowledge: varied, judgment: independent"

const responsible = "knowledge: comprehensive, judgment: independent, responsibility: exceptional"

test "the example is graded E8" {
  expect assess(read_job()).time_on == [77.5, 77.5, 42.5, 7.5, 0, 0, 0]
  expect grade_name(read_job()) == "E8"
}

test "one short task lifts its whole process" {
  job = read_job(job_json.replace(`"varied", "judgment": "independent"`, `"varied"`))
  expect assess(read_job()).time_on[2] - assess(job).time_on[2] == 35
  expect grade_name(job) == "E6"
}

test "a grade begins exactly at its threshold" {
  cases: List<(shares.Share, Text)> = [(33.33, "E6"), (33.34, "E8"), (49.99, "E8"), (50, "E9a")]
  for (time, expected) in cases {
    job = clerk(numbered([(time, independent), (100 - time, "knowledge: varied")]))
    expect grade_name(job) == expected
  }
}

test "a process meets no criterion without those that it builds on" {
  job = clerk(numbered([(50, "judgment: independent"), (50, "knowledge: varied")]))
  expect assess(job).time_on[2] == 0
  expect grade_name(job) == "E6"
}

test "a grade's own requirements aren't enough without the grades below it" {
  expect grade_name(clerk(numbered([(40, independent), (60, "knowledge: thorough")]))) == "E5"
}

test "the top and the bottom of the ladder can be awarded" {
  expect grade_name(clerk(numbered([(100, responsible + ", significance: special")]))) == "E12"
  expect grade_name(clerk(numbered([(100, responsible)]))) == "E9b"
  expect grade_name(clerk(numbered([(100, "")]))) == "E3"
}

test "a job that misses the lowest grade gets none" {
  strict = grades_json.replace(`"requires": {}`, `"requires": {"thorough knowledge": "4/5"}`)
  expect grade_name(Job.from_json(Scheme.from_json(strict), job_json)) is none
}
