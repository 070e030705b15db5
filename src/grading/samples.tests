// Helpers for the other tests to share. Their jobs are under the scheme in examples/grades.json.
import json
import ./jobs { Dispute, Job }
import ./reports
import ./schemes { Scheme }
import ./shares { Percent }

pub const grades_json: Str = embed "../../examples/grades.json"
pub const job_json: Str = embed "../../examples/job.json"
pub const erika = `{ "name": "Erika Mustermann", "salary": 3650.00 }`  // its jobholder

pub fn read_job(source: Str = job_json) -> Job {
  Job.from_json(Scheme.from_json(grades_json), source)
}

// A job with the processes P0, P1 and so on. Each has one task, T0, T1 and so on, with this time
// and these qualities.
pub fn job_of(tasks: [(Percent, Text)], disputes: List<Dispute> = []) -> Job {
  var processes = List<Text>()
  for at, (time, qualities) in tasks {
    processes.push("""
      \{"result": "P{at}", "tasks": [
        \{"name": "T{at}", "percent": {time}, "qualities": \{{qualities}}}
      ]}
      """)
  }

  read_job("""
    \{"title": "Clerk", "processes": [{processes.join(",")}], "disputes": {json.encode(disputes)}}
    """)
}

pub fn report(definitions: Str, description: Str) -> Text {
  reports.explain(Job.from_json(Scheme.from_json(definitions), description))
}
