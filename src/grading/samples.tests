// The files in examples/, for the other tests to share.
import ./jobs { Job }
import ./schemes { Scheme }

pub const grades_json: Str = embed "../../examples/grades.json"
pub const job_json: Str = embed "../../examples/job.json"

pub fn read_job(source: Str = job_json) -> Job {
  Job.from_json(Scheme.from_json(grades_json), source)
}
