// The command that drives the library in grading/.
import cli
import io
import system
import ./grading/disputes
import ./grading/jobs { Job }
import ./grading/reports
import ./grading/schemes { Scheme }

// Assigns a position to a pay grade, and explains why.
data Options {
  grades: cli.File,                                         // the grade definitions, in JSON
  job: cli.File,                                            // the job description, in JSON
  together: disputes.Together = disputes.default_together,  // try up to N disputes together
}

Options is cli.Cli { grades as "GRADES", job as "JOB" }

type Refused { message: Text }

fn run(options: Options) {
  // What's printed is the report on the job that the two files describe, and nothing else.
  claim never uses files except [files.read]
  claim if succeeds {
    any io.read(grades_path, _) returned grades_file {
      any io.read(job_path, _) returned job_file {
        grades_path == options.grades.path()
          and job_path == options.job.path()
          and Scheme.from_json(grades_file) returns read_scheme
          and Job.from_json(read_scheme, job_file) returns read_job
          and io.printed() == reports.explain(read_job, options.together)
      }
    }
  }

  definitions = io.read(options.grades.path())
  description = io.read(options.job.path())
  scheme = Scheme.from_json(definitions) catch e {
    fail Refused { message: "grade definitions: {e}" }
  }

  job = Job.from_json(scheme, description) catch e {
    fail Refused { message: "job description: {e}" }
  }

  io.with_stdout(print => print(reports.explain(job, options.together)))
}

fn main() -> u8 {
  // Apart from --help, the command succeeds only by `run`, with the options that it was given.
  claim never uses Console except [run, cli.read, cli.report]
  claim run.calls.size <= 1
  claim before run(chosen) { cli.read<Options> returned chosen }
  claim if result == 0 { run returned _ or cli.report called }

  options = cli.read<Options>("jobgrade") catch e { return cli.report(e) }
  run(options) catch e {
    return match e {
      Refused(refused) => io.report(1, "jobgrade: {system.unquoted_line(refused.message)}")
      io.Error(reason) => io.report(2, "jobgrade: {reason}")
    }
  }

  0
}
