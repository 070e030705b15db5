// Helpers for the other tests to share. Unless a test gives other grades, its jobs are under those
// in examples/grades.json.
import json
import ./jobs { Description, Dispute, Job, ProcessDescription, TaskDescription }
import ./reports
import ./schemes { Scheme }
import ./shares { Share }

pub const grades_json: Str = embed "../../examples/grades.json"
pub const job_json: Str = embed "../../examples/job.json"
pub const erika = `{ "name": "Erika Mustermann", "salary": 3650.00 }`  // its jobholder

pub fn read_job(source: Str = job_json) -> Job {
  Job.from_json(Scheme.from_json(grades_json), source)
}

// The grades of a court's registry, for tests that need fewer than the example has. Its criteria
// are registry work and one other.
pub fn court_grades(
  grades: List<Text> = [e3, e6],
  criterion: Str = `{"name": "court minutes", "needs": {"minutes": "verbatim"}}`,
) -> Text {
  """
    \{
      "title": "Court registries",
      "qualities": \{"registry": ["ordinary", "difficult"], "minutes": ["verbatim"]},
      "criteria": [\{"name": "registry work", "needs": \{"registry": "ordinary"}}, {criterion}],
      "grades": [{grades.join(", ")}]
    }
    """
}

pub const e3 = `{"name": "E3", "requires": {}}`
pub const e6 = `{"name": "E6", "requires": {"registry work": "1/2"}}`

pub const grades_to_e8 = court_grades(
  [e3, e6, `{"name": "E8", "requires": {"difficult work": "1/3"}}`],
  `{"name": "difficult work", "needs": {"registry": "difficult"}}`,
)

// The job goes in as JSON, as an officer's would.
pub fn clerk(
  processes: List<ProcessDescription>,
  disputes: List<Dispute> = [],
  grades: Str = grades_json,
  title: Str = "Clerk",
) -> Job {
  Job.from_json(Scheme.from_json(grades), json.encode(Description { title, processes, disputes }))
}

pub fn process(name: Str, tasks: List<TaskDescription>) -> ProcessDescription {
  ProcessDescription { name, tasks }
}

// The processes P0, P1 and so on. Each has one task, T0, T1 and so on, with this time and these
// levels.
pub fn numbered(tasks: [(Share, Text)]) -> List<ProcessDescription> {
  List.filled_by(tasks.size, at => process("P{at}", [task("T{at}", tasks[at].0, tasks[at].1)]))
}

// The levels are written as in the report: "knowledge: varied, judgment: independent".
pub fn task(name: Str, percent: Share, levels: Str = "") -> TaskDescription {
  var qualities = Map<Text, Text>()
  if not levels.is_empty() {
    for rating in levels.split_text(", ") {
      (quality, some(level)) = rating.cut_text(": ") else panic("a level has no quality")
      qualities[quality] = level
    }
  }

  TaskDescription { name, percent, qualities }
}

// Each move is a task, and the process that it goes to.
pub fn dispute(name: Str, moves: List<(Text, Text)>, new_results: List<Text> = []) -> Dispute {
  Dispute { name, moves: Map.of_pairs(moves), new_results }
}

// Why the grade definitions are refused, or the job if one is given, or else "accepted".
pub fn refusal(grades: Str = grades_json, job: Text? = none) -> Text {
  scheme = Scheme.from_json(grades) catch e { return "{e}" }
  if job is some(description) {
    _ = Job.from_json(scheme, description) catch e { return "{e}" }
  }

  "accepted"
}

pub fn report(definitions: Str, description: Str) -> Text {
  reports.explain(Job.from_json(Scheme.from_json(definitions), description))
}

pub fn shifts_of_time(job: Job) -> List<Text> {
  section(reports.explain(job), "Shifts of time that would change the grade")
}

pub fn disputed_groupings(job: Job, together: Int = 4) -> List<Text> {
  section(reports.explain(job, together), "Disputed groupings")
}

// The lines of one part of a report, without their indentation.
fn section(text: Str, heading: Str) -> List<Text> {
  (_, some(rest)) = text.cut_text("\n{heading}\n") else panic("no such section")
  rest.cut_text("\n\n").0.lines().map(line => line.trim())
}
