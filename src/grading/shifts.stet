// Finds the shifts of time that would change a job's grade.
import ./assessments { Finding, assess, grade_for, judge }
import ./jobs { Job, Process, Task }
import ./schemes { Scheme }
import ./shares { Percent }

// What moving time out of the processes `from` and into those in `to` would do. The processes on
// each side meet the same criteria, so it doesn't matter how the time is divided among them.
pub data Shift { from: List<Text>, to: List<Text>, tipping_points: List<TippingPoint> }

// Moving this much time gives this grade, and so does moving more, up to the next tipping point.
pub data TippingPoint { time: Percent, grade: Size? }

// If all of this task's time went to the rest of its process, the job would get this grade.
pub data DecisiveTask { name: Text, process: Text, grade: Size? }

// Processes that meet the same criteria.
data Pool { names: List<Text>, time: Percent, meets: List<Bool> }

// Each process is taken to keep its qualities as it grows or shrinks.
pub fn between_processes(job: Job) -> List<Shift> {
  assessment = assess(job)
  pools = pooled(assessment.findings)
  var found = List<Shift>()
  for from in pools {
    for to in pools {
      if from.meets == to.meets { continue }
      tipping_points = find_tipping_points(job.scheme, assessment.time_on, from, to)
      if tipping_points.is_empty() { continue }
      found.push(Shift { from: from.names, to: to.names, tipping_points })
    }
  }

  found
}

// Within a process, a shift matters only if it ends the one task that shows some quality.
pub fn within_processes(job: Job) -> List<DecisiveTask> {
  assessment = assess(job)
  var found = List<DecisiveTask>()
  for finding in assessment.findings {
    process = finding.process
    if process.tasks.size == 1 { continue }
    for task in process.tasks {
      if not is_sole_evidence(task, process) { continue }
      rest = Process {
        name: process.name,
        tasks: process.tasks.filter(other => other.name != task.name),
      }

      time_on =
        shifted(assessment.time_on, finding.time, finding.meets, judge(job.scheme, rest).meets)
      grade = grade_for(job.scheme, time_on)
      if grade != assessment.grade {
        found.push(DecisiveTask { name: task.name, process: process.name, grade })
      }
    }
  }

  found
}

fn is_sole_evidence(task: Task, process: Process) -> Bool {
  task.levels.any(
    level => not process.tasks.any(other => other.shows(level) and other.name != task.name)
  )
}

fn pooled(findings: [Finding]) -> List<Pool> {
  findings.group_by(finding => finding.meets).map((meets, alike) => Pool {
    names: alike.map(finding => finding.process.name),
    time: alike.sum(finding => finding.time),
    meets,
  })
}

// Tries each hundredth of a percent. A grade can rise and then fall as more time moves, so a binary
// search would miss some. All of the pools together have only 10,000 hundredths to move.
fn find_tipping_points(
  scheme: Scheme,
  time_on: [Percent],
  from: Pool,
  to: Pool,
) -> List<TippingPoint> {
  // Each point gives its grade, which a hundredth less doesn't.
  claim every point in result {
    0 < point.time <= from.time
      and point.grade == grade_after(scheme, time_on, from, to, point.time.units)
      and point.grade != grade_after(scheme, time_on, from, to, point.time.units - 1)
  }

  // The grade changes nowhere else.
  claim every moved in 1..=from.time.units {
    if grade_after(scheme, time_on, from, to, moved)
        != grade_after(scheme, time_on, from, to, moved - 1) {
      any point in result { point.time.units == moved }
    }
  }

  var points = List<TippingPoint>(), before = grade_after(scheme, time_on, from, to, 0)
  for moved in 1..from.time.units + 1 {
    grade = grade_after(scheme, time_on, from, to, moved)
    if grade != before {
      points.push(TippingPoint { time: Percent.units(moved), grade })
    }

    before = grade
  }

  points
}

fn grade_after(scheme: Scheme, time_on: [Percent], from: Pool, to: Pool, hundredths: Int) -> Size? {
  grade_for(scheme, shifted(time_on, Percent.units(hundredths), from.meets, to.meets))
}

// The time on each criterion, after some has moved from work that meets the criteria `from` to work
// that meets those in `to`.
fn shifted(time_on: [Percent], moved: Percent, from: [Bool], to: [Bool]) -> List<Percent> {
  List.filled_by(time_on.size, criterion => {
    lost: Percent = if from[criterion] { moved } else { 0 }
    gained: Percent = if to[criterion] { moved } else { 0 }
    time_on[criterion] - lost + gained
  })
}
