// Finds the tasks that carry a job's pay between them, since no others in their process show a
// level that's needed.
part of shifts

// If these tasks all ended, and their time went to the rest of their process, the job would get
// this pay.
pub data DecisiveSet { names: List<Text>, process: Text, pay: Pay }

// A set is all of a process's tasks that show one level. It's left out if a listed part of it, or
// one of its tasks alone, gives the same pay.
pub fn sets_within_processes(job: Job) -> List<DecisiveSet> {
  assessment = assess(job)
  alone = within_processes(job)
  needs = Set.of(job.scheme.criteria.rungs.flat_map(criterion => criterion.demands)).keys()
  assessment.findings.flat_map(finding => decisive_sets(job, assessment, finding, needs, alone))
}

fn decisive_sets(
  job: Job,
  assessment: Assessment,
  finding: Finding,
  needs: [Level],
  alone: [DecisiveTask],
) -> List<DecisiveSet> {
  process = finding.process
  var found = List<DecisiveSet>()
  for level in shared_levels(process, needs) {
    rest = Process {
      name: process.name,
      tasks: process.tasks.filter(task => not task.shows(level)),
    }

    meets = judge(job.scheme, rest).meets
    pay = pay_for(job.scheme, shifted(assessment.time_on, finding.time, finding.meets, meets))
    if pay == assessment.pay() { continue }

    // Two levels may have the same set, which is then a listed part of itself.
    names = process.tasks.filter(task => task.shows(level)).map(task => task.name)
    ended = Set.of(names)
    is_known = alone.any(task => task.pay == pay and ended.has(task.name))
      or found.any(smaller => smaller.pay == pay and smaller.names.all(name => ended.has(name)))
    if not is_known {
      found.push(DecisiveSet { names, process: process.name, pay })
    }
  }

  found
}

// The levels that several of the process's tasks show, but not all. Those of fewer tasks come
// first, and then those of earlier ones.
fn shared_levels(process: Process, needs: [Level]) -> List<Level> {
  shared =
    needs.filter(level => 2 <= process.tasks.count(task => task.shows(level)) < process.tasks.size)
  shared.sorted_by(level => {
    var positions = List<Size>()
    for at, task in process.tasks {
      if task.shows(level) { positions.push(at) }
    }

    (positions.size, positions)
  })
}
