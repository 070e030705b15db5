// Regroups a job's tasks by some of its disputes. `upheld` has the names of those disputes.
part of jobs

// The job as it would be if just these of its disputes were upheld, or none if a name isn't one of
// theirs or two of them contradict each other. A process that loses all of its tasks is gone.
//
// The result has no disputes left. They're about the processes as they were described, so
// upholding them one after another would miss mergers.
pub fn Job.regrouped(self, upheld: [Text]) -> Job? {
  claim (result is not none) == (are_disputes_of(self, upheld) and are_compatible(self, upheld))
  claim if result is some(changed) {
    is_regrouped(self, changed, upheld) and changed.title == @title and changed.disputes.is_empty()
  }

  // A task only goes to a process that's named by a dispute that was checked with the job.
  claim if result is some(changed) {
    every at, task in changed.tasks {
      task.process == @tasks[at].process or any checked in @disputes {
        any _, process in checked.moves { process == task.process }
      }
    }
  }

  if not upheld.all(name => @disputes.any(dispute => dispute.name == name)) { return none }

  moves = try combined_moves(self, upheld)
  ends = chain_ends(self, upheld)
  tasks = @tasks.map(task => {
    named = moves.get(task.name) else task.process
    Task { ..task, process: ends.get(named) else named }
  })

  Job { scheme: @scheme, title: @title, tasks, disputes: [] }
}

// The process that's named for each task that moves, or none if two are named for one task.
fn combined_moves(job: Job, upheld: [Text]) -> Map<Text, Text>? {
  var moves = Map<Text, Text>()
  for dispute in job.disputes {
    if not upheld.has(dispute.name) { continue }
    for task, process in dispute.moves {
      if moves.get_or_insert(task, process) != process { return none }
    }
  }

  moves
}

// For each process that's merged away, the one that it's merged into.
fn find_mergers(job: Job, upheld: [Text]) -> Map<Text, Text> {
  var mergers = Map<Text, Text>()
  for dispute in job.disputes {
    if not upheld.has(dispute.name) { continue }
    for from, to in mergers_by(job, dispute) { mergers[from] = to }
  }

  mergers
}

// A process is ruled out if one of its tasks stays or goes elsewhere, or if a task is moved into
// it.
fn mergers_by(job: Job, dispute: Dispute) -> Map<Text, Text> {
  var mergers = Map<Text, Text>()
  for task in job.tasks {
    if dispute.moves.get(task.name) is some(to) { mergers[task.process] = to }
  }

  for task in job.tasks {
    if mergers.get(task.process) is some(to) and dispute.moves.get(task.name) != to {
      _ = mergers.swap_remove(task.process)
    }
  }

  for _, entered in dispute.moves { _ = mergers.swap_remove(entered) }
  mergers
}

// For each process that's merged away, the one that its chain of mergers ends in. A ring ends where
// it's first entered.
fn chain_ends(job: Job, upheld: [Text]) -> Map<Text, Text> {
  mergers = find_mergers(job, upheld)
  var ends = Map<Text, Text>()

  // They're sorted so that a ring's name doesn't depend on the order of the disputes.
  for start in mergers.keys().sorted() {
    var passed = Set<Text>(), current = copy start
    while not ends.has(current) and not passed.has(current) and mergers.get(current) is some(next) {
      passed.add(current)
      current = next
    }

    end = ends.get(current) else current
    for process in passed { ends[process] = end }
  }

  ends
}
