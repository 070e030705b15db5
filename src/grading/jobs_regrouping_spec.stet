// How a job's tasks are grouped when some of its disputes are upheld together. Only claims use
// this. `upheld` has the names of those disputes.
part of jobs

// Whether `changed` is the job with just these disputes upheld, each in full. That settles which
// tasks share a process, and leaves open only which process of a ring gives it its name.
pub spec fn is_regrouped(job: Job, changed: Job, upheld: [Text]) -> Bool {
  identical(changed.scheme, job.scheme)
    and changed.tasks.size == job.tasks.size
    and are_compatible(job, upheld)
    and (every at in 0..job.tasks.size {
      changed.tasks[at] == Task { ..job.tasks[at], process: changed.tasks[at].process }
        and goes_to(job, upheld, job.tasks[at], changed.tasks[at].process)
    })
    and every first in 0..job.tasks.size {
      every second in 0..job.tasks.size {
        changed.tasks[first].process == changed.tasks[second].process
          or not meet(job, upheld, job.tasks[first], job.tasks[second])
      }
    }
}

pub spec fn are_disputes_of(job: Job, names: [Text]) -> Bool {
  every name in names {
    any dispute in job.disputes { dispute.name == name }
  }
}

pub spec fn is_named(job: Job, process: Text) -> Bool {
  any dispute in job.disputes {
    any _, named in dispute.moves { named == process }
  }
}

// Disagreement goes by the processes that the disputes name, wherever those are merged.
pub spec fn disagree(first: Dispute, second: Dispute) -> Bool {
  any task, process in first.moves { second.moves.get(task) is some(other) and other != process }
}

pub spec fn are_compatible(job: Job, upheld: [Text]) -> Bool {
  every first in job.disputes {
    every second in job.disputes {
      not (upheld.has(first.name) and upheld.has(second.name) and disagree(first, second))
    }
  }
}

// Whether the process is the one that a dispute names for the task, or its own if none moves it.
pub spec fn is_put_in(job: Job, upheld: [Text], task: Task, process: Text) -> Bool {
  (any dispute in job.disputes {
    upheld.has(dispute.name) and dispute.moves.get(task.name) == process
  })
    or (process == task.process and every dispute in job.disputes {
      not (upheld.has(dispute.name) and dispute.moves.has(task.name))
    })
}

// The dispute moves all the tasks of one of the job's processes to another, and no task into it.
pub spec fn merges_away(job: Job, dispute: Dispute, from: Text, to: Text) -> Bool {
  from != to
    and (any task in job.tasks { task.process == from })
    and (every task in job.tasks { task.process != from or dispute.moves.get(task.name) == to })
    and every _, process in dispute.moves { process != from }
}

pub spec fn is_merged(job: Job, upheld: [Text], from: Text, to: Text) -> Bool {
  opaque

  any dispute in job.disputes {
    upheld.has(dispute.name) and merges_away(job, dispute, from, to)
  }
}

// Processes that are each merged into the next. It may be a single process.
spec data Chain { processes: [Text] }

spec fn Chain.links(self, job: Job, upheld: [Text], from: Text, to: Text) -> Bool {
  @processes.size > 0
    and @processes[0] == from
    and @processes[@processes.size - 1] == to
    and every at in 1..@processes.size {
      is_merged(job, upheld, @processes[at - 1], @processes[at])
    }
}

pub spec fn is_chained(job: Job, upheld: [Text], from: Text, to: Text) -> Bool {
  opaque

  any chain: Chain { chain.links(job, upheld, from, to) }
}

// Whether the task is put in this process, or in one from which mergers lead to it.
pub spec fn goes_to(job: Job, upheld: [Text], task: Task, process: Text) -> Bool {
  any named: Text {
    is_put_in(job, upheld, task, named) and is_chained(job, upheld, named, process)
  }
}

pub spec fn meet(job: Job, upheld: [Text], first: Task, second: Task) -> Bool {
  any process: Text {
    goes_to(job, upheld, first, process) and goes_to(job, upheld, second, process)
  }
}

// Whether each dispute that's upheld in one job is upheld in the other too.
pub spec fn are_upheld_in(job: Job, upheld: [Text], other: Job, other_upheld: [Text]) -> Bool {
  every dispute in job.disputes {
    not upheld.has(dispute.name)
      or any same in other.disputes { other_upheld.has(same.name) and identical(same, dispute) }
  }
}

// Whether the same tasks share a process in both jobs, whatever it's called.
pub spec fn are_grouped_alike(first: Job, second: Job) -> Bool {
  first.tasks.size == second.tasks.size and every at in 0..first.tasks.size {
    every other in 0..first.tasks.size {
      (first.tasks[at].process == first.tasks[other].process)
        == (second.tasks[at].process == second.tasks[other].process)
    }
  }
}
