// Why following each chain of mergers to its end gives the grouping that the rule asks for.
part of jobs

spec fn end_of(ends: Map<Text, Text>, process: Text) -> Text { ends.get(process) else process }

// Each process leads to its end, which is also that of the process that it's merged into.
spec fn are_chain_ends(job: Job, upheld: [Text], ends: Map<Text, Text>) -> Bool {
  (every process, end in ends { is_chained(job, upheld, process, end) }) and every from: Text {
    every to: Text {
      not is_merged(job, upheld, from, to) or end_of(ends, from) == end_of(ends, to)
    }
  }
}

internal proof fn chain_can_be_empty(job: Job, upheld: [Text], process: Text) {
  claim is_chained(job, upheld, process, process)

  prove Chain { processes: [process] }.links(job, upheld, process, process)
}

internal proof fn merger_is_a_chain(job: Job, upheld: [Text], from: Text, to: Text) {
  require is_merged(job, upheld, from, to)

  claim is_chained(job, upheld, from, to)

  prove Chain { processes: [from, to] }.links(job, upheld, from, to)
}

proof fn chains_join(job: Job, upheld: [Text], from: Text, through: Text, to: Text) {
  require is_chained(job, upheld, from, through) and is_chained(job, upheld, through, to)

  claim is_chained(job, upheld, from, to)

  prove every first: Chain {
    every second: Chain {
      if first.links(job, upheld, from, through) and second.links(job, upheld, through, to) {
        is_chained(job, upheld, from, to)
      }
    }
  } by {
    prove Chain { processes: first.processes + second.processes[1..] }.links(job, upheld, from, to)
  }
}

proof fn chain_has_one_end(job: Job, upheld: [Text], ends: Map<Text, Text>, from: Text, to: Text) {
  require are_chain_ends(job, upheld, ends) and is_chained(job, upheld, from, to)

  claim end_of(ends, from) == end_of(ends, to)

  prove every chain: Chain {
    if chain.links(job, upheld, from, to) { end_of(ends, from) == end_of(ends, to) }
  } by {
    prove every at in 0..chain.processes.size {
      end_of(ends, chain.processes[at]) == end_of(ends, from)
    }
  }
}

// The task goes to the end of its chain, and so does any task that it meets on the way.
proof fn task_goes_to_its_end(
  job: Job,
  upheld: [Text],
  ends: Map<Text, Text>,
  task: Task,
  named: Text,
) {
  require are_chain_ends(job, upheld, ends)
  require every process: Text { is_put_in(job, upheld, task, process) == (process == named) }

  claim goes_to(job, upheld, task, end_of(ends, named))
  claim every process: Text {
    if goes_to(job, upheld, task, process) { end_of(ends, process) == end_of(ends, named) }
  } by {
    chain_has_one_end(job, upheld, ends, named, process)
  }

  chain_can_be_empty(job, upheld, named)
}

proof fn ends_give_the_grouping(
  job: Job,
  upheld: [Text],
  moves: Map<Text, Text>,
  ends: Map<Text, Text>,
  changed: Job,
) {
  require are_compatible(job, upheld)
    and are_moves_of(job, upheld, moves)
    and are_chain_ends(job, upheld, ends)
  require identical(changed.scheme, job.scheme) and changed.tasks.size == job.tasks.size
  require every at, task in job.tasks {
    changed.tasks[at]
      == Task { ..task, process: end_of(ends, moves.get(task.name) else task.process) }
  }

  claim is_regrouped(job, changed, upheld)

  prove every at, task in job.tasks {
    goes_to(job, upheld, task, changed.tasks[at].process) and every process: Text {
      not goes_to(job, upheld, task, process) or end_of(ends, process) == changed.tasks[at].process
    }
  } by {
    task_goes_to_its_end(job, upheld, ends, task, moves.get(task.name) else task.process)
  }
}

// Each of these moves is one that an upheld dispute makes.
spec fn are_upheld_moves(job: Job, upheld: [Text], moves: Map<Text, Text>) -> Bool {
  every task, process in moves {
    any dispute in job.disputes {
      upheld.has(dispute.name) and dispute.moves.get(task) == process
    }
  }
}

// Each move that's upheld among these disputes is one of these moves.
spec fn has_moves_of(disputes: [Dispute], upheld: [Text], moves: Map<Text, Text>) -> Bool {
  every dispute in disputes {
    not upheld.has(dispute.name)
      or every task, process in dispute.moves { moves.get(task) == process }
  }
}

spec fn are_moves_of(job: Job, upheld: [Text], moves: Map<Text, Text>) -> Bool {
  are_upheld_moves(job, upheld, moves) and has_moves_of(job.disputes, upheld, moves)
}

// The dispute moves some task of each of these processes to where it would be merged.
spec fn are_candidates(job: Job, dispute: Dispute, mergers: Map<Text, Text>) -> Bool {
  every from, to in mergers {
    any moved in job.tasks {
      moved.process == from and dispute.moves.get(moved.name) == to
    }
  }
}

// No process that the dispute merges away is missing.
spec fn has_mergers_by(job: Job, dispute: Dispute, mergers: Map<Text, Text>) -> Bool {
  every from: Text {
    every to: Text {
      if merges_away(job, dispute, from, to) { mergers.has(from) }
    }
  }
}

proof fn mergers_agree(job: Job, upheld: [Text]) {
  require are_compatible(job, upheld)

  claim every from: Text {
    every first: Text {
      every second: Text {
        if is_merged(job, upheld, from, first) and is_merged(job, upheld, from, second) {
          first == second
        }
      }
    }
  }
}

proof fn only_named_processes(job: Job, upheld: [Text], changed: Job) {
  require is_regrouped(job, changed, upheld)

  claim every at, task in changed.tasks {
    task.process == job.tasks[at].process or is_named(job, task.process)
  }
}

internal proof fn only_the_disputes_matter(
  job: Job,
  upheld: [Text],
  other: Job,
  other_upheld: [Text],
  changed: Job,
) {
  require identical(other.scheme, job.scheme) and other.tasks == job.tasks
  require are_upheld_in(job, upheld, other, other_upheld)
    and are_upheld_in(other, other_upheld, job, upheld)
  require is_regrouped(job, changed, upheld)

  claim is_regrouped(other, changed, other_upheld)

  tasks_go_alike(job, upheld, other, other_upheld)
  tasks_go_alike(other, other_upheld, job, upheld)
}

proof fn tasks_go_alike(job: Job, upheld: [Text], other: Job, other_upheld: [Text]) {
  require other.tasks == job.tasks
  require are_upheld_in(job, upheld, other, other_upheld)
    and are_upheld_in(other, other_upheld, job, upheld)

  claim every task in job.tasks {
    every process: Text {
      if goes_to(job, upheld, task, process) { goes_to(other, other_upheld, task, process) }
    }
  }

  prove every from: Text {
    every to: Text {
      if is_merged(job, upheld, from, to) { is_merged(other, other_upheld, from, to) }
    }
  }

  prove every from: Text {
    every to: Text {
      if is_chained(job, upheld, from, to) { is_chained(other, other_upheld, from, to) }
    }
  }
}
