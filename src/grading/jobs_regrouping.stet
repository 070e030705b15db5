// Regroups a job's tasks by some of its disputes. `upheld` has the names of those disputes.
part of jobs

// The job as it would be if just these of its disputes were upheld, or none if a name isn't one of
// theirs or two of them disagree. A process that loses all of its tasks is gone.
//
// The result has no disputes left. They're about the processes as they were described, so
// upholding them one after another would miss mergers.
pub fn Job.regrouped(self, upheld: [Text]) -> Job? {
  claim (result is not none) == (are_disputes_of(self, upheld) and are_compatible(self, upheld))
  claim if result is some(changed) {
    is_regrouped(self, changed, upheld) and changed.title == @title and changed.disputes.is_empty()
  }

  // A task only goes to a process that's named by a dispute that was checked with the job.
  claim if result is some(changed) {
    every at, task in changed.tasks {
      task.process == @tasks[at].process or is_named(self, task.process)
    }
  }

  if not upheld.all(name => @disputes.any(dispute => dispute.name == name)) { return none }

  moves = try combined_moves(self, upheld)
  ends = chain_ends(self, upheld)
  tasks = @tasks.map(task => {
    named = moves.get(task.name) else task.process
    Task { ..task, process: ends.get(named) else named }
  })

  regrouped = Job { scheme: @scheme, title: @title, tasks, disputes: [] }
  proof ends_give_the_grouping(self, upheld, moves, ends, regrouped)
  proof only_named_processes(self, upheld, regrouped)
  regrouped
}

// Two disputes can't both be upheld if they disagree over any task.
internal fn Dispute.disagrees_with(self, other: Dispute) -> Bool {
  claim result == disagree(self, other)

  @moves.any((task, _) => @disagrees_over(other, task))
}

// Whether they name different processes for the task.
internal fn Dispute.disagrees_over(self, other: Dispute, task: Str) -> Bool {
  other.moves.get(task) is some(theirs) and @moves.get(task) is some(ours) and ours != theirs
}

// The process that's named for each task that moves, or none if two are named for one task.
fn combined_moves(job: Job, upheld: [Text]) -> Map<Text, Text>? {
  claim (result is not none) == are_compatible(job, upheld)
  claim if result is some(all) { are_moves_of(job, upheld, all) }

  var moves = Map<Text, Text>()
  for at, dispute in job.disputes {
    if not upheld.has(dispute.name) { continue }
    for task, process in dispute.moves {
      invariant are_upheld_moves(job, upheld, moves)
        and has_moves_of(job.disputes[..at], upheld, moves)
      invariant every done, named in dispute.moves { _rest.has(done) or moves.get(done) == named }

      if moves.get_or_insert(task, process) != process { return none }
    }
  }

  moves
}

// For each process that's merged away, the one that it's merged into.
fn find_mergers(job: Job, upheld: [Text]) -> Map<Text, Text> {
  proved require are_compatible(job, upheld)
  claim every from, to in result { is_merged(job, upheld, from, to) }
  claim every from: Text {
    every to: Text {
      if is_merged(job, upheld, from, to) { result.get(from) == to }
    }
  }

  var mergers = Map<Text, Text>()
  for at, dispute in job.disputes {
    invariant every earlier in job.disputes[..at] {
      not upheld.has(earlier.name) or has_mergers_by(job, earlier, mergers)
    }

    if not upheld.has(dispute.name) { continue }
    found = mergers_by(job, dispute)
    spec before = mergers
    for from, to in found {
      invariant every kept, _ in before { mergers.has(kept) }
      invariant every done, _ in found { _rest.has(done) or mergers.has(done) }

      mergers[from] = to
    }
  }

  proof mergers_agree(job, upheld)
  mergers
}

// The same, for one dispute. Each process that loses a task is a candidate, and is ruled out if
// another of its tasks stays or goes elsewhere, or if a task is moved into it.
fn mergers_by(job: Job, dispute: Dispute) -> Map<Text, Text> {
  claim every from, to in result { merges_away(job, dispute, from, to) }
  claim has_mergers_by(job, dispute, result)

  var mergers = Map<Text, Text>()
  for at, task in job.tasks {
    invariant are_candidates(job, dispute, mergers)
    invariant every done in job.tasks[..at] {
      not dispute.moves.has(done.name) or mergers.has(done.process)
    }

    if dispute.moves.get(task.name) is some(to) { mergers[task.process] = to }
  }

  for at, task in job.tasks {
    invariant are_candidates(job, dispute, mergers)
    invariant every done in job.tasks[..at] {
      not mergers.has(done.process) or dispute.moves.get(done.name) == mergers.get(done.process)
    }

    invariant has_mergers_by(job, dispute, mergers)

    if mergers.get(task.process) is some(to) and dispute.moves.get(task.name) != to {
      _ = mergers.swap_remove(task.process)
    }
  }

  spec whole = mergers
  for _, entered in dispute.moves {
    invariant every from, to in mergers { whole.get(from) == to }
    invariant every done, process in dispute.moves { _rest.has(done) or not mergers.has(process) }
    invariant has_mergers_by(job, dispute, mergers)

    _ = mergers.swap_remove(entered)
  }

  mergers
}

// For each process that's merged away, the one that its chain of mergers ends in. A ring ends where
// it's first entered.
fn chain_ends(job: Job, upheld: [Text]) -> Map<Text, Text> {
  proved require are_compatible(job, upheld)
  claim are_chain_ends(job, upheld, result)

  mergers = find_mergers(job, upheld)
  var ends = Map<Text, Text>()

  // They're sorted so that a ring's name doesn't depend on the order of the disputes.
  starts = mergers.keys().sorted()
  for at, start in starts {
    invariant every done in starts[..at] { ends.has(done) }
    invariant every process, end in ends { is_chained(job, upheld, process, end) }
    invariant every process, end in ends {
      mergers.get(process) is some(next)
        and end_of(ends, next) == end
        and (ends.has(next) or not mergers.has(next))
    }

    var passed = Set<Text>(), current = copy start
    while not ends.has(current) and not passed.has(current) and mergers.get(current) is some(next) {
      invariant current == start or passed.has(start)
      invariant every process in passed { is_chained(job, upheld, process, current) }
      invariant every process in passed {
        not ends.has(process)
          and mergers.get(process) is some(to)
          and (passed.has(to) or to == current)
      }

      proof merger_is_a_chain(job, upheld, current, next)
      prove every process in passed { is_chained(job, upheld, process, next) } by {
        chains_join(job, upheld, process, current, next)
      }

      passed.add(current)
      current = next
    }

    end = ends.get(current) else current
    proof chain_can_be_empty(job, upheld, current)
    prove every process in passed { is_chained(job, upheld, process, end) } by {
      chains_join(job, upheld, process, current, end)
    }

    spec before = ends
    for process in passed {
      invariant every other: Text {
        ends.get(other)
          == if passed.has(other) and not _rest.has(other) { some(end) } else { before.get(other) }
      }

      ends[process] = end
    }
  }

  ends
}
