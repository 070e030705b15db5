// What makes a description valid, and what a job has to keep of it. Only claims use this.
part of jobs

// A task as it's described, with the process that it's described under.
spec data Entry { process: Text, task: TaskDescription }

spec fn entries_of(process: ProcessDescription) -> [Entry] {
  process.tasks.map(task => Entry { process: process.name, task })
}

spec fn entries(processes: [ProcessDescription]) -> [Entry] {
  processes.flat_map(process => entries_of(process))
}

pub spec fn Description.is_valid(self, scheme: Scheme) -> Bool {
  listed = entries(@processes)
  are_valid_processes(@processes, scheme)
    and listed.sum(entry => entry.task.percent.units) == 10_000
    and are_valid_disputes(
      @disputes,
      listed.map(entry => entry.task.name),
      listed.map(entry => entry.process),
    )
}

spec fn are_valid_processes(processes: [ProcessDescription], scheme: Scheme) -> Bool {
  are_distinct(processes.map(process => process.name))
    and are_distinct(entries(processes).map(entry => entry.task.name))
    and every process in processes { is_valid_process(process, scheme) }
}

spec fn is_valid_process(process: ProcessDescription, scheme: Scheme) -> Bool {
  process.tasks.size > 0
    and every task in process.tasks { schemes.knows_levels(scheme.qualities, task.qualities) }
}

spec fn are_valid_disputes(disputes: [Dispute], tasks: [Text], results: [Text]) -> Bool {
  are_distinct(disputes.map(dispute => dispute.name))
    and are_new(disputes.flat_map(dispute => dispute.new_results), results)
    and every dispute in disputes { has_known_names(dispute, tasks, results) }
}

spec fn has_known_names(dispute: Dispute, tasks: [Text], results: [Text]) -> Bool {
  every task, process in dispute.moves {
    tasks.has(task) and (results.has(process) or dispute.new_results.has(process))
  }
}

// A name may be repeated in either list, but only in the same spelling.
spec fn are_new(proposed: [Text], results: [Text]) -> Bool {
  has_one_spelling(results) and has_one_spelling(proposed) and every name in proposed {
    every other in results { not are_alike(name, other) }
  }
}

spec fn are_alike(first: Text, second: Text) -> Bool {
  unicode.name_key(first) == unicode.name_key(second)
}

spec fn are_distinct(names: [Text]) -> Bool {
  every at in 0..names.size {
    every earlier in 0..at { not are_alike(names[earlier], names[at]) }
  }
}

spec fn has_one_spelling(names: [Text]) -> Bool {
  every first in names {
    every second in names { first == second or not are_alike(first, second) }
  }
}

// Nothing that the officer wrote about the work is lost, added or moved.
pub spec fn Job.keeps(self, written: Description) -> Bool {
  @title == written.title
    and identical(@disputes, written.disputes)
    and are_listed(@tasks, entries(written.processes), @scheme)
}

// This is so of any job whose scheme `Scheme.new` made from these definitions.
internal spec fn is_under(job: Job, written: schemes.Definitions) -> Bool {
  written.are_valid() and job.scheme.keeps(written)
}

spec fn are_listed(tasks: [Task], listed: [Entry], scheme: Scheme) -> Bool {
  tasks.size == listed.size and every at in 0..listed.size {
    tasks[at].name == listed[at].task.name
      and tasks[at].time == listed[at].task.percent
      and tasks[at].process == listed[at].process
      and schemes.are_levels(tasks[at].levels, scheme.qualities, listed[at].task.qualities)
  }
}

// The code compares the names once it has dropped the repeats from each list.
proof fn are_new_if_keys_are_distinct(
  proposed: [Text],
  results: [Text],
  proposed_once: [Text],
  results_once: [Text],
) {
  require proposed_once.all_distinct(name => name), results_once.all_distinct(name => name)
  require every name in proposed { proposed_once.has(name) }
  require every name in proposed_once { proposed.has(name) }
  require every name in results { results_once.has(name) }
  require every name in results_once { results.has(name) }

  claim are_new(proposed, results) == are_distinct(results_once + proposed_once)
}
