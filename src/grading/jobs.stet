// A job: its tasks, and the work processes that they're grouped into.
part jobs_spec, jobs_regrouping, jobs_regrouping_spec, jobs_regrouping_proofs

import json { Json }
import unicode
import ./schemes { Level, Scheme, UnknownLevel }
import ./shares { Percent, Share }

// The job description as a personnel officer writes it.
pub data Description is Json {
  title: Text,
  jobholder: json.RawJson? = none,  // may be any JSON, since nothing reads it
  processes: List<ProcessDescription>,
  disputes: List<Dispute> = [],
}

pub data ProcessDescription { name: Text, tasks: List<TaskDescription> }

// A process is named for the one result that it produces.
ProcessDescription is Json { name as "result" }

pub data TaskDescription is Json {
  name: Text,
  percent: Share,                      // of the position's whole working time
  qualities: Map<Text, Text> = Map(),  // the level of each quality that the task calls for
}

// Another view of how some tasks should be grouped.
pub data Dispute is Json {
  name: Text,
  moves: Map<Text, Text>,        // for each of those tasks, the result that it would serve
  new_results: List<Text> = [],  // declared, so that a misspelled result can't split a process
}

// A task names its process, so it can't be in two of them, or in none.
pub data Task { name: Text, time: Share, levels: List<Level>, process: Text }

pub data Process { name: Text, tasks: List<Task> }

// A description that has been checked against a scheme. It has no jobholder.
pub type Job {
  pub readonly scheme: Frozen<Scheme>,
  pub readonly title: Text,
  pub readonly tasks: List<Task>,
  pub readonly disputes: List<Dispute>,
}
  claim @tasks.sum(task => task.time) == 100
  claim @tasks.all_distinct(task => task.name) and @disputes.all_distinct(dispute => dispute.name)
  claim every dispute in @disputes {
    every name, _ in dispute.moves {
      any task in @tasks { task.name == name }
    }
  }
  claim every task in @tasks {
    every level in task.levels { level.is_in(@scheme.qualities) }
  }

pub type Problem =
  | wrong_total(Percent)
  | repeated_result(Text)
  | empty_process(Text)
  | repeated_task(Text)
  | unknown_level(task: Text, level: UnknownLevel)
  | repeated_dispute(Text)
  | unknown_task(dispute: Text, task: Text)
  | unknown_result(dispute: Text, process: Text)

pub fn Job.new(scheme: Scheme, description: Description) -> Job fails Problem {
  claim succeeds == description.is_valid(scheme)
  claim if succeeds {
    identical(result.scheme, Frozen.of(scheme)) and result.keeps(description)
  }

  tasks = list_tasks(scheme, description.processes)
  total: Percent = tasks.sum(task => task.time)
  if total != 100 { fail :wrong_total(total) }

  check_disputes(description.disputes, tasks)
  Job { scheme: Frozen.of(scheme), title: description.title, tasks, disputes: description.disputes }
}

pub fn Job.from_json(scheme: Scheme, source: [u8]) -> Job fails Problem | json.Error {
  description = read_without_jobholder(source) catch e {
    // Read the file as it was written, so that the error has the right line.
    _ = json.decode_strict<Description>(source)
    fail e
  }

  Job.new(scheme, description)
}

// The strict reader would refuse some jobholders, such as one that repeats a name, so it's given
// just the other fields.
fn read_without_jobholder(source: [u8]) -> Description {
  fields = json.decode<Map<Text, json.RawJson>>(source)
  json.decode_strict<Description>(json.encode(fields.filter((name, _) => name != "jobholder")))
}

fn list_tasks(scheme: Scheme, processes: [ProcessDescription]) -> List<Task> fails Problem {
  claim succeeds == are_valid_processes(processes, scheme)
  claim if succeeds { are_listed(result, entries(processes), scheme) }

  if first_repeated(processes.map(process => process.name)) is some(name) {
    fail :repeated_result(name)
  }

  var tasks = List<Task>()
  for at, process in processes {
    invariant are_listed(tasks, entries(processes[..at]), scheme)
    invariant every earlier in processes[..at] { is_valid_process(earlier, scheme) }

    if process.tasks.is_empty() { fail :empty_process(process.name) }
    for done, task in process.tasks {
      invariant are_listed(tasks, entries(processes[..at]) + entries_of(process)[..done], scheme)
      invariant every earlier in process.tasks[..done] {
        schemes.knows_levels(scheme.qualities, earlier.qualities)
      }

      levels = scheme.levels(task.qualities) catch e { fail :unknown_level(task.name, e) }
      tasks.push(Task { name: task.name, time: task.percent, levels, process: process.name })
    }
  }

  if first_repeated(tasks.map(task => task.name)) is some(name) { fail :repeated_task(name) }

  tasks
}

fn check_disputes(disputes: [Dispute], tasks: [Task]) fails Problem {
  claim succeeds
    == are_valid_disputes(disputes, tasks.map(task => task.name), tasks.map(task => task.process))

  if first_repeated(disputes.map(dispute => dispute.name)) is some(name) {
    fail :repeated_dispute(name)
  }

  // Several disputes may propose the same new result.
  results = Set.of(tasks.map(task => task.process))
  proposed = Set.of(disputes.flat_map(dispute => dispute.new_results))
  proof are_new_if_keys_are_distinct(
    disputes.flat_map(dispute => dispute.new_results),
    tasks.map(task => task.process),
    proposed.keys(),
    results.keys(),
  )
  if first_repeated(results.keys() + proposed.keys()) is some(name) { fail :repeated_result(name) }

  task_names = Set.of(tasks.map(task => task.name))
  spec (all_tasks, all_results) = (tasks.map(task => task.name), tasks.map(task => task.process))
  for at, dispute in disputes {
    invariant every earlier in disputes[..at] { has_known_names(earlier, all_tasks, all_results) }

    for task, process in dispute.moves {
      if not task_names.has(task) { fail :unknown_task(dispute.name, task) }
      if not results.has(process) and not dispute.new_results.has(process) {
        fail :unknown_result(dispute.name, process)
      }
    }
  }
}

// Names that differ only in case, or in the space around them, are the same to a reader.
fn first_repeated(names: [Text]) -> Text? {
  claim (result is none) == are_distinct(names)

  var seen = Set<Text>()
  for name in names {
    if not seen.add(unicode.name_key(name)) { return name }
  }

  none
}

// The job's work processes, in the order of their first tasks.
pub fn Job.processes(self) -> List<Process> {
  // Each process is listed once, with just its own tasks, and together they fill the working time.
  claim every at in 0..result.size {
    every earlier in 0..at { result[earlier].name != result[at].name }
  }

  claim every process in result {
    process.tasks == @tasks.filter(task => task.process == process.name)
  }

  claim every process in result { process.tasks.size > 0 }
  claim every task in @tasks {
    any process in result { process.name == task.process }
  }

  claim result.sum(process => process.hundredths()) == 10_000

  groups = @tasks.group_by(task => task.process)
  proof sum_by_groups(@tasks, task => task.process, groups, task => task.time.units)

  // The tasks are moved and not copied, since this runs for each combination of disputes.
  spec all = groups.entry_list().map(group => Process { name: group.key, tasks: group.value })
  var processes = List<Process>()
  for at, (name, tasks) in take groups.into_list() {
    invariant processes == all[..at]

    processes.push(Process { name, tasks })
  }

  processes
}

pub fn Process.time(self) -> Percent {
  claim result.units == @hundredths()

  @tasks.sum(task => task.time)
}

// The process's time, in hundredths of a percent.
pub spec fn Process.hundredths(self) -> Int { @tasks.sum(task => task.time.units) }

// Whether the task calls for this level of a quality, or a higher one.
pub fn Task.shows(self, needed: Level) -> Bool {
  @levels.any(level => level.quality == needed.quality and level.rank >= needed.rank)
}

Problem is Shown {
  fn text(self) -> Text {
    match self {
      :wrong_total(total) => "the time shares total {total}%, and must total exactly 100%"
      :repeated_result(name) => "two processes have the result \"{name}\""
      :empty_process(name) => "process \"{name}\" has no tasks"
      :repeated_task(name) => "task \"{name}\" is listed twice"
      :unknown_level(task, level) => "task \"{task}\" has {level}"
      :repeated_dispute(name) => "dispute \"{name}\" is listed twice"
      :unknown_task(dispute, task) => "dispute \"{dispute}\" moves \"{task}\", which isn't a task"
      :unknown_result(dispute, process) =>
        "dispute \"{dispute}\" names \"{process}\", which isn't a process or in its new_results"
    }
  }
}
