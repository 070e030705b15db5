// A job: its tasks, and the work processes that they're grouped into.
import json { Json }
import unicode
import ./schemes { Level, Scheme, UnknownLevel }
import ./shares { Percent, Share }

// The job description as a personnel officer writes it.
pub data Description is Json {
  title: Text,
  jobholder: json.RawJson? = none,  // never read, so nothing in it can even cause a refusal
  processes: List<ProcessDescription>,
}

pub data ProcessDescription { name: Text, tasks: List<TaskDescription> }

// A process is named for the one result that it produces.
ProcessDescription is Json { name as "result" }

pub data TaskDescription is Json {
  name: Text,
  percent: Share,                      // of the position's whole working time
  qualities: Map<Text, Text> = Map(),  // the level of each quality that the task calls for
}

// A task names its process, so it can't be in two of them, or in none.
pub data Task { name: Text, time: Share, levels: List<Level>, process: Text }

pub data Process { name: Text, tasks: List<Task> }

// A description that has been checked against a scheme. It has no jobholder.
pub type Job {
  pub readonly scheme: Frozen<Scheme>,
  pub readonly title: Text,
  pub readonly tasks: List<Task>,
}
  claim @tasks.sum(task => task.time) == 100

pub type Problem =
  | wrong_total(Percent)
  | repeated_result(Text)
  | empty_process(Text)
  | repeated_task(Text)
  | unknown_level(task: Text, level: UnknownLevel)

pub fn Job.new(scheme: Scheme, description: Description) -> Job fails Problem {
  tasks = list_tasks(scheme, description.processes)
  total: Percent = tasks.sum(task => task.time)
  if total != 100 { fail :wrong_total(total) }

  Job { scheme: Frozen.of(scheme), title: description.title, tasks }
}

pub fn Job.from_json(scheme: Scheme, source: [u8]) -> Job {
  Job.new(scheme, json.decode_strict<Description>(source))
}

fn list_tasks(scheme: Scheme, processes: [ProcessDescription]) -> List<Task> fails Problem {
  if first_repeated(processes.map(process => process.name)) is some(name) {
    fail :repeated_result(name)
  }

  var tasks = List<Task>()
  for process in processes {
    if process.tasks.is_empty() { fail :empty_process(process.name) }
    for task in process.tasks {
      levels = scheme.levels(task.qualities) catch e { fail :unknown_level(task.name, e) }
      tasks.push(Task { name: task.name, time: task.percent, levels, process: process.name })
    }
  }

  if first_repeated(tasks.map(task => task.name)) is some(name) { fail :repeated_task(name) }

  tasks
}

// Names that differ only in case, or in the space around them, are the same to a reader.
fn first_repeated(names: [Text]) -> Text? {
  var seen = Set<Text>()
  for name in names {
    if not seen.add(unicode.name_key(name)) { return name }
  }

  none
}

// The job's work processes, in the order of their first tasks.
pub fn Job.processes(self) -> List<Process> {
  // Each process is listed once, with just its own tasks, and together they fill the working time.
  claim every at in 0..result.size {
    every earlier in 0..at { result[earlier].name != result[at].name }
  }

  claim every process in result {
    process.tasks == @tasks.filter(task => task.process == process.name)
  }

  claim result.sum(process => process.hundredths()) == 10_000

  groups = @tasks.group_by(task => task.process)
  proof sum_by_groups(@tasks, task => task.process, groups, task => task.time.units)
  groups.entry_list().map(group => Process { name: group.key, tasks: group.value })
}

pub fn Process.time(self) -> Percent {
  claim result.units == @hundredths()

  @tasks.sum(task => task.time)
}

// The process's time, in hundredths of a percent.
pub spec fn Process.hundredths(self) -> Int { @tasks.sum(task => task.time.units) }

// Whether the task calls for this level of a quality, or a higher one.
pub fn Task.shows(self, needed: Level) -> Bool {
  @levels.any(level => level.quality == needed.quality and level.rank >= needed.rank)
}

Problem is Shown {
  fn text(self) -> Text {
    match self {
      :wrong_total(total) => "the time shares total {total}%, and must total exactly 100%"
      :repeated_result(name) => "two processes have the result \"{name}\""
      :empty_process(name) => "process \"{name}\" has no tasks"
      :repeated_task(name) => "task \"{name}\" is listed twice"
      :unknown_level(task, level) => "task \"{task}\" has {level}"
    }
  }
}
