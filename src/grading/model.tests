// Compares the library with a plain model of the rules, on generated schemes and jobs. The model
// calls nothing of the library's.
import random
import ./assessments
import ./disputes
import ./jobs { Description, Dispute, Job, ProcessDescription, TaskDescription }
import ./schemes { CriterionDefinition, Definitions, GradeDefinition, Scheme }
import ./shares { Percent }
import ./shifts

// Everything is known by its number. Level 0 means that a task lacks the quality, and times are in
// hundredths of a percent.
data Criterion { bases: List<Int>, quality: Int, level: Int }
data Grade { bases: List<Int>, fractions: Map<Int, Int> }  // 1/n of the time, for each criterion
data Task { time: Int, levels: List<Int>, process: Int }
data Move { task: Int, process: Int }
data World { criteria: List<Criterion>, grades: List<Grade>, tasks: List<Task>, moves: List<Move> }

const process_count = 5

fn World.meets(self, process: Int, at: Int) -> Bool {
  criterion = @criteria[at]
  criterion.bases.all(base => @meets(process, base))
    and @tasks.any(
      task => task.process == process and task.levels[criterion.quality] >= criterion.level
    )
}

fn World.reaches(self, at: Int) -> Bool {
  @grades[at].bases.all(base => @reaches(base)) and @grades[at].fractions.all((criterion, n) => {
    @tasks.filter(task => @meets(task.process, criterion)).sum(task => task.time) * n >= 10_000
  })
}

fn World.grade(self) -> Int? {
  for at in reverse 0..@grades.size {
    if @reaches(at) { return at }
  }

  none
}

fn World.after_shift(take self, from: [Text], to: Str, time: Int) -> World {
  var left = time
  for edit task in @tasks {
    if not from.has("P{task.process}") { continue }
    taken = min(left, task.time)
    task.time -= taken
    left -= taken
  }

  if left > 0 { panic("the shift takes more time than its processes have") }
  edit receiver = @tasks.first_where(task => "P{task.process}" == to) else panic("no such process")
  receiver.time += time
  self
}

fn earlier_ones(edit rng: random.Rng, at: Int) -> List<Int> {
  List.filled_by(at, base => base).filter(_ => rng.below(3) == 0)
}

// Times are multiples of 5%, so that they often fall exactly on a threshold.
fn World.new(seed: u64) -> World {
  var rng = random.new(seed), world = World { criteria: [], grades: [], tasks: [], moves: [] }
  for at in 0..4 {
    world.criteria.push(Criterion {
      bases: earlier_ones(edit rng, at),
      quality: rng.below(3),
      level: 1 + rng.below(2),
    })

    var fractions = Map<Int, Int>()
    for _ in 0..2 { fractions.put(rng.below(4), 1 + rng.below(5)) }
    world.grades.push(Grade { bases: earlier_ones(edit rng, at), fractions })
  }

  var left = 10_000
  while left > 0 {
    time = min(left, 500 * (1 + rng.below(6)))
    levels = List.filled_by(3, _ => max(0, rng.below(4) - 1))
    world.tasks.push(Task { time, levels, process: rng.below(process_count) })
    left -= time
  }

  for _ in 0..3 {
    world.moves.push(Move { task: rng.below(world.tasks.size), process: rng.below(process_count) })
  }

  world
}

fn World.scheme(self) -> Scheme {
  var definitions = Definitions { title: "", qualities: Map(), criteria: [], grades: [] }
  for quality in 0..3 { definitions.qualities["Q{quality}"] = ["L1", "L2"] }
  for at, criterion in @criteria {
    var needs = Map<Text, Text>()
    needs["Q{criterion.quality}"] = "L{criterion.level}"
    builds_on = criterion.bases.map(base => "C{base}")
    definitions.criteria.push(CriterionDefinition { name: "C{at}", builds_on, needs })
  }

  for at, grade in @grades {
    requires = Map.of_pairs(grade.fractions.map((criterion, n) => ("C{criterion}", "1/{n}")))
    builds_on = grade.bases.map(base => "G{base}")
    definitions.grades.push(GradeDefinition { name: "G{at}", builds_on, requires })
  }

  Scheme.new(definitions)
}

fn World.job(self) -> Job {
  var by_process = Map<Text, List<TaskDescription>>()
  for at, task in @tasks {
    var qualities = Map<Text, Text>()
    for quality, level in task.levels {
      if level > 0 { qualities["Q{quality}"] = "L{level}" }
    }

    described = TaskDescription { name: "T{at}", percent: Percent.units(task.time), qualities }
    by_process.get_or_insert("P{task.process}", []).push(described)
  }

  processes = by_process.map((name, tasks) => ProcessDescription { name, tasks })
  var description = Description { title: "", processes }
  for at, move in @moves {
    target = "P{move.process}"
    description.disputes.push(Dispute {
      name: "D{at}",
      moves: Map.of_pairs([("T{move.task}", target)]),
      new_results: if by_process.has(target) { [] } else { [target] },
    })
  }

  Job.new(@scheme(), description)
}

test "the grade is the model's" (seed: u64) {
  world = World.new(seed)
  expect assessments.assess(world.job()).grade == world.grade()
}

test "each shift between processes gives the grade that's shown" (seed: u64) {
  world = World.new(seed)
  found = shifts.between_processes(world.job())
  for shift in found {
    var before = world.grade()
    for point in shift.tipping_points {
      for to in shift.to {
        expect world.after_shift(shift.from, to, point.time.units - 1).grade() == before
        expect world.after_shift(shift.from, to, point.time.units).grade() == point.grade
      }

      before = point.grade
    }
  }

  // None is missing: what's shown predicts the grade after other shifts too.
  for giver in world.tasks {
    for taker in world.tasks {
      (from, to) = ("P{giver.process}", "P{taker.process}")
      var predicted = world.grade()
      if found.first_where(shift => shift.from.has(from) and shift.to.has(to)) is some(shown) {
        for point in shown.tipping_points {
          if point.time.units <= giver.time { predicted = point.grade }
        }
      }

      expect world.after_shift([from], to, giver.time).grade() == predicted
    }
  }
}

test "the decisive tasks are the model's" (seed: u64) {
  world = World.new(seed)
  var expected = Map<Text, Int?>()
  for at in 0..world.tasks.size {
    var without = copy world
    ended = without.tasks.remove(at)
    edit heir = without.tasks.first_where(task => task.process == ended.process) else continue
    heir.time += ended.time
    if without.grade() != world.grade() { expected["T{at}"] = without.grade() }
  }

  var found = Map<Text, Int?>()
  for task in shifts.within_processes(world.job()) { found[task.name] = task.grade }
  expect found == expected
}

test "the decisive disputes are the model's" (seed: u64) {
  world = World.new(seed)
  var expected = Map<List<Text>, Int?>()
  for chosen in 1..8 {  // A set of the three disputes, as bits. Its subsets come before it.
    upheld = [0, 1, 2].filter(at => (chosen >> at) % 2 == 1)
    moves = upheld.map(at => world.moves[at])
    var regrouped = copy world
    for move in moves { regrouped.tasks[move.task].process = move.process }
    if moves.any(move => regrouped.tasks[move.task].process != move.process) { continue }

    (names, grade) = (upheld.map(at => "D{at}"), regrouped.grade())
    is_known = expected.any((fewer, same) => same == grade and fewer.all(name => names.has(name)))
    if grade != world.grade() and not is_known { expected[names] = grade }
  }

  var found = Map<List<Text>, Int?>()
  for outcome in disputes.decisive(world.job()) { found[outcome.upheld] = outcome.grade }
  expect found == expected
}
