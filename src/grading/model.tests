// Compares the library with a plain model of the rules, on generated schemes and jobs. The model
// calls nothing of the library's.
import ./assessments
import ./disputes
import ./schemes { Pay }
import ./shifts
import ./worlds { draw, draw_contested, job_of }

// Everything is known by its number. Level 0 means that a task lacks the quality, and times are in
// hundredths of a percent.
pub data Criterion {
  bases: List<Int> = [],
  needs: Map<Int, Int> = Map(),  // a level for each quality
  parts: List<Int> = [],         // the criteria that it combines, if any
}

pub data Fraction { above: Int, below: Int }

pub data Way {
  bases: List<Base>?,
  alternatives: List<Base> = [],
  requires: Map<Int, Fraction>,
  allowance: Text? = none,
}

pub data Grade { ways: List<Way>, is_grouped: Bool = false }  // a plain grade has one way in
pub data Base { grade: Int, group: Int? = none }
pub data Task { time: Int, levels: List<Int>, process: Int }
pub data Dispute { moves: Map<Int, Int> }  // a process for each task

pub data World {
  scales: List<List<Text>>,  // the names of each quality's levels
  criteria: List<Criterion>,
  grades: List<Grade>,
  tasks: List<Task>,
  disputes: List<Dispute>,
}

pub fn numbers(count: Int) -> List<Int> { List.filled_by(count, at => at) }

pub fn is_within(fewer: [Int], more: [Int]) -> Bool { fewer.all(at => more.has(at)) }

pub fn percent_text(time: Int) -> Text { "{time / 100}.{(time % 100).zero_pad(2)}" }

pub fn World.processes(self) -> List<Int> { Set.of(@tasks.map(task => task.process)).keys() }

pub fn World.tasks_of(self, process: Int) -> List<Int> {
  numbers(@tasks.size).filter(at => @tasks[at].process == process)
}

pub fn World.meets(self, process: Int, at: Int) -> Bool {
  parts = @criteria[at].parts
  if parts.size > 0 { return parts.any(listed => @meets(process, listed)) }

  @criteria[at].bases.all(base => @meets(process, base))
    and @criteria[at].needs.all((quality, level) => {
      @tasks.any(task => task.process == process and task.levels[quality] >= level)
    })
}

pub fn World.time_on(self, criterion: Int) -> Int {
  @tasks.filter(task => @meets(task.process, criterion)).sum(task => task.time)
}

pub fn Base.name(self) -> Text {
  if @group is some(group) { "G{@grade}/{group_name(group)}" } else { "G{@grade}" }
}

// The names aren't in the order of the list.
pub fn group_name(at: Int) -> Text { "{(at + 1) % 3}" }

pub fn Way.bases_in(self, grade: Int) -> List<Base> {
  if @bases is some(bases) { return bases }
  if grade > 0 and @alternatives.is_empty() { [Base { grade: grade - 1 }] } else { [] }
}

// Each grade, after its case groups.
pub fn World.rungs(self) -> List<Base> {
  var rungs = List<Base>()
  for at, grade in @grades {
    if grade.is_grouped {
      for group in 0..grade.ways.size { rungs.push(Base { grade: at, group }) }
    }

    rungs.push(Base { grade: at })
  }

  rungs
}

pub fn World.reaches(self, named: Base) -> Bool {
  ways = @grades[named.grade].ways
  if named.group is some(group) { return @satisfies(named.grade, ways[group]) }
  ways.any(way => @satisfies(named.grade, way))
}

fn World.satisfies(self, grade: Int, way: Way) -> Bool {
  way.requires.all((criterion, least) => @time_on(criterion) * least.below >= 10_000 * least.above)
    and way.bases_in(grade).all(base => @reaches(base))
    and (way.alternatives.is_empty() or way.alternatives.any(base => @reaches(base)))
}

fn World.highest(self) -> Size? {
  for at in reverse 0..@grades.size {
    if @reaches(Base { grade: at }) { return at }
  }

  none
}

// The library knows a grade by its position among the grades and case groups.
pub fn World.grade(self) -> Size? { @rungs().find(Base { grade: try @highest() }) }

pub fn World.case_group(self) -> Base? {
  grade = try @highest()
  if not @grades[grade].is_grouped { return none }

  ways = @grades[grade].ways
  reached = numbers(ways.size).filter(group => @reaches(Base { grade, group }))
  Base { grade, group: reached.max_by(group => (ways[group].allowance is not none, group)) }
}

pub fn World.pay(self) -> Pay {
  if @case_group() is some(named) and named.group is some(group) {
    Pay { grade: @grade(), allowance: @grades[named.grade].ways[group].allowance }
  } else {
    Pay { grade: @grade() }
  }
}

pub fn World.after_shift(take self, from: [Text], to: Str, time: Int) -> World {
  var left = time
  for edit task in @tasks {
    if not from.has("P{task.process}") { continue }
    taken = min(left, task.time)
    task.time -= taken
    left -= taken
  }

  if left > 0 { panic("the shift takes more time than its processes have") }
  edit receiver = @tasks.first_where(task => "P{task.process}" == to) else panic("no such process")
  receiver.time += time
  self
}

// The job without this task, if the process has another task to take up its time.
pub fn World.after_ending(take self, at: Int, process: Int) -> World? {
  ended = @tasks.remove(at)
  edit heir = @tasks.first_where(task => task.process == process) else return none
  heir.time += ended.time
  self
}

// The job without these tasks of one process, if it has another to take up their time.
pub fn World.after_ending_all(self, ended: [Int]) -> World? {
  var changed = copy self
  for at in reverse ended.sorted() { changed = try changed.after_ending(at, @tasks[at].process) }
  changed
}

// For each level that a criterion needs, the tasks of the process that show it.
pub fn World.carriers(self, process: Int) -> List<List<Int>> {
  @criteria.flat_map(criterion => criterion.needs.map((quality, level) => {
    @tasks_of(process).filter(at => @tasks[at].levels[quality] >= level)
  }))
}

// The pay without each task that it depends on.
pub fn World.decisive_tasks(self) -> Map<Int, Pay> {
  var found = Map<Int, Pay>()
  for at in 0..@tasks.size {
    without = @after_ending(at, @tasks[at].process) else continue
    if without.pay() != @pay() { found[at] = without.pay() }
  }

  found
}

// The pay without each set of tasks that's worth showing, in the order in which they're shown.
pub fn World.decisive_sets(self) -> Map<List<Int>, Pay> {
  var found = Map<List<Int>, Pay>()
  for process in @processes() {
    for ended in @carriers(process).sorted().sorted_by(tasks => tasks.size) {
      if ended.size < 2 or found.has(ended) { continue }

      pay = @after_ending_all(ended)?.pay() else continue
      is_known = found.any((fewer, same) => same == pay and is_within(fewer, ended))
        or ended.any(at => @after_ending(at, process)?.pay() == pay)
      if pay != @pay() and not is_known { found[ended] = pay }
    }
  }

  found
}

// Each task in the process that's named for it, before any merger is followed.
pub fn World.as_written(self, upheld: [Int]) -> World {
  var moved = copy self
  for at in upheld {
    for task, process in @disputes[at].moves { moved.tasks[task].process = process }
  }

  moved
}

pub fn World.can_uphold(self, upheld: [Int]) -> Bool {
  moved = @as_written(upheld)
  upheld.all(at => @disputes[at].moves.all((task, process) => moved.tasks[task].process == process))
}

// Where the process goes, if one of these disputes merges it away.
pub fn World.merged_into(self, upheld: [Int], process: Int) -> Int? {
  for at in upheld {
    moves = @disputes[at].moves
    targets = Set.of(@tasks_of(process).map(task => moves.get(task) else process)).keys()
    if targets is [other] and other != process and not moves.values().has(process) { return other }
  }

  none
}

// The process, and each that it goes on to. In a ring, it stops before one would come again.
pub fn World.chain_from(self, upheld: [Int], process: Int) -> List<Int> {
  var chain: List<Int> = [process]
  while @merged_into(upheld, chain[chain.size - 1]) is some(next) and not chain.has(next) {
    chain.push(next)
  }

  chain
}

pub fn World.regrouped(self, upheld: [Int]) -> World {
  var regrouped = @as_written(upheld)
  for edit task in regrouped.tasks {
    // The chain from the last process is just that process, or else its whole ring.
    chain = @chain_from(upheld, task.process)
    task.process = @chain_from(upheld, chain[chain.size - 1]).sorted()[0]
  }

  regrouped
}

// Each set of the disputes, after all of its subsets.
pub fn World.combinations(self) -> List<List<Int>> {
  numbers(1 << @disputes.size)
    .map(bits => numbers(@disputes.size).filter(at => (bits >> at) % 2 == 1))
}

// The pay after each combination of up to `together` disputes that's worth showing.
pub fn World.decisive_disputes(self, together: Int) -> Map<List<Int>, Pay> {
  var found = Map<List<Int>, Pay>()
  for upheld in @combinations() {
    if upheld.size > together or not @can_uphold(upheld) { continue }

    pay = @regrouped(upheld).pay()
    parts = found.keys().filter(fewer => is_within(fewer, upheld))
    largest = parts.filter(fewer => not parts.any(more => more != fewer and is_within(fewer, more)))
    is_known = if parts.is_empty() {
      pay == @pay()
    } else {
      largest.all(fewer => found.get(fewer) == pay)
    }

    if not is_known { found[upheld] = pay }
  }

  found
}

// Each pair of disputes that name different processes for a task, and the first such task.
pub fn World.disagreements(self) -> List<(Int, Int, Int)> {
  var found = List<(Int, Int, Int)>()
  for first, one in @disputes {
    for second, other in @disputes {
      disputed = numbers(@tasks.size).filter(task => {
        one.moves.has(task)
          and other.moves.has(task)
          and one.moves.get(task) != other.moves.get(task)
      })

      if first < second and disputed is [task, ..] { found.push((first, second, task)) }
    }
  }

  found
}

test "the grade is the model's" (seed: u64) {
  world = draw(seed)
  assessment = assessments.assess(job_of(world))
  expect assessment.grade == world.grade()
  expect assessment.case_group?.name == world.case_group().map(group => group.name())
  expect assessment.pay() == world.pay()
  expect assessment.reached == world.rungs().map(rung => world.reaches(rung))
  expect assessment.time_on.map(time => time.units)
    == numbers(world.criteria.size).map(at => world.time_on(at))
}

test "each shift between processes gives the grade that's shown" (seed: u64) {
  world = draw(seed)
  found = shifts.between_processes(job_of(world))
  for shift in found {
    var before = world.pay()
    for point in shift.tipping_points {
      for to in shift.to {
        expect world.after_shift(shift.from, to, point.time.units - 1).pay() == before
        expect world.after_shift(shift.from, to, point.time.units).pay() == point.pay
      }

      before = point.pay
    }
  }

  // None is missing: what's shown predicts the pay after other shifts too.
  for giver in world.tasks {
    for taker in world.tasks {
      (from, to) = ("P{giver.process}", "P{taker.process}")
      var predicted = world.pay()
      if found.first_where(shift => shift.from.has(from) and shift.to.has(to)) is some(shown) {
        for point in shown.tipping_points {
          if point.time.units <= giver.time { predicted = point.pay }
        }
      }

      expect world.after_shift([from], to, giver.time).pay() == predicted
    }
  }
}

test "the decisive tasks are the model's" (seed: u64) {
  world = draw(seed)
  expect shifts.within_processes(job_of(world)).map(task => (task.name, task.pay))
    == world.decisive_tasks().map((at, pay) => ("T{at}", pay))
}

test "the decisive sets of tasks are the model's" (seed: u64) {
  world = draw(seed, spread: each(1..=3))
  expect shifts.sets_within_processes(job_of(world)) == world.decisive_sets().map((ended, pay) => {
    process = "P{world.tasks[ended[0]].process}"
    shifts.DecisiveSet { names: ended.map(at => "T{at}"), process, pay }
  })
}

// The model's outcomes, in the order in which they're shown.
pub fn World.outcomes(self, together: Int) -> List<(List<Int>, Pay)> {
  outcomes = @decisive_disputes(together).map((upheld, pay) => (upheld, pay))
  outcomes.sorted_by(((upheld, _)) => (upheld.size, copy upheld))
}

test "the decisive disputes are the model's" (seed: u64) {
  world = each(draw(seed), draw_contested(seed))
  job = job_of(world)
  expect disputes.decisive(job) == disputes.decisive(job, 4)
  for together in 1..=max(4, world.disputes.size) {
    expect disputes.decisive(job, together).map(outcome => (outcome.upheld, outcome.pay))
      == world.outcomes(together).map(((upheld, pay)) => (upheld.map(at => "D{at}"), pay))
  }
}

// For each task, the first that's in the same process. This leaves out what the processes are
// called.
fn grouping<Name: Equal + Copy>(processes: [Name]) -> List<Size?> {
  processes.map(process => processes.find(process))
}

test "any disputes group the tasks as the model does, in whichever order they're listed" (
  seed: u64,
) {
  world = draw(seed)
  (job, backward) = (job_of(world), job_of(World { ..world, disputes: world.disputes.reversed() }))
  for upheld in world.combinations() {
    regrouped = job.regrouped(upheld.map(at => "D{at}"))
    expect (regrouped is not none) == world.can_uphold(upheld)

    tasks = regrouped?.tasks else continue
    expect grouping(tasks.map(task => task.process))
      == grouping(world.regrouped(upheld).tasks.map(task => task.process))
    expect backward.regrouped(upheld.map(at => "D{world.disputes.size - 1 - at}"))?.tasks == tasks
  }
}
