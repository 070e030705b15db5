// Draws schemes and jobs for the model, and writes them as the JSON that an officer would.
import random { Rng }
import ./jobs { Job }
import ./model {
  Base, Criterion, Dispute, Fraction, Grade, Task, Way, World, is_within, numbers, percent_text,
}
import ./schemes { Scheme }

const process_count = 6

// The names aren't in alphabetical order, and have other ranks in other qualities.
const scales: List<List<Text>> = [["some", "much", "all"], ["much", "some"], ["all"]]

// The tasks are spread over at most `spread` processes.
pub fn draw(seed: u64, spread: Int = process_count) -> World {
  var rng = random.new(seed)
  var world = World {
    scales,
    criteria: [],
    grades: [],
    tasks: draw_tasks(edit rng, spread),
    disputes: [],
  }

  for _ in 0..1 + rng.below(5) {
    world.criteria.push(draw_criterion(edit rng, world.criteria.size))
    if world.criteria.size > 1 and rng.below(3) == 0 {
      world.criteria.push(draw_combined(edit rng, world.criteria.size))
    }
  }

  for _ in 0..rng.below(7) { world.disputes.push(draw_dispute(edit rng, world)) }
  for _ in 0..1 + rng.below(5) { world.grades.push(draw_grade(edit rng, world)) }
  match rng.below(4) {
    0 => need_every_dispute(edit world, [3, 4, 5, 5][rng.below(4)])
    1 => chain_mergers(edit rng, edit world)
    else => {}
  }

  world
}

// Chance seldom has disputes undo each other. Here seven of them move short tasks in and out of a
// process that meets the only criterion, and three grades lie within their reach.
pub fn draw_contested(seed: u64) -> World {
  var rng = random.new(seed)
  var tasks = List.filled_by(8, _ => {
    Task { time: 100 * (1 + rng.below(4)), levels: [0, 0, 0], process: rng.below(2) }
  })

  for process in 0..2 {
    left = 5_000 - tasks.filter(task => task.process == process).sum(task => task.time)
    tasks.push(Task { time: left, levels: [1 - process, 0, 0], process })
  }

  tasks.sort_by(task => task.process)
  short = numbers(tasks.size).filter(at => tasks[at].time <= 400)
  disputes = List.filled_by(7, _ => {
    at = short[rng.below(short.size)]
    to = if rng.below(8) == 0 { 2 } else { 1 - tasks[at].process }
    Dispute { moves: Map.of_pairs([(at, to)]) }
  })

  grades = List.filled_by(3, at => {
    least = Fraction { above: 44 + 4 * at + rng.below(4), below: 100 }
    Grade { ways: [Way { bases: none, requires: Map.of_pairs([(0, least)]) }] }
  })

  World { scales, criteria: [Criterion { needs: Map.of_pairs([(0, 1)]) }], grades, tasks, disputes }
}

// Times are multiples of 5%, which often fall on a threshold, or else any number of hundredths.
fn draw_tasks(edit rng: Rng, spread: Int) -> List<Task> {
  is_round = rng.below(2) == 0
  odds = 2 + rng.below(4)
  var tasks = List<Task>(), left = 10_000
  while left > 0 {
    time = min(left, if is_round { 500 * (1 + rng.below(6)) } else { draw_time(edit rng) })
    levels = scales.map(scale => if rng.below(odds) == 0 { 1 + rng.below(scale.size) } else { 0 })
    tasks.push(Task { time, levels, process: rng.below(spread) })
    left -= time
  }

  tasks.sorted_by(task => task.process)
}

fn draw_time(edit rng: Rng) -> Int {
  if rng.below(8) == 0 { 1 } else { 1 + rng.below(2_000) }
}

fn draw_criterion(edit rng: Rng, at: Int) -> Criterion {
  bases = earlier_ones(edit rng, at)
  var needs = Map<Int, Int>()
  for _ in 0..max(rng.below(4), if bases.is_empty() { 1 } else { 0 }) {
    quality = rng.below(scales.size)
    needs[quality] = 1 + rng.below(scales[quality].size)
  }

  Criterion { bases, needs }
}

// The parts come in any order, and may be repeated.
fn draw_combined(edit rng: Rng, at: Int) -> Criterion {
  Criterion { parts: List.filled_by(1 + rng.below(4), _ => rng.below(at)) }
}

fn draw_dispute(edit rng: Rng, world: World) -> Dispute {
  var moves = Map<Int, Int>()
  for _ in 0..rng.below(4) {
    moves.put(rng.below(world.tasks.size), rng.below(process_count + 1))
  }

  Dispute { moves }
}

// Chance seldom makes a grade depend on many disputes at once. Here each one feeds a process that
// meets the first criterion, and a new top grade needs all of that time.
fn need_every_dispute(edit world: World, count: Int) {
  if world.time_on(0) == 0 { world.tasks[0].levels = scales.map(scale => scale.size) }

  target = world.processes().first_where(process => world.meets(process, 0)) else return
  plain = numbers(world.tasks.size).filter(at => not world.meets(world.tasks[at].process, 0))
  world.disputes =
    plain.first_items(count).map(task => Dispute { moves: Map.of_pairs([(task, target)]) })
  add_top_grade(edit world)
}

// Chance seldom chains mergers either. Here each process of a list goes to the next, and the last
// to any process, which may close a ring. Some disputes make other moves too, which may leave a
// task behind, share a process out or move a task into it.
fn chain_mergers(edit rng: Rng, edit world: World) {
  var chain = world.processes()
  rng.shuffle(edit chain)
  chain.truncate(2 + rng.below(4))
  chain.push(rng.below(process_count + 1))

  world.disputes.clear()
  for at in 1..chain.size {
    var moves = Map.of(world.tasks_of(chain[at - 1]), task => (task, chain[at]))
    if rng.below(4) == 0 {
      for task, process in draw_dispute(edit rng, world).moves { moves.put(task, process) }
    }

    world.disputes.push(Dispute { moves })
  }

  world.disputes.push(draw_dispute(edit rng, world))
  rng.shuffle(edit world.disputes)
  add_top_grade(edit world)
}

// It needs all the time that the first criterion has after every dispute.
fn add_top_grade(edit world: World) {
  time = world.regrouped(numbers(world.disputes.size)).time_on(0)
  if time == 0 { return }
  requires = Map.of_pairs([(0, Fraction { above: time, below: 10_000 })])
  world.grades.push(Grade { ways: [Way { bases: [], requires }] })
}

fn draw_grade(edit rng: Rng, world: World) -> Grade {
  var earlier = world.rungs(), ways = List<Way>()
  if rng.below(2) == 0 { return Grade { ways: [draw_way(edit rng, world, earlier)] } }

  for group in 0..1 + rng.below(3) {
    allowance = if rng.below(2) == 0 { "A{rng.below(2)}" } else { none }
    ways.push(Way { ..draw_way(edit rng, world, earlier), allowance })
    earlier.push(Base { grade: world.grades.size, group })
  }

  Grade { ways, is_grouped: true }
}

fn draw_way(edit rng: Rng, world: World, earlier: [Base]) -> Way {
  var requires = Map<Int, Fraction>()
  for _ in 0..max(rng.below(3), min(earlier.size, 1)) {
    criterion = rng.below(world.criteria.size)
    requires[criterion] = draw_fraction(edit rng, world, criterion)
  }

  bases = earlier_ones(edit rng, earlier.size).map(at => earlier[at])
  count = if earlier.size > 0 and rng.below(3) == 0 { 1 + rng.below(3) } else { 0 }
  Way {
    bases: if rng.below(2) == 0 { bases } else { none },
    alternatives: List.filled_by(count, _ => earlier[rng.below(earlier.size)]),
    requires,
  }
}

// Half are within a hundredth of the time that the job has, or would have after its disputes.
fn draw_fraction(edit rng: Rng, world: World, criterion: Int) -> Fraction {
  if rng.below(2) == 0 {
    below = 1 + rng.below(9)
    return Fraction { above: 1 + rng.below(below), below }
  }

  upheld = if rng.below(3) == 0 { [] } else { numbers(world.disputes.size) }
  time = world.regrouped(upheld).time_on(criterion) + rng.below(3) - 1
  Fraction { above: time.clamp(1, 10_000), below: 10_000 }
}

fn earlier_ones(edit rng: Rng, at: Int) -> List<Int> {
  var bases = numbers(at).filter(_ => rng.below(3) == 0)
  rng.shuffle(edit bases)
  bases
}

pub fn job_of(world: World) -> Job {
  Job.from_json(Scheme.from_json(grades_json(world)), job_json(world))
}

pub fn grades_json(world: World) -> Text {
  var qualities = List<Text>(), criteria = List<Text>(), grades = List<Text>()
  for at, scale in world.scales { qualities.push(field("Q{at}", list(scale.map(quoted)))) }
  for at in 0..world.criteria.size { criteria.push(criterion_json(world, at)) }
  for at, grade in world.grades { grades.push(grade_json("G{at}", grade)) }

  object([
    field("title", quoted("Scheme")),
    field("qualities", object(qualities)),
    field("criteria", list(criteria)),
    field("grades", list(grades)),
  ])
}

fn criterion_json(world: World, at: Int) -> Text {
  (name, criterion) = (field("name", quoted("C{at}")), world.criteria[at])
  if criterion.parts.size > 0 {
    return object([name, field("combines", names("C", criterion.parts))])
  }

  object([
    name,
    field("builds_on", names("C", criterion.bases)),
    field("needs", object(criterion.needs.map((quality, level) => rated(world, quality, level)))),
  ])
}

fn grade_json(name: Str, grade: Grade) -> Text {
  if not grade.is_grouped { return way_json(name, grade.ways[0]) }

  groups = List.filled_by(grade.ways.size, at => way_json(model.group_name(at), grade.ways[at]))
  object([field("name", quoted(name)), field("case_groups", list(groups))])
}

fn way_json(name: Str, way: Way) -> Text {
  requires = way.requires.map((criterion, least) => field("C{criterion}", threshold(least)))
  var fields: List<Text> = [field("name", quoted(name)), field("requires", object(requires))]
  if way.bases is some(bases) { fields.push(field("builds_on", base_names(bases))) }
  if way.alternatives.size > 0 {
    fields.push(field("builds_on_any", base_names(way.alternatives)))
  }

  if way.allowance is some(allowance) { fields.push(field("allowance", quoted(allowance))) }

  object(fields)
}

fn base_names(bases: [Base]) -> Text { list(bases.map(base => quoted(base.name()))) }

pub fn job_json(world: World) -> Text {
  processes = world.processes().map(process => object([
    field("result", quoted("P{process}")),
    field("tasks", list(world.tasks_of(process).map(at => task_json(world, at)))),
  ]))

  var disputes = List<Text>()
  for at, dispute in world.disputes {
    moves = dispute.moves.map((task, process) => field("T{task}", quoted("P{process}")))
    new_results = dispute.moves.values().filter(process => not world.processes().has(process))
    disputes.push(object([
      field("name", quoted("D{at}")),
      field("moves", object(moves)),
      field("new_results", names("P", new_results)),
    ]))
  }

  object([
    field("title", quoted("Job")),
    field("processes", list(processes)),
    field("disputes", list(disputes)),
  ])
}

fn task_json(world: World, at: Int) -> Text {
  var qualities = List<Text>()
  for quality, level in world.tasks[at].levels {
    if level > 0 { qualities.push(rated(world, quality, level)) }
  }

  object([
    field("name", quoted("T{at}")),
    field("percent", percent_text(world.tasks[at].time)),
    field("qualities", object(qualities)),
  ])
}

fn rated(world: World, quality: Int, level: Int) -> Text {
  field("Q{quality}", quoted(world.scales[quality][level - 1]))
}

fn threshold(least: Fraction) -> Text {
  if least.below == 10_000 { return quoted("{percent_text(least.above)}%") }
  quoted("{least.above}/{least.below}")
}

fn names(prefix: Str, numbers: [Int]) -> Text { list(numbers.map(at => quoted("{prefix}{at}"))) }
fn quoted(text: Str) -> Text { "\"{text}\"" }
fn field(name: Str, value: Str) -> Text { "{quoted(name)}: {value}" }
fn list(items: [Text]) -> Text { "[{items.join(", ")}]" }
fn object(fields: [Text]) -> Text { "\{{fields.join(", ")}}" }

// A comparison with the model shows little of a case that's never drawn.
test "the draws reach the hard cases" {
  drawn = List.filled_by(300, seed => draw(u64(seed)))
  for count in 1..=5 {
    expect is_common(drawn, world => world.outcomes(5).any(((upheld, _)) => upheld.size == count))
  }

  for count in 0..=3 {
    expect is_common(drawn, world => world.criteria.any(criterion => {
      criterion.parts.is_empty() and criterion.needs.size == count
    }))
  }

  for grade in [none, some(0), some(3)] { expect is_common(drawn, world => world.grade() == grade) }
  expect is_common(drawn, world => not world.decisive_tasks().is_empty())
  expect is_common(drawn, world => world.disagreements().size > 1)
  expect is_common(drawn, is_held_back_by_default_base)
}

test "the draws reach disputes that undo each other" {
  drawn = List.filled_by(40, seed => draw_contested(u64(seed)))
  expect is_common(drawn, world => world.outcomes(4).any(((_, pay)) => pay == world.pay()))

  // A combination is listed though a part of it is, with the same pay.
  expect is_common(drawn, world => {
    listed = world.decisive_disputes(4)
    listed.any(
      (more, pay) => listed.count((fewer, same) => same == pay and is_within(fewer, more)) > 1
    )
  })
}

test "the draws reach sets of tasks that carry the pay" {
  drawn = List.filled_by(1_000, seed => draw(u64(seed), spread: 2))
  for count in 1..=2 {
    expect is_common(drawn, world => world.decisive_sets().size == count)
  }

  // One changes the pay, but is left out for a part of it.
  expect is_common(drawn, world => world.carriers(0).any(ended => {
    world.decisive_sets().any((fewer, pay) => {
      fewer != ended and is_within(fewer, ended) and world.after_ending_all(ended)?.pay() == pay
    })
  }))
}

test "the draws reach case groups and allowances" {
  drawn = List.filled_by(1_000, seed => draw(u64(seed)))
  expect is_common(drawn, world => world.pay().allowance is not none)
  expect is_common(drawn, world => can_become(world, changed => {
    changed.pay() == world.pay() and changed.case_group() != world.case_group()
  }))

  // An allowance is gained, lost or exchanged within a grade.
  for (had, has) in [(false, true), (true, false), (true, true)] {
    expect is_common(drawn, world => can_become(world, changed => {
      (before, after) = (world.pay(), changed.pay())
      before != after
        and before.grade == after.grade
        and (before.allowance is not none, after.allowance is not none) == (had, has)
    }))
  }
}

// Whether handing all of one process's time to another gives such a job.
fn can_become(world: World, holds: fn(World) -> Bool) -> Bool {
  world.processes().any(from => world.processes().any(to => {
    time = world.tasks_of(from).sum(at => world.tasks[at].time)
    holds(world.after_shift(["P{from}"], "P{to}", time))
  }))
}

test "the draws reach combined criteria" {
  drawn = List.filled_by(300, seed => draw(u64(seed)))
  expect is_common(drawn, world => world.criteria.all(criterion => criterion.parts.is_empty()))

  // One has more time than any of its parts, and one has a process that meets two of them.
  expect is_common(drawn, world => has_combined(world, (at, parts) => {
    parts.all(listed => world.time_on(listed) < world.time_on(at))
  }))

  expect is_common(drawn, world => has_combined(world, (at, parts) => {
    parts.sum(listed => world.time_on(listed)) > world.time_on(at)
  }))

  // One is built on, combined again, or changed by disputes that change the pay.
  expect is_common(drawn, world => has_combined(world, (at, _) => {
    world.criteria.any(later => later.bases.has(at))
  }))

  expect is_common(drawn, world => has_combined(world, (at, _) => {
    world.criteria.any(later => later.parts.has(at))
  }))

  expect is_common(drawn, world => has_combined(world, (at, _) => {
    world.outcomes(4).any(((upheld, _)) => world.regrouped(upheld).time_on(at) != world.time_on(at))
  }))
}

// Whether this holds of some combined criterion and its different parts.
fn has_combined(world: World, holds: fn(Int, [Int]) -> Bool) -> Bool {
  numbers(world.criteria.size).any(at => {
    parts = Set.of(world.criteria[at].parts).keys()
    parts.size > 0 and holds(at, parts)
  })
}

test "the draws reach chains and rings of mergers" {
  drawn = List.filled_by(300, seed => draw(u64(seed)))
  for size in 2..=4 {
    expect is_common(drawn, world => has_chain(world, (_, chain) => chain.size == size))
  }

  expect is_common(drawn, world => has_chain(world, (upheld, chain) => {
    world.merged_into(upheld, chain[chain.size - 1]) is not none
  }))

  expect is_common(drawn, world => world.outcomes(4)
    .any(((upheld, pay)) => { world.as_written(upheld).grade() != pay.grade }))
}

// Whether some disputes that can be upheld together make such a chain of mergers.
fn has_chain(world: World, holds: fn([Int], [Int]) -> Bool) -> Bool {
  world.combinations().any(upheld => {
    world.can_uphold(upheld)
      and world.processes().any(process => holds(upheld, world.chain_from(upheld, process)))
  })
}

fn is_common(drawn: [World], holds: fn(World) -> Bool) -> Bool { drawn.count(holds) >= 5 }

fn is_held_back_by_default_base(world: World) -> Bool {
  var unchained = copy world
  for edit grade in unchained.grades {
    for edit way in grade.ways { way.bases = way.bases else [] }
  }

  unchained.grade() != world.grade()
}
