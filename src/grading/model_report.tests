// The whole report that the model expects, since that's what the officer reads. Like the model, it
// calls nothing of the library's.
import ./model { Base, Fraction, Way, World, numbers, percent_text }
import ./reports
import ./schemes { Pay }
import ./worlds { draw, draw_contested, job_of }

pub fn expected_report(world: World, together: Int) -> Text {
  criteria = numbers(world.criteria.size)
  sections: List<Text> = [
    section("Job: {pay_name(world, world.pay())}", award_lines(world)),
    section("Work processes", world.processes().flat_map(process => process_lines(world, process))),
    section("Time on each criterion", criteria.map(at => criterion_line(world, at))),
    section("Grades", numbers(world.grades.size).flat_map(at => grade_lines(world, at))),
    section("Shifts of time that would change the grade", shift_lines(world)),
    section("Disputed groupings", dispute_lines(world, together)),
  ]

  sections.join("\n")
}

fn award_lines(world: World) -> List<Text> {
  group = world.case_group() else return ["under Scheme"]
  ["under Scheme", "in case group {group.name()}"]
}

fn process_lines(world: World, process: Int) -> List<Text> {
  var lines: List<Text> = ["P{process}: {percent(time_of(world, process))}"]
  for at in world.tasks_of(process) {
    var facts: List<Text> = [percent(world.tasks[at].time)]
    for quality, level in world.tasks[at].levels {
      if level > 0 { facts.push("Q{quality}: {world.scales[quality][level - 1]}") }
    }

    lines.push("  - T{at} ({facts.join(", ")})")
  }

  for at, criterion in world.criteria {
    witnesses = find_witnesses(world, process, criterion.needs)
    if world.meets(process, at) {
      through = if witnesses.is_empty() { "" } else { ", through {names("T", witnesses, "and")}" }
      lines.push("  meets C{at}{through}")
    } else if criterion.parts.is_empty() and witnesses.size == criterion.needs.size {
      missed = criterion.bases.filter(base => not world.meets(process, base))
      lines.push("  misses C{at}, which builds on C{missed[0]}")
    }
  }

  if not criteria_met(world, process).has(true) { lines.push("  meets no criterion") }

  lines
}

// The first task of the process that meets each need, for those that are met.
fn find_witnesses(world: World, process: Int, needs: Map<Int, Int>) -> List<Int> {
  needs.filter_map((quality, level) => {
    world.tasks_of(process).filter(at => world.tasks[at].levels[quality] >= level).min()
  })
}

fn criterion_line(world: World, at: Int) -> Text {
  line = "{percent(world.time_on(at)).pad_start(7)} C{at}"
  parts = Set.of(world.criteria[at].parts).keys().map(listed => "C{listed}")
  if parts.is_empty() { line } else { "{line} (combines {parts.join(" and ")})" }
}

fn grade_lines(world: World, at: Int) -> List<Text> {
  grade = world.grades[at]
  var lines: List<Text> = [status_line(world, Base { grade: at })]
  if not grade.is_grouped { return lines + way_lines(world, at, grade.ways[0]) }

  for group, way in grade.ways {
    lines.push("  case group {status_line(world, Base { grade: at, group })}")
    for line in way_lines(world, at, way) { lines.push("  {line}") }
    if way.allowance is some(name) { lines.push("    carries {name}") }
  }

  lines
}

fn status_line(world: World, named: Base) -> Text {
  "{named.name()}: {if world.reaches(named) { "reached" } else { "not reached" }}"
}

fn way_lines(world: World, grade: Int, way: Way) -> List<Text> {
  var lines = List<Text>()
  for base in way.bases_in(grade) {
    lines.push(
      "  builds on {base.name()}{if world.reaches(base) { "" } else { ", which isn't reached" }}"
    )
  }

  if way.alternatives.size > 0 {
    listed = Set.of(way.alternatives.map(base => base.name())).keys()
    reached = way.alternatives.filter(base => world.reaches(base)).map(base => base.name())
    ending = if reached is [first, ..] { "through {first}" } else { "none of which is reached" }
    lines.push("  builds on {listed.join(" or ")}, {ending}")
  }

  for criterion, fraction in way.requires {
    (time, least) = (world.time_on(criterion), least_time(fraction))
    margin = "{percent((time - least).abs())} {if time < least { "short" } else { "to spare" }}"
    lines.push("  needs {percent(least)} C{criterion}, has {percent(time)} ({margin})")
  }

  lines
}

fn shift_lines(world: World) -> List<Text> {
  var lines = List<Text>()
  pools = world.processes().group_by(process => criteria_met(world, process)).values()
  for from in pools {
    for to in pools {
      points = tipping_lines(world, from, to[0])
      if points.is_empty() { continue }
      lines.push("from {names("P", from, "or")} to {names("P", to, "or")}")
      lines.extend(points)
    }
  }

  for task, pay in world.decisive_tasks() {
    lines.push("from the task \"T{task}\" to the rest of \"P{world.tasks[task].process}\"")
    lines.push("  all of its time gives {pay_name(world, pay)}")
  }

  for ended, pay in world.decisive_sets() {
    process = world.tasks[ended[0]].process
    lines.push("from the tasks {names("T", ended, "and")} to the rest of \"P{process}\"")
    lines.push("  all of their time gives {pay_name(world, pay)}")
  }

  for to in pools {
    endings = ending_lines(world, to)
    if endings.is_empty() { continue }
    lines.push("from a task of another process to {names("P", to, "or")}")
    lines.extend(endings)
  }

  if lines.is_empty() {
    ["no single shift among the present processes would; see the margins under Grades"]
  } else {
    lines
  }
}

fn ending_lines(world: World, to: [Int]) -> List<Text> {
  var lines = List<Text>()
  for at, task in world.tasks {
    heir = to.first_where(process => process != task.process) else continue
    pay = (world.after_ending(at, heir) else panic("a process has tasks")).pay()
    if pay != world.after_shift(["P{task.process}"], "P{heir}", task.time).pay() {
      lines.push("  all of \"T{at}\" gives {pay_name(world, pay)}")
    }
  }

  lines
}

// The library tries every hundredth. This tries just those at which some requirement could be
// gained or lost, and grades the changed job from scratch.
fn tipping_lines(world: World, from: [Int], to: Int) -> List<Text> {
  var amounts = Set<Int>(), lines = List<Text>()
  for way in world.grades.flat_map(grade => grade.ways) {
    for criterion, fraction in way.requires {
      lacking = least_time(fraction) - world.time_on(criterion)
      amounts.add(if lacking > 0 { lacking } else { 1 - lacking })
    }
  }

  givers = from.map(process => "P{process}")
  for time in amounts.keys().sorted() {
    if time > from.sum(process => time_of(world, process)) { break }
    pay = world.after_shift(givers, "P{to}", time).pay()
    if pay != world.after_shift(givers, "P{to}", time - 1).pay() {
      lines.push("  {percent(time)} gives {pay_name(world, pay)}")
    }
  }

  lines
}

fn dispute_lines(world: World, together: Int) -> List<Text> {
  if world.disputes.is_empty() { return ["none"] }

  var lines = List<Text>()
  for (upheld, pay) in world.outcomes(together) {
    verb = if upheld.size == 1 { "alone gives" } else { "together give" }
    lines.push("{names("D", upheld, "and")} {verb} {pay_name(world, pay)}")
    for at in 0..world.criteria.size {
      (before, after) = (world.time_on(at), world.regrouped(upheld).time_on(at))
      if after != before {
        lines.push("  C{at} goes from {percent(before)} to {percent(after)}")
      }
    }
  }

  for at in 0..world.disputes.size {
    if world.regrouped([at]).pay() == world.pay() {
      lines.push("\"D{at}\" alone leaves the grade as it is")
    }
  }

  for (first, second, task) in world.disagreements() {
    line = "\"D{first}\" and \"D{second}\" disagree over \"T{task}\", so weren't tried together"
    if together != 1 { lines.push(line) }
  }

  if world.disputes.size > together {
    noun = if together == 1 { "dispute" } else { "disputes" }
    lines.push("combinations of more than {together} {noun} weren't tried")
  }

  lines
}

fn time_of(world: World, process: Int) -> Int {
  world.tasks_of(process).sum(at => world.tasks[at].time)
}

fn criteria_met(world: World, process: Int) -> List<Bool> {
  numbers(world.criteria.size).map(at => world.meets(process, at))
}

fn least_time(fraction: Fraction) -> Int {
  time = 10_000 * fraction.above / fraction.below
  if time * fraction.below == 10_000 * fraction.above { time } else { time + 1 }
}

fn section(heading: Str, lines: [Text]) -> Text {
  "{heading}\n{lines.map(line => "  {line}\n").join("")}"
}

fn names(prefix: Str, chosen: [Int], conjunction: Str) -> Text {
  Set.of(chosen).keys().map(at => "\"{prefix}{at}\"").join(" {conjunction} ")
}

pub fn pay_name(world: World, pay: Pay) -> Text {
  grade = world.rungs()[pay.grade else return "no grade"].name()
  if pay.allowance is some(name) { "{grade} with {name}" } else { grade }
}

fn percent(time: Int) -> Text { "{percent_text(time)}%" }

pub type Together = Int where 1 <= it <= 7

test "the report is the model's, line for line" (seed: u64, together: Together) {
  world = each(draw(seed), draw(seed, spread: 2))
  expect reports.explain(job_of(world), together) == expected_report(world, together)
}
