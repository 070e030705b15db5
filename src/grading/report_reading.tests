// Reads the real report as an officer would, and checks what that leads them to expect against the
// pay that the model gives the changed job.
import ./model { Task, World, is_within, numbers }
import ./model_report { Together, pay_name }
import ./reports
import ./worlds { draw, draw_contested, job_of }

// The pay that an officer who reads the report would expect, if all of this task's time went to
// the process. A line about the task itself comes after those about its process, and overrides
// them.
fn promised_pay(report: Str, world: World, at: Int, heir: Int) -> Text {
  task = world.tasks[at]
  (name, from, to) = ("\"T{at}\"", "\"P{task.process}\"", "\"P{heir}\"")
  lines = report.lines()
  start = lines.find("Shifts of time that would change the grade") else panic("no shifts section")
  var promised = pay_name(world, world.pay()), givers = "", takers = ""
  for line in lines[start + 1..] {
    if line.is_empty() { break }
    if line.strip_prefix("  from ") is some(heading) and heading.cut_text(" to ") is (a, some(b)) {
      (givers, takers) = (a, b)
    } else if takers.contains(to) and line.trim().cut_text(" gives ") is (amount, some(pay)) {
      applies = if amount.strip_suffix("%") is some(number) {
        givers.contains(from)
          and number.replace(".", "").to_int() is some(least)
          and least <= task.time
      } else if amount == "all of its time" {
        givers.contains(name)
      } else {
        amount == "all of {name}" and heir != task.process
      }

      if applies { promised = pay }
    }
  }

  promised
}

test "wherever a task's time goes, the report foretells the grade" (seed: u64) {
  world = draw(seed)
  report = reports.explain(job_of(world), 1)
  for at in 0..world.tasks.size {
    for heir in world.processes() {
      changed = world.after_ending(at, heir) else continue
      expect promised_pay(report, world, at, heir) == pay_name(world, changed.pay())
    }
  }
}

// Every task is rated alike, so that no shift among them matters.
test "a report without shifts points to the margins, which hold for a new plain duty" (seed: u64) {
  var world = draw(seed)
  levels = world.scales.map(scale => scale.size - Int(seed % 2))
  for edit task in world.tasks { task.levels = levels }
  report = reports.explain(job_of(world), 1)
  expect report.contains("see the margins under Grades")

  margins = report.lines().filter_map(line => {
    (try line.strip_suffix("% to spare)")).cut_last('(').1?.replace(".", "").to_int()
  })

  givers = world.processes().map(process => "P{process}")
  world.tasks.push(Task { time: 0, levels: world.scales.map(_ => 0), process: 9 })
  expect world.after_shift(givers, "P9", margins.min() else 10_000).pay() == world.pay()
}

// The tasks of each entry whose time goes to the rest of their process, and the pay that it shows.
fn shown_endings(report: Str, world: World) -> Map<List<Int>, Text> {
  lines = report.lines()
  var endings = Map<List<Int>, Text>()
  for at, line in lines {
    if line.contains(" to the rest of ") and lines[at + 1].cut_text(" gives ") is (_, some(pay)) {
      endings[numbers(world.tasks.size).filter(task => line.contains("\"T{task}\""))] = pay
    }
  }

  endings
}

test "if a process would lose a level and that changes the pay, the report warns of it truly" (
  seed: u64,
) {
  world = draw(seed, spread: each(1..=3))
  endings = shown_endings(reports.explain(job_of(world), 1), world)
  for ended, pay in endings {
    expect world.after_ending_all(ended).map(changed => pay_name(world, changed.pay())) == pay
  }

  for ended in world.processes().flat_map(process => world.carriers(process)) {
    pay = world.after_ending_all(ended)?.pay() else continue
    expect pay == world.pay()
      or endings.any((shown, same) => is_within(shown, ended) and same == pay_name(world, pay))
  }
}

// The disputes that a line of the report names.
fn disputes_in(line: Str, world: World) -> List<Int> {
  numbers(world.disputes.size).filter(at => line.contains("\"D{at}\""))
}

// Each pay that an officer might expect of these disputes, from the lines that name the most of
// them and no others. With no such line, it's the present pay.
fn promised_pays(report: Str, world: World, upheld: [Int]) -> List<Text> {
  var parts = Map<List<Int>, Text>()
  parts[List<Int>()] = pay_name(world, world.pay())
  for line in report.lines() {
    named = disputes_in(line, world)
    if named.is_empty() or not is_within(named, upheld) { continue }
    if line.replace(" gives ", " give ").cut_text(" give ") is (_, some(pay)) { parts[named] = pay }
  }

  largest = parts.filter((named, _) => parts.count((other, _) => is_within(named, other)) == 1)
  Set.of(largest.values()).keys()
}

test "whichever disputes are tried together, the report foretells one pay, and it's theirs" (
  seed: u64,
  together: Together,
) {
  world = each(draw(seed), draw_contested(seed))
  report = reports.explain(job_of(world), together)
  for upheld in world.combinations() {
    if upheld.size > together or not world.can_uphold(upheld) { continue }
    expect promised_pays(report, world, upheld) == [pay_name(world, world.regrouped(upheld).pay())]
  }
}

test "the report shows just which combinations of disputes were tried" (
  seed: u64,
  together: Together,
) {
  world = each(draw(seed), draw_contested(seed))
  report = reports.explain(job_of(world), together)
  limit = if report.cut_text("combinations of more than ") is (_, some(rest)) {
    rest.cut(' ').0.to_int()
  } else {
    none
  }

  untried = report.lines().filter(line => line.ends_with("weren't tried together"))
  for upheld in world.combinations() {
    seems_tried = upheld.size <= (limit else upheld.size)
      and not untried.any(line => is_within(disputes_in(line, world), upheld))
    expect seems_tried == (upheld.size <= together and world.can_uphold(upheld))
  }
}
