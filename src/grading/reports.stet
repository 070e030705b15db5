// Explains a grade in words, for the personnel file.
import printf
import ./assessments { Assessment, Finding }
import ./disputes { Outcome, Together, default_together }
import ./jobs { Job, Task }
import ./schemes { CaseGroup, Requirement, Scheme }
import ./shifts

pub fn explain(job: Job, together: Together = default_together) -> Text {
  scheme = job.scheme
  assessment = assessments.assess(job)
  sections: List<Text> = [
    section("{job.title}: {scheme.pay_name(assessment.pay())}", award_lines(scheme, assessment)),
    section(
      "Work processes",
      assessment.findings.flat_map(finding => process_lines(scheme, finding)),
    ),
    section("Time on each criterion", criterion_lines(scheme, assessment)),
    section("Grades", grade_lines(scheme, assessment)),
    section("Shifts of time that would change the grade", shift_lines(job)),
    section("Disputed groupings", dispute_lines(job, assessment, together)),
  ]

  sections.join("\n")
}

// Names come from the input, so a line break in one mustn't pass for a line of the report.
fn section(heading: Str, lines: [Text]) -> Text {
  var text = "{printf.replace_control_chars(heading)}\n"
  for line in lines { text.add("  {printf.replace_control_chars(line)}\n") }
  text
}

fn award_lines(scheme: Scheme, assessment: Assessment) -> List<Text> {
  var lines: List<Text> = ["under {scheme.title}"]
  if assessment.case_group is some(group) { lines.push("in case group {group.name}") }
  lines
}

fn process_lines(scheme: Scheme, finding: Finding) -> List<Text> {
  var lines: List<Text> = ["{finding.process.name}: {finding.time}%"]
  for task in finding.process.tasks { lines.push("  - {task_line(task)}") }
  for criterion in 0..finding.meets.size {
    if verdict(scheme, finding, criterion) is some(line) { lines.push("  {line}") }
  }

  if not finding.meets.has(true) { lines.push("  meets no criterion") }

  lines
}

fn task_line(task: Task) -> Text {
  levels = task.levels.map(level => ", {level.quality}: {level.name}").join("")
  "{task.name} ({task.time}%{levels})"
}

// Why a process meets a criterion, or misses it in spite of having the qualities. It's none if the
// process lacks them, or meets no part of a combined criterion.
fn verdict(scheme: Scheme, finding: Finding, at: Size) -> Text? {
  criteria = scheme.criteria.rungs
  if scheme.is_combined(at) and not finding.meets[at] { return none }

  var evidence = List<Text>()
  for needed in criteria[at].demands {
    witness = try finding.process.tasks.first_where(task => task.shows(needed))
    evidence.push_unique(witness.name)
  }

  if criteria[at].builds_on.first_where(base => not finding.meets[base]) is some(missed) {
    "misses {criteria[at].name}, which builds on {criteria[missed].name}"
  } else if evidence.is_empty() {
    "meets {criteria[at].name}"
  } else {
    "meets {criteria[at].name}, through {quoted(evidence, "and")}"
  }
}

fn criterion_lines(scheme: Scheme, assessment: Assessment) -> List<Text> {
  criteria = scheme.criteria.rungs
  List.filled_by(criteria.size, at => {
    parts = scheme.parts_of(at).map(listed => criteria[listed].name)
    remark = if scheme.is_combined(at) { " (combines {parts.join(" and ")})" } else { "" }
    "{assessment.time_on[at].text().pad_start(6)}% {criteria[at].name}{remark}"
  })
}

fn grade_lines(scheme: Scheme, assessment: Assessment) -> List<Text> {
  var lines = List<Text>()
  for at in scheme.grade_rungs() {
    lines.push("{scheme.rung_name(at)}: {status(assessment, at)}")
    details = if scheme.case_groups.get(at) is some(groups) {
      groups.flat_map(group => case_group_lines(scheme, assessment, group))
    } else {
      rung_lines(scheme, assessment, at)
    }

    for line in details { lines.push("  {line}") }
  }

  lines
}

fn case_group_lines(scheme: Scheme, assessment: Assessment, group: CaseGroup) -> List<Text> {
  var lines: List<Text> = ["case group {group.name}: {status(assessment, group.rung)}"]
  for line in rung_lines(scheme, assessment, group.rung) { lines.push("  {line}") }
  if group.allowance is some(allowance) { lines.push("  carries {allowance}") }
  lines
}

fn status(assessment: Assessment, rung: Size) -> Text {
  if assessment.reached[rung] { "reached" } else { "not reached" }
}

// The prerequisites and requirements of a plain grade or a case group.
fn rung_lines(scheme: Scheme, assessment: Assessment, at: Size) -> List<Text> {
  rung = scheme.grades.rungs[at]
  var lines = List<Text>()
  for base in rung.builds_on {
    remark = if assessment.reached[base] { "" } else { ", which isn't reached" }
    lines.push("builds on {scheme.rung_name(base)}{remark}")
  }

  if not rung.builds_on_any.is_empty() {
    lines.push(alternatives_line(scheme, assessment, rung.builds_on_any))
  }

  for required in rung.demands { lines.push(margin_line(scheme, assessment, required)) }
  lines
}

fn alternatives_line(scheme: Scheme, assessment: Assessment, alternatives: [Size]) -> Text {
  names = alternatives.map(base => scheme.rung_name(base)).join(" or ")
  if alternatives.first_where(base => assessment.reached[base]) is some(first) {
    "builds on {names}, through {scheme.rung_name(first)}"
  } else {
    "builds on {names}, none of which is reached"
  }
}

fn margin_line(scheme: Scheme, assessment: Assessment, required: Requirement) -> Text {
  time = assessment.time_on[required.criterion]
  least = required.threshold.least_share()
  margin = if time >= least { "{time - least}% to spare" } else { "{least - time}% short" }
  "needs {least}% {scheme.criteria.rungs[required.criterion].name}, has {time}% ({margin})"
}

fn shift_lines(job: Job) -> List<Text> {
  var lines = List<Text>()
  for shift in shifts.between_processes(job) {
    lines.push("from {quoted(shift.from, "or")} to {quoted(shift.to, "or")}")
    for point in shift.tipping_points {
      lines.push("  {point.time}% gives {job.scheme.pay_name(point.pay)}")
    }
  }

  for task in shifts.within_processes(job) {
    lines.push("from the task \"{task.name}\" to the rest of \"{task.process}\"")
    lines.push("  all of its time gives {job.scheme.pay_name(task.pay)}")
  }

  for set in shifts.sets_within_processes(job) {
    lines.push("from the tasks {quoted(set.names, "and")} to the rest of \"{set.process}\"")
    lines.push("  all of their time gives {job.scheme.pay_name(set.pay)}")
  }

  for handover in shifts.out_of_processes(job) {
    lines.push("from a task of another process to {quoted(handover.to, "or")}")
    for task in handover.tasks {
      lines.push("  all of \"{task.name}\" gives {job.scheme.pay_name(task.pay)}")
    }
  }

  if lines.is_empty() {
    ["no single shift among the present processes would; see the margins under Grades"]
  } else {
    lines
  }
}

fn dispute_lines(job: Job, assessment: Assessment, together: Together) -> List<Text> {
  if job.disputes.is_empty() { return ["none"] }

  outcomes = disputes.decisive(job, together)
  var lines = outcomes.flat_map(outcome => outcome_lines(job.scheme, assessment, outcome))
  for dispute in job.disputes {
    if not outcomes.any(outcome => outcome.upheld == [dispute.name]) {
      lines.push("\"{dispute.name}\" alone leaves the grade as it is")
    }
  }

  if together > 1 {
    for pair in disputes.disagreements(job) {
      names = quoted([pair.first, pair.second], "and")
      lines.push("{names} disagree over \"{pair.task}\", so weren't tried together")
    }
  }

  if job.disputes.size > together {
    lines.push(
      "combinations of more than {together.with_noun("dispute", "disputes")} weren't tried"
    )
  }

  lines
}

fn outcome_lines(scheme: Scheme, assessment: Assessment, outcome: Outcome) -> List<Text> {
  verb = if outcome.upheld.size == 1 { "alone gives" } else { "together give" }
  var lines: List<Text> = ["{quoted(outcome.upheld, "and")} {verb} {scheme.pay_name(outcome.pay)}"]
  for at, criterion in scheme.criteria.rungs {
    (before, after) = (assessment.time_on[at], outcome.time_on[at])
    if after != before {
      lines.push("  {criterion.name} goes from {before}% to {after}%")
    }
  }

  lines
}

fn quoted(names: [Text], conjunction: Str) -> Text {
  names.map(name => "\"{name}\"").join(" {conjunction} ")
}
