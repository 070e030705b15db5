// Finds the shifts of time that would change a job's pay. This file has those between processes,
// shifts_endings.stet has tasks that end within their process, and shifts_handovers.stet has tasks
// whose time goes to another.
part shifts_endings, shifts_handovers, shifts_spec
part shifts_proofs, shifts_endings_proofs, shifts_handovers_proofs

import ./assessments { Assessment, Finding, assess, pay_for, in_hundredths, is_finding_of, judge }
import ./jobs { Job, Process, Task }
import ./rules
import ./schemes { Level, Pay, Scheme }
import ./shares { Percent }

// What moving time out of the processes `from` and into those in `to` would do. The processes on
// each side meet the same criteria, so it doesn't matter how the time is divided among them.
pub data Shift { from: List<Text>, to: List<Text>, tipping_points: List<TippingPoint> }

// Moving this much time gives this pay, and so does moving more, up to the next tipping point.
pub data TippingPoint { time: Percent, pay: Pay }

// Processes that meet the same criteria.
data Pool { names: List<Text>, time: Percent, meets: List<Bool> }

// Each process is taken to keep its qualities as it grows or shrinks.
pub fn between_processes(job: Job) -> List<Shift> {
  claim every shift in result { shift.is_true_of(job) }
  claim misses_no_shift(result, job)

  assessment = assess(job)
  pools = pooled(assessment.findings)
  prove are_pools_of(job, pools) by { pooling_keeps_the_job(job, assessment.findings, pools) }
  var found = List<Shift>()
  for row, from in pools {
    invariant every giver in pools[..row] {
      every taker in pools { is_shown_if_it_tips(found, job, giver, taker) }
    }

    for column, to in pools {
      invariant every shift in found { shift.is_true_of(job) }

      invariant every taker in pools[..column] { is_shown_if_it_tips(found, job, from, taker) }

      if from.meets == to.meets { continue }
      tipping_points = find_tipping_points(job.scheme, assessment.time_on, from, to)
      if tipping_points.is_empty() { continue }
      shift = Shift { from: from.names, to: to.names, tipping_points }
      proof tipping_points_are_true(job, from, to, shift)
      found.push(shift)
    }
  }

  proof pools_cover_the_processes(found, job, pools)
  found
}

fn pooled(findings: [Finding]) -> List<Pool> {
  claim every pool in result { pool.gathers(findings) }
  claim every finding in findings {
    any pool in result { pool.meets == finding.meets }
  }

  findings.group_by(finding => finding.meets).map((meets, alike) => Pool {
    names: alike.map(finding => finding.process.name),
    time: alike.sum(finding => finding.time),
    meets,
  })
}

// Tries each hundredth of a percent. The pay can rise and then fall as more time moves, so a binary
// search would miss some. All of the pools together have only 10,000 hundredths to move.
fn find_tipping_points(
  scheme: Scheme,
  time_on: [Percent],
  from: Pool,
  to: Pool,
) -> List<TippingPoint> {
  spec hundredths = in_hundredths(time_on)

  // Each point gives its pay, which a hundredth less doesn't.
  claim are_tipping_points(result, scheme, hundredths, from, to)

  // The pay changes nowhere else.
  claim every moved in 1..=from.time.units {
    if rule_after(scheme, hundredths, from, to, moved)
        != rule_after(scheme, hundredths, from, to, moved - 1) {
      any point in result { point.time.units == moved }
    }
  }

  var points = List<TippingPoint>(), before = pay_after(scheme, time_on, from, to, 0)
  for moved in 1..from.time.units + 1 {
    invariant before == rule_after(scheme, hundredths, from, to, moved - 1)
    invariant every point in points {
      point.time.units < moved and is_tipping_point(point, scheme, hundredths, from, to)
    }

    // The points so far give the pay for every smaller amount.
    invariant every earlier in 0..moved {
      pay_shown(points, rule_after(scheme, hundredths, from, to, 0), earlier)
        == rule_after(scheme, hundredths, from, to, earlier)
    }

    pay = pay_after(scheme, time_on, from, to, moved)
    if pay != before {
      points.push(TippingPoint { time: Percent.units(moved), pay })
    }

    before = pay
  }

  points
}

fn pay_after(scheme: Scheme, time_on: [Percent], from: Pool, to: Pool, hundredths: Int) -> Pay {
  claim result == rule_after(scheme, in_hundredths(time_on), from, to, hundredths)

  pay_for(scheme, shifted(time_on, Percent.units(hundredths), from.meets, to.meets))
}

// The time on each criterion, after some has moved from work that meets the criteria `from` to work
// that meets those in `to`.
fn shifted(time_on: [Percent], moved: Percent, from: [Bool], to: [Bool]) -> List<Percent> {
  claim in_hundredths(result) == times_after(in_hundredths(time_on), moved.units, from, to)

  List.filled_by(time_on.size, criterion => {
    lost: Percent = if from[criterion] { moved } else { 0 }
    gained: Percent = if to[criterion] { moved } else { 0 }
    time_on[criterion] - lost + gained
  })
}
