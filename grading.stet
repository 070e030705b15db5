// Assigns a position to a pay grade, explains the grade, and finds what would change it. This is
// all that other projects see of src/grading/.
pub module

import ./src/grading/assessments
import ./src/grading/disputes
import ./src/grading/jobs
import ./src/grading/ladders
import ./src/grading/reports
import ./src/grading/schemes
import ./src/grading/shares
import ./src/grading/shifts

// What an officer writes, for `Scheme.new` and `Job.new`.
pub type Definitions = schemes.Definitions
pub type CriterionDefinition = schemes.CriterionDefinition
pub type GradeDefinition = schemes.GradeDefinition
pub type CaseGroupDefinition = schemes.CaseGroupDefinition
pub type Description = jobs.Description
pub type ProcessDescription = jobs.ProcessDescription
pub type TaskDescription = jobs.TaskDescription
pub type Dispute = jobs.Dispute
pub type Percent = shares.Percent
pub type Share = shares.Share

// Why it may be refused.
pub type SchemeProblem = schemes.Problem
pub type JobProblem = jobs.Problem
pub type Mistake = schemes.Mistake
pub type LadderProblem = ladders.Problem
pub type UnknownLevel = schemes.UnknownLevel

// What it is once it has been checked.
pub type Scheme = schemes.Scheme
pub type Ladder<Demand> = ladders.Ladder<Demand>
pub type Rung<Demand> = ladders.Rung<Demand>
pub type Level = schemes.Level
pub type Requirement = schemes.Requirement
pub type CaseGroup = schemes.CaseGroup
pub type Threshold = shares.Threshold
pub type Job = jobs.Job
pub type Process = jobs.Process
pub type Task = jobs.Task

// The results.
pub type Assessment = assessments.Assessment
pub type Pay = schemes.Pay
pub type Finding = assessments.Finding
pub type Shift = shifts.Shift
pub type TippingPoint = shifts.TippingPoint
pub type DecisiveTask = shifts.DecisiveTask
pub type DecisiveSet = shifts.DecisiveSet
pub type Handover = shifts.Handover
pub type EndedTask = shifts.EndedTask
pub type Outcome = disputes.Outcome
pub type Disagreement = disputes.Disagreement

// The most disputes that are tried together.
pub type Together = disputes.Together

// The grade, case group and allowance, and the findings that they rest on.
pub fn assess(job: Job) -> Assessment { assessments.assess(job) }

// The report for the personnel file.
pub fn explain(job: Job, together: Together = disputes.default_together) -> Text {
  reports.explain(job, together)
}

// The shifts of time that change the pay while each process keeps its qualities.
pub fn shifts_between_processes(job: Job) -> List<Shift> { shifts.between_processes(job) }

// The tasks that change the pay if they end, and their time stays in their process.
pub fn shifts_within_processes(job: Job) -> List<DecisiveTask> { shifts.within_processes(job) }

// The sets of tasks that change the pay if they all end, and their time stays in their process.
pub fn sets_within_processes(job: Job) -> List<DecisiveSet> { shifts.sets_within_processes(job) }

// The tasks whose time, in another process, gives another pay than a plain shift would.
pub fn shifts_out_of_processes(job: Job) -> List<Handover> { shifts.out_of_processes(job) }

// The disputes that change the pay, alone or together, and those that undo a listed change. Any
// other combination has the pay of its largest listed parts, or the present pay if it has none.
pub fn decisive_disputes(
  job: Job,
  together: Together = disputes.default_together,
) -> List<Outcome> {
  disputes.decisive(job, together)
}

// The pairs of disputes that name different processes for a task, and so are never tried together.
pub fn disagreeing_disputes(job: Job) -> List<Disagreement> { disputes.disagreements(job) }
