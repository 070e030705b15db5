# Public Service Job Grading
A library and a small command that assign a position to a pay grade, from the share of its working time that meets each criterion. The report explains the grade, and shows which shifts of time or disputed groupings would change it. NOTES.md has the choices that were made where SPEC.md is silent.

    stet build
    tmp/main examples/grades.json examples/job.json

That prints [examples/report.txt](examples/report.txt). The example's grades are an illustration, and not the text of any agreement. The command exits with 1 if an input is refused, and with 2 for a wrong argument or a failed read or write.

## Input
The **grade definitions** ([example](examples/grades.json)) have a `title` and:
- `qualities`, each with its levels from the lowest up. A level includes those below it.
- `criteria`. A process meets one if its tasks show each level that it `needs`, and the process meets each earlier criterion that it `builds_on`.
- `grades`, from the lowest up. Each `requires` a least share of time on some criteria, such as `"1/3"` or `"25%"`. It builds on the grade before it, unless `builds_on` lists other earlier grades, or is `[]`. A job that reaches none gets "no grade".

The **job description** ([example](examples/job.json)) has a `title` and:
- `processes`, each with one `result` and its `tasks`. A task has a `name`, its `percent` of the whole working time, to two decimals, and any `qualities` that it calls for.
- `disputes`, if any. Each `moves` some tasks to other processes, which may be among its `new_results`. That covers splits and mergers.
- `jobholder`, which is optional and ignored.

## What would change the grade
- Each requirement is shown with the time that it lacks or has to spare.
- Each shift between two processes is shown with the least time, as a percentage of the whole, that gives another grade. Processes that meet the same criteria are pooled, and keep their qualities. Several different shifts at once aren't tried.
- A task is shown if the grade would fall when its time went to the rest of its process.
- Disputes are tried alone, and up to four together. The report says if that left combinations out. `--together N` changes the number, and with dozens of disputes a high one is slow.

## The library
It's in src/grading/, and does no input or output. `Scheme.new` and `Job.new` take records in place of JSON. From a file in src/:

```stet
import ./grading/assessments
import ./grading/jobs { Job }
import ./grading/schemes { Scheme }

pub fn grade_of(definitions: Str, description: Str) -> Text {
  scheme = Scheme.from_json(definitions)
  job = Job.from_json(scheme, description)
  scheme.grade_name(assessments.assess(job).grade)
}
```

`reports.explain(job)` gives the report. `shifts.between_processes`, `shifts.within_processes` and `disputes.decisive` give its last two parts as data.

## What's proved
These hold for every call that returns.
- The shares of a job that's accepted total exactly 100%, after any regrouping too. A regrouping changes nothing of a task but its process.
- Each process counts once toward a criterion, with all of its time or none, and only if it meets the criteria that this one builds on.
- The highest grade whose requirements and prerequisites are met is awarded, by exact fractions. The job has the time that each grade beneath it in the chain of prerequisites requires.
- Two descriptions that differ only in the jobholder are both refused, or give the same job, from which every result is worked out.

## What's only tested
- Reading the JSON into a scheme and a job, looking up names, and refusing mistakes.
- Whether a task's level reaches the level that's needed.
- Shifts. The search between processes is proved to list just the amounts at which the computed grade changes, but pooling the processes and computing the time after a shift are only tested.
- The search for decisive tasks and disputes, and the report's text.

Grades, shifts and disputes are compared with a separate, plain model on generated schemes and jobs. A script grades jobs of 10,000 tasks, the most there can be.
