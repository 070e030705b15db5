# Public Service Job Grading
This program helps a personnel officer in a German state office to justify the pay grade of a position. The officer gives it the definitions of the grades and a description of the job. It works out the grade, explains it, and shows what would change it. It's a small command, and also a library for other Stet programs.

A job is made up of **tasks**, each of which takes a share of the working time. Tasks that produce one result between them form a work **process**. A task may call for a **quality**, such as specialist knowledge, at some **level**. A **criterion** names the levels that a process needs, and a process that meets it counts toward it with all of its time. A **grade** requires a least share of the time on some criteria, and usually builds on the grade below. The job gets the highest grade that it reaches.

So it matters how the tasks are grouped. A **dispute** records someone's view that some tasks belong in another process, and the report says what the grade would be if that view were upheld.

## Grading a job
These grade definitions, in examples/small_grades.json, give E6 to anyone who spends half of their time on registry work. Like all of the examples, they're an illustration, and not the text of any agreement.

```json
{
  "title": "Court registries",
  "qualities": { "registry": ["ordinary", "difficult"] },
  "criteria": [{ "name": "registry work", "needs": { "registry": "ordinary" } }],
  "grades": [
    { "name": "E3", "requires": {} },
    { "name": "E6", "requires": { "registry work": "1/2" } }
  ]
}
```

This job, in examples/small_job.json, has two processes and one dispute. Its shares have to total exactly 100%.

```json
{
  "title": "Registry clerk",
  "processes": [
    {
      "result": "Files kept",
      "tasks": [
        { "name": "Keep files", "percent": 45, "qualities": { "registry": "ordinary" } },
        { "name": "Copy files", "percent": 10 }
      ]
    },
    { "result": "Post delivered", "tasks": [{ "name": "Carry post", "percent": 45 }] }
  ],
  "disputes": [{ "name": "Copying is post work", "moves": { "Copy files": "Post delivered" } }]
}
```

Build the command in this folder, and give it the two files:

    stet build
    tmp/main examples/small_grades.json examples/small_job.json

It prints this report:

```text
Registry clerk: E6
  under Court registries

Work processes
  Files kept: 55.00%
    - Keep files (45.00%, registry: ordinary)
    - Copy files (10.00%)
    meets registry work, through "Keep files"
  Post delivered: 45.00%
    - Carry post (45.00%)
    meets no criterion

Time on each criterion
   55.00% registry work

Grades
  E3: reached
  E6: reached
    builds on E3
    needs 50.00% registry work, has 55.00% (5.00% to spare)

Shifts of time that would change the grade
  from "Files kept" to "Post delivered"
    5.01% gives E3
  from the task "Keep files" to the rest of "Files kept"
    all of its time gives E3

Disputed groupings
  "Copying is post work" alone gives E3
    registry work goes from 55.00% to 45.00%
```

The command exits with 1 if an input is refused, and with 2 for a wrong argument or a failed read or write.

## Reading the report
- The first line gives the grade.
- **Work processes** says which criteria each process meets, and through which tasks. Copying calls for no quality, but it's in a process that does, so all 55% of "Files kept" count as registry work.
- **Time on each criterion** adds up the processes that meet it.
- **Grades** shows each requirement with its margin, which is the time that it lacks or has to spare.
- **Shifts of time** shows what changes to the work would give another grade. The clerk would fall to E3 if 5.01% of the whole working time went from the files to the post. The same would happen if the task "Keep files" ended, since the rest of its process isn't registry work.
- **Disputed groupings** shows what each dispute would do, and what several would do together. If copying belongs to the post, only 45% is registry work, which gives E3.

For a larger example, run the command on [examples/grades.json](examples/grades.json) and [examples/job.json](examples/job.json). It prints [examples/report.txt](examples/report.txt).

## What's proved, and what's only tested
Stet's prover has shown that these hold of the library's results, for every input on which it returns one:
- A job is graded only if its shares total exactly 100%, and the jobholder's name and salary never affect the result.
- Each process counts once toward a criterion, with all of its time or none.
- The job gets the highest grade whose requirements it meets along with all that the grade builds on, and rounding never decides.
- Each ended task and each dispute that's listed really gives the pay that's listed with it. The pay is the grade, with any allowance that comes on top of it.
- The pay of every combination of disputes that's tried can be read from that list.
- So long as each process keeps its qualities, each shift of time that's listed gives its pay too. If none is listed from one process to another, moving time from just that one to just that other never changes the pay.

Reading the JSON files, putting the results into the report's words, and the wording of refusals are only tested, and so is that the program never crashes. The tests compare whole reports with those of a separate, plain model, on generated jobs. The last two sections of this page have the full lists.

## The rules in detail
NOTES.md has the rules that must always hold, and the smaller choices that were made where SPEC.md is silent.

### The two files
The **grade definitions** have a `title` and these fields:
- `qualities` gives each quality's levels, from the lowest up. A level includes those below it.
- `criteria` says what a process has to show. A process meets a criterion if its tasks show each level that the criterion `needs`, and it meets each earlier criterion that this one `builds_on`. Any one task, however short, gives its process a level, and each process is judged alone.
- `grades` lists the grades from the lowest up. Each `requires` a least share of time on some criteria, such as `"1/3"` or `"25%"`, so requirements are about the work alone. A grade needs all of the earlier grades in `builds_on`, which may be `[]`, and at least one of those in `builds_on_any`. With neither field, it builds on the grade before it. A job that reaches none gets "no grade".

The **job description** has a `title` and these fields:
- `processes` gives each process's one `result` and its `tasks`. A task has a `name`, its `percent` of the whole working time, and any `qualities` that it calls for. Shares have two decimals, so 33.33% is less than a third.
- `disputes` is optional. Each dispute has a `name`, and `moves` some tasks to other processes, which may be among its `new_results`. That covers splits and mergers. The officer supplies the disputes, and the program invents none.
- `jobholder` is optional, and is ignored.

### Combined criteria
A criterion may have `combines`, a list of one or more earlier criteria, in place of `needs` and `builds_on`.

```json
{ "name": "clerical work", "combines": ["registry work", "court minutes"] }
```

A process counts toward it if it meets any of those. So its time is theirs added together, except that **a process that meets several of them counts once**. Grades and case groups may require it, and later criteria may build on it or combine it, like any other.

    tmp/main examples/mixed_grades.json examples/mixed_job.json

That clerk reaches E6 by the two kinds of work together, as [the report](examples/mixed_report.txt) shows:

    Time on each criterion
       30.00% registry work
       25.00% court minutes
       55.00% clerical work (combines registry work and court minutes)

### Case groups and allowances
Some grades can be reached in several ways, which are called case groups. Such a grade has `case_groups` in place of its own requirements and prerequisites. It's reached if any of them is.

```json
{
  "name": "E6",
  "case_groups": [
    { "name": "4", "requires": { "registry work": "1/2" } },
    {
      "name": "2",
      "builds_on": ["E6/4"],
      "requires": { "difficult work": "1/5" },
      "allowance": "registry allowance"
    },
    { "name": "3", "requires": { "court minutes": "1/2" } }
  ]
}
```

A case group is written like a plain grade, and may have an `allowance`. Its full name is the grade's, a slash and its own. A prerequisite names an earlier grade, however that's reached, or an earlier case group by its full name, as in `"builds_on_any": ["E6/2", "E6/3"]`. A case group may build on earlier ones of its own grade, but not on that grade. No name may be spelled the same twice among grades and full names.

The highest grade that's reached is awarded. Of its reached case groups, the last listed with an allowance applies, or else the last listed. The position gets that case group's allowance and no other. Its **pay** is the grade and that allowance.

    tmp/main examples/registry_grades.json examples/registry_job.json

That clerk reaches all three case groups above, so [the report](examples/registry_report.txt) begins:

    Criminal registry clerk: E6 with registry allowance
      under Court registries
      in case group E6/2

### What would change the pay
Gaining or losing an allowance is a change, and so is getting one of another name. Moving to another case group with the same pay isn't.

- Each requirement is shown with the time that it lacks or has to spare.
- Each shift between two processes is shown with the least time, as a percentage of the whole, that gives another pay. Processes that meet the same criteria are pooled, and keep their qualities even if only 0.01% of the time is left to them. Several different shifts at once aren't tried, and nor is a shift to new work. Only the margins show what those would do.
- A task is shown if the pay would change when its time went to the rest of its process.
- Several tasks may carry a level between them. So for each process, and each level that some criterion needs, all of the process's tasks that show that level are ended together, and their time goes to the rest of it. They're shown if they're two or more, aren't the whole process, and change the pay, unless one of them alone or a listed part of them gives the same pay. **No other sets of tasks are tried,** such as those of two processes or two qualities, and a set's time is never handed to another process.
- A task that ends may take a quality with it. So it's also shown if handing all of its time to another process gives another pay than the shift between the two processes does. That pay may be the present one.
- Disputes are tried alone, and up to four together. The report says if that left combinations out. `--together N` changes the number, and every combination is graded.
- A combination is left out just when its pay can be read from the rest: each of its largest listed parts gives that pay, or it has no listed part and keeps the present pay. A largest listed part is one that's inside no other listed part of it. So disputes that undo a listed change are shown, even with the present pay.

### Disputes that are upheld together
A dispute **merges a process away** if it moves all the tasks that the description lists for that process to one other process, old or new, and moves no task into it. A task that another upheld dispute moves into that process goes where the process went, along a chain of any length. Processes that are merged in a ring become one. A further dispute may still take a task out of the process that others are merged into. The order of the disputes makes no difference to the grouping.

Nothing else is a merger, and a single dispute is always taken as written. If a process loses only some tasks, is shared out among several, or is emptied only by two disputes between them, the tasks that are moved into it stay there. To have those tasks go elsewhere, enter that as a dispute.

Disputes that name different processes for one task are never combined, even if a merger would make those processes one. Unless `--together` is 1, the report has a line for each such pair, with the first such task in the job's order:

    "X" and "Y" disagree over "Copy files", so weren't tried together

## Limits
A job can have up to 10,000 tasks, since each takes at least 0.01% of the time. For a job of 100 tasks, the time goes mostly by how many combinations are tried. The higher figures are for jobs that are a few disputes short of a grade:

| Disputes | `--together` | Seconds | Memory |
|-|-|-|-|
| 50 | 4 | 3 to 5 | 150 MB if all 230,300 combinations of four are listed |
| 80 | 4 | 20 to 30 | 800 MB if 1.5 million are listed |
| 18 | 18 | 4 to 11 | under 100 MB |

If all the disputes are tried together, each further one doubles or triples the time.

## The library
grading.stet is what other projects see of src/grading/. It does no input or output. After `stet add DIR office/grading`, where DIR is this folder:

```stet
import office/grading { Job, Scheme }

pub fn grade_of(definitions: Str, description: Str) -> Text {
  scheme = Scheme.from_json(definitions)
  job = Job.from_json(scheme, description)
  scheme.grade_name(grading.assess(job).grade)
}
```

`Scheme.new` and `Job.new` take records in place of JSON. `grading.explain(job)` gives the report. `shifts_between_processes`, `shifts_within_processes`, `sets_within_processes`, `shifts_out_of_processes`, `decisive_disputes` and `disagreeing_disputes` give its last two parts as data, with each `pay` that's shown.

A combined criterion is written as `CriterionDefinition { name: "clerical work", combines: ["registry work", "court minutes"] }`. In `scheme.criteria.rungs`, its `builds_on_any` has the positions of the criteria that it combines.

An assessment has the `grade`, any `case_group` that applies, with its full `name` and its `allowance`, and `pay()`. A `Pay` has a `grade` and an `allowance`, and `scheme.pay_name(pay)` writes it as the report does. A grade is a position in `scheme.grades.rungs`, which lists each grade's case groups just before it, and an assessment's `reached` follows that list. `scheme.case_groups` has the case groups of each grade that has any.

`job.regrouped(names)` gives the job as it would be with those disputes upheld together, such as an outcome's `upheld`. It's none if a name is unknown or two of them disagree. The result has no disputes left, so name all of them in one call.

## All that's proved
These hold for every call that returns. They're about the library's results: reading the JSON, and putting those results into the report's words, are only tested. src/grading/rules.stet says what a job's pay is, without using the code that works it out, and the files that end in _spec.stet define the claims' other terms.

**The input,** from the records that `Scheme.new` and `Job.new` are given:
- A scheme has just the levels, needs, combined criteria, case groups, allowances, prerequisites and thresholds that were written. A plain grade or a case group with neither `builds_on` nor `builds_on_any` builds on the grade before.
- A job has just the tasks that were written, each with its time, qualities and process, and just the disputes.
- Definitions and descriptions are accepted if they follow the rules here and in NOTES.md, and refused if they don't. Whether two names are alike is left to Stet's `unicode.name_key`, and whether an allowance is blank to its `is_blank`.
- The shares of a job that's accepted total exactly 100%, after any regrouping too. A regrouping changes nothing of a task but its process, and only to one that the job's own disputes name.

**Disputes that are upheld together:**
- `regrouped` gives a job just when the names are those of the job's own disputes, and no two disagree.
- Each task ends in the process that's named for it, or in its own if none is, unless that process is merged away. Then it ends in one that the mergers lead to. Two tasks share a process just when their chains of mergers meet.
- If one process is merged into a second, and that into a third, their tasks are one process, apart from any that a dispute takes out of the third. Each task is there once, with its time.
- A single dispute is taken as written, and the order of the disputes makes no difference to which tasks share a process.

**The grade:**
- A task shows a level just when it's rated at that level, or at one that's listed after it.
- Each process counts once toward a criterion, with all of its time or none. Unless the criterion is a combined one, it counts just when its tasks show each need, and it meets the criteria that this one builds on.
- For a combined criterion, a process counts just when it meets at least one of those that are listed. The combined time is never less than that of any of them, nor more than their sum. It's exactly their sum if no process meets two of them.
- The highest grade whose requirements and prerequisites are met is awarded, by exact fractions. No prerequisite is skipped, however long the chain of `builds_on`.
- A plain grade or a case group is reached just when its own requirements are met, all that it names in `builds_on` are reached, and so is one of any `builds_on_any`. A grade with case groups is reached just when one of them is.
- A position gets an allowance just when it reaches a case group of its awarded grade that carries one. The last such case group applies, and gives the allowance. If there's none, the last that's reached applies.

**What would change it,** as the library returns it:
- Shifting the time that's shown gives the pay that's shown, and shifting 0.01% less doesn't. That pay holds up to the next amount that's shown.
- If no shift is shown from one process to another, moving time from just that one to just that other never changes the pay. Moving time among more processes at once still may.
- Both of those suppose that each process still meets the same criteria. It always does if only times change, but may not if a task ends.
- A task is listed just when the pay would change if that task alone ended and its time went to the rest of its process. It's listed with that pay.
- A set of tasks that's listed is two or more of one process, but not all. If they end and their time goes to the rest of it, that gives the pay that's shown, which isn't the present one. If ending all of a process's tasks that show a needed level would change the pay, and they aren't the whole process, that pay is shown for them, for a part of them or for one of them.
- A task that's listed for another process gives the pay that's shown, if it ends and its time goes there. One that isn't listed gives the same pay as a shift of as much time between the two processes.
- Disputes that are shown together can all be upheld at once, and the job that `regrouped` gives for them has the pay and the times that are shown.
- For each combination of up to `--together` disputes that can all be upheld: it's listed, or all its largest listed parts give its pay, or it has none and keeps the present pay. One with the present pay is listed only if a listed part of it gives another.
- Each pair of disputes that name different processes for a task is listed, and each listed pair does so for the task that's named.

**The jobholder:**
- Two descriptions that differ only in the jobholder are both refused, or give the same job. So do two such files, if each is a JSON object in UTF-8 that repeats no top-level field.
- When the command succeeds, other than with `--help`, it has printed just the report on the two files that it was given. The report is worked out from the job, which has no jobholder.

## All that's only tested
- Reading the JSON into those records, with its defaults, and refusing unknown fields.
- Which mistake a refusal names and how it's worded, and the command's options and exit codes.
- The report's text: that it shows the results above truly, its margins, the tasks that it names as evidence, and the order of alternatives and of the criteria that one combines.
- How a full name and a pay are spelled.
- That processes which meet the same criteria are pooled, so that a shift is shown even if it needs time from several of them.
- The order of the lists, and that the task that's named for a disagreement is the first.
- That nothing needless is listed: a combination of disputes whose pay its parts tell, a set of tasks whose pay a part gives, any other set than a level's, or a task where a plain shift gives its pay.
- That a ring's name doesn't depend on the order of the disputes.
- That grading.stet passes each call on, and that another project can add it.
- That nothing panics.

The whole report is compared, line for line, with that of a separate, plain model, on generated schemes and jobs that go in as JSON. They have up to five plain criteria, four combined ones, six grades, three case groups in a grade and six disputes, and a quarter are given a chain or a ring of mergers. Other draws crowd the tasks into a few processes, or have seven disputes that pull both ways.

Further tests read the report as an officer would. They check that it foretells the pay wherever one task's time goes, when a process loses a level, and for any disputes that were tried, and that it shows which those were.

The script test/largest.sh grades jobs of 10,000 tasks, the most there can be, among them a chain and a ring of 10,000 processes, one job under 1,000 case groups, one under 300 criteria that combine each other, one with 100 sets of tasks, and one with 200 disputes that all disagree. Two more scripts time the jobs that list very many combinations.
