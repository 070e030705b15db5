# Reviews

## 2027-01-08, at 7a72e2e (after combined criteria)
**No bug was found.**

### What was tried
- The 23 given cases match exactly.
- 5,000 random schemes and jobs went through the built command, and agree with a new model of README.md's rules on the pay, the criteria that are met, times, margins, shifts, ended tasks and disputes. They drew overlapping, nested and repeated `combines`, case groups, allowances, times just on a threshold, and mergers.
- Odd input: shares and thresholds with exponents, commas and too many digits; repeated, escaped and `null` fields; each wrong use of `combines`; names with control characters, no-break spaces or decomposed accents; and jobholders that are nested deeply or hold a whole job. Files were empty, cut short, doubled, swapped, in UTF-16, marked with a BOM, piped or reached through a link. Each was graded rightly or refused, and nothing panicked.
- Another project added the library, defined a combined criterion, and regrouped a job by repeated, reordered and unknown names.
- Size, under 20 criteria and 60 case groups: 100 tasks take 0.3 s with 20 disputes, and 9 s with 50. Every combination of 20 disputes over 40 tasks takes 19 s. The slowest was 57 s, for 10,000 processes with 8 of 16 qualities each, which no real job has.

### Gaps for the owner to decide
README.md or NOTES.md allows each of these, but each could mislead an officer. All use examples/mixed_grades.json, where E6 needs 50% clerical work.

1. **"No single shift would" can be said of a job that would lose its grade if clerical work shrank.** Take four processes: 30% registry work, 30% minutes, 30% both, and 10% post. The report gives E6 and `no single shift would`. But moving 21% from the first and 20% from the second to the post gives E3. Processes are pooled only if they meet all the same criteria, so a combined criterion's parts aren't. Only the margin under "Grades" shows the risk. Should shifts out of a combined criterion as a whole be shown?
2. **Nothing warns of two short tasks that carry a grade between them.** One process has two tasks of 1% registry work, and 98% of other work. The report gives E6, `50.00% to spare` and `no single shift would`. Ending those two tasks moves just 2% of the time, and gives E3. Should the report name all the tasks that a deciding quality rests on?
3. **A dispute that cancels another isn't shown as mattering.** "Files" has 45% registry work and 10% copying, and "Post" has 10% sorting and 35% carrying, which is E6. X moves the copying to "Post", and Y moves the sorting to "Files". The report says that `"X" alone gives E3` and `"Y" alone leaves the grade as it is`. Together they keep E6, but they'd be just as unlisted if they gave E3. Should a combination be listed when it undoes a change that's shown?
4. **Two disputes that empty a process between them give another pay than one with the same moves.** A is 30% registry work. B has tasks of 8% and 7%, C is 10% and D is 45%, all without qualities. Two disputes each move one of B's tasks to A, and a third moves C's task to B. No change from E3 is shown. Enter the first two as one dispute, and it gives E6 with the third. The owner chose this rule, but should the report say when it applies?
5. **A process that meets two parts counts once,** which is the open question in NOTES.md. One process of 30% that's both registry work and minutes gives 30% clerical work, and E3. That follows SPEC.md, and I'd keep it. But the report shows 30%, 30% and a combined 30%, and doesn't say why they aren't added.

## 2027-01-08, at 688e347 (a second look at the same code)
**One bug was found: a job that takes minutes where seconds would do.** No wrong answer was found.

### Bug 1. A job that's a few disputes short of the next grade takes 17 minutes
**Input.** Use examples/grades.json, where E5 needs 50% thorough knowledge, and no options. The job has 100 tasks of 1%. "Cases" has 46 of them, with thorough knowledge, and "Post" has the rest. Each of 50 disputes moves one task from "Post" to "Cases", so any four give E5. This prints it, given `50 46`:

```python
import json, sys
disputes, cases = int(sys.argv[1]), int(sys.argv[2])
json.dump({"title": "Clerk", "processes": [
    {"result": "Cases", "tasks": [
        {"name": f"Case task {i}", "percent": 1, "qualities": {"knowledge": "thorough"}}
        for i in range(cases)]},
    {"result": "Post", "tasks": [
        {"name": f"Post task {i}", "percent": 1} for i in range(100 - cases)]}],
    "disputes": [
        {"name": f"Dispute {i}", "moves": {f"Post task {i}": "Cases"}} for i in range(disputes)],
}, sys.stdout)
```

**The right answer** is the report, in seconds. README.md says that "a job of 100 tasks takes about 3 seconds with 50 disputes", with no condition. The report is long, but a plain Python script that regrades each combination prints the same 230,300 of them in 5 seconds.

**What the program did.** It took 17 minutes, and printed nothing until the end, not even the grade. Its answer was right. With one task fewer in "Cases", it tries just as many combinations in 7 seconds.

| Disputes | Time in "Cases" | Options | Combinations listed | Took |
|-|-|-|-|-|
| 50 | 45% | | 0 | 7 s |
| 50 | 46% | | 230,300 | **17 min** |
| 50 | 47% | | 19,600 | 32 s |
| 40 | 46% | | 91,390 | 109 s |
| 30 | 46% | | 27,405 | 7 s |
| 18 | 30% | `--together 18` | 0 | 6 s |
| 18 | 41% | `--together 18` | 48,620 | 135 s |

A job at 46% with ten processes, uneven shares and 50 disputes took 23 s. One with a handful of disputes isn't affected.

### What else was tried
- 2,000 random jobs under the three example schemes give the same results when their processes, tasks and disputes are shuffled, and a jobholder is added. Each of their disputes, written out as a job of its own, gets the pay that the report foretold.
- 10,000 pairs of files had one value removed, or replaced by an odd one or by another part of either file. Each was graded or refused, and nothing panicked.
- Repeated top-level fields, lists in place of objects, a mistake beside an odd jobholder, shares that overflow, direction marks in a title, the limits of `--together`, a folder as input, and a full or closed output were all handled rightly.

### More gaps for the owner to decide
README.md or NOTES.md allows each of these. All use examples/mixed_grades.json, where E6 needs 50% clerical work.

6. **The report doesn't say that two disputes were never tried together.** A is 30% registry work, and B is 15%, C 10% and D 45%, without qualities. Each has one task. X moves B's task to A. If Y moves C's task to B, then `"X" and "Y" together give E6`. But if Y says that B and C are one by moving B's task to C, or by listing both tasks under B, or by moving both to a new result, the two count as contradicting. The report then says only that each `alone leaves the grade as it is`, so E3 looks safe. The owner chose the rule, but should the report name the disputes that contradict each other?
7. **Two splits that happen to use the same new name become a merger.** A has registry tasks of 30% and 1%, and B has tasks of 25% and 44%, without qualities. X splits off the 1%, and Y the 25%, each to a new result called "Separate". The report says that they `together give E6`, and not that it put both tasks in one process. With two names, they keep E3. Should it say when disputes share a new process?
8. **"No single shift would" is said of any job whose processes all meet the same criteria.** Two processes of 60% and 40% registry work get that line, since shifts go only to processes that the job already has. Giving 51% of the time to a new duty without qualities gives E3, which only the margin under "Grades" shows. Should a shift to new work be shown?
