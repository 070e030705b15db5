# Notes

## Open questions
None.

## Rules that must always hold
1. A job is graded by just what the officer wrote, and valid input is never refused.
2. A job is graded only if its time shares total exactly 100%, however its tasks are grouped.
3. The jobholder's name and salary never affect the result.
4. A lower level of a quality never passes for a higher one.
5. Time counts once. A process counts toward a criterion, combined or not, with all of its time or none, and no merger makes a task count twice.
6. Work that meets a listed criterion is never left out of the combined one, and no other work counts toward it.
7. No grade or case group is reached without its own requirements and all that it builds on. Parts of different case groups never add up to one, and none stands in for another that's named.
8. A position gets the highest grade that it qualifies for, and rounding never decides.
9. A position gets an allowance just when it reaches a case group of its awarded grade that carries one.
10. If upheld disputes merge one process into a second, and the second into a third, their tasks are graded as one process.
11. Whatever is shown, for a shift of time, for tasks that end or for disputes, really gives the pay and the times that are shown. The report tells the pay of every combination of disputes that's tried: it's listed, or all its largest listed parts give that pay, or it has none and keeps the present pay.

## Other rules
- A file that isn't JSON in UTF-8 is refused, even if the fault is in `jobholder`. The owner decided this.
- Tasks, results and disputes each need names that differ by more than case or surrounding space, and ß counts as ss. A reference to one has to match exactly. The owner decided that tasks need names of their own, so that the personnel file is unambiguous.
- Every process has a task, and every task has some time.
- Every criterion needs a quality, builds on another or combines others. One that only builds on others still has to say `"needs": {}`.
- `combines` may list a criterion twice. It's refused even beside an empty `needs` or `builds_on`.
- Only the lowest grade, or its first case group, may require nothing, and it still has to say `"requires": {}`.
- Grades, case groups, allowances, criteria and levels need only differ in spelling. So, as the owner decided, going from one allowance to another that differs only in case or surrounding space is a change of pay.
- Any name but an allowance's may be blank, and a grade may be called "no grade".
- A field that's unknown or repeated is refused, except inside `jobholder`, which may be any JSON value.
- In a grade or a case group, an optional field that's `null` counts as left out. In a criterion, it's refused.
- A single alternative is worded like several: `builds on E6, through E6`, or `builds on E6, none of which is reached`.
- Disputes that propose the same new result share one process.
- In a regrouped job, a ring of mergers has the name of one of its processes, whatever the order of the disputes.
- Sets of tasks of the same size go by their first tasks in the job's order, then by their second, and so on.
- The report never names the jobholder, and shows a control character in a name as U+FFFD.
