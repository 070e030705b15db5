# Notes

## Open questions
SPEC.md is a short brief. Where it's silent, the program follows the usual reading of § 12 TV-L, the grading rule of the German states' collective agreement. No lawyer has checked these choices.

- **How much of a process has to show a quality?** Any one task is enough, however short, since a process may not be split up by time. The officer decides whether a demand is significant when rating the task.
- **Are some qualities judged across processes?** § 12 allows that, as for varied knowledge. Here each process is judged alone, so the officer enters such a finding on the tasks concerned.
- **Can a grade have alternative sets of requirements (Fallgruppen), or ask for a degree?** Not here. A grade has one set, and it's about the work alone.
- **Who says which groupings are disputed?** The job description does. The program can't tell which tasks could serve one result, so it invents no groupings.
- **How fine are time shares?** Hundredths of a percent. So 33.33% is less than a third, and three equal thirds can't be entered. A shift may leave a process 0.01% and take it to keep qualities from two tasks, which can't be entered either.
- **Should a file be graded if it's malformed only inside `jobholder`?** It's refused, so "Müller" in Windows-1252, or a salary of `3.650,00` without quotes, gets no grade until the file is mended. Bad bytes there could be skipped. After bad syntax, the field's end would be a guess.
- **When a process is merged away, do the tasks that another dispute moves into it follow?** No. With "B is part of A" and "C is part of B" both upheld, C's tasks make up B alone. To try all three as one process, the officer enters that as a dispute. Following the chain could give a higher grade.
- **May two processes each have a task of the same name, such as "Schriftverkehr"?** No, since disputes and the report know a task by its name alone. ß counts as ss, so "Maße prüfen" and "Masse prüfen" clash too. The alternative is to know a task by its process and name.

## Rules that must always hold
1. A job is graded only if its time shares total exactly 100%, however its tasks are grouped.
2. Each process counts once toward a criterion, with all of its time or none.
3. A higher grade is never awarded without the criteria that it builds on.
4. A position gets the highest grade that it qualifies for, and rounding never decides.
5. The jobholder's name and salary never affect the result.
6. A shift of time or a regrouping that's shown really gives the grade that's shown.
7. A job is graded by just what the officer wrote, and valid input is never refused.
8. A lower level of a quality never passes for a higher one.

## Other rules
- Tasks, results and disputes each need names that differ by more than case or surrounding space. A reference to one has to match exactly.
- Every process has a task, and every task has some time.
- Every criterion needs a quality or builds on another. Only the lowest grade may require nothing.
- Grades, criteria and levels need only differ in spelling. Any name may be blank, and a grade may be called "no grade".
- A field that's unknown or repeated is refused, except inside `jobholder`, which may be any JSON value. A file that isn't JSON in UTF-8 is refused wherever the fault is, even in `jobholder`.
- Disputes that want one task in different processes are never combined. Those that propose the same new result share one process.
- A combination of disputes isn't listed if a part of it already gives the same grade.
- The report never names the jobholder, and shows a control character in a name as U+FFFD.
