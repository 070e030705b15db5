# Reviews

## 2027-01-08, at 7a72e2e (after combined criteria)
**No bug was found.**

### What was tried
- The 23 given cases match exactly.
- 5,000 random schemes and jobs went through the built command, and agree with a new model of README.md's rules on the pay, the criteria that are met, times, margins, shifts, ended tasks and disputes. They drew overlapping, nested and repeated `combines`, case groups, allowances, times just on a threshold, and mergers.
- Odd input: shares and thresholds with exponents, commas and too many digits; repeated, escaped and `null` fields; each wrong use of `combines`; names with control characters, no-break spaces or decomposed accents; and jobholders that are nested deeply or hold a whole job. Files were empty, cut short, doubled, swapped, in UTF-16, marked with a BOM, piped or reached through a link. Each was graded rightly or refused, and nothing panicked.
- Another project added the library, defined a combined criterion, and regrouped a job by repeated, reordered and unknown names.
- Size, under 20 criteria and 60 case groups: 100 tasks take 0.3 s with 20 disputes, and 9 s with 50. Every combination of 20 disputes over 40 tasks takes 19 s. The slowest was 57 s, for 10,000 processes with 8 of 16 qualities each, which no real job has.

### Gaps for the owner to decide
README.md or NOTES.md allows each of these, but each could mislead an officer. All use examples/mixed_grades.json, where E6 needs 50% clerical work.

1. **"No single shift would" can be said of a job that would lose its grade if clerical work shrank.** Take four processes: 30% registry work, 30% minutes, 30% both, and 10% post. The report gives E6 and `no single shift would`. But moving 21% from the first and 20% from the second to the post gives E3. Processes are pooled only if they meet all the same criteria, so a combined criterion's parts aren't. Only the margin under "Grades" shows the risk. Should shifts out of a combined criterion as a whole be shown?
2. **Nothing warns of two short tasks that carry a grade between them.** One process has two tasks of 1% registry work, and 98% of other work. The report gives E6, `50.00% to spare` and `no single shift would`. Ending those two tasks moves just 2% of the time, and gives E3. Should the report name all the tasks that a deciding quality rests on?
3. **A dispute that cancels another isn't shown as mattering.** "Files" has 45% registry work and 10% copying, and "Post" has 10% sorting and 35% carrying, which is E6. X moves the copying to "Post", and Y moves the sorting to "Files". The report says that `"X" alone gives E3` and `"Y" alone leaves the grade as it is`. Together they keep E6, but they'd be just as unlisted if they gave E3. Should a combination be listed when it undoes a change that's shown?
4. **Two disputes that empty a process between them give another pay than one with the same moves.** A is 30% registry work. B has tasks of 8% and 7%, C is 10% and D is 45%, all without qualities. Two disputes each move one of B's tasks to A, and a third moves C's task to B. No change from E3 is shown. Enter the first two as one dispute, and it gives E6 with the third. The owner chose this rule, but should the report say when it applies?
5. **A process that meets two parts counts once,** which is the open question in NOTES.md. One process of 30% that's both registry work and minutes gives 30% clerical work, and E3. That follows SPEC.md, and I'd keep it. But the report shows 30%, 30% and a combined 30%, and doesn't say why they aren't added.
