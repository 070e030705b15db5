Housing benefit officer: E8
  under General administration (simplified from TV-L, part I)

Work processes
  Applications decided: 35.00%
    - Check documents (12.00%, knowledge: thorough)
    - Calculate benefit (20.00%, knowledge: varied)
    - Decide hardship cases (3.00%, knowledge: varied, judgment: independent)
    meets thorough knowledge, through "Check documents"
    meets varied knowledge, through "Calculate benefit"
    meets independent work, through "Decide hardship cases"
  Objections answered: 7.50%
    - Draft rulings (7.50%, knowledge: comprehensive, judgment: independent)
    meets thorough knowledge, through "Draft rulings"
    meets varied knowledge, through "Draft rulings"
    meets independent work, through "Draft rulings"
    meets comprehensive knowledge, through "Draft rulings"
  Citizens advised: 35.00%
    - Advise applicants (10.00%, knowledge: varied)
    - Answer general questions (25.00%, knowledge: thorough)
    meets thorough knowledge, through "Advise applicants"
    meets varied knowledge, through "Advise applicants"
  Files archived: 22.50%
    - Scan and file (22.50%)
    meets no criterion

Time on each criterion
   77.50% thorough knowledge
   77.50% varied knowledge
   42.50% independent work
    7.50% comprehensive knowledge
    0.00% special responsibility
    0.00% special significance
    0.00% exceptional responsibility

Grades
  E3: reached
  E5: reached
    builds on E3
    needs 50.00% thorough knowledge, has 77.50% (27.50% to spare)
  E6: reached
    builds on E5
    needs 50.00% varied knowledge, has 77.50% (27.50% to spare)
  E8: reached
    builds on E6
    needs 33.34% independent work, has 42.50% (9.16% to spare)
  E9a: not reached
    builds on E8
    needs 50.00% independent work, has 42.50% (7.50% short)
  E9b: not reached
    builds on E9a, which isn't reached
    needs 50.00% comprehensive knowledge, has 7.50% (42.50% short)
  E10: not reached
    builds on E9b, which isn't reached
    needs 50.00% special responsibility, has 0.00% (50.00% short)
    needs 33.34% special significance, has 0.00% (33.34% short)
  E11: not reached
    builds on E10, which isn't reached
    needs 50.00% special significance, has 0.00% (50.00% short)
  E12: not reached
    builds on E11, which isn't reached
    needs 50.00% exceptional responsibility, has 0.00% (50.00% short)

Shifts of time that would change the grade
  from "Applications decided" to "Citizens advised"
    9.17% gives E6
  from "Applications decided" to "Files archived"
    9.17% gives E6
    27.51% gives E3
  from "Citizens advised" to "Applications decided"
    7.50% gives E9a
  from "Citizens advised" to "Objections answered"
    7.50% gives E9a
  from "Citizens advised" to "Files archived"
    27.51% gives E3
  from "Files archived" to "Applications decided"
    7.50% gives E9a
  from "Files archived" to "Objections answered"
    7.50% gives E9a
  from the task "Decide hardship cases" to the rest of "Applications decided"
    all of its time gives E6
  from the task "Advise applicants" to the rest of "Citizens advised"
    all of its time gives E5
  from the tasks "Calculate benefit" and "Decide hardship cases" to the rest of "Applications decided"
    all of their time gives E5
  from a task of another process to "Objections answered"
    all of "Decide hardship cases" gives E6
  from a task of another process to "Citizens advised"
    all of "Decide hardship cases" gives E6
  from a task of another process to "Files archived"
    all of "Decide hardship cases" gives E6
    all of "Advise applicants" gives E5

Disputed groupings
  "Hardship cases are separate" alone gives E6
    independent work goes from 42.50% to 10.50%
  "Advice is part of an application" alone gives E9a
    varied knowledge goes from 77.50% to 52.50%
    independent work goes from 42.50% to 52.50%
  "Checking is part of filing" alone gives E6
    thorough knowledge goes from 77.50% to 100.00%
    varied knowledge goes from 77.50% to 65.50%
    independent work goes from 42.50% to 30.50%
  "Hardship cases are separate" and "Advice is part of an application" together give E6
    varied knowledge goes from 77.50% to 52.50%
    independent work goes from 42.50% to 10.50%
  "Advice is part of an application" and "Checking is part of filing" together give E5
    thorough knowledge goes from 77.50% to 100.00%
    varied knowledge goes from 77.50% to 40.50%
    independent work goes from 42.50% to 40.50%
  "Hardship cases are separate" and "Advice is part of an application" and "Checking is part of filing" together give E5
    thorough knowledge goes from 77.50% to 100.00%
    varied knowledge goes from 77.50% to 40.50%
    independent work goes from 42.50% to 10.50%
