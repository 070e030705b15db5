Criminal registry clerk: E6 with registry allowance
  under Court registries
  in case group E6/2

Work processes
  Costs fixed: 20.00%
    - Fix costs (5.00%, registry: difficult)
    - Send bills (15.00%, registry: ordinary)
    meets registry work, through "Fix costs"
    meets difficult work, through "Fix costs"
  Hearings recorded: 80.00%
    - Take minutes (65.00%, registry: ordinary, minutes: verbatim)
    - Pay witnesses (15.00%, registry: ordinary)
    meets registry work, through "Take minutes"
    meets court minutes, through "Take minutes"

Time on each criterion
  100.00% registry work
   20.00% difficult work
   80.00% court minutes

Grades
  E3: reached
  E6: reached
    case group E6/4: reached
      builds on E3
      needs 50.00% registry work, has 100.00% (50.00% to spare)
    case group E6/2: reached
      builds on E6/4
      needs 20.00% difficult work, has 20.00% (0.00% to spare)
      carries registry allowance
    case group E6/3: reached
      builds on E3
      needs 50.00% court minutes, has 80.00% (30.00% to spare)
  E8: not reached
    builds on E6
    needs 33.34% difficult work, has 20.00% (13.34% short)

Shifts of time that would change the grade
  from "Costs fixed" to "Hearings recorded"
    0.01% gives E6
  from "Hearings recorded" to "Costs fixed"
    13.34% gives E8
  from the task "Fix costs" to the rest of "Costs fixed"
    all of its time gives E6

Disputed groupings
  "Billing is separate" alone gives E6
    difficult work goes from 20.00% to 5.00%
  "Witness pay is a cost" alone gives E8
    difficult work goes from 20.00% to 35.00%
    court minutes goes from 80.00% to 65.00%
  "Billing is separate" and "Witness pay is a cost" together give E6 with registry allowance
    court minutes goes from 80.00% to 65.00%
