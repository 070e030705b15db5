Mixed clerk: E6
  under Court registries
  in case group E6/1

Work processes
  Files kept: 30.00%
    - Keep files (30.00%, registry: ordinary)
    meets registry work, through "Keep files"
    meets clerical work
  Hearings recorded: 25.00%
    - Take minutes (25.00%, minutes: verbatim)
    meets court minutes, through "Take minutes"
    meets clerical work
  Post delivered: 45.00%
    - Carry post (45.00%)
    meets no criterion

Time on each criterion
   30.00% registry work
   25.00% court minutes
   55.00% clerical work (combines registry work and court minutes)

Grades
  E3: reached
  E6: reached
    case group E6/1: reached
      builds on E3
      needs 50.00% clerical work, has 55.00% (5.00% to spare)
    case group E6/2: not reached
      builds on E3
      needs 50.00% registry work, has 30.00% (20.00% short)
    case group E6/3: not reached
      builds on E3
      needs 50.00% court minutes, has 25.00% (25.00% short)

Shifts of time that would change the grade
  from "Files kept" to "Post delivered"
    5.01% gives E3
  from "Hearings recorded" to "Post delivered"
    5.01% gives E3

Disputed groupings
  none
