import ./samples { clerk, dispute, numbered, read_job }

const thorough = "knowledge: thorough"

fn summary(job: Job, together: Together = default_together) -> List<Text> {
  decisive(job, together)
    .map(outcome => "{outcome.upheld.join(" + ")}: {job.scheme.pay_name(outcome.pay)}")
}

test "a split or a move can lower or raise the grade" {
  expect summary(read_job()) == [
    "Hardship cases are separate: E6",
    "Advice is part of an application: E9a",
    "Checking is part of filing: E6",
    "Hardship cases are separate + Advice is part of an application: E6",
    // With both, only 20 + 3 + 10 + 7.5 = 40.5% calls for varied knowledge.
    "Advice is part of an application + Checking is part of filing: E5",
    "Hardship cases are separate + Advice is part of an application + Checking is part of filing: E5",
  ]
}

test "disputes can change the grade together where none does alone" {
  job = clerk(numbered([(35, thorough), (5, ""), (5, ""), (5, ""), (50, "")]), [
    dispute("A", [("T1", "P0")]),
    dispute("B", [("T2", "P0")]),
    dispute("C", [("T3", "P0")]),
  ])
  expect summary(job) == ["A + B + C: E5"]
  expect summary(job, together: 2).is_empty()
}

test "disputes that contradict each other aren't combined" {
  both = dispute("A", [("T1", "P0"), ("T2", "P3")])
  job = clerk(numbered([(40, thorough), (5, ""), (5, ""), (50, "")]), [
    both,
    dispute("B", [("T2", "P0")]),
  ])
  expect summary(job).is_empty()
}

test "a merged process can meet a criterion that neither part did" {
  job = clerk(numbered([(50, "judgment: independent"), (50, "knowledge: varied")]), [
    dispute("A", [("T0", "P1")]),
  ])
  expect summary(job) == ["A: E9a"]
}
