// Why what holds of a scheme's rungs holds of the names that were written.
part of case_group_guarantees

// Whether the rung has this name, and is reached just when the name is.
spec fn is_at(job: Job, name: Text, rung: Int) -> Bool {
  0 <= rung < job.scheme.grades.rungs.size
    and job.scheme.grades.rungs[rung].name == name
    and is_reached(job, name) == rules.reaches(job.scheme, rules.times(job), rung)
}

proof fn grade_is_in_place(job: Job, written: Definitions, at: Size) {
  require job.scheme.grades.names() == names_of(written.grades) and at < written.grades.size

  spec grade = written.grades[at]
  spec earlier = names_of(written.grades[..at])
  claim every i, name in earlier { is_at(job, name, i) }
  claim every i, name in grade.full_names() { is_at(job, name, earlier.size + i) }
  claim is_at(job, grade.name, earlier.size + grade.full_names().size)
}

proof fn rung_follows_its_terms(job: Job, terms: Terms, name: Text, earlier: [Text]) {
  spec criteria = job.scheme.criteria.names()

  require is_at(job, name, earlier.size) and every i, other in earlier { is_at(job, other, i) }
  require terms.are_valid(name, earlier, criteria)
  require terms.give(job.scheme.grades.rungs[earlier.size], earlier, criteria)

  claim is_reached(job, name) == satisfies(job, terms)

  rung = job.scheme.grades.rungs[earlier.size]
  prove (every base in terms.bases() { is_reached(job, base) })
    == every base in rung.builds_on { rules.reaches(job.scheme, rules.times(job), base) }
  prove (any base in terms.alternatives() { is_reached(job, base) })
    == any base in rung.builds_on_any { rules.reaches(job.scheme, rules.times(job), base) }
  prove (terms.builds_on_any is none) == (rung.builds_on_any.size == 0)
  if terms.requires is some(requires) {
    prove rung.demands.size == requires.entry_list().size
    prove every i, entry in requires.entry_list() {
      has_share(job, entry.key, entry.value)
        == (rules.time_on(job, rung.demands[i].criterion) * rung.demands[i].threshold.denominator
          >= 10_000 * rung.demands[i].threshold.numerator)
    }
  }
}

// A case group that's reached gives its grade, which is a higher rung.
proof fn highest_is_a_grade(job: Job, written: Definitions, awarded: Int, end: Int) {
  require is_under(job, written) and rules.grade(job) == awarded
  require 0 <= end <= written.grades.size and awarded < names_of(written.grades[..end]).size
  decreases end

  claim any grade in written.grades { grade.name == job.scheme.grades.rungs[awarded].name }

  start = names_of(written.grades[..end - 1]).size
  if awarded < start {
    highest_is_a_grade(job, written, awarded, end - 1)
  } else {
    grade_is_in_place(job, written, end - 1)
  }
}
