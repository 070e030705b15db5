// The harms that case groups must never do. These claims go by the names and the definitions that
// the officer wrote, and not by how a scheme lays them out.
part case_group_guarantees_proofs

import ./assessments { assess }
import ./jobs { Job, is_under }
import ./rules
import ./schemes { Definitions, GradeDefinition, Terms, names_of }
import ./shares { Threshold }

pub proof fn plain_grade_needs_its_own_terms(job: Job, written: Definitions, at: Size) {
  require is_under(job, written) and at < written.grades.size
  require written.grades[at].case_groups is none

  spec grade = written.grades[at]
  claim is_reached(job, grade.name) == satisfies(job, grade.terms(written.previous(at)))

  grade_is_in_place(job, written, at)
  rung_follows_its_terms(
    job,
    grade.terms(written.previous(at)),
    grade.name,
    names_of(written.grades[..at]),
  )
}

// No other case group's requirements or prerequisites help, and none stands in for one that's
// named.
pub proof fn case_group_needs_its_own_terms(job: Job, written: Definitions, at: Size, group: Size) {
  require is_under(job, written) and at < written.grades.size
  require group < written.grades[at].groups().size

  spec grade = written.grades[at]
  spec terms = grade.groups()[group].terms(written.previous(at))
  claim is_reached(job, grade.full_names()[group]) == satisfies(job, terms)

  grade_is_in_place(job, written, at)
  rung_follows_its_terms(
    job,
    terms,
    grade.full_names()[group],
    names_of(written.grades[..at]) + grade.full_names()[..group],
  )
}

pub proof fn grade_needs_a_whole_case_group(job: Job, written: Definitions, at: Size) {
  require is_under(job, written) and at < written.grades.size
  require written.grades[at].case_groups is not none

  spec grade = written.grades[at]
  claim is_reached(job, grade.name) == any name in grade.full_names() { is_reached(job, name) }

  grade_is_in_place(job, written, at)
  start = names_of(written.grades[..at]).size
  alternatives = job.scheme.grades.rungs[start + grade.full_names().size].builds_on_any
  prove alternatives.has(start)
  prove every base in alternatives {
    start <= base < start + grade.full_names().size
      and is_at(job, grade.full_names()[base - start], base)
  }
}

// A case group never passes for the grade that's awarded.
pub proof fn only_a_grade_is_awarded(job: Job, written: Definitions) {
  require is_under(job, written)

  claim if assess(job) returns assessment {
    if assessment.grade is some(awarded) {
      any grade in written.grades { grade.name == job.scheme.grades.rungs[awarded].name }
    } else {
      assessment.pay().allowance is none
    }
  }

  if rules.grade(job) is some(awarded) {
    highest_is_a_grade(job, written, awarded, written.grades.size)
  }
}

// No allowance that's earned in the awarded grade is withheld, and none comes from elsewhere.
pub proof fn allowance_is_earned_in_the_awarded_grade(job: Job, written: Definitions, at: Size) {
  require is_under(job, written) and at < written.grades.size
  require assess(job).grade is some(awarded)
    and job.scheme.grades.rungs[awarded].name == written.grades[at].name

  spec grade = written.grades[at]
  spec allowance = assess(job).pay().allowance
  claim every i, group in grade.groups() {
    if is_reached(job, grade.full_names()[i]) and group.allowance is not none {
      allowance is not none
    }
  }

  claim allowance is none or any i, group in grade.groups() {
    is_reached(job, grade.full_names()[i]) and group.allowance == allowance
  }

  grade_is_in_place(job, written, at)
}

spec fn is_reached(job: Job, name: Text) -> Bool {
  any at, rung in job.scheme.grades.rungs {
    rung.name == name and rules.reaches(job.scheme, rules.times(job), at)
  }
}

spec fn satisfies(job: Job, terms: Terms) -> Bool {
  (every base in terms.bases() { is_reached(job, base) })
    and (terms.builds_on_any is none or any base in terms.alternatives() { is_reached(job, base) })
    and terms.requires is some(requires)
    and every entry in requires.entry_list() { has_share(job, entry.key, entry.value) }
}

spec fn has_share(job: Job, criterion: Text, share: Text) -> Bool {
  Threshold.read(share) is some(least) and any at, rung in job.scheme.criteria.rungs {
    rung.name == criterion
      and rules.time_on(job, at) * least.denominator >= 10_000 * least.numerator
  }
}
