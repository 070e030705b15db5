// Why a scheme keeps each grade as more are added.
part of schemes

// Whether this is the scheme `before`, with any number of further rungs above its grades.
spec fn Scheme.extends(self, before: Scheme) -> Bool {
  below = before.grades.rungs
  @title == before.title
    and identical(@qualities, before.qualities)
    and identical(@criteria, before.criteria)
    and below.size <= @grades.rungs.size
    and (every at in 0..below.size { identical(@grades.rungs[at], below[at]) })
    and every at in 0..below.size { @case_groups.get(at) == before.case_groups.get(at) }
}

// Whether this is the scheme `before`, with just this grade added.
spec fn Scheme.adds(self, before: Scheme, grade: GradeDefinition, previous: [Text]) -> Bool {
  @extends(before)
    and @grades.names() == before.grades.names() + grade.full_names() + [grade.name]
    and grade.is_kept_in(self, before.grades.names(), previous, before.criteria.names())
}
