// What makes definitions valid, and what a scheme has to keep of them. Only claims use this.
part of schemes

pub spec fn Definitions.are_valid(self) -> Bool {
  (every _, scale in @qualities { scale.all_distinct(name => name) })
    and @grades.size > 0
    and (every at in 0..@criteria.size { @is_valid_criterion(at) })
    and every at in 0..@grades.size { @is_valid_grade(at) }
}

spec fn Definitions.is_valid_criterion(self, at: Int) -> Bool {
  require 0 <= at < @criteria.size

  criterion = @criteria[at]
  (every earlier in 0..at { @criteria[earlier].name != criterion.name })
    and (every base in criterion.bases() {
      any earlier in 0..at { @criteria[earlier].name == base }
    })
    and (every listed in criterion.parts() {
      any earlier in 0..at { @criteria[earlier].name == listed }
    })
    and if criterion.needs is some(needs) {
      criterion.combines is none
        and (needs.size > 0 or criterion.bases().size > 0)
        and knows_levels(@qualities, needs)
    } else {
      criterion.parts().size > 0 and criterion.builds_on is none
    }
}

spec fn CriterionDefinition.bases(self) -> [Text] { @builds_on else [] }

internal spec fn CriterionDefinition.parts(self) -> [Text] { @combines else [] }

internal spec fn GradeDefinition.groups(self) -> [CaseGroupDefinition] { @case_groups else [] }

internal spec fn GradeDefinition.full_names(self) -> [Text] {
  @groups().map(group => full_name(@name, group.name))
}

// The names that these grades define, in order. A grade's own comes after those of its case groups,
// so they can't build on it.
internal spec fn names_of(grades: [GradeDefinition]) -> [Text] {
  last = grades.last() else return []
  names_of(grades[..grades.size - 1]) + last.full_names() + [last.name]
}

// What's written for a plain grade or a case group. `previous` is the grade before, if there is
// one.
internal spec data Terms {
  builds_on: List<Text>?,
  builds_on_any: List<Text>?,
  requires: Map<Text, Text>?,
  previous: List<Text>,
}

internal spec fn GradeDefinition.terms(self, previous: [Text]) -> Terms {
  Terms { builds_on: @builds_on, builds_on_any: @builds_on_any, requires: @requires, previous }
}

internal spec fn CaseGroupDefinition.terms(self, previous: [Text]) -> Terms {
  Terms { builds_on: @builds_on, builds_on_any: @builds_on_any, requires: @requires, previous }
}

internal spec fn Terms.bases(self) -> [Text] {
  if @builds_on is some(named) { named } else if @builds_on_any is none { @previous } else { [] }
}

internal spec fn Terms.alternatives(self) -> [Text] { @builds_on_any else [] }

internal spec fn Definitions.previous(self, at: Int) -> [Text] {
  if @grades.get(at - 1) is some(grade) { [grade.name] } else { [] }
}

spec fn Definitions.criterion_names(self) -> [Text] { @criteria.map(criterion => criterion.name) }

spec fn Definitions.is_valid_grade(self, at: Int) -> Bool {
  require 0 <= at < @grades.size

  @grades[at].is_valid(names_of(@grades[..at]), @previous(at), @criterion_names())
}

spec fn GradeDefinition.is_valid(
  self,
  earlier: [Text],
  previous: [Text],
  criteria: [Text],
) -> Bool {
  groups = @case_groups else return @terms(previous).are_valid(@name, earlier, criteria)
  @requires is none
    and @builds_on is none
    and @builds_on_any is none
    and groups.size > 0
    and not (earlier + @full_names()).has(@name)
    and every at in 0..groups.size { @has_valid_group(at, earlier, previous, criteria) }
}

spec fn GradeDefinition.has_valid_group(
  self,
  at: Int,
  earlier: [Text],
  previous: [Text],
  criteria: [Text],
) -> Bool {
  group = @groups().get(at) else return false
  group.terms(previous).are_valid(@full_names()[at], earlier + @full_names()[..at], criteria)
    and not (group.allowance is some(allowance) and allowance.is_blank())
}

internal spec fn Terms.are_valid(self, name: Text, earlier: [Text], criteria: [Text]) -> Bool {
  opaque

  not earlier.has(name)
    and (every base in @bases() { earlier.has(base) })
    and (every base in @alternatives() { earlier.has(base) })
    and (@builds_on_any is none or @alternatives().size > 0)
    and @requires is some(requires)
    and (requires.size > 0 or earlier.size == 0)
    and every criterion, threshold in requires {
      criteria.has(criterion) and Threshold.read(threshold) is not none
    }
}

pub spec fn knows_levels(qualities: Qualities, names: Map<Text, Text>) -> Bool {
  every quality, name in names { qualities.get(quality) is some(scale) and scale.has(name) }
}

// Nothing that the officer wrote is lost, added or moved.
pub spec fn Scheme.keeps(self, written: Definitions) -> Bool {
  @title == written.title
    and identical(@qualities, written.qualities)
    and @criteria.rungs.size == written.criteria.size
    and @grades.names() == names_of(written.grades)
    and (every at in 0..written.criteria.size { written.gives_criterion(at, @criteria.rungs[at]) })
    and every at in 0..written.grades.size { written.gives_grade(at, self) }
}

spec fn Definitions.gives_criterion(self, at: Int, rung: Rung<Level>) -> Bool {
  require 0 <= at < @criteria.size

  criterion = @criteria[at]
  rung.name == criterion.name
    and (every base in 0..at {
      rung.builds_on.has(base) == criterion.bases().has(@criteria[base].name)
        and rung.builds_on_any.has(base) == criterion.parts().has(@criteria[base].name)
    })
    and if criterion.needs is some(needs) {
      are_levels(rung.demands, @qualities, needs)
    } else {
      rung.demands.size == 0
    }
}

spec fn Definitions.gives_grade(self, at: Int, scheme: Scheme) -> Bool {
  require 0 <= at < @grades.size

  @grades[at].is_kept_in(scheme, names_of(@grades[..at]), @previous(at), @criterion_names())
}

// The grade's rungs follow those that are named `earlier`.
spec fn GradeDefinition.is_kept_in(
  self,
  scheme: Scheme,
  earlier: [Text],
  previous: [Text],
  criteria: [Text],
) -> Bool {
  rungs = scheme.grades.rungs
  own = earlier.size + @full_names().size
  if own >= rungs.size { return false }

  groups = @case_groups
    else return @terms(previous).give(rungs[own], earlier, criteria)
      and not scheme.case_groups.has(own)

  rungs[own].builds_on.size == 0
    and rungs[own].demands.size == 0
    and (every base in 0..own { rungs[own].builds_on_any.has(base) == (base >= earlier.size) })
    and scheme.case_groups.get(own) is some(kept)
    and kept.size == groups.size
    and every at in 0..groups.size {
      @gives_group(at, kept[at], rungs[earlier.size + at], earlier, previous, criteria)
    }
}

spec fn GradeDefinition.gives_group(
  self,
  at: Int,
  kept: CaseGroup,
  rung: Rung<Requirement>,
  earlier: [Text],
  previous: [Text],
  criteria: [Text],
) -> Bool {
  group = @groups().get(at) else return false
  kept.name == @full_names()[at]
    and kept.allowance == group.allowance
    and kept.rung == earlier.size + at
    and group.terms(previous).give(rung, earlier + @full_names()[..at], criteria)
}

internal spec fn Terms.give(
  self,
  rung: Rung<Requirement>,
  earlier: [Text],
  criteria: [Text],
) -> Bool {
  opaque

  written = @requires else return false
  requires = written.entry_list()
  (every base, name in earlier {
    rung.builds_on.has(base) == @bases().has(name)
      and rung.builds_on_any.has(base) == @alternatives().has(name)
  })
    and rung.demands.size == requires.size
    and every i in 0..requires.size {
      criteria.get(rung.demands[i].criterion) == requires[i].key
        and Threshold.read(requires[i].value) == rung.demands[i].threshold
    }
}

// Whether these are just the levels that are named, each with its own rank.
pub spec fn are_levels(levels: [Level], qualities: Qualities, names: Map<Text, Text>) -> Bool {
  named = names.entry_list()
  levels.size == named.size and every i in 0..named.size {
    levels[i].quality == named[i].key
      and levels[i].name == named[i].value
      and levels[i].is_in(qualities)
  }
}

pub spec fn Level.is_in(self, qualities: Qualities) -> Bool {
  qualities.get(@quality) is some(scale) and @rank < scale.size and scale[@rank] == @name
}
