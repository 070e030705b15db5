// What makes definitions valid, and what a scheme has to keep of them. Only claims use this.
part of schemes

pub spec fn Definitions.are_valid(self) -> Bool {
  (every _, scale in @qualities { scale.all_distinct(name => name) })
    and @grades.size > 0
    and (every at in 0..@criteria.size { @is_valid_criterion(at) })
    and every at in 0..@grades.size { @is_valid_grade(at) }
}

spec fn Definitions.is_valid_criterion(self, at: Int) -> Bool {
  require 0 <= at < @criteria.size

  criterion = @criteria[at]
  (every earlier in 0..at { @criteria[earlier].name != criterion.name })
    and (every base in criterion.builds_on {
      any earlier in 0..at { @criteria[earlier].name == base }
    })
    and (criterion.needs.size > 0 or criterion.builds_on.size > 0)
    and knows_levels(@qualities, criterion.needs)
}

spec fn Definitions.is_valid_grade(self, at: Int) -> Bool {
  require 0 <= at < @grades.size

  grade = @grades[at]
  (every earlier in 0..at { @grades[earlier].name != grade.name })
    and (if grade.builds_on is some(bases) {
      every base in bases {
        any earlier in 0..at { @grades[earlier].name == base }
      }
    } else {
      true
    })
    and (if grade.builds_on_any is some(bases) {
      bases.size > 0 and every base in bases {
        any earlier in 0..at { @grades[earlier].name == base }
      }
    } else {
      true
    })
    and (grade.requires.size > 0 or at == 0)
    and every name, threshold in grade.requires {
      (any criterion in @criteria { criterion.name == name })
        and Threshold.read(threshold) is not none
    }
}

pub spec fn knows_levels(qualities: Qualities, names: Map<Text, Text>) -> Bool {
  every quality, name in names { qualities.get(quality) is some(scale) and scale.has(name) }
}

// Nothing that the officer wrote is lost, added or moved.
pub spec fn Scheme.keeps(self, written: Definitions) -> Bool {
  @title == written.title
    and identical(@qualities, written.qualities)
    and @criteria.rungs.size == written.criteria.size
    and @grades.rungs.size == written.grades.size
    and (every at in 0..written.criteria.size { written.gives_criterion(at, @criteria.rungs[at]) })
    and every at in 0..written.grades.size { written.gives_grade(at, @grades.rungs[at]) }
}

spec fn Definitions.gives_criterion(self, at: Int, rung: Rung<Level>) -> Bool {
  require 0 <= at < @criteria.size

  criterion = @criteria[at]
  rung.name == criterion.name
    and (every base in 0..at {
      rung.builds_on.has(base) == criterion.builds_on.has(@criteria[base].name)
    })
    and are_levels(rung.demands, @qualities, criterion.needs)
}

spec fn Definitions.gives_grade(self, at: Int, rung: Rung<Requirement>) -> Bool {
  require 0 <= at < @grades.size

  grade = @grades[at]
  requires = grade.requires.entry_list()
  rung.name == grade.name
    and (every base in 0..at {
      rung.builds_on.has(base)
        == if grade.builds_on is some(bases) {
          bases.has(@grades[base].name)
        } else {
          grade.builds_on_any is none and base == at - 1
        }
    })
    and (every base in 0..at {
      rung.builds_on_any.has(base)
        == (grade.builds_on_any is some(bases) and bases.has(@grades[base].name))
    })
    and rung.demands.size == requires.size
    and every i in 0..requires.size {
      @criteria.get(rung.demands[i].criterion) is some(criterion)
        and criterion.name == requires[i].key
        and Threshold.read(requires[i].value) == rung.demands[i].threshold
    }
}

// Whether these are just the levels that are named, each with its own rank.
pub spec fn are_levels(levels: [Level], qualities: Qualities, names: Map<Text, Text>) -> Bool {
  named = names.entry_list()
  levels.size == named.size and every i in 0..named.size {
    levels[i].quality == named[i].key
      and levels[i].name == named[i].value
      and levels[i].is_in(qualities)
  }
}

pub spec fn Level.is_in(self, qualities: Qualities) -> Bool {
  qualities.get(@quality) is some(scale) and @rank < scale.size and scale[@rank] == @name
}
