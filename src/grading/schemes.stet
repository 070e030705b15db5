// A grading scheme: the qualities of work, the criteria that ask for them, and the grades that
// require time on those criteria.
part schemes_spec, schemes_proofs

import json { Json }
import ./ladders { Ladder, Rung }
import ./shares { Threshold }

// Each quality's levels, from the lowest to the highest.
pub type Qualities = Map<Text, List<Text>>

// The grade definitions as a personnel officer writes them.
pub data Definitions is Json {
  title: Text,
  qualities: Qualities,
  criteria: List<CriterionDefinition>,
  grades: List<GradeDefinition>,  // from the lowest to the highest
}

// A criterion has either `combines`, or `needs` and any `builds_on`.
pub data CriterionDefinition {
  name: Text,
  builds_on: List<Text>? = none,
  needs: Map<Text, Text>? = none,  // the least level of each quality
  combines: List<Text>? = none,    // earlier criteria, any one of which is enough
}

CriterionDefinition is Json { null_is_none = false }

// A grade has either `case_groups`, or requirements and prerequisites of its own. With neither
// `builds_on` nor `builds_on_any`, it builds on the grade before it, and so does a case group.
pub data GradeDefinition is Json {
  name: Text,
  builds_on: List<Text>? = none,
  builds_on_any: List<Text>? = none,
  requires: Map<Text, Text>? = none,  // the least time on each criterion, as "1/3" or "25%"
  case_groups: List<CaseGroupDefinition>? = none,
}

pub data CaseGroupDefinition is Json {
  name: Text,
  builds_on: List<Text>? = none,
  builds_on_any: List<Text>? = none,
  requires: Map<Text, Text>? = none,  // optional only so that the refusal can name the case group
  allowance: Text? = none,
}

// A level of a quality. Its rank is its position among that quality's levels.
pub data Level { quality: Text, name: Text, rank: Size }

// The criterion is a position in the scheme's criteria.
pub data Requirement { criterion: Size, threshold: Threshold }

// One way into a grade. Its name is the full one, and its rung is a position in the scheme's
// grades.
pub data CaseGroup { name: Text, rung: Size, allowance: Text? }

// The grade is a position in the scheme's grades, or none if none is reached.
pub data Pay { grade: Size?, allowance: Text? = none }

// Definitions that have been checked, and whose names have been looked up.
pub type Scheme {
  pub readonly title: Text,
  pub readonly qualities: Qualities,
  // A combined criterion has its parts in `builds_on_any`, so it's met if any of them is.
  pub readonly criteria: Ladder<Level>,
  // Each case group is a rung too. Its grade comes after it, and builds on any of its case groups.
  pub readonly grades: Ladder<Requirement>,
  pub readonly case_groups: Map<Size, List<CaseGroup>>,  // for each grade that has them
}
  claim every grade, groups in @case_groups {
    grade < @grades.rungs.size and every group in groups { group.rung < grade }
  }

  claim every grade in @grades.rungs {
    every required in grade.demands { required.criterion < @criteria.rungs.size }
  }

  // A combined criterion asks for nothing but its parts.
  claim every criterion in @criteria.rungs {
    criterion.builds_on_any.size == 0
      or (criterion.builds_on.size == 0 and criterion.demands.size == 0)
  }

  // A level has one rank, and each need has its level's.
  claim every _, scale in @qualities { scale.all_distinct(name => name) }
  claim every criterion in @criteria.rungs {
    every needed in criterion.demands { needed.is_in(@qualities) }
  }

pub type Problem =
  | repeated_level(quality: Text)
  | no_grades
  | in_criterion(name: Text, mistake: Mistake)
  | in_grade(name: Text, mistake: Mistake)
  | in_case_group(name: Text, mistake: Mistake)

pub type Mistake =
  | misplaced(ladders.Problem)
  | asks_nothing
  | no_needs
  | no_parts
  | beside_combines
  | unknown_part(Text)
  | no_requires
  | no_alternatives
  | no_case_groups
  | beside_case_groups
  | blank_allowance
  | unknown_level(UnknownLevel)
  | unknown_criterion(Text)
  | bad_threshold(Text)

pub data UnknownLevel { quality: Text, name: Text }

pub fn Scheme.new(definitions: Definitions) -> Scheme fails Problem {
  claim succeeds == definitions.are_valid()
  claim if succeeds { result.keeps(definitions) }

  for quality, levels in definitions.qualities {
    if Set.of(levels).size < levels.size { fail :repeated_level(quality) }
  }

  if definitions.grades.is_empty() { fail :no_grades }

  var scheme = Scheme {
    title: definitions.title,
    qualities: definitions.qualities,
    criteria: Ladder.new(),
    grades: Ladder.new(),
    case_groups: Map(),
  }

  for at, criterion in definitions.criteria {
    invariant scheme.criteria.rungs.size == at and scheme.grades.rungs.is_empty()
    invariant every done in 0..at { definitions.is_valid_criterion(done) }
    invariant every done in 0..at {
      definitions.gives_criterion(done, scheme.criteria.rungs[done])
    }

    scheme.add_criterion(criterion) catch e { fail :in_criterion(criterion.name, e) }
  }

  for at, grade in definitions.grades {
    invariant scheme.grades.names() == names_of(definitions.grades[..at])
    invariant every done in 0..at { definitions.gives_grade(done, scheme) }

    prove scheme.criteria.names() == definitions.criterion_names()
    prove scheme.grades.names().last_items(1) == definitions.previous(at)
    scheme.add_grade(grade)
  }

  scheme
}

pub fn Scheme.from_json(source: [u8]) -> Scheme fails Problem | json.Error {
  Scheme.new(json.decode_strict<Definitions>(source))
}

pub fn Scheme.grade_name(self, grade: Size?) -> Text {
  if grade is some(at) { @rung_name(at) } else { "no grade" }
}

// A grade's name, or a case group's full name.
internal fn Scheme.rung_name(self, at: Size) -> Text { @grades.rungs[at].name }

// The positions of the rungs that are grades and not case groups, from the lowest up.
internal fn Scheme.grade_rungs(self) -> List<Size> {
  grouped = Set.of(@case_groups.values().flat_map(groups => groups.map(group => group.rung)))
  List.filled_by(@grades.rungs.size, at => Size(at)).filter(at => not grouped.has(at))
}

pub fn Scheme.pay_name(self, pay: Pay) -> Text {
  grade = @grade_name(pay.grade)
  if pay.allowance is some(allowance) { "{grade} with {allowance}" } else { grade }
}

// Whether the criterion combines others. Only such a one has alternatives in its rung.
internal fn Scheme.is_combined(self, criterion: Size) -> Bool {
  not @parts_of(criterion).is_empty()
}

// The positions of the criteria that this one combines, as they're listed.
internal fn Scheme.parts_of(self, criterion: Size) -> [Size] {
  @criteria.rungs[criterion].builds_on_any
}

// Looks up the level that's named for each quality.
pub fn Scheme.levels(self, names: Map<Text, Text>) -> List<Level> fails UnknownLevel {
  claim succeeds == knows_levels(@qualities, names)
  claim if succeeds { are_levels(result, @qualities, names) }

  names.map((quality, name) => {
    scale = @qualities.get(quality) else fail UnknownLevel { quality, name }
    Level { quality, name, rank: scale.find(name) else fail UnknownLevel { quality, name } }
  })
}

fn Scheme.add_criterion(edit self, criterion: CriterionDefinition) fails Mistake {
  if criterion.combines is some(parts) {
    if criterion.needs is not none or criterion.builds_on is not none { fail :beside_combines }
    return @add_combined_criterion(criterion.name, parts)
  }

  named = criterion.needs else fail :no_needs
  bases = criterion.builds_on else []
  if named.is_empty() and bases.is_empty() { fail :asks_nothing }

  needs = @levels(named) catch e { fail :unknown_level(e) }
  @criteria.add(criterion.name, bases, needs) catch e { fail :misplaced(e) }
}

fn Scheme.add_combined_criterion(edit self, name: Str, parts: [Text]) fails Mistake {
  if parts.is_empty() { fail :no_parts }

  @criteria.add(name, [], [], alternatives: parts) catch e {
    fail if e is :unknown_base(unknown) { Mistake.unknown_part(unknown) } else { :misplaced(e) }
  }
}

fn Scheme.add_grade(edit self, grade: GradeDefinition) fails Problem {
  spec earlier = (old self).grades.names()
  spec criteria = (old self).criteria.names()

  claim succeeds == grade.is_valid(earlier, earlier.last_items(1), criteria)
  claim if succeeds { @adds(old self, grade, earlier.last_items(1)) }

  previous = @grades.rungs.last_items(1).map(rung => rung.name)
  if grade.case_groups is some(groups) { return @add_grouped_grade(grade, groups, previous) }

  @add_rung(grade.name, grade.builds_on, grade.builds_on_any, grade.requires, previous) catch e {
    fail :in_grade(grade.name, e)
  }
}

fn Scheme.add_grouped_grade(
  edit self,
  grade: GradeDefinition,
  groups: [CaseGroupDefinition],
  previous: [Text],
) fails Problem {
  spec earlier = (old self).grades.names()
  spec criteria = (old self).criteria.names()

  proved require grade.case_groups is some(written) and identical(written, groups)
  claim succeeds == grade.is_valid(earlier, previous, criteria)
  claim if succeeds { @adds(old self, grade, previous) }

  if grade.requires is not none or grade.builds_on is not none or grade.builds_on_any is not none {
    fail :in_grade(grade.name, :beside_case_groups)
  }

  if groups.is_empty() { fail :in_grade(grade.name, :no_case_groups) }

  var added = List<CaseGroup>()
  for at, group in groups {
    invariant @extends(old self) and added.size == at
    invariant @grades.names() == earlier + grade.full_names()[..at]
    invariant every done in 0..at { grade.has_valid_group(done, earlier, previous, criteria) }
    invariant every done in 0..at {
      grade.gives_group(
        done,
        added[done],
        @grades.rungs[earlier.size + done],
        earlier,
        previous,
        criteria,
      )
    }

    name = full_name(grade.name, group.name)
    if group.allowance is some(allowance) and allowance.is_blank() {
      fail :in_case_group(name, :blank_allowance)
    }

    @add_rung(name, group.builds_on, group.builds_on_any, group.requires, previous) catch e {
      fail :in_case_group(name, e)
    }

    added.push(CaseGroup { name, rung: @grades.rungs.size - 1, allowance: group.allowance })
  }

  @grades.add(grade.name, [], [], alternatives: added.map(group => group.name)) catch e {
    fail :in_grade(grade.name, :misplaced(e))
  }

  @case_groups[@grades.rungs.size - 1] = added
}

fn full_name(grade: Str, case_group: Str) -> Text { "{grade}/{case_group}" }

// Adds a plain grade or a case group. `previous` names the grade before, if there is one.
fn Scheme.add_rung(
  edit self,
  name: Text,
  builds_on: List<Text>?,
  builds_on_any: List<Text>?,
  requires: Map<Text, Text>?,
  previous: [Text],
) fails Mistake {
  spec earlier = (old self).grades.names()
  spec criteria = (old self).criteria.names()
  spec terms = Terms { builds_on, builds_on_any, requires, previous }

  claim succeeds == terms.are_valid(name, earlier, criteria)
  claim if succeeds {
    @extends(old self)
      and @grades.names() == earlier + [name]
      and terms.give(@grades.rungs[earlier.size], earlier, criteria)
      and not @case_groups.has(earlier.size)
  }

  thresholds = requires else fail :no_requires

  // Only the lowest rung may be free. Any other would be awarded in place of those below it.
  if thresholds.is_empty() and not @grades.rungs.is_empty() { fail :asks_nothing }
  if builds_on_any is some([]) { fail :no_alternatives }

  requirements = thresholds.map((criterion, threshold) => Requirement {
    criterion: @criteria.find(criterion) else fail Mistake.unknown_criterion(criterion),
    threshold: Threshold.read(threshold) else fail Mistake.bad_threshold(threshold),
  })

  bases = builds_on else if builds_on_any is none { copy previous } else { [] }
  @grades.add(name, bases, requirements, builds_on_any else []) catch e { fail :misplaced(e) }
}

Problem is Shown {
  fn text(self) -> Text {
    match self {
      :repeated_level(quality) => "quality \"{quality}\" lists a level twice"
      :no_grades => "no grades are defined"
      :in_criterion(name, mistake) => "criterion \"{name}\" {mistake}"
      :in_grade(name, mistake) => "grade \"{name}\" {mistake}"
      :in_case_group(name, mistake) => "case group \"{name}\" {mistake}"
    }
  }
}

Mistake is Shown {
  fn text(self) -> Text {
    match self {
      :misplaced(problem) => "{problem}"
      :asks_nothing => "asks for nothing"
      :no_needs => "doesn't say what it needs or combines"
      :no_parts => "has an empty combines"
      :beside_combines => "has combines beside needs or builds_on"
      :unknown_part(name) => "combines \"{name}\", which isn't a criterion that's defined before it"
      :no_requires => "doesn't say what it requires"
      :no_alternatives => "has an empty builds_on_any"
      :no_case_groups => "has an empty case_groups"
      :beside_case_groups => "has case_groups beside requires, builds_on or builds_on_any"
      :blank_allowance => "has a blank allowance"
      :unknown_level(level) => "needs {level}"
      :unknown_criterion(name) => "requires \"{name}\", which isn't a criterion"
      :bad_threshold(text) => "requires \"{text}\", which isn't a share such as \"1/3\" or \"25%\""
    }
  }
}

UnknownLevel is Shown {
  fn text(self) -> Text { "\"{@quality}: {@name}\", which isn't among the qualities" }
}
