import ./samples { grades_json, refusal }

test "a grade builds on the one before it, unless it names others" {
  expect Scheme.from_json(grades_json).grades.rungs[0].builds_on.is_empty()
  expect Scheme.from_json(grades_json).grades.rungs[4].builds_on == [3]

  branching = grades_json.replace(`"E9a",`, `"E9a", "builds_on": ["E5", "E6"],`)
  expect Scheme.from_json(branching).grades.rungs[4].builds_on == [1, 2]

  alone = grades_json.replace(`"E9a",`, `"E9a", "builds_on": [],`)
  expect Scheme.from_json(alone).grades.rungs[4].builds_on.is_empty()
}

test "alternatives take the place of the grade before, and each is kept once, as listed" {
  scheme =
    Scheme.from_json(grades_json.replace(`"E9a",`, `"E9a", "builds_on_any": ["E6", "E5", "E6"],`))
  expect scheme.grades.rungs[4].builds_on.is_empty()
  expect scheme.grades.rungs[4].builds_on_any == [2, 1]
}

test "mistakes in alternatives are refused" {
  expect refusal(grades_json.replace(`"E6",`, `"E6", "builds_on_any": [],`))
    == `grade "E6" has an empty builds_on_any`
  expect refusal(grades_json.replace(`"E6",`, `"E6", "builds_on_any": ["E5", "E6"],`))
    == `grade "E6" builds on "E6", which isn't defined before it`
}

test "names are looked up" {
  scheme = Scheme.from_json(grades_json)
  expect scheme.criteria.rungs[2].builds_on == [1]
  expect scheme.criteria.rungs[1].demands
    == [Level { quality: "knowledge", name: "varied", rank: 1 }]
  expect scheme.grades.rungs[3].demands
    == [Requirement { criterion: 2, threshold: Threshold { numerator: 1, denominator: 3 } }]
}

test "mistakes in qualities and criteria are refused" {
  expect refusal(grades_json.replace(`["special"]`, `["special", "special"]`))
    == `quality "significance" lists a level twice`
  expect refusal(grades_json.replace(`"judgment": "independent"`, `"judgment": "free"`))
    == `criterion "independent work" needs "judgment: free", which isn't among the qualities`
  expect refusal(grades_json.replace(`"judgment": "independent"`, `"wit": "independent"`))
    == `criterion "independent work" needs "wit: independent", which isn't among the qualities`
  expect refusal(grades_json.replace(`"knowledge": "thorough"`, ""))
    == `criterion "thorough knowledge" asks for nothing`
  expect refusal(grades_json.replace(`["varied knowledge"]`, `["independent work"]`))
    == `criterion "independent work" builds on "independent work", which isn't defined before it`
}

test "mistakes in grades are refused" {
  expect refusal(grades_json.replace(`"E6"`, `"E5"`)) == `grade "E5" is defined twice`
  expect refusal(grades_json.replace(`"varied knowledge": "1/2"`, ""))
    == `grade "E6" asks for nothing`
  expect refusal(grades_json.replace(`"varied knowledge": "1/2"`, `"charm": "1/2"`))
    == `grade "E6" requires "charm", which isn't a criterion`
  expect refusal(grades_json.replace("1/3", "4/3"))
    == `grade "E8" requires "4/3", which isn't a share such as "1/3" or "25%"`
  expect refusal(grades_json.replace(`"E6",`, `"E6", "builds_on": ["E8"],`))
    == `grade "E6" builds on "E8", which isn't defined before it`
  expect Scheme.new(Definitions {
    title: "",
    qualities: Map(),
    criteria: [],
    grades: [],
  }) fails :no_grades
}

test "a misspelled field can't drop a prerequisite" {
  expect refusal(grades_json.replace("builds_on", "build_on")).contains("build_on")
}

const skill = `"needs": {"skill": "some"}`
const half = `"requires": {"work": "1/2"}`
const nothing = `"requires": {}`

// A criterion, a grade or a case group, in JSON.
fn entry(name: Str, fields: Str = half) -> Text { "\{\"name\": \"{name}\", {fields}}" }

fn groups(entries: [Text]) -> Text { "\"case_groups\": [{entries.join(", ")}]" }

fn scheme_json(grades: [Text], criteria: List<Text> = [entry("work", skill)]) -> Text {
  """
    \{"title": "", "qualities": \{"skill": ["some"]},
      "criteria": [{criteria.join(", ")}], "grades": [{grades.join(", ")}]}
    """
}

test "a grade has either case groups or terms of its own" {
  own = each(half, nothing, `"builds_on": []`, `"builds_on": ["A"]`, `"builds_on_any": ["A"]`)
  expect refusal(scheme_json([entry("A"), entry("B", "{groups([entry("1")])}, {own}")]))
    == `grade "B" has case_groups beside requires, builds_on or builds_on_any`
  expect refusal(scheme_json([`{"name": "A"}`])) == `grade "A" doesn't say what it requires`
  expect refusal(scheme_json([entry("A", groups([]))])) == `grade "A" has an empty case_groups`
  expect refusal(scheme_json([entry("A", groups([entry("1")]) + `, "requires": null`)]))
    == "accepted"
}

test "a mistake in a case group is refused by its full name" {
  (fields, mistake) = each(
    (`"builds_on": []`, "doesn't say what it requires"),
    (`"requires": {"charm": "1/2"}`, `requires "charm", which isn't a criterion`),
    (`"requires": {}, "builds_on_any": []`, "has an empty builds_on_any"),
    (`"requires": {}, "allowance": ""`, "has a blank allowance"),
    (`"requires": {}, "allowance": " \t\u00a0"`, "has a blank allowance"),
  )
  expect refusal(scheme_json([entry("A", groups([entry("1", fields)]))]))
    == "case group \"A/1\" {mistake}"
}

test "a case group builds only on what's before it, and not on its own grade" {
  field = each("builds_on", "builds_on_any")
  base = each("A", "B/1", "B", "B/2", "B/3", "1")
  second = entry("2", "{half}, \"{field}\": [\"{base}\"]")
  answer = refusal(scheme_json([entry("A"), entry("B", groups([entry("1"), second, entry("3")]))]))
  if base == "A" or base == "B/1" {
    expect answer == "accepted"
  } else {
    expect answer == "case group \"B/2\" builds on \"{base}\", which isn't defined before it"
  }
}

test "no name is spelled twice among grades and full names" {
  grouped = entry("A", groups([entry("1/x")]))
  expect refusal(scheme_json([entry("A", groups([entry("1"), entry("1")]))]))
    == `case group "A/1" is defined twice`
  expect refusal(scheme_json([grouped, entry("A/1/x")])) == `grade "A/1/x" is defined twice`
  expect refusal(scheme_json([entry("A/1/x"), grouped])) == `case group "A/1/x" is defined twice`
  expect refusal(scheme_json([grouped, entry("A/1", groups([entry("x")]))]))
    == `case group "A/1/x" is defined twice`
  expect refusal(scheme_json([entry("A"), grouped])) == `grade "A" is defined twice`
  expect refusal(scheme_json([grouped, entry("A/1"), entry("B", groups([entry("1/x")]))]))
    == "accepted"
}

test "only the first case group of the lowest grade may require nothing" {
  expect refusal(scheme_json([entry("A", groups([entry("1", nothing), entry("2")]))])) == "accepted"
  expect refusal(scheme_json([entry("A", groups([entry("1"), entry("2", nothing)]))]))
    == `case group "A/2" asks for nothing`
  expect refusal(scheme_json([entry("A"), entry("B", groups([entry("1", nothing)]))]))
    == `case group "B/1" asks for nothing`
}

// A scheme with this criterion between the criteria "work" and "later".
fn with_criterion(fields: Str, name: Str = "mixed") -> Text {
  scheme_json([entry("A")], [entry("work", skill), entry(name, fields), entry("later", skill)])
}

test "a criterion combines only earlier criteria, and at least one" {
  expect refusal(with_criterion(`"combines": ["work"]`)) == "accepted"
  expect refusal(with_criterion(`"combines": []`)) == `criterion "mixed" has an empty combines`
  expect refusal(with_criterion(`"combines": ["work"]`, "work"))
    == `criterion "work" is defined twice`

  name = each("mixed", "later", "Work", "skill", "A")
  expect refusal(with_criterion("\"combines\": [\"work\", \"{name}\"]"))
    == "criterion \"mixed\" combines \"{name}\", which isn't a criterion that's defined before it"
}

test "combines stands beside neither needs nor builds_on, even if they're empty" {
  other =
    each(`"needs": {"skill": "some"}`, `"needs": {}`, `"builds_on": ["work"]`, `"builds_on": []`)
  expect refusal(with_criterion("\"combines\": [\"work\"], {other}"))
    == `criterion "mixed" has combines beside needs or builds_on`
}

test "a criterion that combines nothing has to say what it needs" {
  expect refusal(with_criterion(`"builds_on": ["work"], "needs": {}`)) == "accepted"
  expect refusal(with_criterion(each(`"builds_on": ["work"]`, `"builds_on": []`)))
    == `criterion "mixed" doesn't say what it needs or combines`
}

test "no field of a criterion may be null" {
  (field, other) = each(
    ("needs", `"combines": ["work"]`),
    ("builds_on", `"needs": {"skill": "some"}`),
    ("combines", `"needs": {"skill": "some"}`),
  )
  expect refusal(with_criterion("\"{field}\": null, {other}")) == "\"criteria[1].{field}\": is null"
}
