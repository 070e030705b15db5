const example: Str = embed "../../examples/grades.json"

// Why the example is refused after this edit.
fn refusal(before: Str, after: Str) -> Text {
  _ = Scheme.from_json(example.replace(before, after)) catch e { return "{e}" }
  "accepted"
}

test "a grade builds on the one before it, unless it names others" {
  expect Scheme.from_json(example).grades.rungs[0].builds_on.is_empty()
  expect Scheme.from_json(example).grades.rungs[4].builds_on == [3]

  branching = example.replace(`"E9a",`, `"E9a", "builds_on": ["E5", "E6"],`)
  expect Scheme.from_json(branching).grades.rungs[4].builds_on == [1, 2]

  alone = example.replace(`"E9a",`, `"E9a", "builds_on": [],`)
  expect Scheme.from_json(alone).grades.rungs[4].builds_on.is_empty()
}

test "alternatives take the place of the grade before, and each is kept once, as listed" {
  scheme =
    Scheme.from_json(example.replace(`"E9a",`, `"E9a", "builds_on_any": ["E6", "E5", "E6"],`))
  expect scheme.grades.rungs[4].builds_on.is_empty()
  expect scheme.grades.rungs[4].builds_on_any == [2, 1]
}

test "mistakes in alternatives are refused" {
  expect refusal(`"E6",`, `"E6", "builds_on_any": [],`) == `grade "E6" has an empty builds_on_any`
  expect refusal(`"E6",`, `"E6", "builds_on_any": ["E5", "E6"],`)
    == `grade "E6" builds on "E6", which isn't defined before it`
}

test "names are looked up" {
  scheme = Scheme.from_json(example)
  expect scheme.criteria.rungs[2].builds_on == [1]
  expect scheme.criteria.rungs[1].demands
    == [Level { quality: "knowledge", name: "varied", rank: 1 }]
  expect scheme.grades.rungs[3].demands
    == [Requirement { criterion: 2, threshold: Threshold { numerator: 1, denominator: 3 } }]
}

test "mistakes in qualities and criteria are refused" {
  expect refusal(`["special"]`, `["special", "special"]`)
    == `quality "significance" lists a level twice`
  expect refusal(`"judgment": "independent"`, `"judgment": "free"`)
    == `criterion "independent work" needs "judgment: free", which isn't among the qualities`
  expect refusal(`"judgment": "independent"`, `"wit": "independent"`)
    == `criterion "independent work" needs "wit: independent", which isn't among the qualities`
  expect refusal(`"knowledge": "thorough"`, "") == `criterion "thorough knowledge" asks for nothing`
  expect refusal(`["varied knowledge"]`, `["independent work"]`)
    == `criterion "independent work" builds on "independent work", which isn't defined before it`
}

test "mistakes in grades are refused" {
  expect refusal(`"E6"`, `"E5"`) == `grade "E5" is defined twice`
  expect refusal(`"varied knowledge": "1/2"`, "") == `grade "E6" asks for nothing`
  expect refusal(`"varied knowledge": "1/2"`, `"charm": "1/2"`)
    == `grade "E6" requires "charm", which isn't a criterion`
  expect refusal("1/3", "4/3")
    == `grade "E8" requires "4/3", which isn't a share such as "1/3" or "25%"`
  expect refusal(`"E6",`, `"E6", "builds_on": ["E8"],`)
    == `grade "E6" builds on "E8", which isn't defined before it`
  expect Scheme.new(Definitions {
    title: "",
    qualities: Map(),
    criteria: [],
    grades: [],
  }) fails :no_grades
}

test "a misspelled field can't drop a prerequisite" {
  expect refusal("builds_on", "build_on").contains("build_on")
}
