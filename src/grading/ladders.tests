// Each rung demands its own number. "left" and "right" are branches, and "top" builds on both.
fn diamond() -> Ladder<Int> {
  var ladder = Ladder<Int>.new()
  ladder.add("bottom", [], [0])
  ladder.add("left", ["bottom"], [1])
  ladder.add("right", ["bottom"], [2])
  ladder.add("top", ["left", "right"], [3])
  ladder
}

test "a missed demand loses its rung, and all that build on it" {
  expect diamond().climb(_ => true) == [true, true, true, true]
  expect diamond().climb(demand => demand != 3) == [true, true, true, false]
  expect diamond().climb(demand => demand != 1) == [true, false, true, false]
  expect diamond().climb(demand => demand != 0) == [false, false, false, false]
}

test "a rung has a new name, and builds only on earlier rungs" {
  var ladder = diamond()
  expect ladder.add("left", [], []) fails :repeated_name
  expect ladder.add("roof", ["roof"], []) fails :unknown_base("roof")
  expect ladder.rungs.size == 4
}

test "one alternative is enough, but doesn't stand in for a base" {
  var ladder = diamond()
  ladder.add("either", [], [4], alternatives: ["left", "right"])
  ladder.add("left and either", ["left"], [5], alternatives: ["left", "right"])
  expect ladder.climb(demand => demand != 2)[4..] == [true, true]
  expect ladder.climb(demand => demand != 1)[4..] == [true, false]
  expect ladder.climb(demand => demand != 4)[4..] == [false, true]
  expect ladder.climb(demand => demand != 1 and demand != 2)[4..] == [false, false]
}
