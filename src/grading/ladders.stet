// Named rungs, each of which has demands of its own and may build on earlier rungs. A scheme has
// two such ladders. In one, each rung is a criterion, and in the other, a grade or a case group.

pub data Rung<Demand> {
  name: Text,
  builds_on: List<Size>,           // positions in the ladder, all of which are needed
  builds_on_any: List<Size> = [],  // alternatives, one of which is needed if there are any
  demands: List<Demand>,
}

pub type Ladder<Demand> { pub readonly rungs: List<Rung<Demand>> }
  // A rung builds only on earlier ones, so prerequisites never form a circle.
  claim every at in 0..@rungs.size {
    (every base in @rungs[at].builds_on { base < at })
      and every base in @rungs[at].builds_on_any { base < at }
  }

  claim @rungs.all_distinct(rung => rung.name)

pub type Problem = repeated_name | unknown_base(Text)

Problem is Shown {
  fn text(self) -> Text {
    match self {
      :repeated_name => "is defined twice"
      :unknown_base(base) => "builds on \"{base}\", which isn't defined before it"
    }
  }
}

pub fn Ladder.new() -> Ladder<Demand> { Ladder { rungs: [] } }

pub fn Ladder.find(self, name: Str) -> Size? { @rungs.find_where(rung => rung.name == name) }

// Adds a rung at the top.
pub fn Ladder.add(
  edit self,
  name: Str,
  bases: [Text],
  take demands: List<Demand>,
  alternatives: [Text] = [],
) fails Problem {
  spec below = old @rungs

  claim succeeds
    == (not has_rung(below, name)
      and (every base in bases { has_rung(below, base) })
      and every base in alternatives { has_rung(below, base) })
  claim if fails { identical(@rungs, below) }
  claim if succeeds {
    @rungs.size == below.size + 1
      and identical(@rungs[..below.size], below)
      and @rungs[below.size].name == name
      and identical(@rungs[below.size].demands, demands)
  }

  // It builds on each rung that's named, and on no other.
  claim if succeeds {
    every at in 0..below.size {
      @rungs[below.size].builds_on.has(at) == bases.has(below[at].name)
        and @rungs[below.size].builds_on_any.has(at) == alternatives.has(below[at].name)
    }
  }

  if @find(name) is not none { fail Problem.repeated_name }

  builds_on = @find_all(bases)
  builds_on_any = @find_all(alternatives)
  @rungs.push(Rung { name, builds_on, builds_on_any, demands })
}

// The position of each rung that's named, once, in the order of the names.
fn Ladder.find_all(self, names: [Text]) -> List<Size> fails Problem {
  var found = List<Size>()
  for name in names {
    found.push_unique(@find(name) else fail Problem.unknown_base(name))
  }

  found
}

pub spec fn Ladder.names(self) -> [Text] { @rungs.map(rung => rung.name) }

pub spec fn has_rung<Demand>(rungs: [Rung<Demand>], name: Str) -> Bool {
  any rung in rungs { rung.name == name }
}

pub spec fn Rung.has_prerequisites(self, reached: [Bool]) -> Bool {
  (every base in @builds_on { reached.get(base) == true })
    and (@builds_on_any.size == 0 or any base in @builds_on_any { reached.get(base) == true })
}

// Says for each rung whether it's reached.
pub fn Ladder.climb(self, is_met: pure fn(Demand) -> Bool) -> List<Bool> {
  claim result.size == @rungs.size
  claim every at in 0..@rungs.size {
    result[at]
      == (@rungs[at].has_prerequisites(result)
        and every demand in @rungs[at].demands { is_met(demand) })
  }

  var reached = List<Bool>()
  for rung in @rungs {
    is_reached = rung.builds_on.all(base => reached[base])
      and (rung.builds_on_any.is_empty() or rung.builds_on_any.any(base => reached[base]))
      and rung.demands.all(is_met)
    reached.push(is_reached)
  }

  reached
}
