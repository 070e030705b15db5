// Named rungs, each of which has demands of its own and may build on earlier rungs. Both the
// criteria and the grades of a scheme are such a ladder.

pub data Rung<Demand> {
  name: Text,
  builds_on: List<Size>,  // positions in the ladder
  demands: List<Demand>,
}

pub type Ladder<Demand> { pub readonly rungs: List<Rung<Demand>> }
  // A rung builds only on earlier ones, so prerequisites never form a circle.
  claim every at in 0..@rungs.size {
    every base in @rungs[at].builds_on { base < at }
  }

  claim @rungs.all_distinct(rung => rung.name)

pub type Problem = repeated_name | unknown_base(Text)

Problem is Shown {
  fn text(self) -> Text {
    match self {
      :repeated_name => "is defined twice"
      :unknown_base(base) => "builds on \"{base}\", which isn't defined before it"
    }
  }
}

pub fn Ladder.new() -> Ladder<Demand> { Ladder { rungs: [] } }

pub fn Ladder.find(self, name: Str) -> Size? { @rungs.find_where(rung => rung.name == name) }

// Adds a rung at the top.
pub fn Ladder.add(edit self, name: Str, bases: [Text], take demands: List<Demand>) fails Problem {
  spec below = old @rungs

  claim succeeds == (not has_rung(below, name) and every base in bases { has_rung(below, base) })
  claim if fails { identical(@rungs, below) }
  claim if succeeds {
    @rungs.size == below.size + 1
      and identical(@rungs[..below.size], below)
      and @rungs[below.size].name == name
      and identical(@rungs[below.size].demands, demands)
  }

  // It builds on each rung that's named, and on no other.
  claim if succeeds {
    every at in 0..below.size {
      @rungs[below.size].builds_on.has(at) == bases.has(below[at].name)
    }
  }

  if @find(name) is not none { fail Problem.repeated_name }

  var builds_on = List<Size>()
  for base in bases {
    builds_on.push_unique(@find(base) else fail Problem.unknown_base(base))
  }

  @rungs.push(Rung { name, builds_on, demands })
}

pub spec fn has_rung<Demand>(rungs: [Rung<Demand>], name: Str) -> Bool {
  any rung in rungs { rung.name == name }
}

// Says for each rung whether it's reached.
pub fn Ladder.climb(self, is_met: pure fn(Demand) -> Bool) -> List<Bool> {
  claim result.size == @rungs.size
  claim every at in 0..@rungs.size {
    result[at]
      == ((every base in @rungs[at].builds_on { result[base] })
        and every demand in @rungs[at].demands { is_met(demand) })
  }

  var reached = List<Bool>()
  for rung in @rungs {
    is_reached = rung.builds_on.all(base => reached[base]) and rung.demands.all(is_met)
    reached.push(is_reached)
  }

  reached
}
