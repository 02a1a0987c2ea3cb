// A family tree of named beetles.
pub module

// The place where two branches meet, given by the beetles on each.
pub data Fork { upper: List<Text>, lower: List<Text> }

pub fn Fork.members(self) -> List<Text> { @upper + @lower }

pub spec fn Fork.has_two_sides(self) -> Bool {
  @upper.size > 0 and @lower.size > 0 and every name in @upper { not @lower.has(name) }
}

// The leaves run from top to bottom. A fork comes after the forks inside it.
pub data Tree { leaves: List<Text>, forks: List<Fork> }
