// The verdicts on a whole tree, and which false family is being looked at.
import ./anatomy/looks { Trait }
import ./ancestry { Species }
import ./classifier/tree { Tree }
import ./verdict { Mistake, Verdict }

// `fork` is a position in the tree's forks. The members are sorted, so that a family can be
// recognized in a later tree.
pub data FalseFamily { fork: Size, members: List<Text>, mistake: Mistake }

// Returns whether this species' form of this trait is one of the family's lookalikes.
pub fn FalseFamily.blames(self, name: Str, kind: Trait) -> Bool {
  @mistake.lookalikes.any(alike => alike.feature.kind == kind and alike.bearers.has(name))
}

// There's a verdict for each fork. `focus` is a position in `false_families`, if there are any.
pub data Report { verdicts: List<Verdict>, false_families: List<FalseFamily>, focus: Size }

// Each fork has the verdict that it deserves, and each false family has its own fork's mistake.
pub spec fn Report.is_fair(self, proposal: Tree, living: [Species], hidden: [Trait]) -> Bool {
  @verdicts.size == proposal.forks.size
    and (every at, fork in proposal.forks {
      verdict.is_just(@verdicts[at], fork, living)
        and verdict.blames_fairly(@verdicts[at], fork, living, hidden)
    })
    and (every at, judged in @verdicts {
      @false_families.count(family => family.fork == at) == Int(judged is :mistaken(_))
    })
    and every family in @false_families { family.is_from(proposal, @verdicts) }
}

spec fn FalseFamily.is_from(self, proposal: Tree, verdicts: [Verdict]) -> Bool {
  proposal.forks.get(@fork) is some(fork)
    and is_permutation(@members, fork.upper + fork.lower)
    and verdicts.get(@fork) is some(:mistaken(mistake))
    and mistake == @mistake
}

// The focus goes to the false family whose members are `wanted`, or else to the first.
pub fn Report.new(proposal: Tree, living: [Species], hidden: [Trait], wanted: [Text]) -> Report {
  claim result.is_fair(proposal, living, hidden)
  claim result.false_families.is_empty() or result.focus < result.false_families.size

  verdicts = proposal.forks.map(fork => verdict.judge(fork, living, hidden))
  var false_families = List<FalseFamily>()
  for fork, judged in verdicts {
    invariant every family in false_families { family.is_from(proposal, verdicts) }
    invariant every at, other in verdicts {
      false_families.count(family => family.fork == at) == Int(at < fork and other is :mistaken(_))
    }

    :mistaken(mistake) = judged else continue
    members = proposal.forks[fork].members().sorted()
    false_families.push(FalseFamily { fork, members, mistake })
  }

  // Those with lookalikes make the best stories, so they come first.
  false_families.sort_by(family => family.mistake.lookalikes.is_empty())
  focus = false_families.find_where(family => family.members == wanted) else 0
  Report { verdicts, false_families, focus }
}

pub fn Report.focused(self) -> read FalseFamily? { @false_families.get(@focus) }

// Returns the members of the false family that's this many places after the focus, going round.
pub fn Report.members_after(self, places: Int) -> List<Text> {
  if @false_families.is_empty() { return [] }
  @false_families[(@focus + places).floor_mod(@false_families.size)].members
}
