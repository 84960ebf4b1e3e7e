// Finds the proposals that a ballot leaves in doubt. A crashed chapter may have confirmed something
// that nobody heard of, and the others can't be sure how it voted, or whether.
import ./group { Chapter, Group, group_where }
import ./node { Proposal }
import ./simulation { Run }
import ./trust { has_nobody_to_spare, is_quorum, is_subset }

// The running chapters can't rule out that the quorum voted for the proposal.
pub data Doubt { proposal: Proposal, quorum: Group }

// The group is a quorum, and each of its members voted for the proposal in this run or has crashed.
pub spec fn puts_in_doubt(run: Run, group: Group, proposal: Proposal) -> Bool {
  is_quorum(run.federation.council.trust, group) and every member: Chapter {
    if group.has(member) {
      run.federation.nodes[member].stance().vote == proposal or not run.running.has(member)
    }
  }
}

// Each doubt is real, and none of the proposals `from..to` is overlooked.
pub spec fn are_the_doubts(run: Run, from: Int, to: Int, doubts: [Doubt]) -> Bool {
  (every doubt in doubts {
    from <= doubt.proposal < to
      and puts_in_doubt(run, doubt.quorum, doubt.proposal)
      and has_nobody_to_spare(run.federation.council.trust, doubt.quorum, Group {})
  })
    and every proposal: Proposal {
      every group: Group {
        if from <= proposal < to and puts_in_doubt(run, group, proposal) {
          any doubt in doubts { doubt.proposal == proposal }
        }
      }
    }
}

// Lists those of the proposals `from..to` that the run leaves in doubt, in the file's order.
pub fn doubts_after(run: Run, from: Proposal, to: Size) -> List<Doubt> {
  claim are_the_doubts(run, from, to, result)

  trust = run.federation.council.trust
  crashed = group_where(id => not trust.slices[id].is_empty() and not run.running.has(id))
  prove every id: Chapter {
    crashed.has(id) == (not trust.slices[id].is_empty() and not run.running.has(id))
  }

  // At most ten proposals have voters, and this one search does for all the rest.
  among_crashed = trust.find_quorum(crashed)
  var doubts = List<Doubt>()
  for proposal in from..to {
    invariant are_the_doubts(run, from, proposal, doubts)

    possible_voters = with_voters(crashed, run, proposal)
    prove every group: Group {
      puts_in_doubt(run, group, proposal)
        == (is_quorum(trust, group) and is_subset(group, possible_voters))
    }

    found = if possible_voters == crashed {
      among_crashed
    } else {
      trust.find_quorum(possible_voters)
    }

    if found is some(quorum) { doubts.push(Doubt { proposal, quorum }) }
  }

  doubts
}

// The proposal is among the doubts, or was left out for two others that come before it.
pub spec fn covers(doubts: [Doubt], proposal: Proposal) -> Bool {
  (any doubt in doubts { doubt.proposal == proposal })
    or (doubts.size == 2 and doubts[0].proposal < doubts[1].proposal < proposal)
}

// Keeps the two proposals that come first in the file, each with its earliest doubt. Whichever
// proposal a fallback is for, the first other one that's in doubt is among them.
fn first_two(doubts: [Doubt]) -> List<Doubt> {
  claim every doubt in result { doubts.has(doubt) }
  claim every doubt in doubts { covers(result, doubt.proposal) }

  first = doubts.min_by(doubt => doubt.proposal) else return []
  others = doubts.filter(doubt => doubt.proposal != first.proposal)
  second = others.min_by(doubt => doubt.proposal) else return [first]
  [first, second]
}

// Each doubt was known before or is a real one of this run, and none of either kind is forgotten.
pub spec fn adds_the_doubts(run: Run, from: Int, to: Int, before: [Doubt], after: [Doubt]) -> Bool {
  (every doubt in after {
    before.has(doubt)
      or (from <= doubt.proposal < to
        and puts_in_doubt(run, doubt.quorum, doubt.proposal)
        and has_nobody_to_spare(run.federation.council.trust, doubt.quorum, Group {}))
  })
    and (every proposal: Proposal {
      if covers(before, proposal) { covers(after, proposal) }
    })
    and every proposal: Proposal {
      every group: Group {
        if from <= proposal < to and puts_in_doubt(run, group, proposal) { covers(after, proposal) }
      }
    }
}

// Adds those of the proposals `from..to` that the run leaves in doubt, and keeps the first two.
pub fn with_doubts(known: List<Doubt>, run: Run, from: Proposal, to: Size) -> List<Doubt> {
  claim adds_the_doubts(run, from, to, known, result)

  first_two(known + doubts_after(run, from, to))
}

fn with_voters(group: Group, run: Run, proposal: Proposal) -> Group {
  claim every id: Chapter {
    result.has(id) == (group.has(id) or run.federation.nodes[id].stance().vote == proposal)
  }

  group_where(id => group.has(id) or run.federation.nodes[id].stance().vote == proposal)
}
