// Finds the proposals that a ballot leaves in doubt. A crashed chapter may have confirmed something
// that nobody heard of, so it counts as a possible voter for every proposal. Its real vote is left
// out of account, even if another chapter heard it.
import ./group { Chapter, Group, group_where }
import ./node { Proposal }
import ./simulation { Run }
import ./trust { has_nobody_to_spare, is_in_council, is_quorum, is_subset }

// The running chapters can't rule out that the quorum voted for the proposal.
pub data Doubt { proposal: Proposal, quorum: Group }

// The group is a quorum, and each of its members voted for the proposal in this run or has crashed.
pub spec fn puts_in_doubt(run: Run, group: Group, proposal: Proposal) -> Bool {
  is_quorum(run.trust(), group) and every member: Chapter {
    if group.has(member) {
      run.federation.nodes[member].stance().vote == proposal or not run.running.has(member)
    }
  }
}

// Each doubt is real, and none of the proposals `from..to` is overlooked.
pub spec fn are_the_doubts(run: Run, from: Int, to: Int, doubts: [Doubt]) -> Bool {
  (every doubt in doubts {
    from <= doubt.proposal < to
      and puts_in_doubt(run, doubt.quorum, doubt.proposal)
      and has_nobody_to_spare(run.trust(), doubt.quorum, Group {})
  })
    and every proposal: Proposal {
      every group: Group {
        if from <= proposal < to and puts_in_doubt(run, group, proposal) {
          any doubt in doubts { doubt.proposal == proposal }
        }
      }
    }
}

// Lists those of the proposals `from..to` that the run leaves in doubt, in the file's order.
pub fn doubts_after(run: Run, from: Proposal, to: Size) -> List<Doubt> {
  claim are_the_doubts(run, from, to, result)

  trust = run.trust()
  crashed = group_where(id => trust.has_chapter(id) and not run.running.has(id))
  prove every id: Chapter {
    crashed.has(id) == (is_in_council(trust, id) and not run.running.has(id))
  }

  // At most ten proposals have voters, and this one search does for all the rest.
  among_crashed = trust.find_quorum(crashed)
  var doubts = List<Doubt>()
  for proposal in from..to {
    invariant are_the_doubts(run, from, proposal, doubts)

    possible_voters = with_voters(crashed, run, proposal)
    prove every group: Group {
      puts_in_doubt(run, group, proposal)
        == (is_quorum(trust, group) and is_subset(group, possible_voters))
    }

    found = if possible_voters == crashed {
      among_crashed
    } else {
      trust.find_quorum(possible_voters)
    }

    if found is some(quorum) { doubts.push(Doubt { proposal, quorum }) }
  }

  doubts
}

fn with_voters(group: Group, run: Run, proposal: Proposal) -> Group {
  claim every id: Chapter {
    result.has(id) == (group.has(id) or run.federation.nodes[id].stance().vote == proposal)
  }

  group_where(id => group.has(id) or run.federation.nodes[id].stance().vote == proposal)
}

// A question keeps only two doubts: those about the two proposals that come first in the file, each
// from the earliest ballot that left it in doubt. A skip names the first proposal in doubt other
// than the fallback's own, and that's always one of these.
fn first_two(doubts: [Doubt]) -> List<Doubt> {
  claim every doubt in result { doubts.has(doubt) }
  claim every doubt in doubts { is_kept_or_crowded_out(doubt.proposal, result) }

  first = doubts.min_by(doubt => doubt.proposal) else return []
  others = doubts.filter(doubt => doubt.proposal != first.proposal)
  second = others.min_by(doubt => doubt.proposal) else return [first]
  [first, second]
}

// What first_two leaves of a doubt about the proposal: one is kept, or else two that come before it
// in the file are. Either way, the kept doubts stop every ordinary fallback that this one would.
pub spec fn is_kept_or_crowded_out(proposal: Proposal, kept: [Doubt]) -> Bool {
  (any doubt in kept { doubt.proposal == proposal })
    or (kept.size == 2 and kept[0].proposal < kept[1].proposal < proposal)
}

// Adds those of the proposals `from..to` that the run leaves in doubt, and keeps the first two.
pub fn with_doubts(known: List<Doubt>, run: Run, from: Proposal, to: Size) -> List<Doubt> {
  claim adds_the_doubts(run, from, to, known, result)

  first_two(known + doubts_after(run, from, to))
}

// Each doubt was known before or is a real one of this run, and none of either kind is forgotten.
pub spec fn adds_the_doubts(run: Run, from: Int, to: Int, before: [Doubt], after: [Doubt]) -> Bool {
  (every doubt in after {
    before.has(doubt)
      or (from <= doubt.proposal < to
        and puts_in_doubt(run, doubt.quorum, doubt.proposal)
        and has_nobody_to_spare(run.trust(), doubt.quorum, Group {}))
  })
    and (every proposal: Proposal {
      if is_kept_or_crowded_out(proposal, before) { is_kept_or_crowded_out(proposal, after) }
    })
    and every proposal: Proposal {
      every group: Group {
        if from <= proposal < to and puts_in_doubt(run, group, proposal) {
          is_kept_or_crowded_out(proposal, after)
        }
      }
    }
}
