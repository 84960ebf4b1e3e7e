// Finds the proposals that a ballot leaves in doubt. A crashed chapter may have confirmed something
// that nobody heard of, and the others can't be sure how it voted, or whether.
import ./group { Chapter, Group, group_where }
import ./node { Proposal }
import ./simulation { Run }
import ./trust { has_nobody_to_spare, is_quorum }

// The running chapters can't rule out that the quorum voted for the proposal.
pub data Doubt { proposal: Proposal, quorum: Group }

// The group is a quorum, and each of its members voted for the proposal in this run or has crashed.
pub spec fn puts_in_doubt(run: Run, group: Group, proposal: Proposal) -> Bool {
  is_quorum(run.federation.council.trust, group) and every member: Chapter {
    if group.has(member) {
      run.federation.nodes[member].stance().vote == proposal or not run.running.has(member)
    }
  }
}

// Lists those of the proposals `from..to` that the run leaves in doubt, in the file's order.
pub fn doubts_after(run: Run, from: Proposal, to: Int) -> List<Doubt> {
  claim every doubt in result {
    from <= doubt.proposal < to
      and puts_in_doubt(run, doubt.quorum, doubt.proposal)
      and has_nobody_to_spare(run.federation.council.trust, doubt.quorum, Group {})
  }

  // No proposal is overlooked.
  claim every proposal: Proposal {
    every group: Group {
      if from <= proposal < to and puts_in_doubt(run, group, proposal) {
        any doubt in result { doubt.proposal == proposal }
      }
    }
  }

  trust = run.federation.council.trust
  crashed = group_where(id => not trust.slices[id].is_empty() and not run.running.has(id))

  // At most ten proposals have voters, and this one search does for all the rest.
  among_crashed = trust.find_quorum(crashed)
  var doubts = List<Doubt>()
  for proposal in from..to {
    possible_voters =
      group_where(id => crashed.has(id) or run.federation.nodes[id].stance().vote == proposal)
    found = if possible_voters == crashed {
      among_crashed
    } else {
      trust.find_quorum(possible_voters)
    }

    if found is some(quorum) { doubts.push(Doubt { proposal, quorum }) }
  }

  doubts
}
