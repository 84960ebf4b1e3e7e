// Explains why a chapter that's still running ended a run with nothing confirmed.
import ./federation { Federation }
import ./group { Chapter, Group, group_where }

pub type Reason =
  | no_running_quorum  // Every quorum that the chapter is in has a crashed member.
  | no_quorum_agrees  // No proposal got the votes of a whole quorum.
  | waiting(Group)  // These members of a running quorum haven't accepted, because others crashed.

// Gives the first of the reasons that applies.
pub fn reason(federation: Federation, running: Group, id: Chapter) -> Reason {
  quorum = federation.council.trust.find_quorum(running, around: Group.of([id]))
    else return :no_running_quorum
  if not has_winner(federation) { return :no_quorum_agrees }
  :waiting(
    group_where(peer => quorum.has(peer) and federation.nodes[peer].stance().accepted is none)
  )
}

fn has_winner(federation: Federation) -> Bool {
  federation.nodes.filter_map(node => node.stance().vote).any(proposal => {
    voters = group_where(id => federation.nodes[id].stance().vote == proposal)
    federation.council.trust.find_quorum(voters) is not none
  })
}
