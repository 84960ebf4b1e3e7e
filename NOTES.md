# Notes

## Open questions
- **Does a slice include the chapter that lists it?** SPEC.md calls a slice a set of peers. Here a
  chapter is always in its own slices. The quorums are the same either way.
- **Which proposals contradict each other?** SPEC.md doesn't say. Here proposals are grouped under
  questions, and any two proposals under one question contradict each other.
- **Does a crashed chapter come back?** Here it doesn't. What it sent before the crash may still
  arrive, and what it had confirmed still counts.
- **Is a stuck vote tried again?** Here it's only reported. There's no second ballot.

## Rules that must always hold
1. A trust setup with two disjoint quorums is rejected, and the two groups shown really are
   disjoint quorums. No other well-formed setup is rejected.
2. Contradictory proposals are never both confirmed, whatever is lost or late and whoever crashes.
3. Every reported quorum contains a full slice for each of its members, and all of the members of a
   confirming quorum accepted the proposal.
4. Nothing is accepted or confirmed unless a whole quorum voted for it.
5. A chapter never takes back or changes a vote, an acceptance or a confirmation.
6. A vote is only called stuck when no further message could help. If nobody crashes and a quorum
   votes for a proposal, every chapter confirms it.
7. The same file, options and seed give the same output.
