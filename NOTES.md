# Notes

## Open questions
- **Does a slice include the chapter that lists it?** SPEC.md calls a slice a set of peers. Here a
  chapter is always in its own slices. The quorums are the same either way.
- **Which proposals contradict each other?** SPEC.md doesn't say. Here proposals are grouped under
  questions, and any two proposals under one question contradict each other. Questions are
  independent, so if two with different titles list the same rival tags, each tag can win one. The
  alternative is to refuse a proposal that's under two questions, which would rule out `yes` and
  `no`. Titles that differ only by case, or by another alphabet's look-alike letter, differ.
- **Does a crashed chapter come back?** Here it doesn't. What it sent before the crash may still
  arrive, and what it had confirmed still counts.
- **Is a stuck vote tried again?** Here it's only reported. There's no second ballot.
- **Should a blocking set name only the chapters that mattered?** Here it has every chapter that the
  node had heard accept, even one in none of its slices. It could be trimmed, as a quorum is.
- **Should a crash that never happened be mentioned?** Here one that's due after a run has settled
  doesn't happen in that run, and nothing says so.
- **Does a stuck row need a quorum?** Here one that reads "accepted …, then stuck" names no group for
  the acceptance, and a crashed chapter's row leaves its acceptance out. Only `--trace` has them.

## Rules that must always hold
1. A trust setup with two disjoint quorums is rejected, and the two groups shown really are
   disjoint quorums. No other well-formed setup is rejected.
2. Contradictory proposals are never both confirmed, whatever is lost or late and whoever crashes.
3. Every reported quorum contains a full slice for each of its members, and all of the members of a
   confirming quorum accepted the proposal.
4. Nothing is accepted or confirmed unless a whole quorum voted for it.
5. A chapter never takes back or changes a vote, an acceptance or a confirmation.
6. A vote is only called stuck when no further message could help. If nobody crashes and a quorum
   votes for a proposal, every chapter confirms it.
7. The same file, options and seed give the same output.

## Other rules
- Each question is a run of its own, from tick 0, with the same loss and crashes.
- A chapter with a crash in each of its quorums is given that reason, even if the vote also tied.
- Every node sends to every other when it votes or accepts, and again every 5 ticks. Peers learn its
  slices from those messages.
- The count of lost messages leaves out those that reached a crashed chapter.
- A reported quorum has nobody to spare, apart from the chapter that reports it, so chapters may
  report different ones for one result.
- A chapter's name is one word, with no digit at its start and no `:`, `|` or `@`. It has to be
  typed the same way wherever it's used.
- Two chapters, two questions, or two proposals under one question can't have names that differ only
  in spacing, in invisible characters or in how an accent was typed. Case and accents do count.
- A proposal can't be called `-`, which is what's printed for no vote.
- Lines end with LF or CR LF. Apart from tabs, a control character, a line separator or a mark that
  changes the text's direction is a mistake, even in a comment.
- A chapter that needs nobody else lists itself as a slice. An empty slice is a mistake.
- A chapter may abstain, and a proposal may have no voters. Voting twice on a question is a mistake.
- A file with no questions just has its trust checked.
- A rejection is printed on standard output, as other results are.
