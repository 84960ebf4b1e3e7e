# Notes

## Rules that must always hold
1. A trust setup with two disjoint quorums is rejected, and the two groups shown really are
   disjoint quorums. No other well-formed setup is rejected.
2. Across all of a question's ballots, no two different proposals are ever accepted or confirmed,
   whatever is lost or late and whoever crashes.
3. Nothing is accepted or confirmed unless a whole quorum voted for it in that ballot.
4. Within a ballot, a chapter never takes back or changes a vote, an acceptance or a confirmation.
5. Every reported quorum, also for a skipped ballot, contains a full slice for each of its members,
   and has nobody to spare apart from the chapter that reports it. All of the members of a
   confirming quorum accepted the proposal in that ballot.
6. Every blocking set that's shown has a member in each of the chapter's slices, has only chapters
   that had already accepted the proposal, and has nobody to spare.
7. A ballot is only called stuck when no further message could help. If nobody crashes and a quorum
   votes for a proposal, every chapter confirms it.
8. If nobody crashes and ballot 1 is stuck, every chapter confirms the first fallback that a whole
   quorum voted for or would settle for, if there is one.
9. An ordinary fallback is skipped whenever another proposal is in doubt.
10. The reason that's given for a skip is true, and is enough to skip that fallback.
11. Under each question, each crash that was asked for shows exactly once outside the trace: in its
    chapter's row in one ballot, or as too late.
12. The same file, options and seed give the same output, and what's printed under a question
    doesn't depend on the file's other questions, or on their order.

## Other rules
These are the ones that neither SPEC.md nor README.md gives.

### The file
- Lines end with LF or CR LF, and a CR is allowed nowhere else, not even at the file's end. Apart
  from tabs, a control character, a line separator or a mark that changes the text's direction is a
  mistake anywhere in a line, even in a comment.
- The spaces are Unicode's White_Space, and the invisible characters its default ignorables. So
  U+200B, the zero-width space, is invisible and isn't a space.
- A chapter's name has no digit at its start, and no `:`, `|` or `@`. It has to be typed the same
  way wherever it's used, and may be used above its own line.
- A chapter that needs nobody else lists itself as a slice. An empty slice is a mistake.
- Two questions may list the same proposal. Titles that differ by a look-alike letter are different
  questions.
- A proposal can't be called `-`, which is what's printed for no vote.
- Voting twice on a question is a mistake. A chapter may be on several fallbacks' lines, though, and
  such a line may list nobody.
- Of a file's several mistakes, one is reported. That's the first unprintable character or mistake
  in naming a chapter, including an eleventh one, and otherwise the first mistake of any other kind.
  But a line that begins with an unknown word is blamed before any unknown chapter is.

### Ballots
- Each question starts afresh, from tick 0, with the same loss and crashes.
- Every node sends to every other when it votes or accepts, and again every 5 ticks. Peers learn its
  slices from those messages.
- A blocking set starts as the chapters that the node had heard accept. From the last in the file to
  the first, each is left out if the rest still have a member in every one of the node's slices.
- A crash happens in the ballot that covers its tick, even if that's the first tick or the tick of
  settling. What the chapter sent before it may still arrive. What it had confirmed still counts,
  and ends the question.
- A further ballot begins on the tick after the last one settled. It runs as the question's first
  would with the same seed, votes and crashes, only that much later, so no message carries over.
- Doubt is judged when a ballot settles, for the proposals on that ballot, and a later crash doesn't
  reopen it. All of a question's proposals are on ballot 1, even those with no voters.
- Having accepted a proposal doesn't count toward making its fallback unanimous.

### The report
- A file with no questions just has its trust checked. A rejection is printed on standard output, as
  other results are.
- A ballot's table, summary, counts and trace tell of it alone. So an absent chapter has `-` as its
  vote, and isn't in the trace.
- An acceptance in a chapter's row is in the trace's words, with the trace's group.
- The count of lost messages leaves out those that reached a crashed chapter.
- The lines for crashes that came too late follow the last ballot's summary, before any trace or
  skipped ballot, in the file's order of chapters.
- A skipped fallback takes no number and no ticks. An ordinary one's line names the first other
  proposal in the file that's in doubt, whichever came into doubt first or was accepted, and a
  quorum from the first ballot that put it in doubt.
- Once some chapter has confirmed, the fallbacks that are left print nothing.
