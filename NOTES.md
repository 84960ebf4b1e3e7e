# Notes

## Open questions
- **Should a crashed chapter's vote count against a doubt, if it was heard?** Doubt takes it that a
  crashed chapter may have voted for anything. With `--loss 50 --seed 938 --crash c@2` and this
  file, y is skipped because the chapters "can't rule out that quorum {b, c} voted for x", though a
  heard c vote for y:

      chapter a: b | c
      chapter b: a | c
      chapter c: a | b
      question Q
      proposal x: b
      proposal y: a c
      fallback y:

  The owner has asked that an ordinary fallback's line stay as it is. So for rule 13, that line is
  true if its proposal is in doubt as defined below.

## Rules that must always hold
1. A trust setup with two disjoint quorums is rejected, and the two groups shown really are
   disjoint quorums. No other well-formed setup is rejected.
2. Across all of a question's ballots, no two different proposals are ever accepted or confirmed,
   whatever is lost or late and whoever crashes.
3. Every reported quorum, also for a skipped ballot, contains a full slice for each of its members.
   All of the members of a confirming quorum accepted the proposal in that ballot.
4. Nothing is accepted or confirmed unless a whole quorum voted for it in that ballot.
5. Within a ballot, a chapter never takes back or changes a vote, an acceptance or a confirmation.
6. A ballot is only called stuck when no further message could help. If nobody crashes and a quorum
   votes for a proposal, every chapter confirms it.
7. The same file, options and seed give the same output.
8. Every blocking set that's shown has a member in each of the chapter's slices, has only chapters
   that had already accepted the proposal, and has nobody to spare.
9. Under each question, each crash that was asked for shows exactly once outside the trace: in its
   chapter's row in one ballot, or as too late.
10. If nobody crashes and ballot 1 is stuck, every chapter confirms the first fallback that a whole
    quorum voted for or would settle for, if there is one.
11. An ordinary fallback is skipped whenever another proposal is in doubt.
12. What's printed under a question doesn't depend on the file's other questions, or on their order.
13. The reason that's given for a skip is true, and is enough to skip that fallback.

## Other rules
- A chapter is in its own slices.
- Only proposals under one question contradict each other, so two questions may list the same
  proposal. Titles that differ by case, or by a look-alike letter, are different questions.
- Each question starts afresh, from tick 0, with the same loss and crashes.
- Until some chapter has confirmed, even one that then crashed, a question's fallback lines are
  taken in the file's order, each as a ballot on its proposal alone. After that they print nothing.
- In a further ballot, a running chapter votes if it's on the line, voted for the proposal in ballot
  1, or accepted it in an earlier ballot. The others abstain.
- A further ballot begins on the tick after the last one settled. It runs as the question's first
  would with the same seed, votes and crashes, only that much later. Nothing heard or accepted, and
  no message, carries over. Its table, summary, counts and trace tell of it alone.
- When a ballot settles, a proposal on it is in doubt if its voters there, with every chapter
  crashed by then, contain a quorum. All of a question's proposals are on ballot 1, even those with
  no voters. A later crash doesn't reopen an earlier ballot, and a doubt lasts for the question.
- A fallback is unanimous if the file lists every chapter, even one that has crashed, on its line or
  on its proposal's own line. Any other is ordinary. Having accepted the proposal doesn't count.
- A unanimous fallback is skipped exactly when some chapter, running or crashed, has accepted
  another proposal. Its ballot clears no doubt, and can add its own.
- A skipped fallback of either kind takes no number and no ticks. An ordinary one's line names the
  first other proposal in the file that's in doubt, whichever came into doubt first or was accepted,
  and a quorum from the first ballot that put it in doubt, with nobody to spare.
- A chapter that crashed in an earlier ballot has `-` as its vote and `absent` as its result, and
  isn't in the trace. One that crashes at a ballot's first tick crashed in that ballot.
- A crash is for good. What the chapter sent before it may still arrive, and what it had confirmed
  still counts.
- A crash that's due after a question's last ballot has settled gets a line that says it came too
  late. Those lines follow that ballot's summary, before any trace or skipped ballot, in the file's
  order of chapters. A crash at the very tick of settling did happen.
- A chapter with a crash in each of its quorums is given that reason, even if the vote also tied.
- Every node sends to every other when it votes or accepts, and again every 5 ticks. Peers learn its
  slices from those messages.
- The count of lost messages leaves out those that reached a crashed chapter.
- A reported quorum has nobody to spare, apart from the chapter that reports it, so chapters may
  report different ones for one result.
- A blocking set starts as the chapters that the node had heard accept. From the last in the file to
  the first, each is left out if the rest still have a member in every one of the node's slices.
- The row of a chapter that accepted, and then was stuck or crashed with nothing confirmed, gives
  the acceptance in the trace's words, with the trace's group.
- A chapter's name has no digit at its start, no space of any kind, and no `,`, `:`, `|` or `@`. It
  has to be typed the same way wherever it's used.
- A title, or the name of a chapter or a proposal, counts as missing if it has only spaces and
  invisible characters.
- The spaces are Unicode's White_Space, and the invisible characters its default ignorables. So
  U+200B, the zero-width space, is invisible and isn't a space.
- A proposal can't be called `-`, which is what's printed for no vote.
- Lines end with LF or CR LF, and a CR is allowed nowhere else, not even at the file's end. Apart
  from tabs, a control character, a line separator or a mark that changes the text's direction is a
  mistake anywhere in a line, even in a comment.
- A line that begins with an unknown word is blamed before any unknown chapter is.
- A chapter that needs nobody else lists itself as a slice. An empty slice is a mistake.
- A chapter may abstain, and a proposal may have no voters. Voting twice on a question is a mistake.
- A fallback names a proposal that's listed above it under the same question, typed the same way.
  Any other name is a mistake, and so is a second fallback for one proposal. The line may list
  nobody, and a chapter may be on several.
- A file with no questions just has its trust checked.
- A rejection is printed on standard output, as other results are.
