# ratify

Simulates federated voting among up to ten chapters of a mapping council. There's no central list of
voters. Each chapter lists its *slices*, the sets of peers whose agreement would convince it, and a
*quorum* is a group that contains a slice for each of its members. Over a lossy network, a chapter:

1. **votes** for at most one of a question's competing proposals;
2. **accepts** a proposal once a quorum that it's in has voted for it or accepted it, or once a
   *blocking set*, with a member in each of its slices, has accepted it;
3. **confirms** the proposal once a quorum that it's in has accepted it.

If nobody confirms, the question's *fallbacks* get [further ballots](#further-ballots).

## Running it

    stet build -o tmp/ratify
    tmp/ratify examples/council.txt
    tmp/ratify examples/council.txt --loss 50 --seed 7 --crash delta@3 --trace
    tmp/ratify examples/split.txt

The first run prints:

    Trust is sound: 6 chapters, and no two quorums are disjoint.

    Question: How are cobbled streets tagged?
      Chapter  Vote                 Result
      alps     surface=sett         confirmed surface=sett by quorum {alps, baltic, coast}
      baltic   surface=sett         confirmed surface=sett by quorum {alps, baltic, coast}
      coast    surface=sett         confirmed surface=sett by quorum {alps, baltic, coast}
      delta    surface=cobblestone  confirmed surface=sett by quorum {baltic, coast, delta}
      fjords   surface=sett         confirmed surface=sett by quorum {alps, baltic, delta, fjords}
      isles    -                    confirmed surface=sett by quorum {baltic, coast, delta, fjords, isles}
    6 of 6 confirmed surface=sett. Settled at tick 20, with 26 of 170 messages lost.

    Question: Where are sidewalks mapped?
      Chapter  Vote               Result
      alps     footway=sidewalk   stuck: no quorum voted the same way
      baltic   footway=sidewalk   stuck: no quorum voted the same way
      coast    sidewalk:both=yes  stuck: no quorum voted the same way
      delta    sidewalk:both=yes  stuck: no quorum voted the same way
      fjords   footway=sidewalk   stuck: no quorum voted the same way
      isles    footway=sidewalk   stuck: no quorum voted the same way
    Nothing was confirmed. Settled at tick 10, with 14 of 90 messages lost.

The last is rejected, and shows two quorums that share no chapter.

| Option | What it does |
|-|-|
| `--loss PERCENT` | Loses 0 to 99% of the messages, and 20% by default. The rest take 1 to 5 ticks. |
| `--crash CHAPTER@TICK` | Stops a chapter for good, as that tick begins. Votes are cast in a ballot's first tick. Can be repeated. |
| `--seed N` | Chooses which messages are lost or late. It's 1 by default. |
| `--trace` | Also lists each vote, acceptance, confirmation and crash, with the group behind it. |

A chapter that accepted a proposal and got no further has the group behind that in its row:

    accepted surface=sett by blocking set {fjords}, then stuck: each of its quorums has a crashed chapter
    accepted ford=yes by quorum {alps, baltic}, then crashed at tick 6

A crash that's due after a question's last ballot has settled doesn't happen there, and a line says
so:

    The crash of coast at tick 25 came too late to happen.

Nodes keep repeating themselves, and a ballot ends only when no message could help. So loss slows a
vote down, but only a crash or the lack of a quorum's votes leaves it stuck.

A question prints the same wherever it is in the file, and whatever else is asked. So you can copy
it, with the chapters, into a file of its own to study it.

The exit code is 0 after a vote, even a stuck one, 1 if the trust is rejected, 2 for a mistake in
the file or the options, and 3 if the report couldn't be written. A closed pipe, as after `| head`,
ends it quietly with 141.

## The file

    # A comment has a line to itself.
    chapter alps:   baltic coast | delta
    chapter baltic: 2 of alps coast delta
    chapter coast:  alps
    chapter delta:  alps baltic

    question How are cobbled streets tagged?
    proposal surface=sett: alps baltic coast
    proposal surface=cobblestone: delta
    fallback surface=sett: delta

`|` separates slices, so alps is convinced by baltic and coast together, or by delta alone.
`2 of …` is short for each way to pick two. A chapter is always in its own slices. A proposal lists
the chapters that vote for it, and contradicts the other proposals under its question. Its name
ends at the first colon that's followed by a space or ends the line, so `name:fr` is a whole name.

A fallback is written like a proposal, and lists the chapters that would settle for it. It names a
proposal that's above it under the same question, typed the same way, which may be a compromise with
no voters. A proposal can have only one.

A chapter's name is one word, with no comma and no space of any kind. Each name and title needs
something besides spaces and invisible characters.

Two chapters, two questions, or two proposals under one question can't have the same name. In that
check, the kind and number of spaces don't count, and nor does how an accent was typed. Case and
accents do. Spaces of any kind next to `=` or `?` don't count at all, so `surface = sett` repeats
`surface=sett`. Elsewhere in a name, a space against none counts, so `ref=A1` may stand against
`ref=A 1`.

The format has three limits:

- Names that differ only by an invisible character, even U+200C, are repeats.
- A `#` in a title is part of the title.
- A file that's cut short can still be valid, and the voters that were cut off abstain.

## Further ballots

The vote on all of a question's proposals is ballot 1. Until some chapter has confirmed, each
fallback in turn gets a ballot on its proposal alone. A running chapter votes for it if it's on the
line, voted for it in ballot 1 or accepted it earlier. With `fallback footway=sidewalk: coast delta`
at the end of examples/council.txt, the stuck vote above is followed by:

    Ballot 2, from tick 11: footway=sidewalk
      Chapter  Vote              Result
      alps     footway=sidewalk  confirmed footway=sidewalk by quorum {alps, coast, delta}
      baltic   footway=sidewalk  confirmed footway=sidewalk by quorum {alps, baltic, coast}
      coast    footway=sidewalk  confirmed footway=sidewalk by quorum {baltic, coast, delta}
      delta    footway=sidewalk  confirmed footway=sidewalk by quorum {alps, coast, delta}
      fjords   footway=sidewalk  confirmed footway=sidewalk by quorum {baltic, coast, delta, fjords}
      isles    footway=sidewalk  confirmed footway=sidewalk by quorum {alps, baltic, coast, fjords, isles}
    6 of 6 confirmed footway=sidewalk. Settled at tick 23, with 20 of 110 messages lost.

The ticks count on, but the chapters start each ballot with nothing heard or accepted. One that
crashed in an earlier ballot is shown as `absent`.

A crashed chapter may have confirmed something that nobody heard of. So a ballot leaves a proposal
*in doubt* if its voters, with all the chapters that have crashed so far, contain a quorum. From
then on, the ordinary fallbacks for any other proposal are skipped:

    No ballot on sidewalk:both=yes: the running chapters can't rule out that quorum {alps, baltic, delta} voted for footway=sidewalk.

Doubt takes no account of a crashed chapter's vote, even one that was heard. That is what "can't rule
out" means: each member of the quorum either voted for that proposal or has crashed.

A fallback is *unanimous*, and not ordinary, if every chapter is on its line or on its proposal's own
line, even those that have crashed. Doubt alone doesn't stop its ballot. That ballot clears no
doubt, and may add its own.

Even so, an acceptance is never overturned. A unanimous fallback is skipped exactly when some chapter
accepted another proposal in an earlier ballot. The line names the first such chapter in the file,
running or crashed:

    No ballot on sidewalk=separate: coast has already accepted footway=sidewalk.

## What's proved

A group has *nobody to spare* if no smaller part of it would do. For all slices and votes, and any
order in which messages arrive or are lost and chapters crash:

- Trust is rejected exactly when it has two disjoint quorums, and the two that come with the
  rejection are such a pair, with nobody to spare. A vote can only be held under trust that has
  passed.
- Across all of a question's ballots, no two different proposals are ever accepted or confirmed.
- If nobody crashes and ballot 1 is stuck, every chapter confirms the first fallback that a whole
  quorum voted for or would settle for, if there is one.
- Fallbacks are taken in order, until some chapter has confirmed. An ordinary one is skipped exactly
  when another proposal is in doubt. A unanimous one is skipped exactly when another proposal has
  been accepted. No ballot clears a doubt.
- An ordinary fallback's skip names another proposal, and a quorum that put it in doubt. That quorum
  contains a full slice for each of its members, and has nobody to spare.
- A unanimous fallback's skip names another proposal, and the first chapter in the file that
  accepted it in any earlier ballot.
- A further ballot begins on the tick after the last one settled. The chapters that crashed earlier
  are absent. A running chapter votes exactly when it's on the fallback's line, voted for the
  proposal in ballot 1 or accepted it earlier.
- The simulator knows which ballot is a question's last, so a crash that it calls too late can't
  happen in a later one.

And within each ballot:

- Each chapter votes as the file and the rule above say, unless it's down from the first tick.
  Nothing is accepted or confirmed unless a whole quorum voted for it.
- A quorum behind an acceptance or a confirmation contains a full slice for each of its members, and
  has the chapter in it, with nobody else to spare. For an acceptance, each member had already voted
  for the proposal or accepted it. For a confirmation, each had already accepted it.
- A blocking set has a member in each of the chapter's slices, with nobody to spare, and all of its
  members had already accepted the proposal.
- The trace has each vote, acceptance and confirmation that was made, and no others.
- If a chapter accepted, the acceptance for its row is the one in the trace, with the same group.
- No chapter takes back or changes a vote, an acceptance or a confirmation.
- A chapter crashes only at its chosen tick, and from that tick on it doesn't vote, accept or
  confirm.
- A crash that's due before the ballot leaves its chapter absent. One that's due during it, up to
  the tick of settling, happens in it. Any later one is still to come.
- A chapter learns what a message tells it. When it tries to accept or confirm, it overlooks no
  quorum or blocking set in what it has heard.
- With no loss, what a chapter sends goes out to all the others, and is due in 1 to 5 ticks. At any
  loss, each message that's counted as sent is either counted as lost or put on its way.
- When a ballot ends, no message that's on its way, or that a running chapter could send, would take
  any running chapter further.
- When a ballot ends and nobody has crashed, every chapter has confirmed what a quorum voted for.
- The reason that's chosen for a stuck vote is true. Crashes are only blamed if somebody crashed.

The compiler also checks that the program reads no clock and no random numbers but the seed's.

### Where the proofs stop

- They start from the slices, votes, fallbacks and crash ticks as they were read, and end at the
  results before those are put into words. That the command goes through all of a question's
  fallbacks, and prints each ballot, is only tested.
- They know chapters and proposals by number, and cover one question at a time. Telling that a name
  repeats an earlier one is only tested, and so is that one question doesn't affect another. Nothing
  checks whether different questions confirm opposite answers.
- They don't say that a ballot ends, or that it can't panic. Indexes and sums that the compiler
  can't prove safe are checked at run time.
- To the proofs, the council is the chapters that have slices. That slices name no others is checked
  on every run. That the file's reader gives each chapter its slices is only tested.
- That each vote is for one of its question's proposals is checked on every run too.
- They take it that chapters follow the rules until they crash. Chapters that lie aren't simulated.

## What's only tested

- Reading the file and the options. Random files, with thresholds, abstentions, fallbacks and
  several questions, are compared with what they were meant to say. Slips on a proposal's line,
  mistyped first words, blank names and names that print alike are drawn at random too. Unprintable
  characters are tried at every position of a file, and long files are timed.
- Putting the results into words. For random councils and crashes, the printed trace is replayed
  against a separate model, and each heading, row, stuck reason, count of confirmations and skipped
  ballot has to match it.
- That a further ballot runs just as a first one would, only later.
- That an ordinary fallback's skip names the first of the other proposals in doubt, with a quorum
  from the first ballot that put it there.
- That the trace has each crash and no step twice, and that each crash is printed exactly once
  outside the trace: in its row in the ballot where it happened, and otherwise as too late, after
  the last ballot's summary.
- That a blocking set is trimmed from the last chapter to the first, which decides between sets that
  each have nobody to spare.
- That nodes keep sending, so that a ballot ends, up to the largest council at 99% loss.
- How often nodes send and how many messages are lost, on a few fixed runs.
- That the same file, options and seed give the same output.
- That each question prints what it would in a file of its own, for random councils, crashes and
  orders of questions.
- The exit codes.
