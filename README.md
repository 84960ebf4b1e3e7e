# ratify

ratify lets a mapping council rehearse a federated vote among up to ten chapters. You write down
whom each chapter trusts and how it would vote, and ratify simulates that vote on a network that
loses messages. The council learns:

- whether its choices of trust are safe, or would let two separate groups ratify opposite things;
- which proposal would be confirmed, and whose agreement would convince each chapter;
- why a vote would get stuck, and what would change if some chapters' servers crashed.

There's no central list of voters. Each chapter lists its *slices*, the sets of peers whose
agreement would convince it, and a *quorum* is a group that contains a slice for each of its
members. In a ballot, a chapter:

1. **votes** for at most one of a question's competing proposals;
2. **accepts** a proposal once a quorum that it's in has voted for it or accepted it, or once a
   *blocking set*, with a member in each of its slices, has accepted it;
3. **confirms** the proposal once a quorum that it's in has accepted it.

If nobody confirms, the question's *fallbacks* get [further ballots](#further-ballots).

## Running it

From this folder, build the program and give it a council's file:

    stet build -o tmp/ratify
    tmp/ratify examples/council.txt

[That file](examples/council.txt) has six chapters and two questions, and the run prints:

    Trust is sound: 6 chapters, and no two quorums are disjoint.

    Question: How are cobbled streets tagged?
      Chapter  Vote                 Result
      alps     surface=sett         confirmed surface=sett by quorum {alps, baltic, coast}
      baltic   surface=sett         confirmed surface=sett by quorum {alps, baltic, coast}
      coast    surface=sett         confirmed surface=sett by quorum {alps, baltic, coast}
      delta    surface=cobblestone  confirmed surface=sett by quorum {baltic, coast, delta}
      fjords   surface=sett         confirmed surface=sett by quorum {alps, baltic, delta, fjords}
      isles    -                    confirmed surface=sett by quorum {baltic, coast, delta, fjords, isles}
    6 of 6 confirmed surface=sett. Settled at tick 20, with 26 of 170 messages lost.

    Question: Where are sidewalks mapped?
      Chapter  Vote               Result
      alps     footway=sidewalk   stuck: no quorum voted the same way
      baltic   footway=sidewalk   stuck: no quorum voted the same way
      coast    sidewalk:both=yes  stuck: no quorum voted the same way
      delta    sidewalk:both=yes  stuck: no quorum voted the same way
      fjords   footway=sidewalk   stuck: no quorum voted the same way
      isles    footway=sidewalk   stuck: no quorum voted the same way
    Nothing was confirmed. Settled at tick 10, with 14 of 90 messages lost.

A quorum voted for `surface=sett`, so every chapter confirms it, even delta, which voted against it,
and isles, which abstained. The vote on sidewalks is split, so nothing is confirmed. A *tick* is one
step of the simulated clock.

If two quorums share no chapter, the trust is rejected and no vote is held. So
`tmp/ratify examples/split.txt` prints:

    Trust is rejected: these two quorums share no chapter, so they could disagree.
      {alps, baltic}
      {coast, delta}

The options choose what goes wrong. This run loses half of the messages, crashes delta, and lists
every step:

    tmp/ratify examples/council.txt --loss 50 --seed 7 --crash delta@3 --trace

| Option | What it does |
|-|-|
| `--loss PERCENT` | Loses 0 to 99% of the messages, and 20% by default. The rest take 1 to 5 ticks. |
| `--crash CHAPTER@TICK` | Stops a chapter for good, as that tick begins. Votes are cast in a ballot's first tick. Can be repeated. |
| `--seed N` | Chooses which messages are lost or late. It's 1 by default. |
| `--trace` | Also lists each vote, acceptance, confirmation and crash, with the group behind it. |

The exit code is 0 after a vote, even a stuck one, 1 if the trust is rejected, 2 for a mistake in
the file or the options, and 3 if the report couldn't be written. A closed pipe, as after `| head`,
ends it quietly with 141.

## Reading the report

Chapters keep repeating themselves, and a ballot ends only when no message could help. So loss slows
a vote down, but only a crash or the lack of a quorum's votes leaves it stuck. A stuck chapter's row
gives the first of these reasons that applies:

| Reason | What it means |
|-|-|
| `each of its quorums has a crashed chapter` | The running chapters make no quorum that has this one in it. |
| `no quorum voted the same way` | No proposal got the votes of a whole quorum. |
| `crashes keep {…} from accepting` | A proposal got those votes, but this chapter is left waiting for the ones named. |

Each group that's shown has *nobody to spare*, which means that no smaller part of it would do. A
chapter's quorum has that chapter in it, so chapters may show different quorums for one result.

A chapter that accepted a proposal and got no further has the group behind that in its row:

    accepted surface=sett by blocking set {fjords}, then stuck: each of its quorums has a crashed chapter
    accepted ford=yes by quorum {alps, baltic}, then crashed at tick 6

A crash that's due after a question's last ballot has settled doesn't happen there, and a line says
so:

    The crash of coast at tick 25 came too late to happen.

A question prints the same wherever it is in the file, and whatever else is asked. So you can copy
it, with the chapters, into a file of its own to study it.

## The file

    # A comment has a line to itself.
    chapter alps:   baltic coast | delta
    chapter baltic: 2 of alps coast delta
    chapter coast:  alps
    chapter delta:  alps baltic

    question How are cobbled streets tagged?
    proposal surface=sett: alps baltic coast
    proposal surface=cobblestone: delta
    fallback surface=sett: delta

`|` separates slices, so alps is convinced by baltic and coast together, or by delta alone.
`2 of …` is short for each way to pick two. A chapter is always in its own slices. A proposal lists
the chapters that vote for it, and contradicts the other proposals under its question. Its name
ends at the first colon that's followed by a space or ends the line, so `name:fr` is a whole name.

A fallback is written like a proposal, and lists the chapters that would settle for it. It names a
proposal that's above it under the same question, typed the same way, which may be a compromise with
no voters. A proposal can have only one.

A chapter's name is one word, with no comma and no space of any kind. Each name and title needs
something besides spaces and invisible characters.

Two chapters, two questions, or two proposals under one question can't have the same name. In that
check, the kind and number of spaces don't count, and nor does how an accent was typed. Case and
accents do. Spaces of any kind next to `=` or `?` don't count at all, so `surface = sett` repeats
`surface=sett`. Elsewhere in a name, a space against none counts, so `ref=A1` may stand against
`ref=A 1`.

The format has three limits:

- Names that differ only by an invisible character, even U+200C, are repeats.
- A `#` in a title is part of the title.
- A file that's cut short can still be valid, and the voters that were cut off abstain.

## Further ballots

The vote on all of a question's proposals is ballot 1. Until some chapter has confirmed, each
fallback in turn gets a ballot on its proposal alone. A running chapter votes for it if it's on the
line, voted for it in ballot 1 or accepted it earlier. With `fallback footway=sidewalk: coast delta`
at the end of examples/council.txt, the stuck vote above is followed by:

    Ballot 2, from tick 11: footway=sidewalk
      Chapter  Vote              Result
      alps     footway=sidewalk  confirmed footway=sidewalk by quorum {alps, coast, delta}
      baltic   footway=sidewalk  confirmed footway=sidewalk by quorum {alps, baltic, coast}
      coast    footway=sidewalk  confirmed footway=sidewalk by quorum {baltic, coast, delta}
      delta    footway=sidewalk  confirmed footway=sidewalk by quorum {alps, coast, delta}
      fjords   footway=sidewalk  confirmed footway=sidewalk by quorum {baltic, coast, delta, fjords}
      isles    footway=sidewalk  confirmed footway=sidewalk by quorum {alps, baltic, coast, fjords, isles}
    6 of 6 confirmed footway=sidewalk. Settled at tick 23, with 20 of 110 messages lost.

The ticks count on, but the chapters start each ballot with nothing heard or accepted. One that
crashed in an earlier ballot is shown as `absent`.

A crashed chapter may have confirmed something that nobody heard of. So a ballot leaves a proposal
*in doubt* if its voters, with all the chapters that have crashed so far, contain a quorum. From
then on, the ordinary fallbacks for any other proposal are skipped:

    No ballot on sidewalk:both=yes: the running chapters can't rule out that quorum {alps, baltic, delta} voted for footway=sidewalk.

Doubt takes no account of a crashed chapter's vote, even one that was heard. That is what "can't
rule out" means: each member of the quorum either voted for that proposal or has crashed.

A fallback is *unanimous*, and not ordinary, if every chapter is on its line or on its proposal's
own line, even those that have crashed. Doubt alone doesn't stop its ballot. That ballot clears no
doubt, and may add its own.

Even so, an acceptance is never overturned. A unanimous fallback is skipped exactly when some
chapter accepted another proposal in an earlier ballot. The line names the first such chapter in the
file, running or crashed:

    No ballot on sidewalk=separate: coast has already accepted footway=sidewalk.

## What's proved

`stet prove` proves these five guarantees for all slices and votes, and for any order in which
messages arrive or are lost and chapters crash.

1. **Unsafe trust is always caught.** Trust is rejected exactly when it has two disjoint quorums,
   and the two that come with the rejection are such a pair. A vote can only be held under trust
   that has passed.
2. **A question never gets two answers.** Across all of its ballots, no two different proposals are
   ever accepted or confirmed.
3. **Every result has a real quorum behind it.** Nothing is accepted or confirmed unless a whole
   quorum voted for it in that ballot. The quorum that comes with a confirmation contains a full
   slice for each of its members, and all of them had accepted the proposal.
4. **Lost messages alone never leave a vote stuck.** If a ballot ends and nobody has crashed, every
   chapter has confirmed what a quorum voted for. If nobody crashes and ballot 1 is stuck, every
   chapter confirms the first fallback that a whole quorum voted for or would settle for, if there
   is one.
5. **The reasons are true.** A stuck chapter gets the first reason that applies to it. A fallback is
   skipped exactly when the rules above say so, and the doubt or acceptance that it names is real.

The proofs also cover the steps along the way. Each chapter votes as the file and the rules say,
takes nothing back within a ballot, and does nothing once it has crashed. The trace has each vote,
acceptance and confirmation that was made, and no others, and each group in it justifies its step
with nobody to spare. A ballot ends only when no message could take a running chapter further. A
crash happens in the ballot that covers its tick, and one that's called too late can't happen in a
later ballot. `stet prove --list-claims` lists every claim.

The proofs have these limits:

- They start from the slices, votes, fallbacks and crash ticks as they were read, and end at the
  results before those are put into words.
- They cover one question at a time. Nothing checks whether different questions confirm opposite
  answers.
- They take it that chapters follow the rules until they crash. Chapters that lie aren't simulated.
- They don't say that a ballot ends, or that the program can't panic. Every run checks that slices
  name only the council's chapters, that each vote is for one of its question's proposals, and any
  index or sum that the compiler can't prove safe.

## What's only tested

`stet test --scripts` runs the tests, which are all that checks the following.

- **The file and the options are read correctly.** Random files are compared with what they were
  meant to say. The tests also try mistyped lines, blank and repeated names, unprintable characters
  and very long files, and they check the exit codes.
- **The report says what happened.** For random councils and crashes, the printed trace is replayed
  against a separate model. Each heading, row, stuck reason, count of confirmations and skip has to
  match it. No ballot may be missing, no step may be traced twice, and each crash has to show
  exactly once outside the trace.
- **Ballots end.** This is tried up to the largest council, at 99% loss. How often chapters send,
  and how many messages are lost, are checked on a few fixed runs.
- **Runs repeat.** The same file, options and seed give the same output, and each question prints
  what it would in a file of its own. A further ballot runs just as a first one would, only later.
  The compiler does check that the program reads no clock, and no random numbers but the seed's.
- **The right one of several true answers is shown.** [NOTES.md](NOTES.md) says which blocking set a
  chapter names, and which doubt a skip names, when more than one would do.

## Where the code is

src/main.stet is the command. It reads the file with agenda.stet, checks the trust with
council.stet, takes each question through ballots.stet, and prints with report.stet. simulation.stet
runs one ballot, and node.stet has the rules that each chapter follows in it.

Claims stand beside the code that they're about, and the lemmas that prove them are in src/proofs/.
A module's tests are in the .tests file beside it. The tests of the whole command are in
src/command/, with a file for each subject, and the scripts in test/ try the built program.
