# ratify

Simulates federated voting among up to ten chapters of a mapping council. There's no central list of
voters. Each chapter lists its *slices*, the sets of peers whose agreement would convince it, and a
*quorum* is a group that contains a slice for each of its members. Over a lossy network, a chapter:

1. **votes** for at most one of a question's competing proposals;
2. **accepts** a proposal once a quorum that it's in has voted for it or accepted it, or once a
   *blocking set*, with a member in each of its slices, has accepted it;
3. **confirms** the proposal once a quorum that it's in has accepted it.

## Running it

    stet build -o tmp/ratify
    tmp/ratify examples/council.txt
    tmp/ratify examples/council.txt --loss 50 --seed 7 --crash delta@3 --trace
    tmp/ratify examples/split.txt

The first run prints:

    Trust is sound: 6 chapters, and no two quorums are disjoint.

    Question: How are cobbled streets tagged?
      Chapter  Vote                 Result
      alps     surface=sett         confirmed surface=sett by quorum {alps, baltic, coast}
      baltic   surface=sett         confirmed surface=sett by quorum {alps, baltic, coast}
      coast    surface=sett         confirmed surface=sett by quorum {alps, baltic, coast}
      delta    surface=cobblestone  confirmed surface=sett by quorum {baltic, coast, delta}
      fjords   surface=sett         confirmed surface=sett by quorum {alps, baltic, delta, fjords}
      isles    -                    confirmed surface=sett by quorum {baltic, coast, delta, fjords, isles}
    6 of 6 confirmed surface=sett. Settled at tick 20, with 26 of 170 messages lost.

    Question: Where are sidewalks mapped?
      Chapter  Vote               Result
      alps     footway=sidewalk   stuck: no quorum voted the same way
      baltic   footway=sidewalk   stuck: no quorum voted the same way
      coast    sidewalk:both=yes  stuck: no quorum voted the same way
      delta    sidewalk:both=yes  stuck: no quorum voted the same way
      fjords   footway=sidewalk   stuck: no quorum voted the same way
      isles    footway=sidewalk   stuck: no quorum voted the same way
    Nothing was confirmed. Settled at tick 9, with 11 of 60 messages lost.

The last is rejected, and shows two quorums that share no chapter.

| Option | What it does |
|-|-|
| `--loss PERCENT` | Loses 0 to 99% of the messages, and 20% by default. The rest take 1 to 5 ticks. |
| `--crash CHAPTER@TICK` | Stops a chapter for good, as that tick begins. Votes are cast in tick 0. Can be repeated. |
| `--seed N` | Chooses which messages are lost or late. It's 1 by default. |
| `--trace` | Also lists each vote, acceptance, confirmation and crash, with the group behind it. |

Nodes keep repeating themselves, and a run ends only when no message could help. So loss slows a
vote down, but only a crash or the lack of a quorum's votes leaves it stuck.

The exit code is 0 after a vote, even a stuck one, 1 if the trust is rejected, 2 for a mistake in
the file or the options, and 3 if the output couldn't be written.

## The file

    # A comment has a line to itself.
    chapter alps:   baltic coast | delta
    chapter baltic: 2 of alps coast delta
    chapter coast:  alps
    chapter delta:  alps baltic

    question How are cobbled streets tagged?
    proposal surface=sett: alps baltic coast
    proposal surface=cobblestone: delta

`|` separates slices, so alps is convinced by baltic and coast together, or by delta alone.
`2 of …` is short for each way to pick two. A chapter is always in its own slices. A proposal lists
the chapters that vote for it, and contradicts the other proposals under its question.

## What's proved

For all slices, and any order in which messages arrive or are lost and nodes crash:

- Trust is rejected exactly when it has two disjoint quorums, and the two that come with the
  rejection are such a pair. A vote can only be held under trust that has passed.
- Two chapters never confirm different proposals on one question.
- Each quorum behind an acceptance or a confirmation contains a full slice for each of its members.
  A confirming quorum has the confirming chapter in it, and all of its members have accepted.
- Nothing is accepted or confirmed unless a whole quorum voted for it.
- No chapter takes back or changes a vote, an acceptance or a confirmation.
- A node's searches overlook no quorum or blocking set in what it has heard.

The proofs take it that nodes follow the rules until they crash. Nodes that lie aren't simulated.

## What's only tested

- Reading the file and the options, and putting the results into words. The printed quorums and
  rejections of random councils are compared with a separate model.
- That votes get through: with no crashes, every chapter confirms what a quorum voted for.
- That a run ends, that no message could then help, and that the reason for a stuck vote is true.
- That a crashed node does nothing more, and that a seed repeats its run.
