// Which ballot a crash happens in, and where it's mentioned if it comes after them all.
import server/scenarios { CommandResult }
import ../main { ratify }
import ./councils { cobbles, pair, sidewalks, six_chapters, trio }

test "a crash that's due after the vote has settled only adds its line" with scenarios {
  line = "The crash of a at tick 9223372036854775807 came too late to happen.\n"
  stdout = ratify(trio).stdout.replace(" messages lost.\n", " messages lost.\n{line}")
  expect ratify(trio, "--crash a@9223372036854775807") == CommandResult { stdout }
}

test "a crash is late only if it's due after its own question settled" with scenarios {
  stdout = """
    Trust is sound: 6 chapters, and no two quorums are disjoint.

    Question: How are cobbled streets tagged?
      Chapter  Vote                 Result
      alps     surface=sett         confirmed surface=sett by quorum \{alps, baltic, coast}
      baltic   surface=sett         confirmed surface=sett by quorum \{alps, baltic, coast}
      coast    surface=sett         confirmed surface=sett by quorum \{alps, baltic, coast}
      delta    surface=cobblestone  confirmed surface=sett by quorum \{baltic, coast, delta}
      fjords   surface=sett         confirmed surface=sett by quorum \{alps, baltic, delta, fjords}
      isles    -                    confirmed surface=sett by quorum \{baltic, coast, delta, fjords, isles}, then crashed at tick 20
    6 of 6 confirmed surface=sett. Settled at tick 20, with 26 of 165 messages lost.
    The crash of alps at tick 21 came too late to happen.

    Question: Where are sidewalks mapped?
      Chapter  Vote               Result
      alps     footway=sidewalk   stuck: no quorum voted the same way
      baltic   footway=sidewalk   stuck: no quorum voted the same way
      coast    sidewalk:both=yes  stuck: no quorum voted the same way
      delta    sidewalk:both=yes  stuck: no quorum voted the same way
      fjords   footway=sidewalk   stuck: no quorum voted the same way
      isles    footway=sidewalk   stuck: no quorum voted the same way
    Nothing was confirmed. Settled at tick 10, with 14 of 90 messages lost.
    The crash of alps at tick 21 came too late to happen.
    The crash of isles at tick 20 came too late to happen.

    """
  expect ratify(six_chapters + cobbles + sidewalks, "--crash isles@20 --crash alps@21")
    == CommandResult { stdout }
}

test "a late crash is mentioned before the trace" with scenarios {
  stdout = """
    Trust is sound: 2 chapters, and no two quorums are disjoint.

    Question: Fords
      Chapter  Vote      Result
      alps     ford=yes  confirmed ford=yes by quorum \{alps, baltic}
      baltic   ford=yes  confirmed ford=yes by quorum \{alps, baltic}
    2 of 2 confirmed ford=yes. Settled at tick 10, with 1 of 8 messages lost.
    The crash of baltic at tick 500 came too late to happen.

      Tick  Chapter  Event
         0  alps     voted for ford=yes
         0  baltic   voted for ford=yes
         2  alps     accepted ford=yes by quorum \{alps, baltic}
         3  baltic   accepted ford=yes by quorum \{alps, baltic}
         3  baltic   confirmed ford=yes by quorum \{alps, baltic}
        10  alps     confirmed ford=yes by quorum \{alps, baltic}

    """
  expect ratify(pair, "--crash baltic@500 --trace") == CommandResult { stdout }
}

test "with no vote, no crash is called late" with scenarios {
  expect ratify(six_chapters, "--crash coast@25")
    == CommandResult { stdout: "Trust is sound: 6 chapters, and no two quorums are disjoint.\n" }

  split = "chapter a: a\nchapter b: b\nquestion Q\nproposal x: a"
  expect ratify(split, "--crash a@25") == ratify(split)
}

test "a crash happens in the ballot that covers its tick, even the first tick" with scenarios {
  questions = """
    {sidewalks}
    fallback footway=sidewalk: coast delta
    """
  stdout = """
    Trust is sound: 6 chapters, and no two quorums are disjoint.

    Question: Where are sidewalks mapped?
      Chapter  Vote               Result
      alps     footway=sidewalk   stuck: no quorum voted the same way
      baltic   footway=sidewalk   stuck: no quorum voted the same way
      coast    sidewalk:both=yes  stuck: no quorum voted the same way
      delta    sidewalk:both=yes  stuck: no quorum voted the same way
      fjords   footway=sidewalk   stuck: no quorum voted the same way
      isles    footway=sidewalk   stuck: no quorum voted the same way
    Nothing was confirmed. Settled at tick 5, with 0 of 60 messages lost.

      Tick  Chapter  Event
         0  alps     voted for footway=sidewalk
         0  baltic   voted for footway=sidewalk
         0  coast    voted for sidewalk:both=yes
         0  delta    voted for sidewalk:both=yes
         0  fjords   voted for footway=sidewalk
         0  isles    voted for footway=sidewalk

    Ballot 2, from tick 6: footway=sidewalk
      Chapter  Vote              Result
      alps     footway=sidewalk  confirmed footway=sidewalk by quorum \{alps, baltic, coast}
      baltic   footway=sidewalk  confirmed footway=sidewalk by quorum \{baltic, coast, delta}
      coast    footway=sidewalk  confirmed footway=sidewalk by quorum \{baltic, coast, delta}
      delta    footway=sidewalk  accepted footway=sidewalk by quorum \{alps, coast, delta}, then crashed at tick 12
      fjords   footway=sidewalk  confirmed footway=sidewalk by quorum \{baltic, coast, delta, fjords}
      isles    -                 crashed at tick 6
    4 of 6 confirmed footway=sidewalk. Settled at tick 16, with 0 of 85 messages lost.
    The crash of fjords at tick 99 came too late to happen.

      Tick  Chapter  Event
         6  isles    crashed
         6  alps     voted for footway=sidewalk
         6  baltic   voted for footway=sidewalk
         6  coast    voted for footway=sidewalk
         6  delta    voted for footway=sidewalk
         6  fjords   voted for footway=sidewalk
         8  baltic   accepted footway=sidewalk by quorum \{baltic, coast, delta}
         8  coast    accepted footway=sidewalk by quorum \{alps, coast, delta}
         8  delta    accepted footway=sidewalk by quorum \{alps, coast, delta}
        11  alps     accepted footway=sidewalk by quorum \{alps, baltic, coast}
        11  fjords   accepted footway=sidewalk by quorum \{alps, baltic, coast, fjords}
        12  delta    crashed
        12  alps     confirmed footway=sidewalk by quorum \{alps, baltic, coast}
        13  baltic   confirmed footway=sidewalk by quorum \{baltic, coast, delta}
        13  coast    confirmed footway=sidewalk by quorum \{baltic, coast, delta}
        13  fjords   confirmed footway=sidewalk by quorum \{baltic, coast, delta, fjords}

    """
  expect ratify(
    six_chapters + questions,
    "--loss 0 --crash isles@6 --crash delta@12 --crash fjords@99 --trace",
  ) == CommandResult { stdout }
}
