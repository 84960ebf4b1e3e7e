// When a fallback gets a further ballot, and who votes in it.
import server/scenarios { CommandResult }
import ../main { ratify }
import ./councils { cobbles, sidewalks, six_chapters }

test "a fallback gets a further ballot after a split vote, but not after a confirmed one"
    with scenarios {
  questions = """
    {cobbles}
    fallback surface=cobblestone: alps baltic

    {sidewalks}
    fallback footway=sidewalk: coast delta
    """
  stdout = """
    Trust is sound: 6 chapters, and no two quorums are disjoint.

    Question: How are cobbled streets tagged?
      Chapter  Vote                 Result
      alps     surface=sett         confirmed surface=sett by quorum \{alps, baltic, coast}
      baltic   surface=sett         confirmed surface=sett by quorum \{alps, baltic, coast}
      coast    surface=sett         confirmed surface=sett by quorum \{alps, baltic, coast}
      delta    surface=cobblestone  confirmed surface=sett by quorum \{baltic, coast, delta}
      fjords   surface=sett         confirmed surface=sett by quorum \{alps, baltic, delta, fjords}
      isles    -                    confirmed surface=sett by quorum \{baltic, coast, delta, fjords, isles}
    6 of 6 confirmed surface=sett. Settled at tick 20, with 26 of 170 messages lost.

    Question: Where are sidewalks mapped?
      Chapter  Vote               Result
      alps     footway=sidewalk   stuck: no quorum voted the same way
      baltic   footway=sidewalk   stuck: no quorum voted the same way
      coast    sidewalk:both=yes  stuck: no quorum voted the same way
      delta    sidewalk:both=yes  stuck: no quorum voted the same way
      fjords   footway=sidewalk   stuck: no quorum voted the same way
      isles    footway=sidewalk   stuck: no quorum voted the same way
    Nothing was confirmed. Settled at tick 10, with 14 of 90 messages lost.

    Ballot 2, from tick 11: footway=sidewalk
      Chapter  Vote              Result
      alps     footway=sidewalk  confirmed footway=sidewalk by quorum \{alps, coast, delta}
      baltic   footway=sidewalk  confirmed footway=sidewalk by quorum \{alps, baltic, coast}
      coast    footway=sidewalk  confirmed footway=sidewalk by quorum \{baltic, coast, delta}
      delta    footway=sidewalk  confirmed footway=sidewalk by quorum \{alps, coast, delta}
      fjords   footway=sidewalk  confirmed footway=sidewalk by quorum \{baltic, coast, delta, fjords}
      isles    footway=sidewalk  confirmed footway=sidewalk by quorum \{alps, baltic, coast, fjords, isles}
    6 of 6 confirmed footway=sidewalk. Settled at tick 23, with 20 of 110 messages lost.

    """
  expect ratify(six_chapters + questions) == CommandResult { stdout }
}

test "each ballot has its own trace, and a compromise with no voters can win" with scenarios {
  questions = """
    {sidewalks}
    proposal sidewalk=separate:
    fallback sidewalk:both=yes: fjords
    fallback sidewalk=separate: alps coast delta
    fallback footway=sidewalk: coast
    """
  stdout = """
    Trust is sound: 6 chapters, and no two quorums are disjoint.

    Question: Where are sidewalks mapped?
      Chapter  Vote               Result
      alps     footway=sidewalk   stuck: no quorum voted the same way
      baltic   footway=sidewalk   stuck: no quorum voted the same way
      coast    sidewalk:both=yes  stuck: no quorum voted the same way
      delta    sidewalk:both=yes  stuck: no quorum voted the same way
      fjords   footway=sidewalk   stuck: no quorum voted the same way
      isles    footway=sidewalk   stuck: no quorum voted the same way
    Nothing was confirmed. Settled at tick 5, with 0 of 60 messages lost.

      Tick  Chapter  Event
         0  alps     voted for footway=sidewalk
         0  baltic   voted for footway=sidewalk
         0  coast    voted for sidewalk:both=yes
         0  delta    voted for sidewalk:both=yes
         0  fjords   voted for footway=sidewalk
         0  isles    voted for footway=sidewalk

    Ballot 2, from tick 6: sidewalk:both=yes
      Chapter  Vote               Result
      alps     -                  stuck: no quorum voted the same way
      baltic   -                  stuck: no quorum voted the same way
      coast    sidewalk:both=yes  stuck: no quorum voted the same way
      delta    sidewalk:both=yes  stuck: no quorum voted the same way
      fjords   sidewalk:both=yes  stuck: no quorum voted the same way
      isles    -                  stuck: no quorum voted the same way
    Nothing was confirmed. Settled at tick 11, with 0 of 60 messages lost.

      Tick  Chapter  Event
         6  coast    voted for sidewalk:both=yes
         6  delta    voted for sidewalk:both=yes
         6  fjords   voted for sidewalk:both=yes

    Ballot 3, from tick 12: sidewalk=separate
      Chapter  Vote               Result
      alps     sidewalk=separate  confirmed sidewalk=separate by quorum \{alps, coast, delta}
      baltic   -                  confirmed sidewalk=separate by quorum \{baltic, coast, delta}
      coast    sidewalk=separate  confirmed sidewalk=separate by quorum \{alps, coast, delta}
      delta    sidewalk=separate  confirmed sidewalk=separate by quorum \{baltic, coast, delta}
      fjords   -                  confirmed sidewalk=separate by quorum \{alps, coast, delta, fjords}
      isles    -                  confirmed sidewalk=separate by quorum \{alps, baltic, coast, fjords, isles}
    6 of 6 confirmed sidewalk=separate. Settled at tick 24, with 0 of 115 messages lost.

      Tick  Chapter  Event
        12  alps     voted for sidewalk=separate
        12  coast    voted for sidewalk=separate
        12  delta    voted for sidewalk=separate
        14  coast    accepted sidewalk=separate by quorum \{alps, coast, delta}
        14  delta    accepted sidewalk=separate by quorum \{alps, coast, delta}
        17  alps     accepted sidewalk=separate by quorum \{alps, coast, delta}
        18  alps     confirmed sidewalk=separate by quorum \{alps, coast, delta}
        19  baltic   accepted sidewalk=separate by blocking set \{coast, delta}
        19  baltic   confirmed sidewalk=separate by quorum \{baltic, coast, delta}
        19  fjords   accepted sidewalk=separate by blocking set \{coast, delta}
        19  isles    accepted sidewalk=separate by blocking set \{coast}
        20  fjords   confirmed sidewalk=separate by quorum \{alps, coast, delta, fjords}
        21  delta    confirmed sidewalk=separate by quorum \{baltic, coast, delta}
        22  coast    confirmed sidewalk=separate by quorum \{alps, coast, delta}
        23  isles    confirmed sidewalk=separate by quorum \{alps, baltic, coast, fjords, isles}

    """
  expect ratify(six_chapters + questions, "--loss 0 --trace") == CommandResult { stdout }
}

test "a chapter votes for what it accepted in an earlier ballot" with scenarios {
  questions = """
    question Where are sidewalks mapped?
    proposal footway=sidewalk: alps baltic coast
    proposal sidewalk:both=yes: delta fjords isles
    fallback sidewalk:both=yes: alps baltic
    fallback footway=sidewalk: delta
    """
  stdout = """
    Trust is sound: 6 chapters, and no two quorums are disjoint.

    Question: Where are sidewalks mapped?
      Chapter  Vote               Result
      alps     footway=sidewalk   stuck: crashes keep \{alps, baltic, delta} from accepting
      baltic   footway=sidewalk   stuck: crashes keep \{alps, baltic, delta} from accepting
      coast    footway=sidewalk   accepted footway=sidewalk by quorum \{alps, baltic, coast}, then crashed at tick 5
      delta    sidewalk:both=yes  stuck: crashes keep \{alps, baltic, delta} from accepting
      fjords   sidewalk:both=yes  stuck: crashes keep \{alps, baltic, delta, fjords} from accepting
      isles    sidewalk:both=yes  accepted footway=sidewalk by blocking set \{coast}, then stuck: each of its quorums has a crashed chapter
    Nothing was confirmed. Settled at tick 39, with 136 of 215 messages lost.

    No ballot on sidewalk:both=yes: the running chapters can't rule out that quorum \{alps, baltic, coast} voted for footway=sidewalk.

    Ballot 2, from tick 40: footway=sidewalk
      Chapter  Vote              Result
      alps     footway=sidewalk  confirmed footway=sidewalk by quorum \{alps, baltic, delta}
      baltic   footway=sidewalk  confirmed footway=sidewalk by quorum \{alps, baltic, delta}
      coast    -                 absent
      delta    footway=sidewalk  confirmed footway=sidewalk by quorum \{alps, baltic, delta}
      fjords   -                 confirmed footway=sidewalk by quorum \{alps, baltic, delta, fjords}
      isles    footway=sidewalk  accepted footway=sidewalk by blocking set \{fjords}, then stuck: each of its quorums has a crashed chapter
    4 of 6 confirmed footway=sidewalk. Settled at tick 109, with 217 of 370 messages lost.

    """
  expect ratify(six_chapters + questions, "--loss 60 --seed 29 --crash coast@5")
    == CommandResult { stdout }
}
