// An ordinary fallback is skipped while another proposal is in doubt.
import server/scenarios { CommandResult }
import ../main { ratify }
import ./councils { sidewalks, six_chapters }

test "a doubt skips a rival's fallback but not its own, whose ballot shows who is absent"
    with scenarios {
  questions = """
    {sidewalks}
    fallback sidewalk:both=yes: alps baltic
    fallback footway=sidewalk: coast
    """
  stdout = """
    Trust is sound: 6 chapters, and no two quorums are disjoint.

    Question: Where are sidewalks mapped?
      Chapter  Vote               Result
      alps     footway=sidewalk   stuck: no quorum voted the same way
      baltic   footway=sidewalk   stuck: no quorum voted the same way
      coast    sidewalk:both=yes  stuck: no quorum voted the same way
      delta    -                  crashed at tick 0
      fjords   footway=sidewalk   stuck: no quorum voted the same way
      isles    footway=sidewalk   stuck: no quorum voted the same way
    Nothing was confirmed. Settled at tick 10, with 12 of 75 messages lost.

    No ballot on sidewalk:both=yes: the running chapters can't rule out that quorum \{alps, baltic, delta} voted for footway=sidewalk.

    Ballot 2, from tick 11: footway=sidewalk
      Chapter  Vote              Result
      alps     footway=sidewalk  confirmed footway=sidewalk by quorum \{alps, baltic, coast}
      baltic   footway=sidewalk  confirmed footway=sidewalk by quorum \{alps, baltic, coast}
      coast    footway=sidewalk  confirmed footway=sidewalk by quorum \{alps, baltic, coast}
      delta    -                 absent
      fjords   footway=sidewalk  confirmed footway=sidewalk by quorum \{alps, baltic, coast, fjords}
      isles    footway=sidewalk  confirmed footway=sidewalk by quorum \{alps, baltic, coast, fjords, isles}
    5 of 6 confirmed footway=sidewalk. Settled at tick 36, with 26 of 165 messages lost.

    """
  expect ratify(six_chapters + questions, "--crash delta@0") == CommandResult { stdout }
}

test "a further ballot can leave a doubt, and a late crash follows the last one held"
    with scenarios {
  questions = """
    question Where are sidewalks mapped?
    proposal footway=sidewalk: alps fjords
    proposal sidewalk:both=yes: baltic isles
    proposal sidewalk=separate: coast
    fallback footway=sidewalk: baltic
    fallback sidewalk:both=yes: alps coast
    fallback sidewalk=separate:
    """
  stdout = """
    Trust is sound: 6 chapters, and no two quorums are disjoint.

    Question: Where are sidewalks mapped?
      Chapter  Vote               Result
      alps     footway=sidewalk   stuck: no quorum voted the same way
      baltic   sidewalk:both=yes  stuck: no quorum voted the same way
      coast    sidewalk=separate  stuck: no quorum voted the same way
      delta    -                  crashed at tick 2
      fjords   footway=sidewalk   stuck: no quorum voted the same way
      isles    sidewalk:both=yes  stuck: no quorum voted the same way
    Nothing was confirmed. Settled at tick 10, with 12 of 80 messages lost.

    Ballot 2, from tick 11: footway=sidewalk
      Chapter  Vote              Result
      alps     footway=sidewalk  stuck: no quorum voted the same way
      baltic   footway=sidewalk  stuck: no quorum voted the same way
      coast    -                 stuck: no quorum voted the same way
      delta    -                 absent
      fjords   footway=sidewalk  stuck: no quorum voted the same way
      isles    -                 stuck: no quorum voted the same way
    Nothing was confirmed. Settled at tick 21, with 12 of 75 messages lost.
    The crash of isles at tick 500 came too late to happen.

    No ballot on sidewalk:both=yes: the running chapters can't rule out that quorum \{alps, baltic, delta} voted for footway=sidewalk.

    No ballot on sidewalk=separate: the running chapters can't rule out that quorum \{alps, baltic, delta} voted for footway=sidewalk.

    """
  expect ratify(six_chapters + questions, "--crash delta@2 --crash isles@500")
    == CommandResult { stdout }
}

test "an ordinary fallback's skip names the first other proposal in the file that's in doubt"
    with scenarios {
  council = """
    chapter alps: 2 of baltic coast delta
    chapter baltic: 2 of alps coast delta
    chapter coast: 2 of alps baltic delta
    chapter delta: 2 of alps baltic coast

    question Q
    proposal x:
    proposal y: baltic
    proposal z: alps
    fallback y: alps
    fallback z: baltic
    fallback x:
    """
  stdout = """
    Trust is sound: 4 chapters, and no two quorums are disjoint.

    Question: Q
      Chapter  Vote  Result
      alps     z     stuck: each of its quorums has a crashed chapter
      baltic   y     stuck: each of its quorums has a crashed chapter
      coast    -     crashed at tick 0
      delta    -     crashed at tick 0
    Nothing was confirmed. Settled at tick 6, with 2 of 12 messages lost.

    No ballot on y: the running chapters can't rule out that quorum \{alps, coast, delta} voted for z.

    No ballot on z: the running chapters can't rule out that quorum \{baltic, coast, delta} voted for y.

    No ballot on x: the running chapters can't rule out that quorum \{baltic, coast, delta} voted for y.

    """
  expect ratify(council, "--crash coast@0 --crash delta@0") == CommandResult { stdout }
}

test "doubt takes no account of a crashed chapter's vote, even one that was heard" with scenarios {
  council = """
    chapter a: b | c
    chapter b: a | c
    chapter c: a | b

    question Q
    proposal x: b
    proposal y: a c
    fallback y:
    """
  stdout = """
    Trust is sound: 3 chapters, and no two quorums are disjoint.

    Question: Q
      Chapter  Vote  Result
      a        y     accepted y by quorum \{a, c}, then stuck: crashes keep \{b} from accepting
      b        x     stuck: crashes keep \{b} from accepting
      c        y     crashed at tick 2
    Nothing was confirmed. Settled at tick 7, with 5 of 12 messages lost.

    No ballot on y: the running chapters can't rule out that quorum \{b, c} voted for x.

    """
  expect ratify(council, "--loss 50 --seed 938 --crash c@2") == CommandResult { stdout }
}
