// A doubt doesn't stop a fallback that lists every chapter, but another proposal's acceptance does.
import server/scenarios { CommandResult }
import ../main { ratify }
import ./councils { sidewalks, six_chapters }

test "a compromise that everyone backs gets its ballot despite a doubt" with scenarios {
  questions = """
    {sidewalks}
    proposal sidewalk=separate:
    fallback sidewalk=separate: alps baltic coast delta fjords isles
    """
  stdout = """
    Trust is sound: 6 chapters, and no two quorums are disjoint.

    Question: Where are sidewalks mapped?
      Chapter  Vote               Result
      alps     footway=sidewalk   stuck: no quorum voted the same way
      baltic   footway=sidewalk   stuck: no quorum voted the same way
      coast    sidewalk:both=yes  stuck: no quorum voted the same way
      delta    -                  crashed at tick 0
      fjords   footway=sidewalk   stuck: no quorum voted the same way
      isles    footway=sidewalk   stuck: no quorum voted the same way
    Nothing was confirmed. Settled at tick 10, with 12 of 75 messages lost.

    Ballot 2, from tick 11: sidewalk=separate
      Chapter  Vote               Result
      alps     sidewalk=separate  confirmed sidewalk=separate by quorum \{alps, baltic, coast}
      baltic   sidewalk=separate  confirmed sidewalk=separate by quorum \{alps, baltic, coast}
      coast    sidewalk=separate  confirmed sidewalk=separate by quorum \{alps, baltic, coast}
      delta    -                  absent
      fjords   sidewalk=separate  confirmed sidewalk=separate by quorum \{alps, baltic, coast, fjords}
      isles    sidewalk=separate  confirmed sidewalk=separate by quorum \{alps, baltic, coast, fjords, isles}
    5 of 6 confirmed sidewalk=separate. Settled at tick 36, with 26 of 165 messages lost.

    """
  expect ratify(six_chapters + questions, "--crash delta@0") == CommandResult { stdout }
}

test "a proposal's own voters count toward a unanimous fallback" with scenarios {
  questions = """
    {sidewalks}
    fallback sidewalk:both=yes: alps baltic fjords isles
    fallback footway=sidewalk: coast
    """
  stdout = """
    Trust is sound: 6 chapters, and no two quorums are disjoint.

    Question: Where are sidewalks mapped?
      Chapter  Vote               Result
      alps     footway=sidewalk   stuck: no quorum voted the same way
      baltic   footway=sidewalk   stuck: no quorum voted the same way
      coast    sidewalk:both=yes  stuck: no quorum voted the same way
      delta    sidewalk:both=yes  crashed at tick 3
      fjords   footway=sidewalk   stuck: no quorum voted the same way
      isles    footway=sidewalk   stuck: no quorum voted the same way
    Nothing was confirmed. Settled at tick 5, with 0 of 55 messages lost.

      Tick  Chapter  Event
         0  alps     voted for footway=sidewalk
         0  baltic   voted for footway=sidewalk
         0  coast    voted for sidewalk:both=yes
         0  delta    voted for sidewalk:both=yes
         0  fjords   voted for footway=sidewalk
         0  isles    voted for footway=sidewalk
         3  delta    crashed

    Ballot 2, from tick 6: sidewalk:both=yes
      Chapter  Vote               Result
      alps     sidewalk:both=yes  confirmed sidewalk:both=yes by quorum \{alps, baltic, coast}
      baltic   sidewalk:both=yes  confirmed sidewalk:both=yes by quorum \{alps, baltic, coast}
      coast    sidewalk:both=yes  confirmed sidewalk:both=yes by quorum \{alps, baltic, coast}
      delta    -                  absent
      fjords   sidewalk:both=yes  confirmed sidewalk:both=yes by quorum \{alps, baltic, coast, fjords}
      isles    sidewalk:both=yes  confirmed sidewalk:both=yes by quorum \{alps, baltic, coast, fjords, isles}
    5 of 6 confirmed sidewalk:both=yes. Settled at tick 16, with 0 of 85 messages lost.

      Tick  Chapter  Event
         6  alps     voted for sidewalk:both=yes
         6  baltic   voted for sidewalk:both=yes
         6  coast    voted for sidewalk:both=yes
         6  fjords   voted for sidewalk:both=yes
         6  isles    voted for sidewalk:both=yes
         9  baltic   accepted sidewalk:both=yes by quorum \{alps, baltic, coast}
        10  coast    accepted sidewalk:both=yes by quorum \{alps, baltic, coast}
        11  alps     accepted sidewalk:both=yes by quorum \{alps, baltic, coast}
        11  fjords   accepted sidewalk:both=yes by quorum \{alps, baltic, coast, fjords}
        11  isles    accepted sidewalk:both=yes by quorum \{alps, baltic, coast, fjords, isles}
        14  alps     confirmed sidewalk:both=yes by quorum \{alps, baltic, coast}
        14  coast    confirmed sidewalk:both=yes by quorum \{alps, baltic, coast}
        14  isles    confirmed sidewalk:both=yes by quorum \{alps, baltic, coast, fjords, isles}
        15  baltic   confirmed sidewalk:both=yes by quorum \{alps, baltic, coast}
        16  fjords   confirmed sidewalk:both=yes by quorum \{alps, baltic, coast, fjords}

    """
  expect ratify(six_chapters + questions, "--loss 0 --crash delta@3 --trace")
    == CommandResult { stdout }
}

test "a fallback that leaves out only a crashed chapter is ordinary, so a doubt skips it"
    with scenarios {
  questions = """
    {sidewalks}
    proposal sidewalk=separate:
    fallback sidewalk=separate: alps baltic coast fjords isles
    """
  stdout = """
    Trust is sound: 6 chapters, and no two quorums are disjoint.

    Question: Where are sidewalks mapped?
      Chapter  Vote               Result
      alps     footway=sidewalk   stuck: no quorum voted the same way
      baltic   footway=sidewalk   stuck: no quorum voted the same way
      coast    sidewalk:both=yes  stuck: no quorum voted the same way
      delta    -                  crashed at tick 0
      fjords   footway=sidewalk   stuck: no quorum voted the same way
      isles    footway=sidewalk   stuck: no quorum voted the same way
    Nothing was confirmed. Settled at tick 10, with 12 of 75 messages lost.

    No ballot on sidewalk=separate: the running chapters can't rule out that quorum \{alps, baltic, delta} voted for footway=sidewalk.

    """
  expect ratify(six_chapters + questions, "--crash delta@0") == CommandResult { stdout }
}

test "a unanimous ballot keeps its turn, and a late crash follows it" with scenarios {
  questions = """
    question Where are sidewalks mapped?
    proposal footway=sidewalk: alps baltic fjords
    proposal sidewalk:both=yes: coast delta
    proposal sidewalk=separate:
    fallback sidewalk:both=yes: alps baltic fjords
    fallback sidewalk=separate: alps baltic coast delta fjords isles
    """
  stdout = """
    Trust is sound: 6 chapters, and no two quorums are disjoint.

    Question: Where are sidewalks mapped?
      Chapter  Vote               Result
      alps     footway=sidewalk   stuck: no quorum voted the same way
      baltic   footway=sidewalk   stuck: no quorum voted the same way
      coast    sidewalk:both=yes  stuck: no quorum voted the same way
      delta    -                  crashed at tick 0
      fjords   footway=sidewalk   stuck: no quorum voted the same way
      isles    -                  stuck: no quorum voted the same way
    Nothing was confirmed. Settled at tick 10, with 12 of 75 messages lost.

    No ballot on sidewalk:both=yes: the running chapters can't rule out that quorum \{alps, baltic, delta} voted for footway=sidewalk.

    Ballot 2, from tick 11: sidewalk=separate
      Chapter  Vote               Result
      alps     sidewalk=separate  confirmed sidewalk=separate by quorum \{alps, baltic, coast}
      baltic   sidewalk=separate  confirmed sidewalk=separate by quorum \{alps, baltic, coast}
      coast    sidewalk=separate  confirmed sidewalk=separate by quorum \{alps, baltic, coast}
      delta    -                  absent
      fjords   sidewalk=separate  confirmed sidewalk=separate by quorum \{alps, baltic, coast, fjords}
      isles    sidewalk=separate  confirmed sidewalk=separate by quorum \{alps, baltic, coast, fjords, isles}
    5 of 6 confirmed sidewalk=separate. Settled at tick 36, with 26 of 165 messages lost.
    The crash of isles at tick 500 came too late to happen.

    """
  expect ratify(six_chapters + questions, "--crash delta@0 --crash isles@500")
    == CommandResult { stdout }
}

test "a stuck unanimous ballot clears no doubt, so the next ordinary fallback is skipped"
    with scenarios {
  questions = """
    {sidewalks}
    proposal sidewalk=separate:
    fallback sidewalk=separate: alps baltic coast delta fjords isles
    fallback sidewalk:both=yes: alps
    """
  stdout = """
    Trust is sound: 6 chapters, and no two quorums are disjoint.

    Question: Where are sidewalks mapped?
      Chapter  Vote               Result
      alps     footway=sidewalk   stuck: no quorum voted the same way
      baltic   footway=sidewalk   stuck: no quorum voted the same way
      coast    sidewalk:both=yes  stuck: no quorum voted the same way
      delta    -                  crashed at tick 0
      fjords   footway=sidewalk   stuck: no quorum voted the same way
      isles    footway=sidewalk   stuck: no quorum voted the same way
    Nothing was confirmed. Settled at tick 10, with 12 of 75 messages lost.

    Ballot 2, from tick 11: sidewalk=separate
      Chapter  Vote               Result
      alps     sidewalk=separate  stuck: each of its quorums has a crashed chapter
      baltic   sidewalk=separate  stuck: each of its quorums has a crashed chapter
      coast    -                  crashed at tick 11
      delta    -                  absent
      fjords   sidewalk=separate  stuck: each of its quorums has a crashed chapter
      isles    sidewalk=separate  stuck: each of its quorums has a crashed chapter
    Nothing was confirmed. Settled at tick 21, with 7 of 60 messages lost.

    No ballot on sidewalk:both=yes: the running chapters can't rule out that quorum \{alps, baltic, delta} voted for footway=sidewalk.

    """
  expect ratify(six_chapters + questions, "--crash delta@0 --crash coast@11")
    == CommandResult { stdout }
}

test "a unanimous fallback prints nothing after a confirmation" with scenarios {
  questions = """
    question Where are sidewalks mapped?
    proposal footway=sidewalk: alps baltic coast fjords isles
    proposal sidewalk:both=yes: delta
    proposal sidewalk=separate:
    fallback sidewalk=separate: alps baltic coast delta fjords isles
    """
  stdout = """
    Trust is sound: 6 chapters, and no two quorums are disjoint.

    Question: Where are sidewalks mapped?
      Chapter  Vote              Result
      alps     footway=sidewalk  confirmed footway=sidewalk by quorum \{alps, baltic, coast}
      baltic   footway=sidewalk  confirmed footway=sidewalk by quorum \{alps, baltic, coast}
      coast    footway=sidewalk  confirmed footway=sidewalk by quorum \{alps, baltic, coast}
      delta    -                 crashed at tick 0
      fjords   footway=sidewalk  confirmed footway=sidewalk by quorum \{alps, baltic, coast, fjords}
      isles    footway=sidewalk  confirmed footway=sidewalk by quorum \{alps, baltic, coast, fjords, isles}
    5 of 6 confirmed footway=sidewalk. Settled at tick 25, with 26 of 165 messages lost.

    """
  expect ratify(six_chapters + questions, "--crash delta@0") == CommandResult { stdout }
}

// With these options, ballot 1 settles at tick 39, and only coast and isles have accepted x.
const half_accepted = """
  question Q
  proposal x: alps baltic coast
  proposal y: delta fjords isles
  fallback y: alps baltic coast
  """
const half_accepting = "--loss 60 --seed 29 --crash coast@5"

test "a unanimous fallback is skipped once another proposal has been accepted" with scenarios {
  ending = """
    Nothing was confirmed. Settled at tick 39, with 136 of 215 messages lost.
    The crash of delta at tick 500 came too late to happen.

    No ballot on y: coast has already accepted x.

    """
  stdout = ratify(six_chapters + half_accepted, "{half_accepting} --crash delta@500").stdout
  expect stdout.count("accepted x by") == 2 and stdout.ends_with(ending)
}

test "after a rival's acceptance, even a unanimous ballot that would accept nothing is skipped"
    with scenarios {
  tick = each(40, 41, 46)
  ending = """
    The crash of delta at tick {tick} came too late to happen.

    No ballot on y: coast has already accepted x.

    """
  stdout = ratify(six_chapters + half_accepted, "{half_accepting} --crash delta@{tick}").stdout
  expect stdout.count("accepted x by") == 2 and not stdout.contains("Ballot 2")
  expect stdout.ends_with(ending)
  expect not stdout.contains("accepted y") and not stdout.contains("confirmed y")
}

test "a unanimous fallback's skip names the acceptance, and not a doubt about another proposal"
    with scenarios {
  council = """
    chapter a: b | c
    chapter b: a | c
    chapter c: a | b
    question Q
    proposal x: b
    proposal y: a c
    proposal z:
    fallback z: a b c
    """
  stdout = """
    Trust is sound: 3 chapters, and no two quorums are disjoint.

    Question: Q
      Chapter  Vote  Result
      a        y     accepted y by quorum \{a, c}, then stuck: crashes keep \{b} from accepting
      b        x     stuck: crashes keep \{b} from accepting
      c        y     crashed at tick 2
    Nothing was confirmed. Settled at tick 7, with 5 of 12 messages lost.

    No ballot on z: a has already accepted y.

    """
  expect ratify(council, "--loss 50 --seed 938 --crash c@2") == CommandResult { stdout }
}

test "a crashed chapter's acceptance stops a unanimous fallback, and a doubt an ordinary one"
    with scenarios {
  questions = """
    question Q
    proposal x: alps baltic coast
    proposal y: delta fjords isles
    proposal z:
    fallback y: alps baltic coast
    fallback z: alps baltic delta
    """
  stdout = """
    Trust is sound: 6 chapters, and no two quorums are disjoint.

    Question: Q
      Chapter  Vote  Result
      alps     x     stuck: crashes keep \{alps, baltic, delta} from accepting
      baltic   x     stuck: crashes keep \{alps, baltic, delta} from accepting
      coast    x     accepted x by quorum \{alps, baltic, coast}, then crashed at tick 5
      delta    y     stuck: crashes keep \{alps, baltic, delta} from accepting
      fjords   y     stuck: crashes keep \{alps, baltic, delta, fjords} from accepting
      isles    y     accepted x by blocking set \{coast}, then stuck: each of its quorums has a crashed chapter
    Nothing was confirmed. Settled at tick 39, with 136 of 215 messages lost.
    The crash of delta at tick 40 came too late to happen.

    No ballot on y: coast has already accepted x.

    No ballot on z: the running chapters can't rule out that quorum \{alps, baltic, coast} voted for x.

    """
  expect ratify(six_chapters + questions, "{half_accepting} --crash delta@40")
    == CommandResult { stdout }
}

test "an acceptance is still named after a ballot from which its chapter was absent"
    with scenarios {
  text = six_chapters + half_accepted.replace("fallback y", "fallback x:\nfallback y")
  stdout = ratify(text, half_accepting).stdout
  expect stdout.contains("Ballot 2, from tick 40: x") and stdout.count("accepted x by") == 2
  expect stdout.ends_with("\nNo ballot on y: coast has already accepted x.\n")
}
