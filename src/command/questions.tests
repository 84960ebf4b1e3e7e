// Each question has a vote of its own, which the file's other questions don't affect.
import server/scenarios { CommandResult }
import ../main { ratify }
import ./councils { six_chapters, trio }

test "each question's confirmations, quorums and stuck votes are printed" with scenarios {
  stdout = """
    Trust is sound: 3 chapters, and no two quorums are disjoint.

    Question: Paths
      Chapter  Vote  Result
      a        y     confirmed y by quorum \{a, b}
      b        y     confirmed y by quorum \{a, b}
      c        x     confirmed y by quorum \{a, b, c}
    3 of 3 confirmed y. Settled at tick 20, with 4 of 36 messages lost.

    Question: Tracks
      Chapter  Vote  Result
      a        x     stuck: no quorum voted the same way
      b        y     stuck: no quorum voted the same way
      c        -     stuck: no quorum voted the same way
    Nothing was confirmed. Settled at tick 6, with 2 of 12 messages lost.

    """
  expect ratify(trio) == CommandResult { stdout }
}

test "the seed and the loss reach the network" with scenarios {
  expect ratify(trio, "--seed 2").stdout != ratify(trio).stdout
  expect ratify(trio, "--loss 0").stdout.count("with 0 of") == 2
  expect ratify(trio, "--loss 100") == CommandResult {
    exit_code: 2,
    stderr: "ratify: --loss: has to be from 0 to 99 (see --help)\n",
  }
}

test "a stuck question is just as stuck below another" with scenarios {
  questions = """
    question P
    proposal ref=A1: alps baltic delta
    proposal ref=A 1: coast fjords

    question Q
    proposal x: alps baltic coast

    """
  stdout = """
    Trust is sound: 6 chapters, and no two quorums are disjoint.

    Question: P
      Chapter  Vote     Result
      alps     ref=A1   confirmed ref=A1 by quorum \{alps, baltic, delta}
      baltic   ref=A1   confirmed ref=A1 by quorum \{alps, baltic, delta}
      coast    ref=A 1  crashed at tick 1
      delta    ref=A1   confirmed ref=A1 by quorum \{alps, baltic, delta}
      fjords   ref=A 1  confirmed ref=A1 by quorum \{alps, baltic, delta, fjords}
      isles    -        accepted ref=A1 by blocking set \{fjords}, then stuck: each of its quorums has a crashed chapter
    4 of 6 confirmed ref=A1. Settled at tick 31, with 33 of 200 messages lost.

    Question: Q
      Chapter  Vote  Result
      alps     x     stuck: crashes keep \{alps, delta} from accepting
      baltic   x     accepted x by quorum \{alps, baltic, coast}, then stuck: crashes keep \{alps, delta} from accepting
      coast    x     crashed at tick 1
      delta    -     stuck: crashes keep \{alps, delta} from accepting
      fjords   -     stuck: crashes keep \{alps, delta, fjords} from accepting
      isles    -     stuck: each of its quorums has a crashed chapter
    Nothing was confirmed. Settled at tick 8, with 7 of 60 messages lost.

    """
  text = "{six_chapters}\n{questions}".replace("\n", "\r\n")
  expect ratify(text, "--crash coast@1") == CommandResult { stdout }
}

test "each question has its own proposals and fallbacks, and may come above its chapters"
    with scenarios {
  council = """
    question Fords # on roads
    proposal ford=yes: alps baltic
    proposal highway=ford: coast delta
    fallback ford=yes: coast

    question Fords # on paths
    proposal highway=ford: coast delta
    proposal ford=yes: alps baltic
    fallback ford=yes:
    fallback highway=ford: alps

    chapter alps: 2 of baltic coast delta
    chapter baltic: 2 of alps coast delta
    chapter coast: 2 of alps baltic delta
    chapter delta: 2 of alps baltic coast
    """
  stdout = """
    Trust is sound: 4 chapters, and no two quorums are disjoint.

    Question: Fords # on roads
      Chapter  Vote          Result
      alps     ford=yes      stuck: no quorum voted the same way
      baltic   ford=yes      stuck: no quorum voted the same way
      coast    highway=ford  stuck: no quorum voted the same way
      delta    highway=ford  stuck: no quorum voted the same way
    Nothing was confirmed. Settled at tick 5, with 0 of 24 messages lost.

    Ballot 2, from tick 6: ford=yes
      Chapter  Vote      Result
      alps     ford=yes  confirmed ford=yes by quorum \{alps, baltic, coast}
      baltic   ford=yes  confirmed ford=yes by quorum \{alps, baltic, coast}
      coast    ford=yes  confirmed ford=yes by quorum \{alps, baltic, coast}
      delta    -         confirmed ford=yes by quorum \{alps, baltic, delta}
    4 of 4 confirmed ford=yes. Settled at tick 19, with 0 of 45 messages lost.

    Question: Fords # on paths
      Chapter  Vote          Result
      alps     ford=yes      stuck: no quorum voted the same way
      baltic   ford=yes      stuck: no quorum voted the same way
      coast    highway=ford  stuck: no quorum voted the same way
      delta    highway=ford  stuck: no quorum voted the same way
    Nothing was confirmed. Settled at tick 5, with 0 of 24 messages lost.

    Ballot 2, from tick 6: ford=yes
      Chapter  Vote      Result
      alps     ford=yes  stuck: no quorum voted the same way
      baltic   ford=yes  stuck: no quorum voted the same way
      coast    -         stuck: no quorum voted the same way
      delta    -         stuck: no quorum voted the same way
    Nothing was confirmed. Settled at tick 11, with 0 of 24 messages lost.

    Ballot 3, from tick 12: highway=ford
      Chapter  Vote          Result
      alps     highway=ford  confirmed highway=ford by quorum \{alps, coast, delta}
      baltic   -             confirmed highway=ford by quorum \{baltic, coast, delta}
      coast    highway=ford  confirmed highway=ford by quorum \{alps, coast, delta}
      delta    highway=ford  confirmed highway=ford by quorum \{alps, coast, delta}
    4 of 4 confirmed highway=ford. Settled at tick 24, with 0 of 48 messages lost.

    """
  expect ratify(council, "--loss 0") == CommandResult { stdout }
}
