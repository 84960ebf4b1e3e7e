// How a crash shows in its chapter's row, and in the rows of those that it leaves stuck.
import server/scenarios { CommandResult }
import ../main { ratify }
import ./councils { cobbles, pair, six_chapters, trio }

test "a crash is shown, and a confirmation from before it still counts" with scenarios {
  early = ratify(trio, "--crash c@0").stdout
  expect early.contains("  c        -     crashed at tick 0\n2 of 3 confirmed y.")

  late = ratify("chapter a: a\nchapter b: a\nquestion Q\nproposal x: a", "--crash a@1").stdout
  expect late.contains("confirmed x by quorum \{a}, then crashed at tick 1\n")
}

test "a message that reaches a crashed chapter isn't counted as lost" with scenarios {
  expect ratify(trio, "--loss 0 --crash c@0").stdout.count("with 0 of") == 2
}

test "a chapter whose quorums have all crashed is stuck, even if it has accepted" with scenarios {
  stdout = ratify(trio, "--crash b@1 --loss 0").stdout
  expect stdout.contains(
    "a        y     accepted y by quorum \{a, b}, then stuck: each of its quorums has a crashed chapter\n"
  )
  expect stdout.contains("a        x     stuck: each of its quorums has a crashed chapter\n")
}

test "a crashed peer can keep an outvoted chapter from coming round" with scenarios {
  // For b to give up its vote, both a and c would have to accept.
  council = """
    chapter a: a
    chapter b: a | c
    chapter c: a
    chapter d: b
    question Q
    proposal x: a c
    proposal y: b
    """
  expect ratify(council).stdout.contains("4 of 4 confirmed x.")
  stdout = ratify(council, "--crash c@0").stdout
  expect stdout.contains("b        y     stuck: crashes keep \{b} from accepting\n")
  expect stdout.contains("d        -     stuck: crashes keep \{b, d} from accepting\n")
}

test "a stuck row names the blocking set behind its acceptance" with scenarios {
  stdout = """
    Trust is sound: 6 chapters, and no two quorums are disjoint.

    Question: How are cobbled streets tagged?
      Chapter  Vote                 Result
      alps     surface=sett         confirmed surface=sett by quorum \{alps, baltic, delta}
      baltic   surface=sett         confirmed surface=sett by quorum \{alps, baltic, delta}
      coast    surface=sett         crashed at tick 2
      delta    surface=cobblestone  confirmed surface=sett by quorum \{alps, baltic, delta}
      fjords   surface=sett         confirmed surface=sett by quorum \{alps, baltic, delta, fjords}
      isles    -                    accepted surface=sett by blocking set \{fjords}, then stuck: each of its quorums has a crashed chapter
    4 of 6 confirmed surface=sett. Settled at tick 14, with 0 of 90 messages lost.

    """
  expect ratify(six_chapters + cobbles, "--loss 0 --crash coast@2") == CommandResult { stdout }
}

test "a crashed chapter's row shows its acceptance, as a stuck one's does" with scenarios {
  stdout = """
    Trust is sound: 2 chapters, and no two quorums are disjoint.

    Question: Fords
      Chapter  Vote      Result
      alps     ford=yes  accepted ford=yes by quorum \{alps, baltic}, then stuck: each of its quorums has a crashed chapter
      baltic   ford=yes  accepted ford=yes by quorum \{alps, baltic}, then crashed at tick 6
    Nothing was confirmed. Settled at tick 6, with 3 of 5 messages lost.

    """
  expect ratify(pair, "--loss 50 --seed 8 --crash baltic@6") == CommandResult { stdout }
}
