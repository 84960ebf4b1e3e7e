// Trust is approved or rejected before any vote is held.
import server/scenarios { CommandResult }
import ../main { ratify }

test "sound trust is approved" with scenarios {
  expect ratify("chapter a: b\nchapter b: a")
    == CommandResult { stdout: "Trust is sound: 2 chapters, and no two quorums are disjoint.\n" }
}

test "two disjoint quorums are rejected, and both are shown" with scenarios {
  stdout = """
    Trust is rejected: these two quorums share no chapter, so they could disagree.
      \{a, b}
      \{c, d}

    """
  expect ratify("chapter a: b\nchapter b: a\nchapter c: a | d\nchapter d: c")
    == CommandResult { exit_code: 1, stdout }
}

test "rejected trust holds no vote" with scenarios {
  outcome = ratify("chapter a: a\nchapter b: b\nquestion Q\nproposal x: a\nproposal y: b")
  expect outcome.exit_code == 1 and not outcome.stdout.contains("Question")
}

test "rejected trust holds no vote, whatever the fallbacks, crashes and options" with scenarios {
  council = """
    chapter alps: baltic
    chapter baltic: alps
    chapter coast: alps delta
    chapter delta: fjords
    chapter fjords: delta

    question Fords
    proposal ford=yes: alps baltic
    proposal highway=ford: delta fjords
    fallback ford=yes: coast delta fjords
    """
  stdout = """
    Trust is rejected: these two quorums share no chapter, so they could disagree.
      \{alps, baltic}
      \{delta, fjords}

    """
  expect ratify(council, "--crash coast@50 --trace") == CommandResult { exit_code: 1, stdout }
}
