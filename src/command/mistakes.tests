// A mistake in the file or the options gets one message, and exit code 2.
import server/scenarios { CommandResult }
import ../main { ratify }
import ./councils { cobbles, six_chapters, trio }

test "a mistake in the file is reported" with scenarios {
  expect ratify("chapter a: b")
    == CommandResult { exit_code: 2, stderr: "ratify: line 1: there's no chapter called b\n" }
}

test "a form feed or a stray CR is refused at either end of a line" with scenarios {
  ending = each("# note\u{c}\n", "\rchapter b: a\n", "chapter b: a\r\r\n", "chapter b: a\r")
  stderr = "ratify: line 2: there's a character that can't be printed\n"
  expect ratify("chapter a: a\n{ending}") == CommandResult { exit_code: 2, stderr }
}

test "a mistyped chapter line is the one that's reported" with scenarios {
  stderr = "ratify: line 3: expected 'chapter', 'question', 'proposal' or 'fallback'\n"
  expect ratify(six_chapters.replace("chapter coast", "chaper coast") + cobbles)
    == CommandResult { exit_code: 2, stderr }
}

test "a chapter's name can't have a comma, or a space of either kind" with scenarios {
  name = each("north\u{a0}coast", "north coast", "a,")
  stderr =
    "ratify: line 2: '{name}' isn't one word with no digit at its start and no commas, | or @\n"
  expect ratify("chapter alps: {name}\nchapter {name}: alps\nquestion Q\nproposal x: alps\n")
    == CommandResult { exit_code: 2, stderr }
}

test "an eleventh chapter is reported" with scenarios {
  council = "abcdefghijk".char_list().map(name => "chapter {name}: a\n").join("")
  stderr = "ratify: line 11: there can't be more than 10 chapters\n"
  expect ratify(council) == CommandResult { exit_code: 2, stderr }
}

test "a threshold that can't be met is reported" with scenarios {
  council = "chapter a: b c\nchapter b: 3 of a c\nchapter c: a b\n"
  stderr = "ratify: line 2: expected 'N of' and then at least N chapters, where N is 1 or more\n"
  expect ratify(council) == CommandResult { exit_code: 2, stderr }
}

test "a title that would print as a blank is no title" with scenarios {
  title = each("\u{a0}", "\u{a0}\u{200b}")
  expect ratify("chapter a: a\n\nquestion {title}\nproposal x: a\n")
    == CommandResult { exit_code: 2, stderr: "ratify: line 3: the question has no title\n" }
}

test "a space before ? doesn't make a new question" with scenarios {
  council = """
    chapter a: a
    question Which surface?
    proposal x: a
    question Which surface{each(" ", "\u{a0}")}?
    proposal y: a
    """
  stderr = "ratify: line 4: there's already a question with this title\n"
  expect ratify(council) == CommandResult { exit_code: 2, stderr }
}

test "spaces around = don't make a rival proposal" with scenarios {
  questions = """
    question Which surface?
    proposal surface=sett: alps baltic fjords
    proposal surface = sett: coast delta isles
    """
  stderr = "ratify: line 10: surface = sett is already proposed for this question\n"
  expect ratify("{six_chapters}\n{questions}") == CommandResult { exit_code: 2, stderr }
}

test "a fallback above the first question is reported" with scenarios {
  council = "chapter a: a\nfallback x: a\nquestion Q\nproposal x: a\n"
  stderr = "ratify: line 2: x isn't proposed above this line, under the same question\n"
  expect ratify(council) == CommandResult { exit_code: 2, stderr }
}

test "a fallback for another question's proposal is reported" with scenarios {
  questions = """
    question Where are sidewalks mapped?
    proposal footway=sidewalk: alps baltic
    proposal sidewalk:both=yes: coast delta

    question How are cobbled streets tagged?
    proposal surface=sett: alps
    fallback footway=sidewalk: coast
    """
  stderr =
    "ratify: line 14: footway=sidewalk isn't proposed above this line, under the same question\n"
  expect ratify("{six_chapters}\n{questions}") == CommandResult { exit_code: 2, stderr }
}

test "a second fallback for one proposal is reported" with scenarios {
  questions = """
    question Where are sidewalks mapped?
    proposal footway=sidewalk: alps baltic
    proposal sidewalk:both=yes: coast delta
    fallback footway=sidewalk: coast
    fallback sidewalk:both=yes: alps
    fallback footway=sidewalk: delta
    """
  stderr = "ratify: line 13: there's already a fallback for footway=sidewalk\n"
  expect ratify("{six_chapters}\n{questions}") == CommandResult { exit_code: 2, stderr }
}

test "a bad crash is reported" with scenarios {
  (options, message) = each(
    ("--crash a", "expected CHAPTER@TICK, as in alps@5"),
    ("--crash a@-1", "expected CHAPTER@TICK, as in alps@5"),
    ("--crash z@1", "there's no chapter called z"),
    ("--crash a@1 --crash a@2", "a can only crash once"),
  )
  expect ratify(trio, options)
    == CommandResult { exit_code: 2, stderr: "ratify: --crash: {message}\n" }
}

test "a second crash of one chapter is reported" with scenarios {
  council = "chapter a: b\nchapter b: a\nquestion Q\nproposal x: a b\n"
  stderr = "ratify: --crash: a can only crash once\n"
  expect ratify(council, "--crash a@1 --crash a@2") == CommandResult { exit_code: 2, stderr }
}
