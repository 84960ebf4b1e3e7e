// What --trace lists, and which chapters a blocking set names.
import server/scenarios { CommandResult }
import ../main { ratify }
import ./councils { cobbles, six_chapters, trio }

test "a trace shows each step, and the group behind it" with scenarios {
  timeline = """
      Tick  Chapter  Event
         0  a        voted for y
         0  b        voted for y
         0  c        voted for x
         1  a        accepted y by quorum \{a, b}
         3  b        accepted y by quorum \{a, b}
         4  a        confirmed y by quorum \{a, b}
         4  c        accepted y by blocking set \{a}
         4  c        confirmed y by quorum \{a, b, c}
         6  b        confirmed y by quorum \{a, b}

    """
  expect ratify(trio, "--trace").stdout.contains(timeline)
  expect ratify(trio, "--trace --crash b@1").stdout.contains("     1  b        crashed\n")
}

test "a blocking set names only the chapters that mattered" with scenarios {
  stdout = """
    Trust is sound: 6 chapters, and no two quorums are disjoint.

    Question: How are cobbled streets tagged?
      Chapter  Vote                 Result
      alps     surface=sett         confirmed surface=sett by quorum \{alps, baltic, coast}
      baltic   surface=sett         confirmed surface=sett by quorum \{alps, baltic, coast}
      coast    surface=sett         confirmed surface=sett by quorum \{alps, baltic, coast}
      delta    surface=cobblestone  crashed at tick 3
      fjords   surface=sett         confirmed surface=sett by quorum \{alps, baltic, coast, fjords}
      isles    -                    confirmed surface=sett by quorum \{alps, baltic, coast, fjords, isles}
    5 of 6 confirmed surface=sett. Settled at tick 31, with 108 of 205 messages lost.

      Tick  Chapter  Event
         0  alps     voted for surface=sett
         0  baltic   voted for surface=sett
         0  coast    voted for surface=sett
         0  delta    voted for surface=cobblestone
         0  fjords   voted for surface=sett
         3  delta    crashed
         6  coast    accepted surface=sett by quorum \{alps, baltic, coast}
         7  baltic   accepted surface=sett by quorum \{alps, baltic, coast}
         7  isles    accepted surface=sett by blocking set \{coast}
         9  alps     accepted surface=sett by quorum \{alps, baltic, coast}
        10  baltic   confirmed surface=sett by quorum \{alps, baltic, coast}
        12  fjords   accepted surface=sett by blocking set \{alps, baltic}
        18  coast    confirmed surface=sett by quorum \{alps, baltic, coast}
        19  fjords   confirmed surface=sett by quorum \{alps, baltic, coast, fjords}
        28  isles    confirmed surface=sett by quorum \{alps, baltic, coast, fjords, isles}
        31  alps     confirmed surface=sett by quorum \{alps, baltic, coast}

    """
  expect ratify(six_chapters + cobbles, "--loss 50 --seed 7 --crash delta@3 --trace")
    == CommandResult { stdout }
}

test "a blocking set keeps the chapters that come first in the file" with scenarios {
  council = """
    chapter west: 2 of south east north
    chapter south: 2 of west east north
    chapter east: 2 of west south north
    chapter north: 2 of west south east
    question Fords
    proposal ford=yes: west south east
    proposal highway=ford: north
    """
  stdout = """
    Trust is sound: 4 chapters, and no two quorums are disjoint.

    Question: Fords
      Chapter  Vote          Result
      west     ford=yes      confirmed ford=yes by quorum \{west, south, east}
      south    ford=yes      confirmed ford=yes by quorum \{west, south, east}
      east     ford=yes      confirmed ford=yes by quorum \{west, south, east}
      north    highway=ford  confirmed ford=yes by quorum \{west, south, north}
    4 of 4 confirmed ford=yes. Settled at tick 13, with 0 of 45 messages lost.

      Tick  Chapter  Event
         0  west     voted for ford=yes
         0  south    voted for ford=yes
         0  east     voted for ford=yes
         0  north    voted for highway=ford
         3  east     accepted ford=yes by quorum \{west, south, east}
         4  west     accepted ford=yes by quorum \{west, south, east}
         5  south    accepted ford=yes by quorum \{west, south, east}
         8  east     confirmed ford=yes by quorum \{west, south, east}
         8  north    accepted ford=yes by blocking set \{west, south}
         8  north    confirmed ford=yes by quorum \{west, south, north}
         9  west     confirmed ford=yes by quorum \{west, south, east}
         9  south    confirmed ford=yes by quorum \{west, south, east}

    """
  expect ratify(council, "--loss 0 --trace") == CommandResult { stdout }
}
