// The pieces of files that the command's tests share.

// Each of these needs the other.
pub const pair = """
  chapter alps: baltic
  chapter baltic: alps
  question Fords
  proposal ford=yes: alps baltic
  """

// There's one smallest quorum for each chapter here, so the rows don't depend on the seed.
pub const trio = """
  chapter a: b
  chapter b: a
  chapter c: a
  question Paths
  proposal x: c
  proposal y: a b
  question Tracks
  proposal x: a
  proposal y: b
  """

// Any three of the first four are a quorum. These three pieces make up examples/council.txt.
pub const six_chapters = """
  chapter alps:   2 of baltic coast delta
  chapter baltic: 2 of alps coast delta
  chapter coast:  2 of alps baltic delta
  chapter delta:  2 of alps baltic coast
  chapter fjords: baltic coast | alps delta
  chapter isles:  coast fjords

  """

// A quorum votes for surface=sett.
pub const cobbles = """
  question How are cobbled streets tagged?
  proposal surface=sett: alps baltic coast fjords
  proposal surface=cobblestone: delta

  """

// Neither proposal has the votes of a quorum.
pub const sidewalks = """
  question Where are sidewalks mapped?
  proposal footway=sidewalk: alps baltic fjords isles
  proposal sidewalk:both=yes: coast delta

  """
