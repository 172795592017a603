// The maps and pages that several files of tests use.

pub const golden_puzzle: Str = embed "golden/puzzle.svg"
pub const golden_key: Str = embed "golden/key.svg"

pub const seed_7 = """
  .#..##...#
  ..........
  ...~~.~~~~
  ..#H~..~~~
  ..#.~...~~
  ..#.....~#
  .#....#...
  #.........
  ~##....#..
  #~##.##...
  herders 5
  good 14: E6, E7, F8, H8, E10
  better 28: F2, I7, H8, E10
  best 32: D2, G2, J7, I8, E10

  """

pub const paddock = """
  ..~~~~~~..
  .#......#.
  .#......#.
  .#.H......
  .#......#.
  .#......#.
  ..##.###..
  ..........

  """

pub const meadow =
  "........\n........\n........\n...H....\n........\n........\n........\n........\n"

pub const corner = """
  .........
  .........
  ...#####.
  ........#
  ~..#....#
  ...#....#
  ...#...H#
  ...######
  herders 4

  """
