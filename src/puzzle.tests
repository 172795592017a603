import ./medals { awards_of }
import ./sketch { sketch }

// Each herder more lets the herd into one more meadow.
fn meadows() -> Field {
  sketch("""
    #####.###.#
    ####...#..#
    #H.........
    ####...#..#
    ###########
    """)
}

test "each score comes with its herders" {
  puzzle = Puzzle.of(meadows(), 3) else panic("it's a puzzle")
  pens = awards_of(puzzle).map(award => award.pen)
  expect pens.map(pen => Int(pen.score())) == [3, 13, 19]
  expect pens.map(pen => pen.herders.sorted()) == [[26], [5, 30], [5, 9, 32]]
}

test "a map with fewer than three scores is no puzzle" {
  expect Puzzle.of(meadows(), each(0, 1, 2)) is none
}

test "a map that leaves a herder with nothing to do is no puzzle" {
  expect Puzzle.of(meadows(), 4) is none
}

test "a map with two widest pens is no puzzle" {
  tied = """
    ##.###.###.##
    #...##.....##
    #...##.######
    ......H......
    #...#####...#
    #########...#
    #########...#
    ##########.##
    """
  scores = find_pens(sketch(tied), 4).map(pen => pen.score()).sorted().reversed()
  expect scores[0] == scores[1]
  expect Puzzle.of(sketch(tied), 4) is none
  expect Puzzle.of(sketch(tied.replace("#...#####...#", "##..#####...#")), 4) is not none
}
