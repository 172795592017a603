import ./maker
import ./medals { awards_of }
import ./model
import ./sizes { Herders }
import ./sketch { scatter, sketch }

// Each herder more lets the herd into one more meadow.
fn meadows() -> Field {
  sketch("""
    #####.###.#
    ####...#..#
    #H.........
    ####...#..#
    ###########
    """)
}

test "each score comes with its herders" {
  puzzle = Puzzle.with_one_answer(meadows(), 3) else panic("it's a puzzle")
  pens = awards_of(puzzle).map(award => award.pen)
  expect pens.map(pen => Int(pen.score())) == [3, 13, 19]
  expect pens.map(pen => pen.herders.sorted()) == [[26], [5, 30], [5, 9, 32]]
}

test "a map with fewer than three scores is no puzzle" {
  expect Puzzle.with_one_answer(meadows(), each(0, 1, 2)) is none
}

test "a map that leaves a herder with nothing to do is no puzzle" {
  expect Puzzle.with_one_answer(meadows(), 4) is none
}

test "a map with two widest pens is no puzzle" {
  tied = """
    ##.###.###.##
    #...##.....##
    #...##.######
    ......H......
    #...#####...#
    #########...#
    #########...#
    ##########.##
    """
  scores = find_pens(sketch(tied), 4).map(pen => pen.score()).sorted().reversed()
  expect scores[0] == scores[1]
  expect Puzzle.with_one_answer(sketch(tied), 4) is none
  expect Puzzle.with_one_answer(sketch(tied.replace("#...#####...#", "##..#####...#")), 4)
    is not none
}

test "a map as drawn may leave herders over" {
  puzzle = Puzzle.as_drawn(meadows(), 8)
  expect puzzle.allowed == 8 and puzzle.best.herders.sorted() == [5, 9, 32]
  expect puzzle.widest == [puzzle.best]
}

test "a map that needs no herders, or too many, is refused" {
  expect Puzzle.as_drawn(sketch(".#.\n~H#\n.~."), 3) fails :shut_in
  expect Puzzle.as_drawn(sketch("...\n.H.\n..."), 3) fails :too_few_herders(4)
}

test "a tie goes to the pen with fewer herders, before reading order counts" {
  field = sketch("""
    ###.###
    .......
    ###H###
    .......
    #######
    """)
  puzzle = Puzzle.as_drawn(field, 4)
  expect puzzle.widest.map(pen => pen.herders.sorted()).sorted() == [[3, 7, 13, 24], [10, 21, 27]]
  expect puzzle.best.herders.sorted() == [10, 21, 27]
}

test "the ties, and the one that's shown, are those that trying every placement finds" {
  set_time_limit(120s)
  var maps_with_ties = 0
  for seed in 0..1000 {
    field = scatter(u64(seed), 7, 6)
    puzzle = Puzzle.as_drawn(field, 3) catch _ { continue }
    winners = model.all_answers(field, 3)
      .filter(answer => answer.score >= puzzle.best.score())
      .map(answer => answer.herders)
    pastures = Set.of(winners.filter_map(herders => model.pasture(field, herders)))
    expect puzzle.widest.size == pastures.size

    // The model lists its answers in reading order.
    expect winners.min_by(herders => herders.size) == puzzle.best.herders.sorted()
    if pastures.size > 1 { maps_with_ties += 1 }
  }

  expect maps_with_ties >= 10
}

test "a medal is left out only when no pen could have it" (seed: u64, allowed: Herders) {
  set_time_limit(120s)
  field = scatter(seed, 8, 7)
  puzzle = Puzzle.as_drawn(field, allowed) catch _ { return }
  scores = model.lean_scores(field, allowed, [field.herd]).keys()
  best = puzzle.best.score()
  expect scores.max() == best
  expect (puzzle.good is not none) == scores.any(score => 3 * best <= 10 * score <= 6 * best)
  expect (puzzle.better is not none) == scores.any(score => 13 * best <= 20 * score <= 18 * best)
}

fn scores_of(puzzle: Puzzle) -> Text {
  awards_of(puzzle).map(award => "{award.pen.score()}").join(" ")
}

test "a rounded score is the nearest multiple of 5 that's in range and has a pen" {
  (seed, herders, before, after) = each(
    (7, 5, "14 28 32", "15 25 32"),  // 30 is out of range.
    (1, 3, "12 21 26", "15 20 26"),  // No pen scores 10.
    (2, 3, "19 23 32", "19 23 32"),  // No pen scores 10, 15 or 25.
  )
  usual = maker.make(maker.Recipe { seed: u64(seed), width: 10, height: 10, herders })
  expect scores_of(usual) == before and scores_of(usual.rounded()) == after
}

// Compares each medal with the model's, given the scores that the map has pens for.
fn expect_rounding(usual: Puzzle, scores: [Int]) {
  rounded = usual.rounded()
  best = usual.best.score()
  for (before, after, least, most) in [
    (usual.good, rounded.good, 30, 60),
    (usual.better, rounded.better, 65, 90),
  ] {
    possible = scores.filter(score => least * best <= 100 * score <= most * best)
    expect after.map(pen => Int(pen.score()))
      == before.map(pen => model.rounded(pen.score(), possible))
    if after?.score() == before?.score() { expect after == before }
  }
}

test "rounding agrees with listing every pen" (seed: u64, allowed: Herders) {
  set_time_limit(120s)
  field = scatter(seed, 8, 7)
  usual = Puzzle.as_drawn(field, allowed) catch _ { return }
  expect_rounding(usual, model.lean_scores(field, allowed, [field.herd]).keys())
}

// A lane can be closed anywhere, so these have every score, even at the very ends of a range.
test "rounding agrees with the model in a lane of any length" {
  for length in 1..=83 {  // A longer one has more cells than a map may.
    wall = "#".repeat(length + 2)
    usual = Puzzle.as_drawn(sketch("{wall}\n#H{".".repeat(length)}\n{wall}"), 3)
    expect_rounding(usual, List.filled_by(length, at => at + 1))
  }
}
