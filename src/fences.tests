import ./model
import ./sketch { scatter, sketch }

// Asks for each score by itself, so that no pen can stand in for another.
fn scores_on(field: Field, allowed: Size) -> List<Int> {
  List
    .filled_by((field.grid.width - 2) * (field.grid.height - 2), at => at + 1)
    .filter(score => find_pen(Wanted { field, allowed, low: score, high: score }) is not none)
}

test "on an open plain, each pen is found" {
  plain = sketch(".......\n.......\n.......\n...H...\n.......\n.......\n.......")
  expect scores_on(plain, 3) == []
  expect scores_on(plain, 6) == [1, 2]
  expect scores_on(plain, 8) == [1, 2, 3, 4, 5]
}

test "a score that takes a herder in a dead end isn't offered" {
  expect scores_on(sketch("########\n#...H...\n########"), 8) == [4, 5, 6]
}

test "a fence is found when the rock above the herd hangs from one of its herders" {
  hanging = sketch("""
    ###.###
    #.....#
    #..#..#
    #..H...
    #######
    """)

  // Only D2 and F4 score 12.
  expect scores_on(hanging, 2) == [1, 6, 7, 12, 13, 14]
}

type Side = Size where 5 <= it <= 8
type Few = Size where 1 <= it <= 8

test "a score is found just when some pen that needs each herder has it" (
  seed: u64,
  width: Side,
  height: Side,
  allowed: Few,
) {
  set_time_limit(120s)
  field = scatter(seed, width, height)
  expect Set.of(scores_on(field, allowed)) == model.lean_scores(field, allowed, [field.herd])
}
