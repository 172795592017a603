import random
import ./field { Grid, Ground }
import ./model
import ./sketch { sketch }

fn best_score(field: Field, allowed: Size) -> Int? {
  find_pens(field, allowed).map(pen => Int(pen.score())).max()
}

fn open_plain(side: Size) -> Field {
  Field {
    grid: Grid { width: side, height: side },
    ground: List.filled(side * side, Ground.grass),
    herd: side * side / 2,
  }
}

test "on an open plain, the widest pens are diamonds" {
  expect best_score(open_plain(9), 3) is none
  expect best_score(open_plain(9), 4) == 1
  expect best_score(open_plain(9), 6) == 2
  expect best_score(open_plain(9), 8) == 5
}

test "with herders to spare, only the edge is given up" {
  expect best_score(open_plain(5), each(12, 13, 99)) == 9
}

test "a herd that's walled in needs no herder" {
  expect best_score(sketch("####\n~H.#\n####"), each(0, 3)) == 2
}

test "a herd on the edge can't be held" {
  expect best_score(sketch(each("H", ".H.\n...\n...")), 8) is none
}

test "a second herder wins the meadow beyond the lane" {
  field = sketch("""
    #####.##
    ####...#
    #H.....#
    ####...#
    #####.##
    """)
  expect best_score(field, 1) == 3
  expect best_score(field, 2) == 12
}

type Side = Size where 3 <= it <= 7
type Few = Size where it <= 4

test "no placement beats the search, and all its pens hold" (
  seed: u64,
  width: Side,
  height: Side,
  allowed: Few,
) {
  var rng = random.new(seed)
  clutter = 0.15 + 0.35 * rng.float()
  var ground =
    List.filled_by(width * height, _ => if rng.chance(clutter) { Ground.rock } else { :grass })
  herd = rng.between(1, height - 2) * width + rng.between(1, width - 2)
  ground[herd] = :grass
  field = Field { grid: Grid { width, height }, ground, herd }

  expect best_score(field, allowed)
    == model.all_answers(field, allowed).map(answer => answer.score).max()
  for pen in find_pens(field, allowed) {
    expect model.pasture(field, pen.herders)?.size == pen.score()
  }
}
