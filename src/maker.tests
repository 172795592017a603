import ./medals { awards_of }
import ./model
import ./sketch { sketch }

test "every size makes a puzzle whose pens hold, and score what it says" {
  recipe = Recipe { seed: 1, width: each(8, 11, 16), height: each(8, 16), herders: each(3, 5, 8) }
  puzzle = make(recipe)
  field = puzzle.best.field
  expect field.grid == Grid { width: recipe.width, height: recipe.height }
  for pen in awards_of(puzzle).map(award => award.pen) {
    expect Set.of(pen.herders).size == pen.herders.size <= recipe.herders
    expect model.pasture(field, pen.herders)?.size == pen.score()
  }
}

test "of all placements, only the key's gets the best score" {
  (width, herders) = each((Side(8), Herders(4)), (Side(10), Herders(3)))
  puzzle = make(Recipe { seed: u64(each(0..6)), width, height: 8, herders })
  winners = model.all_answers(puzzle.best.field, herders)
    .filter(answer => answer.score >= puzzle.best.score())
  expect winners.map(answer => answer.herders) == [puzzle.best.herders.sorted()]
}

test "the seed decides the puzzle" {
  recipe = Recipe { seed: each(0, 7, u64.max_value()), width: 10, height: 10, herders: 5 }
  expect make(recipe) == make(recipe)
  expect make(recipe) != make(Recipe { ..recipe, seed: 1 })
}

// Books already carry seeds in their footers, so if this fails, mend the program and not the test.
// test/seeds.py pins a puzzle of every other size.
test "a seed still makes the puzzle that it first did" {
  puzzle = make(Recipe { seed: 7, width: 10, height: 10, herders: 5 })
  expect puzzle.best.field == sketch("""
    .#..##...#
    ..........
    ...~~.~~~~
    ..#H~..~~~
    ..#.~...~~
    ..#.....~#
    .#....#...
    #.........
    ~##....#..
    #~##.##...
    """)
  expect awards_of(puzzle).map(award => Int(award.pen.score())) == [14, 28, 32]
}

test "all 64 bits of a seed still count" {
  puzzle = make(Recipe { seed: u64.max_value(), width: 16, height: 9, herders: 8 })
  expect puzzle.best.field == sketch("""
    ....~~~~#.......
    #..##.~~~#..#...
    ......~~##......
    ......H...##..#.
    #....#........#.
    ....#.......~~~~
    ...#.#......#.~~
    ...#...~~~.##.~~
    ##.....~~~.....~
    """)
  expect awards_of(puzzle).map(award => Int(award.pen.score())) == [20, 32, 43]
}

test "with no herders, the herd can reach all the grass, and escapes" {
  field = make(Recipe { seed: u64(each(0..10)), width: 10, height: 9, herders: 5 }).best.field
  expect roam(field, []) == field.ground.map(ground => ground == :grass)
  expect model.pasture(field, []) is none
  expect field.ground.has(:rock) and field.ground.has(:water)
}

type Narrow = Side where it <= 10

test "any seed's puzzle keeps to the limits in README.md" (
  seed: u64,
  width: Narrow,
  height: Narrow,
  herders: Herders,
) {
  set_time_limit(120s)
  puzzle = make(Recipe { seed, width, height, herders })
  field = puzzle.best.field
  pens = awards_of(puzzle).map(award => award.pen)
  [some(good), some(better), some(best)] =
    pens.map(pen => model.pasture(field, pen.herders)?.size) else panic("each pen holds")

  expect best >= (width * height).ceil_div(5)
  expect (3 * best).ceil_div(10) <= good <= 6 * best / 10
  expect (65 * best).ceil_div(100) <= better <= 9 * best / 10
  expect field.ground.count(ground => ground != :grass) <= 4 * width * height / 10

  inland = puzzle.best.herders.count(
    cell => 0 < cell % width < width - 1 and 0 < cell / width < height - 1
  )
  expect puzzle.best.herders.size == herders and herders - inland <= inland
  for pen in pens {
    for absent in pen.herders {
      expect model.pasture(field, pen.herders.filter(cell => cell != absent)) is none
    }
  }
}

test "it gives up when it runs out of maps" {
  recipe = Recipe { seed: 1, width: 8, height: 16, herders: 3 }
  expect make(recipe, max_maps: 2) fails NoPuzzle { maps: 2 }
  expect "{NoPuzzle { maps: 2 }}" == "none of 2 maps made a puzzle, so try another seed"
}
