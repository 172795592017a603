// Draws random maps until one makes a puzzle that's worth solving.
part proofs/maker

import random { Rng }
import ./field { Cell, Field, Grid, Ground }
import ./pen { can_reach, points, roam }
import ./puzzle { Puzzle, has_medals_in_range, has_one_answer }
import ./search { find_pens }
import ./shares { better_share, good_share }
import ./sizes { Herders, Side }

// All that's needed to make the same puzzle again.
pub data Recipe { seed: u64, width: Side, height: Side, herders: Herders }

// These are the limits that README.md and NOTES.md give for a seed's puzzle. They share no number
// or test with the code that keeps them, so that a slip there breaks a proof.
pub spec fn has_fair_scores(puzzle: Puzzle) -> Bool {
  field = puzzle.best.field
  5 * points(puzzle.best) >= field.ground.size
    and 2 * puzzle.best.herders.count(cell => field.grid.is_edge(cell)) <= puzzle.best.herders.size
    and puzzle.good is not none
    and puzzle.better is not none
    and has_medals_in_range(puzzle)
}

pub spec fn has_enough_grass(field: Field) -> Bool {
  5 * grass_count(field) >= 3 * field.ground.size
}

pub spec fn grass_count(field: Field) -> Int { field.ground.count(ground => ground == :grass) }

pub spec fn has_no_pockets(field: Field) -> Bool {
  every cell in 0..field.ground.size {
    if field.ground[cell] == :grass { can_reach(field, [], cell) }
  }
}

// Some of this row or column lies in the middle third of the side.
pub spec fn is_in_middle_third(at: Int, side: Int) -> Bool {
  side < 3 * (at + 1) and 3 * at < 2 * side
}

pub spec fn is_central(grid: Grid, cell: Cell) -> Bool {
  is_in_middle_third(grid.column(cell), grid.width)
    and is_in_middle_third(grid.row(cell), grid.height)
}

// At worst, with 3 herders on 8 by 16 cells, about one map in 100 makes a puzzle. At that rate, the
// odds that a seed runs out of maps are less than 1 in 10^40.
pub const map_limit = 10_000

pub data NoPuzzle { maps: Size }

pub NoPuzzle is Shown {
  fn text(self) -> LogLine { "none of {@maps} maps made a puzzle, so try another seed" }
}

pub fn make(recipe: Recipe, max_maps: Size = map_limit) -> Puzzle {
  claim terminates
  claim never panics except ["deep recursion"]
  claim if succeeds {
    result.allowed == recipe.herders
      and result.best.field.grid == Grid { width: recipe.width, height: recipe.height }
  }

  claim if succeeds { has_one_answer(result) and has_fair_scores(result) }
  claim if succeeds {
    has_enough_grass(result.best.field) and has_no_pockets(result.best.field)
  }

  claim if succeeds { is_central(result.best.field.grid, result.best.field.herd) }

  var rng = random.new(recipe.seed)
  grid = Grid { width: recipe.width, height: recipe.height }
  for _ in 0..max_maps {
    field = landscape(edit rng, grid)
    if develop(edit rng, field, recipe.herders) is some(puzzle) { return puzzle }
  }

  fail NoPuzzle { maps: max_maps }
}

// Few random maps have a roomy pen for so few herders. So this keeps dropping a rock where one more
// herder would stand, which widens the best pen, until the puzzle is good or the map is spoiled.
fn develop(edit rng: Rng, take start: Field, herders: Herders) -> Puzzle? {
  proved require has_no_pockets(start)
  claim never panics except ["deep recursion"]
  claim if result is some(puzzle) {
    puzzle.allowed == herders
      and puzzle.best.field.grid == start.grid
      and puzzle.best.field.herd == start.herd
  }

  claim if result is some(puzzle) {
    has_one_answer(puzzle)
      and has_fair_scores(puzzle)
      and has_enough_grass(puzzle.best.field)
      and has_no_pockets(puzzle.best.field)
  }

  var field = start
  while is_mostly_grass(field) {
    invariant has_no_pockets(field)
    decreases grass_count(field)

    if Puzzle.with_one_answer(field, herders) is some(puzzle) and is_worthwhile(puzzle) {
      return puzzle
    }

    pens = find_pens(field, herders + 1)
    wider = try pens.max_by(pen => pen.score())
    var ground = copy field.ground
    ground[try rng.choice(wider.herders)] = :rock
    field = without_pockets(Field { ..field, ground })
  }

  none
}

fn is_mostly_grass(field: Field) -> Bool {
  100 * field.ground.count(ground => ground == :grass) >= 60 * field.ground.size
}

// The best pen is roomy, it isn't found by just lining the edge, and the scores are well spread.
fn is_worthwhile(puzzle: Puzzle) -> Bool {
  grid = puzzle.best.field.grid
  good = puzzle.good?.score() else return false
  better = puzzle.better?.score() else return false
  best = puzzle.best.score()
  on_edge = puzzle.best.herders.count(cell => grid.is_edge(cell))
  best * 5 >= grid.width * grid.height
    and on_edge * 2 <= puzzle.allowed
    and good_share.allows(good, best)
    and better_share.allows(better, best)
}

const cells_per_pond = 40

fn landscape(edit rng: Rng, grid: Grid) -> Field {
  proved require has_allowed_sides(grid)
  claim never panics
  claim result.grid == grid and is_central(grid, result.herd) and has_no_pockets(result)

  size = grid.width * grid.height
  herd = near_middle(edit rng, grid.height) * grid.width + near_middle(edit rng, grid.width)
  var ground = List.filled(size, Ground.grass)
  for _ in 0..size / cells_per_pond {
    for cell in pond(edit rng, grid) { ground[cell] = :water }
  }

  rockiness = 0.10 + 0.12 * rng.float()
  for edit cell in ground {
    if cell == :grass and rng.chance(rockiness) { cell = :rock }
  }

  ground[herd] = :grass
  without_pockets(Field { grid, ground, herd })
}

fn near_middle(edit rng: Rng, side: Size) -> Int {
  proved require side > 0

  rng.between(side / 3, side - 1 - side / 3)
}

// A cell that touches the pond twice is twice as likely to join it, which keeps ponds plump.
fn pond(edit rng: Rng, grid: Grid) -> List<Cell> {
  proved require has_allowed_sides(grid)
  claim never panics
  claim every cell in result { grid.has(cell) }

  var cells: List<Cell> = [rng.below(grid.width * grid.height)]
  for size in 1..rng.between(4, 9) {
    invariant cells.size == size

    proof a_small_pond_has_a_shore(grid, cells)
    shore = shore_of(grid, cells)
    cells.push(rng.choice(shore) else panic("a pond is smaller than the map"))
  }

  cells
}

// Lists each dry cell once for every side that it shares with the water.
fn shore_of(grid: Grid, water: [Cell]) -> List<Cell> {
  proved require has_allowed_sides(grid), every cell in water { grid.has(cell) }
  claim never panics
  claim every cell in result { grid.has(cell) }
  claim if has_shore(grid, water) { result.size > 0 }

  var shore = List<Cell>()
  for at, cell in water {
    invariant shore.size > 0 or every wet in water[..at] { is_surrounded(grid, water, wet) }

    shore.append(grid.neighbors(cell).filter(other => not water.has(other)))
  }

  shore
}

// Floods the grass that the herd could never reach, so that nobody wonders whether it scores.
fn without_pockets(field: Field) -> Field {
  claim result.grid == field.grid and result.herd == field.herd and has_no_pockets(result)
  claim grass_count(result) <= grass_count(field)

  var ground = copy field.ground
  for cell, is_reached in roam(field, []) {
    if ground[cell] == :grass and not is_reached { ground[cell] = :water }
  }

  flooded = Field { ..field, ground }
  proof flooding_cuts_no_walk(field, flooded)
  flooded
}
