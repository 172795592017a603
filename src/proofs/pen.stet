// Why a flood fill finds just the cells that the herd can walk to.
part of pen

// Every open cell beside this one has been reached.
spec fn is_explored(field: Field, herders: [Cell], reached: [Bool], cell: Cell) -> Bool {
  every next in 0..reached.size {
    if is_step(field, cell, next) and is_open(field, herders, next) { reached[next] }
  }
}

spec fn unreached(reached: [Bool]) -> Int { reached.count(is_reached => not is_reached) }

pub proof fn one_step_further(field: Field, herders: [Cell], from: Cell, to: Cell) {
  require can_reach(field, herders, from), is_step(field, from, to), is_open(field, herders, to)
  claim can_reach(field, herders, to)

  prove every walk: Walk {
    if is_walk_to(field, herders, walk, from) { can_reach(field, herders, to) }
  } by {
    prove is_walk_to(field, herders, Walk { cells: walk.cells + [to] }, to)
  }
}

proof fn no_walk_leaves(field: Field, herders: [Cell], reached: [Bool]) {
  require reached.size == field.ground.size, reached[field.herd]
  require every cell in 0..reached.size {
    if reached[cell] { is_explored(field, herders, reached, cell) }
  }

  claim every cell in 0..reached.size {
    if can_reach(field, herders, cell) { reached[cell] }
  }
}

// The herd keeps its pasture on any map where all of that is still open.
pub proof fn walks_carry_over(field: Field, herders: [Cell], other: Field, others: [Cell]) {
  require other.grid == field.grid, other.herd == field.herd
  require every cell in 0..field.ground.size {
    if can_reach(field, herders, cell) { is_open(other, others, cell) }
  }

  claim every cell in 0..field.ground.size {
    if can_reach(field, herders, cell) { can_reach(other, others, cell) }
  } by {
    prove every walk: Walk {
      if is_walk_to(field, herders, walk, cell) { is_walk_to(other, others, walk, cell) }
    } by {
      prove every i in 0..walk.cells.size { can_reach(field, herders, walk.cells[i]) } by {
        prove is_walk_to(field, herders, Walk { cells: walk.cells[..i + 1] }, walk.cells[i])
      }
    }
  }
}
