// Why a flood fill finds just the cells that the herd can walk to.
part of pen

// Every open cell beside this one has been reached.
spec fn is_explored(field: Field, herders: [Cell], reached: [Bool], cell: Cell) -> Bool {
  every next in 0..reached.size {
    if is_step(field, cell, next) and is_open(field, herders, next) { reached[next] }
  }
}

pub proof fn one_step_further(field: Field, herders: [Cell], from: Cell, to: Cell) {
  require can_reach(field, herders, from), is_step(field, from, to), is_open(field, herders, to)
  claim can_reach(field, herders, to)

  prove every walk: Walk {
    if is_walk_to(field, herders, walk, from) { can_reach(field, herders, to) }
  } by {
    prove is_walk_to(field, herders, Walk { cells: walk.cells + [to] }, to)
  }
}

proof fn no_walk_leaves(field: Field, herders: [Cell], reached: [Bool]) {
  require reached.size == field.ground.size, reached[field.herd]
  require every cell in 0..reached.size {
    if reached[cell] { is_explored(field, herders, reached, cell) }
  }

  claim every cell in 0..reached.size {
    if can_reach(field, herders, cell) { reached[cell] }
  }
}
