// The rules of the puzzle: where the herd can walk, which answers count, and what they score.
part proofs/pen

import ./field { Cell, Field }

pub spec data Walk { cells: List<Cell> }

// A walk starts at the herd, and goes across or down over grass that has no herder on it.
pub spec fn is_walk_to(field: Field, herders: [Cell], walk: Walk, end: Cell) -> Bool {
  walk.cells.first() == field.herd
    and walk.cells.last() == end
    and (every cell in walk.cells { is_open(field, herders, cell) })
    and every i in 1..walk.cells.size { is_step(field, walk.cells[i - 1], walk.cells[i]) }
}

pub spec fn is_open(field: Field, herders: [Cell], cell: Cell) -> Bool {
  0 <= cell < field.ground.size and field.ground[cell] == :grass and not herders.has(cell)
}

pub spec fn is_step(field: Field, from: Cell, to: Cell) -> Bool {
  0 <= from < field.ground.size and 0 <= to < field.ground.size and field.grid.is_beside(from, to)
}

pub spec fn can_reach(field: Field, herders: [Cell], cell: Cell) -> Bool {
  any walk: Walk { is_walk_to(field, herders, walk, cell) }
}

// An answer puts herders on free grass, so that the herd has no route to the edge.
pub spec fn is_answer(field: Field, herders: [Cell]) -> Bool {
  (every cell in herders { is_open(field, [], cell) and cell != field.herd })
    and every cell in 0..field.ground.size {
      if field.grid.is_edge(cell) { not can_reach(field, herders, cell) }
    }
}

// An answer scores a point for each cell that the herd can still walk to.
pub spec fn score_of(field: Field, herders: [Cell]) -> Int {
  range_list(0, field.ground.size).count(cell => can_reach(field, herders, cell))
}

// The herd can walk past `herders` to every cell that it can past `rival`.
pub spec fn covers(field: Field, herders: [Cell], rival: [Cell]) -> Bool {
  every cell in 0..field.ground.size {
    if can_reach(field, rival, cell) { can_reach(field, herders, cell) }
  }
}

// An answer, and the pasture that it leaves the herd.
pub type Pen {
  pub readonly field: Field,
  pub readonly herders: List<Cell>,
  pub readonly inside: List<Bool>,
}
  // There's no route to the edge, and the herders stand on free grass.
  claim is_answer(@field, @herders)
  // The cells inside are just those that the herd can walk to.
  claim @inside.size == @field.ground.size
  claim every cell, is_inside in @inside { is_inside == can_reach(@field, @herders, cell) }

// Returns none if these herders aren't an answer.
pub fn Pen.close(field: Field, herders: [Cell]) -> Pen? {
  claim (result is not none) == is_answer(field, herders)
  claim if result is some(pen) { pen.field == field and pen.herders == herders }

  if herders.any(cell => not field.is_grass(cell) or cell == field.herd) { return none }
  inside = roam(field, herders)
  for cell, is_inside in inside {
    if is_inside and field.grid.is_edge(cell) { return none }
  }

  Pen { field, herders, inside }
}

pub spec fn points(pen: Pen) -> Int { score_of(pen.field, pen.herders) }

pub fn Pen.score(self) -> Size {
  claim result == score_of(@field, @herders)

  @inside.count(is_inside => is_inside)
}

pub spec fn needs_every_herder(pen: Pen) -> Bool {
  every idle in pen.herders {
    not is_answer(pen.field, pen.herders.filter(cell => cell != idle))
  }
}

// A pen that would hold without one of its herders looks like a mistake in the key.
pub fn has_idle_herder(pen: Pen) -> Bool {
  claim result == not needs_every_herder(pen)

  pen.herders.any(
    idle => Pen.close(pen.field, pen.herders.filter(cell => cell != idle)) is not none
  )
}

// Returns whether the herd can walk to each cell.
pub fn roam(field: Field, herders: [Cell]) -> List<Bool> {
  proved require not herders.has(field.herd)
  claim result.size == field.ground.size
  claim every cell, is_reached in result { is_reached == can_reach(field, herders, cell) }

  var reached = List.filled(field.ground.size, false)
  var waiting: List<Cell> = [field.herd]
  reached[field.herd] = true
  prove is_walk_to(field, herders, Walk { cells: [field.herd] }, field.herd)
  while waiting.pop() is some(from) {
    invariant every cell in waiting { 0 <= cell < reached.size and reached[cell] }
    invariant every cell in 0..reached.size {
      if reached[cell] { can_reach(field, herders, cell) }
    }

    invariant every cell in 0..reached.size {
      if reached[cell] {
        waiting.has(cell) or is_explored(field, herders, reached, cell)
      }
    }

    decreases unreached(reached) + waiting.size

    spec to_do = unreached(reached) + waiting.size
    neighbors = field.grid.neighbors(from)
    for at, next in neighbors {
      invariant unreached(reached) + waiting.size == to_do
      invariant every cell in 0..reached.size {
        if reached[cell] and cell != from {
          waiting.has(cell) or is_explored(field, herders, reached, cell)
        }
      }

      invariant every cell in neighbors[..at] {
        if is_open(field, herders, cell) { reached[cell] }
      }

      if field.is_grass(next) and not reached[next] and not herders.has(next) {
        proof one_step_further(field, herders, from, next)
        reached[next] = true
        waiting.push(next)
      }
    }
  }

  proof no_walk_leaves(field, herders, reached)
  reached
}
