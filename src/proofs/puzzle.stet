// Why a best pen that ties with none of the search's pens ties with no answer at all.
//
// An answer with the best score has its pasture inside one of those pens, which can only be the
// best one. So the two have the same pasture, and the herders that they share are enough to hold
// it. But the best score takes every herder, so they share them all.
part of puzzle

proof fn no_tie_is_missed(best: Pen, pens: [Pen]) {
  require every pen in pens {
    pen.field == best.field and (points(pen) < points(best) or pen.herders == best.herders)
  }

  require every rival: List<Cell> {
    if rival.size <= best.herders.size and is_answer(best.field, rival) {
      search.is_matched(best.field, rival, pens)
    }
  }

  claim every rival: List<Cell> {
    if rival.size <= best.herders.size and ties_with(best, rival) {
      are_same_cells(rival, best.herders)
    }
  } by {
    prove covers(best.field, best.herders, rival)

    // The scores are equal, so the best pen has no cell to spare.
    prove covers(best.field, rival, best.herders)
    no_herder_is_elsewhere(best, rival, best.herders)
    no_herder_is_elsewhere(best, best.herders, rival)
  }
}

proof fn no_herder_is_elsewhere(best: Pen, a: List<Cell>, b: [Cell]) {
  require every other: List<Cell> {
    if ties_with(best, other) { other.size >= a.size }
  }

  require ties_with(best, a), covers(best.field, a, b), covers(best.field, b, a)
  claim every cell in a { b.has(cell) }

  both = a.filter(cell => b.has(cell))
  shared_herders_are_enough(best.field, a, b, both)
  pen.walks_carry_over(best.field, a, best.field, both)
  prove ties_with(best, both)
  prove both.size >= a.size
}

proof fn shared_herders_are_enough(field: Field, a: [Cell], b: [Cell], both: [Cell]) {
  require is_answer(field, a), covers(field, a, b), covers(field, b, a)
  require every cell in a {
    if b.has(cell) { both.has(cell) }
  }

  claim covers(field, a, both)

  prove is_walk_to(field, a, Walk { cells: [field.herd] }, field.herd)
  prove every cell in 0..field.ground.size {
    every walk: Walk {
      if is_walk_to(field, both, walk, cell) { can_reach(field, a, cell) }
    }
  } by {
    prove every i in 0..walk.cells.size { can_reach(field, a, walk.cells[i]) } by {
      if i > 0 {
        (from, to) = (walk.cells[i - 1], walk.cells[i])
        pen.one_step_further(field, if a.has(to) { b } else { a }, from, to)
      }
    }
  }
}

// A tie has its pasture inside one of the search's pens, which has no cell to spare.
proof fn every_tie_is_listed(best: Pen, allowed: Size, pens: [Pen], widest: [Pen]) {
  require every pen in pens {
    pen.field == best.field
      and points(pen) <= points(best)
      and (points(pen) < points(best) or any wide in widest { wide.herders == pen.herders })
  }

  require every rival: List<Cell> {
    if rival.size <= allowed and is_answer(best.field, rival) {
      search.is_matched(best.field, rival, pens)
    }
  }

  claim every rival: List<Cell> {
    if rival.size <= allowed and ties_with(best, rival) { is_listed(best.field, rival, widest) }
  } by {
    prove every pen in pens {
      if covers(best.field, pen.herders, rival) { covers(best.field, rival, pen.herders) }
    }
  }
}

proof fn the_herd_scores(best: Pen) {
  claim points(best) > 0

  prove is_walk_to(best.field, best.herders, Walk { cells: [best.field.herd] }, best.field.herd)
}
