// A map's scores to beat, each with a pen that achieves it.
part proofs/puzzle

import ./field { Cell, Field }
import ./pen { Pen, Walk, can_reach, covers, is_answer, is_walk_to, score_of }
import ./search { find_pens }

pub type Puzzle {
  pub readonly allowed: Size,
  pub readonly good: Pen?,
  pub readonly better: Pen?,
  pub readonly best: Pen,
}
  // Each score is achieved on the same map, with no more than the allowed herders.
  claim @best.herders.size <= @allowed
  claim if @good is some(good) { is_lesser(good, @best, @allowed) }
  claim if @better is some(better) { is_lesser(better, @best, @allowed) }
  claim if @good is some(good) and @better is some(better) { points(good) < points(better) }
  // Nobody can beat the best score, or match it with fewer herders than are shown.
  claim every rival: List<Cell> {
    if rival.size <= @allowed and is_answer(@best.field, rival) {
      score_of(@best.field, rival) <= points(@best)
    }
  }
  claim every rival: List<Cell> {
    if rival.size < @best.herders.size and is_answer(@best.field, rival) {
      score_of(@best.field, rival) < points(@best)
    }
  }

pub spec fn is_lesser(pen: Pen, best: Pen, allowed: Int) -> Bool {
  pen.field == best.field
    and pen.herders.size <= allowed
    and points(pen) < points(best)
    and needs_every_herder(pen)
}

// Just one placement gets the best score, and it takes every herder.
pub spec fn has_one_answer(puzzle: Puzzle) -> Bool {
  best = puzzle.best
  best.herders.size == puzzle.allowed and every rival: List<Cell> {
    if rival.size <= puzzle.allowed and ties_with(best, rival) {
      are_same_cells(rival, best.herders)
    }
  }
}

pub spec fn ties_with(best: Pen, rival: [Cell]) -> Bool {
  is_answer(best.field, rival) and score_of(best.field, rival) == points(best)
}

pub spec fn are_same_cells(a: [Cell], b: [Cell]) -> Bool {
  (every cell in a { b.has(cell) }) and every cell in b { a.has(cell) }
}

pub spec fn points(pen: Pen) -> Int { score_of(pen.field, pen.herders) }

pub spec fn needs_every_herder(pen: Pen) -> Bool {
  every idle in pen.herders {
    not is_answer(pen.field, pen.herders.filter(cell => cell != idle))
  }
}

// Returns none unless the map has one widest pen, which takes every herder, and two lesser scores.
pub fn Puzzle.of(field: Field, allowed: Size) -> Puzzle? {
  claim if result is some(puzzle) { puzzle.best.field == field and puzzle.allowed == allowed }
  claim if result is some(puzzle) {
    has_one_answer(puzzle) and puzzle.good is not none and puzzle.better is not none
  }

  pens = find_pens(field, allowed)
  best = try pens.max_by(pen => pen.score())
  top = best.score()
  if best.herders.size < allowed { return none }
  if pens.any(pen => pen.score() == top and pen.herders != best.herders) { return none }
  proof no_tie_is_missed(best, pens)

  lesser = pens.filter(pen => pen.score() < top and not has_idle_herder(pen))
  better = try nearest(lesser, top * 3 / 4)
  good = try nearest(lesser.filter(pen => pen.score() < better.score()), top / 2)
  Puzzle { allowed, good, better, best }
}

// A pen that would hold without one of its herders looks like a mistake in the key.
fn has_idle_herder(pen: Pen) -> Bool {
  claim result == not needs_every_herder(pen)

  pen.herders.any(
    idle => Pen.close(pen.field, pen.herders.filter(cell => cell != idle)) is not none
  )
}

fn nearest(pens: [Pen], score: Int) -> Pen? {
  claim if result is some(pen) { pens.has(pen) }

  pens.min_by(pen => (pen.score() - score).abs())
}
