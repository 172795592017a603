// A map's scores to beat, each with a pen that achieves it.
part proofs/puzzle

import ./fences { Wanted }
import ./field { Cell, Field }
import ./pen {
  Pen, Walk, can_reach, covers, has_idle_herder, is_answer, is_walk_to, needs_every_herder, points,
  score_of,
}
import ./search { are_different, find_pens, is_fewest, routes_from_herd }
import ./shares { Share, better_share, good_share }
import ./sizes { max_cells }

pub type Puzzle {
  pub readonly allowed: Size,
  pub readonly good: Pen?,
  pub readonly better: Pen?,
  pub readonly best: Pen,
  pub readonly widest: List<Pen>,  // the best pen, and all that tie with it
}
  // Each score is achieved on the same map, with no more than the allowed herders.
  claim @best.herders.size <= @allowed
  claim if @good is some(good) { is_lesser(good, @best, @allowed) }
  claim if @better is some(better) { is_lesser(better, @best, @allowed) }
  claim if @good is some(good) and @better is some(better) { points(good) < points(better) }
  // Nobody can beat the best score, or match it with fewer herders than are shown.
  claim every rival: List<Cell> {
    if rival.size <= @allowed and is_answer(@best.field, rival) {
      score_of(@best.field, rival) <= points(@best)
    }
  }
  claim every rival: List<Cell> {
    if rival.size < @best.herders.size and is_answer(@best.field, rival) {
      score_of(@best.field, rival) < points(@best)
    }
  }
  // The count of ties is exact: each pen with the best score is listed once, and no other is.
  claim are_different(@widest)
  claim every pen in @widest {
    pen.field == @best.field and pen.herders.size <= @allowed and points(pen) == points(@best)
  }
  claim every rival: List<Cell> {
    if rival.size <= @allowed and ties_with(@best, rival) { is_listed(@best.field, rival, @widest) }
  }

// One of the pens has just the same cells as this answer's.
pub spec fn is_listed(field: Field, answer: [Cell], pens: [Pen]) -> Bool {
  any pen in pens {
    covers(field, pen.herders, answer) and covers(field, answer, pen.herders)
  }
}

pub spec fn is_lesser(pen: Pen, best: Pen, allowed: Int) -> Bool {
  pen.field == best.field
    and pen.herders.size <= allowed
    and points(pen) < points(best)
    and needs_every_herder(pen)
}

// This shares no number with the code that keeps it, so that a slip there breaks a proof.
pub spec fn has_medals_in_range(puzzle: Puzzle) -> Bool {
  best = points(puzzle.best)
  (if puzzle.good is some(good) { 3 * best <= 10 * points(good) <= 6 * best })
    and if puzzle.better is some(better) { 13 * best <= 20 * points(better) <= 18 * best }
}

// Just one placement gets the best score, and it takes every herder.
pub spec fn has_one_answer(puzzle: Puzzle) -> Bool {
  best = puzzle.best
  best.herders.size == puzzle.allowed and every rival: List<Cell> {
    if rival.size <= puzzle.allowed and ties_with(best, rival) {
      are_same_cells(rival, best.herders)
    }
  }
}

pub spec fn ties_with(best: Pen, rival: [Cell]) -> Bool {
  is_answer(best.field, rival) and score_of(best.field, rival) == points(best)
}

pub spec fn are_same_cells(a: [Cell], b: [Cell]) -> Bool {
  (every cell in a { b.has(cell) }) and every cell in b { a.has(cell) }
}

// The maker can try another map, so this is stricter than `Puzzle.as_drawn`. It returns none unless
// the map has one widest pen, which takes every herder, and two lesser scores.
pub fn Puzzle.with_one_answer(field: Field, allowed: Size) -> Puzzle? {
  claim if result is some(puzzle) { puzzle.best.field == field and puzzle.allowed == allowed }
  claim if result is some(puzzle) {
    has_one_answer(puzzle) and puzzle.good is not none and puzzle.better is not none
  }

  pens = find_pens(field, allowed)
  best = try pens.max_by(pen => pen.score())
  top = best.score()
  if best.herders.size < allowed { return none }
  if pens.any(pen => pen.score() == top and pen.herders != best.herders) { return none }
  widest: List<Pen> = [best]
  proof no_tie_is_missed(best, pens)
  proof every_tie_is_listed(best, allowed, pens, widest)

  lesser = pens.filter(pen => pen.score() < top and not has_idle_herder(pen))
  better = try nearest(lesser, better_share.aim(top))
  good = try nearest(lesser.filter(pen => pen.score() < better.score()), good_share.aim(top))
  Puzzle { allowed, good, better, best, widest }
}

pub type Unplayable = shut_in | too_few_herders(Size)

pub Unplayable is Shown {
  fn text(self) -> LogLine {
    match self {
      :shut_in => "the herd is already shut in, with no herders"
      :too_few_herders(fewest) => "it takes at least {fewest} herders to close a pen on this map"
    }
  }
}

// Makes a puzzle of any map that needs herders and can be closed, with the medals that it has.
pub fn Puzzle.as_drawn(field: Field, allowed: Size) -> Puzzle {
  require field.ground.size <= max_cells, not field.grid.is_edge(field.herd)
  claim if succeeds {
    result.best.field == field and result.allowed == allowed and not is_answer(field, [])
  }

  claim if succeeds { has_medals_in_range(result) }

  // A map is only refused for a true reason.
  claim if fails :shut_in { is_answer(field, []) }
  claim if fails :too_few_herders(count) { count > allowed and is_fewest(field, count) }

  fewest = routes_from_herd(field).size
  if fewest == 0 { fail Unplayable.shut_in }
  if fewest > allowed { fail Unplayable.too_few_herders(fewest) }

  pens = find_pens(field, allowed)
  top = pens.max_by(pen => pen.score())?.score() else panic("the fewest herders close a pen")
  widest = pens.filter(pen => pen.score() == top)
  best = break_tie(widest)
  proof every_tie_is_listed(best, allowed, pens, widest)

  good = lesser_pen(best, allowed, pens, good_share)
  better = lesser_pen(best, allowed, pens, better_share)
  Puzzle { allowed, good, better, best, widest }
}

// Returns the pen that takes the fewest herders, and of those, the first in reading order.
fn break_tie(pens: [Pen]) -> Pen {
  require pens.size > 0
  claim pens.has(result) and every pen in pens { result.herders.size <= pen.herders.size }

  pens.min_by(pen => (pen.herders.size, pen.herders.sorted())) else panic("there's a pen")
}

// The search's pens come first, chosen as in `Puzzle.with_one_answer`, so that a seed's map keeps
// its medals.
fn lesser_pen(best: Pen, allowed: Size, pens: [Pen], share: Share) -> Pen? {
  proved require every pen in pens { pen.field == best.field and pen.herders.size <= allowed }
  claim if result is some(pen) {
    is_lesser(pen, best, allowed)
      and share.least * points(best) <= 100 * points(pen) <= share.most * points(best)
  }

  top = best.score()
  proof the_herd_scores(best)
  (low, high) = share.bounds(top)
  fitting = pens.filter(pen => low <= pen.score() <= high and not has_idle_herder(pen))
  nearest(fitting, share.aim(top))
    else fences.find_pen(Wanted { field: best.field, allowed, low, high })
}

// Moves good and better to multiples of 5, where the map has pens for them.
pub fn Puzzle.rounded(self) -> Puzzle {
  proved require has_medals_in_range(self)
  claim result.allowed == @allowed and result.best == @best and result.widest == @widest
  claim is_kept_or_rounded(@good, result.good) and is_kept_or_rounded(@better, result.better)
  claim has_medals_in_range(result)

  good = @good.map(pen => @rounded_pen(pen, good_share) else pen)
  better = @better.map(pen => @rounded_pen(pen, better_share) else pen)
  Puzzle { ..self, good, better }
}

// No medal comes or goes, and a pen only changes to make its score a multiple of 5.
pub spec fn is_kept_or_rounded(usual: Pen?, shown: Pen?) -> Bool {
  shown == usual
    or (usual is some(from) and shown is some(to) and points(from) % 5 != 0 and points(to) % 5 == 0)
}

// Returns none if the usual pen should stay. A score that's printed has to be achieved, so this
// passes over any multiple of 5 that has no pen.
fn Puzzle.rounded_pen(self, usual: Pen, share: Share) -> Pen? {
  claim if result is some(pen) {
    is_lesser(pen, @best, @allowed)
      and share.least * points(@best) <= 100 * points(pen) <= share.most * points(@best)
      and points(usual) % 5 != 0
      and points(pen) % 5 == 0
  }

  if usual.score() % 5 == 0 { return none }

  proof the_herd_scores(@best)
  (low, high) = share.bounds(@best.score())
  fives = List.filled_by(high / 5 + 1, at => 5 * at).filter(score => score >= low)
  for score in fives.sorted_by(five => (five - usual.score()).abs()) {
    wanted = Wanted { field: copy @best.field, allowed: @allowed, low: score, high: score }
    if fences.find_pen(wanted) is some(pen) { return pen }
  }

  none
}

fn nearest(pens: [Pen], score: Int) -> Pen? {
  claim if result is some(pen) { pens.has(pen) }

  pens.min_by(pen => (pen.score() - score).abs())
}
