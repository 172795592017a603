// Finds the widest pen, by branching on the escape routes that remain.
//
// Each branch first closes its routes at their gaps. No answer can gain by leaving out a cell of
// that pen, so all its cells are kept inside from then on. The search then branches on one gap:
// either a herder stands there, or the herd gets past it. So k herders give at most 4^k pens,
// whatever the map's size. (Graph theory knows these pens as important separators.)
part proofs/search

import ./field { Cell, Field }
import ./pen { Pen, Walk, can_reach, covers, is_answer, is_open, is_step, is_walk_to, score_of }
import ./routes {
  Route, are_escapes, borders, can_come_beside, cells_outside, escape_routes, is_core, is_distinct,
  is_escape,
}

// One of the pens has all the rival answer's pasture, so it scores as much, with no more herders.
pub spec fn is_matched(field: Field, rival: [Cell], pens: [Pen]) -> Bool {
  any pen in pens {
    pen.herders.size <= rival.size
      and covers(field, pen.herders, rival)
      and score_of(field, rival) <= score_of(field, pen.herders)
  }
}

// No two of the pens have the same cells.
pub spec fn are_different(pens: [Pen]) -> Bool {
  every j in 0..pens.size {
    every i in 0..j { pens[i].inside != pens[j].inside }
  }
}

pub spec fn is_fewest(field: Field, count: Int) -> Bool {
  (any answer: List<Cell> { is_answer(field, answer) and answer.size == count })
    and every answer: List<Cell> {
      if is_answer(field, answer) { answer.size >= count }
    }
}

// Returns as many routes as the fewest herders that can close a pen.
pub fn routes_from_herd(field: Field) -> List<Route> {
  require not field.grid.is_edge(field.herd)
  claim is_fewest(field, result.size)

  inside = List.filled_by(field.ground.size, cell => cell == field.herd)
  proof every_answer_fits_at_first(field, inside)
  proof the_herd_alone_is_a_core(field, inside)
  routes = escape_routes(field, inside, [])
  proof each_route_takes_a_herder(field, inside, [], routes)
  routes
}

// Returns the pen at the end of each branch. Among them is the widest for each number of herders,
// up to `allowed`.
pub fn find_pens(field: Field, allowed: Size) -> List<Pen> {
  claim never panics except ["deep recursion"]
  claim every pen in result { pen.field == field and pen.herders.size <= allowed }
  claim are_different(result)
  claim every rival: List<Cell> {
    if rival.size <= allowed and is_answer(field, rival) { is_matched(field, rival, result) }
  }

  inside = List.filled_by(field.ground.size, cell => cell == field.herd)
  proof every_answer_fits_at_first(field, inside)
  if field.grid.is_edge(field.herd) { return [] }
  proof the_herd_alone_is_a_core(field, inside)
  explore(field, inside, [], allowed)
}

// Searches the answers that have these herders, and keep these cells inside.
fn explore(field: Field, inside: [Bool], herders: [Cell], allowed: Size) -> List<Pen> {
  proved require is_core(field, inside, herders), is_distinct(herders)
  claim every pen in result { is_in_branch(pen, inside, herders) }
  claim every pen in result { pen.field == field and pen.herders.size <= allowed }
  claim are_different(result)
  claim every rival: List<Cell> {
    if rival.size <= allowed and fits(field, inside, herders, rival) {
      is_matched(field, rival, result)
    }
  }

  decreases (inside.count(is_inside => not is_inside), max(allowed - herders.size, 0))

  routes = escape_routes(field, inside, herders)
  proof each_route_takes_a_herder(field, inside, herders, routes)
  if herders.size + routes.size > allowed { return [] }

  pen = Pen.close(field, herders + routes.map(route => route.gap))
    else panic("the gaps close every route")
  route = routes.first() else {
    proof more_herders_gain_nothing(field, inside, herders)
    return [pen]
  }

  gap = route.gap
  proof a_pen_is_a_core(pen, herders)
  proof a_pen_is_a_core(pen, herders + [gap])
  proof nothing_is_lost_by_widening(field, inside, herders, routes, pen)
  proof a_gap_is_blocked_or_passed(field, pen.inside, herders, gap)
  blocked = explore(field, pen.inside, herders + [gap], allowed)
  if field.grid.is_edge(gap) { return blocked }

  var wider = copy pen.inside
  wider[gap] = true
  proof a_core_grows_by_a_step(field, pen.inside, herders, gap)
  blocked + explore(field, wider, herders, allowed)
}
