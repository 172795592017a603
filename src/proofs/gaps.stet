// Why a herder in each route's gap closes the pen.
//
// A sweep that finds no room has visited every open cell on the edge. The herd can only step onto
// a visited cell where the sweep got no further, and each such cell is some route's gap.
part of routes

spec fn has_swept_edge(field: Field, open: [Bool], visits: [Visit?], end: Int) -> Bool {
  every cell in 0..min(end, open.size) {
    if open[cell] and field.grid.is_edge(cell) { is_visited(visits, cell) }
  }
}

spec fn is_cleared(inside: [Bool], open: [Bool], visits: [Visit?], cell: Cell) -> Bool {
  inside.get(cell) == false and (open.get(cell) == false or is_visited(visits, cell))
}

// The sweep has offered what this cell holds to every cell that could take it.
spec fn is_swept(
  field: Field,
  inside: [Bool],
  open: [Bool],
  onward: [Onward],
  visits: [Visit?],
  cell: Cell,
) -> Bool {
  freed = held_by(onward, cell)
  freed == nothing
    or (is_visited(visits, freed) and every other in 0..open.size {
      if is_step(field, freed, other) { is_cleared(inside, open, visits, other) }
    })
}

spec fn is_finished(
  field: Field,
  inside: [Bool],
  open: [Bool],
  onward: [Onward],
  visits: [Visit?],
) -> Bool {
  has_swept_edge(field, open, visits, open.size) and every cell in 0..visits.size {
    if is_visited(visits, cell) { is_swept(field, inside, open, onward, visits, cell) }
  }
}

proof fn four_steps_reach_every_neighbor(field: Field, cell: Cell) {
  claim every other in 0..field.ground.size {
    if is_step(field, cell, other) {
      field.grid.step(cell, :up) == other
        or field.grid.step(cell, :right) == other
        or field.grid.step(cell, :down) == other
        or field.grid.step(cell, :left) == other
    }
  }
}

spec fn has_gap_at_first_visit(visits: [Visit?], route: Route) -> Bool {
  is_visited(visits, route.gap) and any at in 0..route.cells.size {
    route.cells[at] == route.gap and every i in 0..at { not is_visited(visits, route.cells[i]) }
  }
}

spec fn is_on_a_route(routes: [Route], cell: Cell) -> Bool {
  any route in routes { route.cells.has(cell) }
}

// The marked cells hold only marked cells, and none of them holds this one.
spec fn is_way_in(onward: [Onward], marked: [Bool], cell: Cell) -> Bool {
  marked.size == onward.size and marked.get(cell) == true and every other in 0..marked.size {
    if marked[other] {
      held_by(onward, other) != cell and marked.get(held_by(onward, other)) != false
    }
  }
}

// Going back from holder to holder never comes round to a marked cell, so it ends at a start.
proof fn a_way_in_is_on_a_route(
  onward: [Onward],
  starts: [Cell],
  routes: [Route],
  marked: [Bool],
  cell: Cell,
) {
  require never_merges(onward), are_courses(onward, starts, routes), is_way_in(onward, marked, cell)
  require every other in 0..onward.size { starts.has(other) or is_held(onward, other) }
  claim is_on_a_route(routes, cell)
  decreases marked.count(is_marked => not is_marked)

  prove every holder in 0..onward.size {
    if held_by(onward, holder) == cell { is_on_a_route(routes, cell) }
  } by {
    a_way_in_is_on_a_route(onward, starts, routes, marked.with_item_at(holder, true), holder)
  }
}

spec fn visited(visits: [Visit?]) -> [Bool] { visits.map(visit => visit is not none) }

// Once a route comes to a visited cell, all the rest of it is visited.
proof fn a_way_in_is_the_gap(
  onward: [Onward],
  visits: [Visit?],
  start: Cell,
  route: Route,
  cell: Cell,
) {
  require follows(onward, start, route.cells), has_gap_at_first_visit(visits, route)
  require is_way_in(onward, visited(visits), cell)
  claim if route.cells.has(cell) { route.gap == cell }

  cells = route.cells
  prove every at in 0..cells.size {
    if is_visited(visits, cells[at]) {
      every i in at + 1..cells.size { cells[i] != cell }
    }
  } by {
    prove every i in 1..cells.size { held_by(onward, cells[i - 1]) == cells[i] }
  }
}

spec fn is_open_outside(field: Field, inside: [Bool], herders: [Cell], open: [Bool]) -> Bool {
  open.size == inside.size == field.ground.size and every cell in 0..open.size {
    open[cell] == (is_open(field, herders, cell) and not inside[cell])
  }
}

// Every step onto a visited cell, from one that the sweep hasn't cleared, meets a herder.
spec fn guards_the_visits(
  field: Field,
  inside: [Bool],
  open: [Bool],
  visits: [Visit?],
  answer: [Cell],
) -> Bool {
  every from in 0..open.size {
    every to in 0..open.size {
      if is_step(field, from, to)
          and is_visited(visits, to)
          and not is_cleared(inside, open, visits, from) {
        answer.has(to)
      }
    }
  }
}

proof fn the_gaps_guard_the_visits(
  field: Field,
  inside: [Bool],
  open: [Bool],
  onward: [Onward],
  starts: [Cell],
  visits: [Visit?],
  routes: [Route],
  answer: [Cell],
) {
  require never_merges(onward), are_courses(onward, starts, routes), visits.size == onward.size
  require every cell in 0..onward.size { starts.has(cell) or is_held(onward, cell) }
  require is_finished(field, inside, open, onward, visits)
  require every route in routes {
    has_gap_at_first_visit(visits, route) and answer.has(route.gap)
  }

  claim guards_the_visits(field, inside, open, visits, answer)

  prove every from in 0..open.size {
    every to in 0..open.size {
      if is_step(field, from, to)
          and is_visited(visits, to)
          and not is_cleared(inside, open, visits, from) {
        answer.has(to)
      }
    }
  } by {
    // If a visited cell held `to`, the sweep would have gone on to `from`.
    prove is_way_in(onward, visited(visits), to)
    a_way_in_is_on_a_route(onward, starts, routes, visited(visits), to)
    prove every i in 0..routes.size {
      if routes[i].cells.has(to) { routes[i].gap == to }
    } by {
      a_way_in_is_the_gap(onward, visits, starts[i], routes[i], to)
    }
  }
}

proof fn the_herd_reaches_no_visit(
  field: Field,
  inside: [Bool],
  herders: [Cell],
  open: [Bool],
  visits: [Visit?],
  answer: [Cell],
) {
  require is_open_outside(field, inside, herders, open), not is_visited(visits, field.herd)
  require guards_the_visits(field, inside, open, visits, answer)
  require every cell in herders { answer.has(cell) }
  claim every cell in 0..open.size {
    if can_reach(field, answer, cell) { not is_visited(visits, cell) }
  } by {
    prove every walk: Walk {
      if is_walk_to(field, answer, walk, cell) { not is_visited(visits, cell) }
    } by {
      prove every i in 0..walk.cells.size { not is_visited(visits, walk.cells[i]) } by {
        if i > 0 {
          prove not is_cleared(inside, open, visits, walk.cells[i - 1])
        }
      }
    }
  }
}

proof fn the_herd_walks_up_to_the_gap(
  field: Field,
  inside: [Bool],
  herders: [Cell],
  route: Route,
  answer: [Cell],
) {
  require is_escape(field, inside, herders, route.cells), route.cells.has(route.gap)
  require every cell in route.cells { cell == route.gap or not answer.has(cell) }
  require every cell in 0..inside.size {
    if inside[cell] { can_reach(field, answer, cell) }
  }

  claim can_come_beside(field, answer, route.gap)

  if not can_come_beside(field, answer, route.gap) {
    prove every i in 0..route.cells.size { can_come_beside(field, answer, route.cells[i]) } by {
      if i > 0 { one_step_from_beside(field, answer, route.cells[i - 1]) }
    }
  }
}

pub proof fn one_step_from_beside(field: Field, herders: [Cell], cell: Cell) {
  require can_come_beside(field, herders, cell), is_open(field, herders, cell)
  claim can_reach(field, herders, cell)

  prove every from in 0..field.ground.size {
    if can_reach(field, herders, from) and is_step(field, from, cell) {
      can_reach(field, herders, cell)
    }
  } by {
    pen.one_step_further(field, herders, from, cell)
  }
}

proof fn a_route_has_no_other_gap(routes: [Route], at: Size) {
  require are_separate(routes),
    at < routes.size,
    every route in routes { route.cells.has(route.gap) }
  claim every i in 0..routes.size { i == at or not routes[at].cells.has(routes[i].gap) }
}

proof fn the_pen_comes_up_to_the_gaps(
  field: Field,
  inside: [Bool],
  herders: [Cell],
  routes: [Route],
) {
  spec answer = with_gaps(herders, routes)

  require is_core(field, inside, herders), are_escapes(field, inside, herders, routes)
  require every route in routes {
    route.cells.has(route.gap) and inside.get(route.gap) == false
  }

  claim every cell in 0..inside.size {
    if inside[cell] { can_reach(field, answer, cell) }
  }

  claim every route in routes { can_come_beside(field, answer, route.gap) }

  pen.walks_carry_over(field, cells_outside(inside), field, answer)
  prove every i in 0..routes.size { can_come_beside(field, answer, routes[i].gap) } by {
    a_route_has_no_other_gap(routes, i)
    the_herd_walks_up_to_the_gap(field, inside, herders, routes[i], answer)
  }
}

proof fn the_gaps_close_the_pen(
  field: Field,
  inside: [Bool],
  herders: [Cell],
  open: [Bool],
  onward: [Onward],
  starts: [Cell],
  visits: [Visit?],
  routes: [Route],
) {
  require is_core(field, inside, herders), is_open_outside(field, inside, herders, open)
  require never_merges(onward), onward.size == open.size
  require are_starts(field, inside, open, onward, starts), are_courses(onward, starts, routes)
  require are_walkable(field, open, visits), is_finished(field, inside, open, onward, visits)
  require every route in routes { has_gap_at_first_visit(visits, route) }
  claim is_answer(field, with_gaps(herders, routes))
  claim every route in routes {
    route.cells.has(route.gap) and inside.get(route.gap) == false
  }

  answer = with_gaps(herders, routes)
  the_gaps_guard_the_visits(field, inside, open, onward, starts, visits, routes, answer)
  the_herd_reaches_no_visit(field, inside, herders, open, visits, answer)
}
