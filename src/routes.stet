// Finds as many escape routes as can run side by side, by augmenting paths.
//
// No two routes share a cell, so each takes a herder of its own. By Menger's theorem that many
// herders are also enough, one in each route's gap.
part proofs/routes, proofs/gaps

import ./field { Cell, Direction, Field }
import ./pen { Walk, can_reach, is_answer, is_open, is_step, is_walk_to }

pub data Route {
  cells: List<Cell>,  // from beside a cell that's inside, to the edge
  gap: Cell,
}

pub spec fn is_distinct(cells: [Cell]) -> Bool {
  every j in 0..cells.size {
    every i in 0..j { cells[i] != cells[j] }
  }
}

pub spec fn borders(field: Field, inside: [Bool], cell: Cell) -> Bool {
  any from in 0..inside.size { inside[from] and is_step(field, from, cell) }
}

pub spec fn is_escape(field: Field, inside: [Bool], herders: [Cell], cells: [Cell]) -> Bool {
  cells.size > 0
    and (every cell in cells { is_open(field, herders, cell) })
    and borders(field, inside, cells[0])
    and field.grid.is_edge(cells[cells.size - 1])
    and every i in 1..cells.size { is_step(field, cells[i - 1], cells[i]) }
}

pub spec fn are_separate(routes: [Route]) -> Bool {
  every j in 0..routes.size {
    every i in 0..j {
      every cell in routes[i].cells { not routes[j].cells.has(cell) }
    }
  }
}

pub spec fn are_escapes(field: Field, inside: [Bool], herders: [Cell], routes: [Route]) -> Bool {
  are_separate(routes) and every route in routes { is_escape(field, inside, herders, route.cells) }
}

pub spec fn cells_outside(inside: [Bool]) -> [Cell] {
  range_list(0, inside.size).filter(cell => not inside[cell])
}

// The herd can walk to every cell that's inside without leaving them. None of them is on the edge,
// and the herders stand on grass outside them.
pub spec fn is_core(field: Field, inside: [Bool], herders: [Cell]) -> Bool {
  inside.size == field.ground.size
    and inside[field.herd]
    and (every cell in herders { is_open(field, [], cell) and not inside[cell] })
    and every cell in 0..inside.size {
      if inside[cell] {
        can_reach(field, cells_outside(inside), cell) and not field.grid.is_edge(cell)
      }
    }
}

pub spec fn with_gaps(herders: [Cell], routes: [Route]) -> [Cell] {
  herders + routes.map(route => route.gap)
}

pub spec fn can_come_beside(field: Field, herders: [Cell], cell: Cell) -> Bool {
  any from in 0..field.ground.size {
    can_reach(field, herders, from) and is_step(field, from, cell)
  }
}

// Returns the routes that lead from the cells inside to the edge, past these herders. More herders
// in all their gaps leave no escape, and stand as far from the herd as so few can.
pub fn escape_routes(field: Field, inside: [Bool], herders: [Cell]) -> List<Route> {
  proved require is_core(field, inside, herders)
  claim never panics
  claim are_escapes(field, inside, herders, result)
  claim is_answer(field, with_gaps(herders, result))

  // That answer's pen has every cell that's inside, and comes up to every gap.
  claim every cell in 0..inside.size {
    if inside[cell] { can_reach(field, with_gaps(herders, result), cell) }
  }

  claim every route in result {
    route.cells.has(route.gap) and can_come_beside(field, with_gaps(herders, result), route.gap)
  }

  var open = List.filled_by(inside.size, cell => field.is_grass(cell) and not inside[cell])
  for cell in herders { open[cell] = false }

  var onward = List.filled(open.size, Onward.unused)
  var starts = List<Cell>()
  loop {
    invariant is_laid_out(field, open, onward) and never_merges(onward)
    invariant are_starts(field, inside, open, onward, starts)
    invariant starts.size <= open.size
    decreases open.size - starts.size

    sweep = sweep_inward(field, inside, open, onward)
    (start, via) = sweep.contact else {
      routes = starts.map(first => follow(onward, first, sweep.visits))
      proof courses_are_escapes(field, inside, herders, open, onward, starts, routes)
      proof the_gaps_close_the_pen(
        field, inside, herders, open, onward, starts, sweep.visits, routes,
      )
      proof the_pen_comes_up_to_the_gaps(field, inside, herders, routes)
      return routes
    }

    spec before = onward
    reroute(edit onward, via, sweep.visits)
    proof the_freed_cell_is_a_start(field, inside, open, before, onward, starts, via)
    starts.push(start)
    proof pigeonhole_in_range(starts, cell => cell, 0, open.size)
  }
}

// Where the route that's on a cell goes next.
type Onward = unused | off_map | to(Cell)

// A sweep offers a cell a new way onward, which is only free if `after` takes its own offer too.
data Visit {
  onward: Onward,
  after: Cell?,
  depth: ProofOnly<Depth>,  // how many other offers it depends on
}

data Sweep {
  visits: List<Visit?>,
  contact: (Cell, Cell)?,  // where another route can start, and the visit that frees that cell
}

// Searches from the edge for room for one more route. Going inward is what puts the gaps far from
// the herd: a sweep that finds no room stops at the outermost bottleneck.
fn sweep_inward(field: Field, inside: [Bool], open: [Bool], onward: [Onward]) -> Sweep {
  proved require inside.size == field.ground.size, is_laid_out(field, open, onward)
  claim are_chained(onward, result.visits) and are_walkable(field, open, result.visits)
  claim if result.contact is none { is_finished(field, inside, open, onward, result.visits) }
  claim if result.contact is some((start, via)) {
    is_visited(result.visits, via)
      and held_by(onward, via) == start
      and borders(field, inside, start)
      and open[start]
  }

  grid = field.grid
  var visits = List<Visit?>.filled(open.size, none)
  var waiting = Deque<Cell>()
  for cell in 0..open.size {
    if open[cell] and grid.is_edge(cell) {
      visits[cell] = Visit { onward: :off_map, after: none, depth: proof_only(Depth { offers: 0 }) }
      waiting.push_back(cell)
    }
  }

  while waiting.pop_front() is some(cell) {
    invariant are_chained(onward, visits) and are_walkable(field, open, visits)
    invariant every other in waiting.items() { is_visited(visits, other) }
    invariant every other in 0..visits.size {
      if is_visited(visits, other) {
        waiting.items().has(other) or is_swept(field, inside, open, onward, visits, other)
      }
    }

    decreases unvisited(visits) + waiting.size

    // If a route is diverted at this cell, the rest of its old course is free for another.
    freed = match onward[cell] {
      :unused => cell
      :to(next) => next
      :off_map => continue
    }

    spec to_do = unvisited(visits) + waiting.size
    spec depth = Depth { offers: depth_of(visits, cell) + 1 }

    // The freed cell can also be left out, which frees the one after it.
    if visits[freed] is none {
      visits[freed] = Visit { onward: :unused, after: cell, depth: proof_only(depth) }
      waiting.push_back(freed)
    }

    proof four_steps_reach_every_neighbor(field, freed)
    for at, direction in Direction.all {
      invariant are_chained(onward, visits) and are_walkable(field, open, visits)
      invariant is_visited(visits, cell) and depth_of(visits, cell) < depth.offers
      invariant unvisited(visits) + waiting.size == to_do
      invariant is_visited(visits, freed) and has_swept_edge(field, open, visits, open.size)
      invariant every other in 0..visits.size {
        if is_visited(visits, other) and other != cell {
          waiting.items().has(other) or is_swept(field, inside, open, onward, visits, other)
        }
      }

      invariant every done in Direction.all[..at] {
        if grid.step(freed, done) is some(other) { is_cleared(inside, open, visits, other) }
      }

      neighbor = grid.step(freed, direction) else continue
      if inside[neighbor] { return Sweep { visits, contact: (freed, cell) } }
      if open[neighbor] and visits[neighbor] is none {
        visits[neighbor] = Visit { onward: :to(freed), after: cell, depth: proof_only(depth) }
        waiting.push_back(neighbor)
      }
    }
  }

  Sweep { visits, contact: none }
}

// Takes the offer that was made to `first`, and all those that it depends on.
fn reroute(edit onward: [Onward], first: Cell, visits: [Visit?]) {
  proved require never_merges(onward), are_chained(onward, visits)
  proved require is_visited(visits, first), held_by(onward, first) != nothing
  claim frees(old onward, onward, held_by(old onward, first))
  claim takes_only_offers(old onward, onward, visits)

  var next: Cell? = first
  while next is some(cell) {
    invariant frees(old onward, let_go(onward, next), held_by(old onward, first))
    invariant if next is some(taker) { is_due(old onward, onward, visits, taker) }
    decreases if next is some(taker) { depth_of(visits, taker) + 1 } else { 0 }

    visit = visits[cell] else panic("a visit comes after a cell that was visited")
    spec before = let_go(onward, next)
    onward[cell] = visit.onward
    next = visit.after
    proof handing_over_frees_nothing(before, let_go(onward, next), cell, next else nothing)
  }
}

fn follow(onward: [Onward], start: Cell, visits: [Visit?]) -> Route {
  proved require never_merges(onward), not is_held(onward, start)
  claim is_course(onward, start, result.cells) and has_gap_at_first_visit(visits, result)

  var cells: List<Cell> = [start]
  while onward[cells[cells.size - 1]] is :to(next) {
    invariant follows(onward, start, cells)
    decreases onward.size + 1 - cells.size

    proof a_course_never_loops(onward, cells)
    cells.push(next)
  }

  gap = cells.first_where(cell => visits[cell] is not none)
    else panic("a route ends on the edge, where every sweep begins")
  Route { cells, gap }
}
