// Why the search misses no better answer.
//
// The proof follows a rival answer down the branches. A *plan* for the rival is a closed fence that
// has all the rival's pasture inside, and no more herders. Each step of the search may swap one
// plan for another, but some branch always has one.
part of search

type Mark = outside | herder | inside

spec data Plan { marks: List<Mark> }

spec fn herder_count(marks: [Mark]) -> Int { marks.count(mark => mark == :herder) }

// No cell that's inside is on the edge, or a step from grass that's outside.
spec fn is_closed(field: Field, marks: [Mark]) -> Bool {
  marks.size == field.ground.size
    and (every cell in 0..marks.size {
      if marks[cell] == :inside { not field.grid.is_edge(cell) }
    })
    and every from in 0..marks.size {
      every to in 0..marks.size {
        if is_step(field, from, to) and marks[from] == :inside and field.ground[to] == :grass {
          marks[to] != :outside
        }
      }
    }
}

// The marks agree with what a branch has decided.
spec fn agrees(marks: [Mark], inside: [Bool], herders: [Cell]) -> Bool {
  marks.size == inside.size
    and (every cell in 0..marks.size {
      if inside[cell] { marks[cell] == :inside }
    })
    and has_herders(marks, herders)
}

spec fn has_herders(marks: [Mark], herders: [Cell]) -> Bool {
  every cell in herders { 0 <= cell < marks.size and marks[cell] == :herder }
}

spec fn is_plan_for(field: Field, rival: [Cell], marks: [Mark]) -> Bool {
  is_closed(field, marks) and herder_count(marks) <= rival.size and every cell in 0..marks.size {
    if can_reach(field, rival, cell) { marks[cell] == :inside }
  }
}

// A gap is inside the pens of one branch and not the other's, which is why no pen comes twice.
spec fn is_in_branch(found: Pen, inside: [Bool], herders: [Cell]) -> Bool {
  found.inside.size == inside.size and every cell in 0..inside.size {
    if found.inside[cell] { not herders.has(cell) } else { not inside[cell] }
  }
}

// This branch has a plan for the rival.
spec fn fits(field: Field, inside: [Bool], herders: [Cell], rival: [Cell]) -> Bool {
  opaque
  any plan: Plan { fits_by(field, inside, herders, rival, plan) }
}

spec fn fits_by(field: Field, inside: [Bool], herders: [Cell], rival: [Cell], plan: Plan) -> Bool {
  is_plan_for(field, rival, plan.marks) and agrees(plan.marks, inside, herders)
}

spec fn marks_of(field: Field, answer: [Cell]) -> [Mark] {
  range_list(0, field.ground.size).map(cell => mark_of(field, answer, cell))
}

spec fn mark_of(field: Field, answer: [Cell], cell: Cell) -> Mark {
  if can_reach(field, answer, cell) {
    :inside
  } else if answer.has(cell) {
    :herder
  } else {
    :outside
  }
}

proof fn at_most_these_herders(marks: [Mark], herders: [Cell]) {
  require every cell in 0..marks.size {
    if marks[cell] == :herder { herders.has(cell) }
  }

  claim herder_count(marks) <= herders.size
  decreases herders.size

  if herders.first() is some(cell) {
    rest = if 0 <= cell < marks.size { marks.with_item_at(cell, :outside) } else { marks }
    at_most_these_herders(rest, herders[1..])
  }
}

proof fn at_least_these_herders(marks: [Mark], herders: [Cell]) {
  require is_distinct(herders), has_herders(marks, herders)
  claim herder_count(marks) >= herders.size
  decreases herders.size

  if herders.first() is some(cell) {
    at_least_these_herders(marks.with_item_at(cell, :outside), herders[1..])
  }
}

proof fn an_answer_is_a_plan(field: Field, answer: [Cell]) {
  require is_answer(field, answer)
  claim is_plan_for(field, answer, marks_of(field, answer))

  marks = marks_of(field, answer)
  at_most_these_herders(marks, answer)
  prove every from in 0..marks.size {
    every to in 0..marks.size {
      if can_reach(field, answer, from)
          and is_step(field, from, to)
          and is_open(field, answer, to) {
        can_reach(field, answer, to)
      }
    }
  } by {
    pen.one_step_further(field, answer, from, to)
  }
}

proof fn every_answer_fits_at_first(field: Field, inside: [Bool]) {
  require inside.size == field.ground.size
  require every cell in 0..inside.size { inside[cell] == (cell == field.herd) }
  claim every rival: List<Cell> {
    if is_answer(field, rival) {
      fits(field, inside, [], rival) and not field.grid.is_edge(field.herd)
    }
  } by {
    an_answer_is_a_plan(field, rival)
    prove is_walk_to(field, rival, Walk { cells: [field.herd] }, field.herd)
  }
}

proof fn an_escape_meets_a_herder(
  field: Field,
  inside: [Bool],
  herders: [Cell],
  cells: [Cell],
  marks: [Mark],
) {
  require is_closed(field, marks),
    agrees(marks, inside, herders),
    is_escape(field, inside, herders, cells)
  claim any cell in cells { marks[cell] == :herder }

  if every cell in cells { marks[cell] != :herder } {
    // Otherwise the route would stay inside all the way to the edge.
    prove every i in 0..cells.size { marks[cells[i]] == :inside }
  }
}

proof fn fewest_herders(
  field: Field,
  inside: [Bool],
  herders: [Cell],
  routes: [Route],
  marks: [Mark],
) {
  require is_distinct(herders), are_escapes(field, inside, herders, routes)
  require is_closed(field, marks), agrees(marks, inside, herders)
  claim herder_count(marks) >= herders.size + routes.size
  decreases routes.size

  if routes.first() is some(route) {
    // The first route has a herder, who is on none of the others.
    an_escape_meets_a_herder(field, inside, herders, route.cells, marks)
    if route.cells.first_where(cell => marks.get(cell) == :herder) is some(cell) {
      prove every other in routes[1..] { not other.cells.has(cell) }
      fewest_herders(field, inside, herders + [cell], routes[1..], marks)
    }
  } else {
    at_least_these_herders(marks, herders)
  }
}

proof fn each_route_takes_a_herder(field: Field, inside: [Bool], herders: [Cell], routes: [Route]) {
  require is_distinct(herders), are_escapes(field, inside, herders, routes)
  claim every rival: List<Cell> {
    if fits(field, inside, herders, rival) { rival.size >= herders.size + routes.size }
  } by {
    prove every plan: Plan {
      if fits_by(field, inside, herders, rival, plan) { rival.size >= herders.size + routes.size }
    } by {
      fewest_herders(field, inside, herders, routes, plan.marks)
    }
  }
}

spec fn wider_mark(a: Mark, b: Mark) -> Mark {
  if a == :inside or b == :outside { a } else { b }
}

spec fn narrower_mark(a: Mark, b: Mark) -> Mark {
  if a == :inside or b == :outside { b } else { a }
}

spec fn union(a: [Mark], b: [Mark]) -> [Mark] {
  require a.size == b.size

  range_list(0, a.size).map(cell => wider_mark(a[cell], b[cell]))
}

spec fn overlap(a: [Mark], b: [Mark]) -> [Mark] {
  require a.size == b.size

  range_list(0, a.size).map(cell => narrower_mark(a[cell], b[cell]))
}

// The herders of two fences are just enough for their union and their overlap.
proof fn herders_are_shared_out(a: [Mark], b: [Mark], wide: [Mark], narrow: [Mark]) {
  require a.size == b.size, wide.size == a.size, narrow.size == a.size
  require every cell in 0..a.size {
    wide[cell] == wider_mark(a[cell], b[cell]) and narrow[cell] == narrower_mark(a[cell], b[cell])
  }

  claim herder_count(wide) + herder_count(narrow) == herder_count(a) + herder_count(b)
  decreases a.size

  if a.size > 0 {
    herders_are_shared_out(a[1..], b[1..], wide[1..], narrow[1..])
  }
}

proof fn fences_combine(field: Field, a: [Mark], b: [Mark]) {
  require is_closed(field, a), is_closed(field, b)
  claim is_closed(field, union(a, b))
  claim is_closed(field, overlap(a, b))
}

// The pen has as few herders as the routes permit, so its overlap with a plan has no fewer. That
// leaves their union with no more herders than the plan had, so the union is a plan too.
proof fn nothing_is_lost_by_widening(
  field: Field,
  inside: [Bool],
  herders: [Cell],
  routes: [Route],
  tight: Pen,
) {
  require is_distinct(herders), are_escapes(field, inside, herders, routes)
  require tight.field == field, tight.herders.size == herders.size + routes.size
  require inside.size == field.ground.size
  require every cell in 0..inside.size {
    if inside[cell] { tight.inside[cell] }
  }

  require every cell in herders { tight.herders.has(cell) }
  claim every rival: List<Cell> {
    if fits(field, inside, herders, rival) { fits(field, tight.inside, herders, rival) }
  } by {
    fence = marks_of(field, tight.herders)
    an_answer_is_a_plan(field, tight.herders)
    prove agrees(fence, inside, herders)
    prove agrees(fence, tight.inside, herders)
    prove every plan: Plan {
      if fits_by(field, inside, herders, rival, plan) { fits(field, tight.inside, herders, rival) }
    } by {
      wide = union(plan.marks, fence)
      narrow = overlap(plan.marks, fence)
      fences_combine(field, plan.marks, fence)
      herders_are_shared_out(plan.marks, fence, wide, narrow)
      fewest_herders(field, inside, herders, routes, narrow)
      prove fits_by(field, tight.inside, herders, rival, Plan { marks: wide })
    }
  }
}

proof fn a_gap_is_blocked_or_passed(field: Field, inside: [Bool], herders: [Cell], gap: Cell) {
  require inside.size == field.ground.size, is_open(field, [], gap), borders(field, inside, gap)
  claim every rival: List<Cell> {
    if fits(field, inside, herders, rival) and not fits(field, inside, herders + [gap], rival) {
      not field.grid.is_edge(gap) and fits(field, inside.with_item_at(gap, true), herders, rival)
    }
  }
}

// The rival's walks stay inside its plan, so they meet none of the branch's herders.
proof fn more_herders_gain_nothing(field: Field, inside: [Bool], herders: [Cell]) {
  claim every rival: List<Cell> {
    if fits(field, inside, herders, rival) {
      covers(field, herders, rival) and score_of(field, rival) <= score_of(field, herders)
    }
  } by {
    unmet_herders_cost_nothing(field, herders, rival)
  }
}

proof fn unmet_herders_cost_nothing(field: Field, herders: [Cell], rival: [Cell]) {
  require every cell in herders { not can_reach(field, rival, cell) }
  claim covers(field, herders, rival)
  claim score_of(field, rival) <= score_of(field, herders)

  pen.walks_carry_over(field, rival, field, herders)
}

proof fn the_herd_alone_is_a_core(field: Field, inside: [Bool]) {
  require inside.size == field.ground.size, not field.grid.is_edge(field.herd)
  require every cell in 0..inside.size { inside[cell] == (cell == field.herd) }
  claim is_core(field, inside, [])

  prove is_walk_to(field, cells_outside(inside), Walk { cells: [field.herd] }, field.herd)
}

proof fn a_pen_is_a_core(tight: Pen, herders: [Cell]) {
  require every cell in herders { tight.herders.has(cell) }
  claim is_core(tight.field, tight.inside, herders)

  field = tight.field
  prove is_walk_to(field, tight.herders, Walk { cells: [field.herd] }, field.herd)
  pen.walks_carry_over(field, tight.herders, field, cells_outside(tight.inside))
}

proof fn a_core_grows_by_a_step(field: Field, inside: [Bool], herders: [Cell], gap: Cell) {
  require is_core(field, inside, herders), borders(field, inside, gap)
  require is_open(field, herders, gap), not field.grid.is_edge(gap)
  claim is_core(field, inside.with_item_at(gap, true), herders)

  outside = cells_outside(inside.with_item_at(gap, true))
  pen.walks_carry_over(field, cells_outside(inside), field, outside)
  prove can_come_beside(field, outside, gap)
  routes.one_step_from_beside(field, outside, gap)
}
