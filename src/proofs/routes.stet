// Why the routes lead to the edge, and share no cell.
//
// A cell on a route *holds* the next one, and a cell that's on none holds itself. No cell is held
// twice, so routes never merge, and the cells that nothing holds are where they start. Rerouting
// hands cells along a chain of offers, which frees just one more.
part of routes

const nothing = -1

spec fn held_with(cell: Cell, way: Onward) -> Cell {
  match way {
    :unused => cell
    :to(next) => next
    :off_map => nothing
  }
}

spec fn held_by(onward: [Onward], cell: Cell) -> Cell {
  if 0 <= cell < onward.size { held_with(cell, onward[cell]) } else { nothing }
}

spec fn is_held(onward: [Onward], cell: Cell) -> Bool {
  any holder in 0..onward.size { held_by(onward, holder) == cell }
}

spec fn never_merges(onward: [Onward]) -> Bool {
  every a in 0..onward.size {
    every b in 0..onward.size {
      if held_by(onward, a) == held_by(onward, b) { a == b or held_by(onward, a) == nothing }
    }
  }
}

spec fn can_go(field: Field, open: [Bool], cell: Cell, way: Onward) -> Bool {
  match way {
    :unused => true
    :to(next) => is_step(field, cell, next) and next != cell and open.get(next) == true
    :off_map => field.grid.is_edge(cell)
  }
}

spec fn is_laid_out(field: Field, open: [Bool], onward: [Onward]) -> Bool {
  open.size == field.ground.size
    and onward.size == open.size
    and every cell in 0..onward.size { can_go(field, open, cell, onward[cell]) }
}

spec fn are_starts(
  field: Field,
  inside: [Bool],
  open: [Bool],
  onward: [Onward],
  starts: [Cell],
) -> Bool {
  is_distinct(starts)
    and (every cell in starts { open.get(cell) == true and borders(field, inside, cell) })
    and every cell in 0..onward.size { starts.has(cell) == not is_held(onward, cell) }
}

spec fn is_visited(visits: [Visit?], cell: Cell) -> Bool {
  0 <= cell < visits.size and visits[cell] is not none
}

spec fn unvisited(visits: [Visit?]) -> Int { visits.count(visit => visit is none) }

spec data Depth { offers: Int }

spec fn depth_of(visits: [Visit?], cell: Cell) -> Int {
  if 0 <= cell < visits.size and visits[cell] is some(visit) {
    max(visit.depth.offers, 0)
  } else {
    0
  }
}

// Each offer is the edge, or else a cell that's held by one with an earlier offer.
spec fn are_chained(onward: [Onward], visits: [Visit?]) -> Bool {
  visits.size == onward.size and every cell in 0..visits.size {
    if visits[cell] is some(visit) {
      match visit.after {
        none => visit.onward == :off_map
        some(holder) => is_visited(visits, holder)
          and depth_of(visits, holder) < depth_of(visits, cell)
          and held_by(onward, holder) == held_with(cell, visit.onward)
          and held_by(onward, holder) != nothing
      }
    }
  }
}

spec fn are_walkable(field: Field, open: [Bool], visits: [Visit?]) -> Bool {
  visits.size == open.size and every cell in 0..visits.size {
    if visits[cell] is some(visit) { open[cell] and can_go(field, open, cell, visit.onward) }
  }
}

spec fn takes_only_offers(before: [Onward], after: [Onward], visits: [Visit?]) -> Bool {
  before.size == after.size == visits.size and every cell in 0..after.size {
    after[cell] == before[cell] or (visits[cell] is some(visit) and after[cell] == visit.onward)
  }
}

// The same cells are held as before, each once, except for this one.
spec fn frees(before: [Onward], after: [Onward], freed: Cell) -> Bool {
  never_merges(after) and every cell in 0..before.size {
    is_held(after, cell) == (is_held(before, cell) and cell != freed)
  }
}

// Partway along a chain, the cell whose turn is next has already handed over what it held.
spec fn let_go(onward: [Onward], next: Cell?) -> [Onward] {
  if next is some(cell) and 0 <= cell < onward.size {
    onward.with_item_at(cell, :off_map)
  } else {
    onward
  }
}

// This cell has yet to take its offer, and so has every cell that it could depend on.
spec fn is_due(before: [Onward], now: [Onward], visits: [Visit?], taker: Cell) -> Bool {
  is_visited(visits, taker) and held_by(before, taker) != nothing and every cell in 0..now.size {
    if depth_of(visits, cell) <= depth_of(visits, taker) {
      held_by(now, cell) == held_by(before, cell)
    }
  }
}

proof fn handing_over_frees_nothing(before: [Onward], after: [Onward], taker: Cell, giver: Cell) {
  require never_merges(before), after.size == before.size
  require held_by(before, taker) == nothing, held_by(after, giver) == nothing
  require held_by(after, taker) == held_by(before, giver)
  require every cell in 0..before.size {
    cell == taker or cell == giver or held_by(after, cell) == held_by(before, cell)
  }

  claim frees(before, after, nothing)
}

proof fn the_freed_cell_is_a_start(
  field: Field,
  inside: [Bool],
  open: [Bool],
  before: [Onward],
  after: [Onward],
  starts: [Cell],
  via: Cell,
) {
  spec start = held_by(before, via)

  require are_starts(field, inside, open, before, starts), before.size == after.size == open.size
  require frees(before, after, start), open.get(start) == true, borders(field, inside, start)

  claim are_starts(field, inside, open, after, starts + [start])

  prove is_held(before, start)
}

spec fn follows(onward: [Onward], start: Cell, cells: [Cell]) -> Bool {
  cells.size > 0 and cells[0] == start and every i in 1..cells.size {
    0 <= cells[i - 1] < onward.size and onward[cells[i - 1]] is :to(next) and next == cells[i]
  }
}

// The cells follow the ways onward from `start`, as far as those go.
spec fn is_course(onward: [Onward], start: Cell, cells: [Cell]) -> Bool {
  follows(onward, start, cells) and onward.get(cells[cells.size - 1]) is some(:unused | :off_map)
}

proof fn a_course_leaves_the_map(
  field: Field,
  open: [Bool],
  onward: [Onward],
  start: Cell,
  cells: [Cell],
) {
  require is_laid_out(field, open, onward), never_merges(onward)
  require is_course(onward, start, cells), not is_held(onward, start), open.get(start) == true
  claim every i in 0..cells.size { open.get(cells[i]) == true }
  claim every i in 1..cells.size { is_step(field, cells[i - 1], cells[i]) }
  claim onward[cells[cells.size - 1]] == :off_map and field.grid.is_edge(cells[cells.size - 1])
}

// Going back from a cell that two courses share, they reach their starts together.
proof fn courses_never_meet(onward: [Onward], a: [Cell], b: [Cell], i: Int, j: Int) {
  require never_merges(onward), 0 <= i < a.size, 0 <= j < b.size
  require follows(onward, a[0], a), not is_held(onward, a[0])
  require follows(onward, b[0], b), not is_held(onward, b[0])
  claim if a[i] == b[j] and a[i] != nothing { a[0] == b[0] and i == j }
  decreases i

  if i > 0 and j > 0 { courses_never_meet(onward, a, b, i - 1, j - 1) }
}

proof fn courses_share_no_cell(onward: [Onward], a: [Cell], b: [Cell]) {
  require never_merges(onward), a.size > 0, b.size > 0, a[0] != b[0]
  require is_course(onward, a[0], a), not is_held(onward, a[0])
  require is_course(onward, b[0], b), not is_held(onward, b[0])
  claim every cell in a { not b.has(cell) }

  // Courses that shared a cell would share their start.
  prove every i in 0..a.size {
    every j in 0..b.size { a[i] != b[j] }
  } by {
    courses_never_meet(onward, a, b, i, j)
  }
}

proof fn a_course_never_loops(onward: [Onward], cells: [Cell]) {
  require never_merges(onward), cells.size > 0, 0 <= cells[cells.size - 1] < onward.size
  require follows(onward, cells[0], cells), not is_held(onward, cells[0])
  claim cells.size <= onward.size

  // A cell lies at just one distance from the start, so none comes twice.
  prove every j in 0..cells.size {
    every i in 0..j { cells[i] != cells[j] }
  } by {
    courses_never_meet(onward, cells, cells, i, j)
  }

  pigeonhole_in_range(cells, cell => cell, 0, onward.size)
}

spec fn are_courses(onward: [Onward], starts: [Cell], routes: [Route]) -> Bool {
  routes.size == starts.size
    and every i in 0..routes.size { is_course(onward, starts[i], routes[i].cells) }
}

proof fn courses_are_escapes(
  field: Field,
  inside: [Bool],
  herders: [Cell],
  open: [Bool],
  onward: [Onward],
  starts: [Cell],
  routes: [Route],
) {
  require is_laid_out(field, open, onward), never_merges(onward)
  require are_starts(field, inside, open, onward, starts), are_courses(onward, starts, routes)
  require every cell in 0..open.size {
    if open[cell] { is_open(field, herders, cell) }
  }

  claim are_escapes(field, inside, herders, routes)

  prove every i in 0..routes.size { is_escape(field, inside, herders, routes[i].cells) } by {
    a_course_leaves_the_map(field, open, onward, starts[i], routes[i].cells)
  }

  prove every j in 0..routes.size {
    every i in 0..j {
      every cell in routes[i].cells { not routes[j].cells.has(cell) }
    }
  } by {
    courses_share_no_cell(onward, routes[i].cells, routes[j].cells)
  }
}
