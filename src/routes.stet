// Finds as many escape routes as can run side by side, by augmenting paths.
//
// No two routes share a cell, so each takes a herder of its own. By Menger's theorem that many
// herders are also enough, one in each route's gap.
import ./field { Cell, Direction, Field, Grid }

pub data Route {
  cells: List<Cell>,  // from beside a cell that's inside, to the edge
  gap: Cell,
}

// Returns the routes that lead from the cells inside to the edge, past these herders. More herders
// in all their gaps leave no escape, and stand as far from the herd as so few can.
pub fn escape_routes(field: Field, inside: [Bool], herders: [Cell]) -> List<Route> {
  var open = List.filled_by(inside.size, cell => field.is_grass(cell) and not inside[cell])
  for cell in herders { open[cell] = false }

  var onward = List.filled(open.size, Onward.unused)
  var starts = List<Cell>()
  loop {
    sweep = sweep_inward(field.grid, inside, open, onward)
    (start, via) =
      sweep.contact else return starts.map(first => follow(onward, first, sweep.visits))

    reroute(edit onward, via, sweep.visits)
    starts.push(start)
  }
}

// Where the route that's on a cell goes next.
type Onward = unused | off_map | to(Cell)

// A sweep offers a cell a new way onward, which is only free if `after` takes its own offer too.
data Visit { onward: Onward, after: Cell? }

data Sweep {
  visits: List<Visit?>,
  contact: (Cell, Cell)?,  // where another route can start, and the visit that frees that cell
}

// Searches from the edge for room for one more route. Going inward is what puts the gaps far from
// the herd: a sweep that finds no room stops at the outermost bottleneck.
fn sweep_inward(grid: Grid, inside: [Bool], open: [Bool], onward: [Onward]) -> Sweep {
  var visits = List<Visit?>.filled(open.size, none)
  var waiting = Deque<Cell>()
  for cell, is_open in open {
    if is_open and grid.is_edge(cell) {
      visits[cell] = Visit { onward: :off_map, after: none }
      waiting.push_back(cell)
    }
  }

  while waiting.pop_front() is some(cell) {
    // If a route is diverted at this cell, the rest of its old course is free for another.
    freed = match onward[cell] {
      :unused => cell
      :to(next) => next
      :off_map => continue
    }

    // The freed cell can also be left out, which frees the one after it.
    if visits[freed] is none {
      visits[freed] = Visit { onward: :unused, after: cell }
      waiting.push_back(freed)
    }

    for direction in Direction.all {
      neighbor = grid.step(freed, direction) else continue
      if inside[neighbor] { return Sweep { visits, contact: (freed, cell) } }
      if open[neighbor] and visits[neighbor] is none {
        visits[neighbor] = Visit { onward: :to(freed), after: cell }
        waiting.push_back(neighbor)
      }
    }
  }

  Sweep { visits, contact: none }
}

// Takes the offer that was made to `first`, and all those that it depends on.
fn reroute(edit onward: [Onward], first: Cell, visits: [Visit?]) {
  var next: Cell? = first
  while next is some(cell) {
    visit = visits[cell] else panic("a visit comes after a cell that was visited")
    onward[cell] = visit.onward
    next = visit.after
  }
}

fn follow(onward: [Onward], start: Cell, visits: [Visit?]) -> Route {
  var cells: List<Cell> = [start]
  while onward[cells[cells.size - 1]] is :to(next) { cells.push(next) }
  gap = cells.first_where(cell => visits[cell] is not none)
    else panic("a route ends on the edge, where every sweep begins")
  Route { cells, gap }
}
