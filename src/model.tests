// A slow and obvious version of the puzzle, written from the spec. It calls none of the program.
import ./field { Cell, Field }

// Returns the cells that the herd can walk to, or none if it escapes.
pub fn pasture(field: Field, herders: [Cell]) -> List<Cell>? {
  (width, height) = (field.grid.width, field.grid.height)
  var cells: List<Cell> = [field.herd]
  var done = 0
  while done < cells.size {
    (x, y) = (cells[done] % width, cells[done] / width)
    if x == 0 or y == 0 or x == width - 1 or y == height - 1 { return none }
    for (next_x, next_y) in [(x - 1, y), (x + 1, y), (x, y - 1), (x, y + 1)] {
      next = next_y * width + next_x
      if field.ground[next] == :grass and not herders.has(next) { _ = cells.push_unique(next) }
    }

    done += 1
  }

  cells.sorted()
}

pub data Answer { herders: List<Cell>, score: Int }

// Tries every way to place up to this many herders, and returns those that hold the herd.
pub fn all_answers(field: Field, allowed: Int, placed: [Cell] = []) -> List<Answer> {
  var answers = List<Answer>()
  if pasture(field, placed) is some(cells) {
    answers.push(Answer { herders: placed, score: cells.size })
  }

  if placed.size == allowed { return answers }

  for cell in (placed.last() else -1) + 1..field.ground.size {
    if field.ground[cell] == :grass and cell != field.herd {
      answers.append(all_answers(field, allowed, placed + [cell]))
    }
  }

  answers
}

// Returns the score of each pen that needs all its herders. Unlike `all_answers`, it can cope with
// 8 of them. Each cell beside the pasture either joins it or gets a herder.
pub fn lean_scores(field: Field, allowed: Int, inside: [Cell], herders: [Cell] = []) -> Set<Int> {
  // A herder who's cut off from the edge will never be needed.
  outside = reached_from_edge(field, inside + herders)
  if herders.size > allowed or herders.any(cell => not outside[cell]) { return Set() }

  next = inside
      .flat_map(cell => grass_beside(field, cell))
      .last_where(cell => not inside.has(cell) and not herders.has(cell))
    else return Set.of([Int(inside.size)])
  blocked = lean_scores(field, allowed, inside, herders + [next])
  if is_on_edge(field, next) { return blocked }
  blocked.union(lean_scores(field, allowed, inside + [next], herders))
}

// A walk in from the edge reaches these cells, but goes no further.
fn reached_from_edge(field: Field, ends: [Cell]) -> List<Bool> {
  var reached = List.filled(field.ground.size, false)
  var waiting = List
    .filled_by(reached.size, cell => Int(cell))
    .filter(cell => field.ground[cell] == :grass and is_on_edge(field, cell))
  while waiting.pop() is some(cell) {
    if not reached[cell] and not ends.has(cell) { waiting.append(grass_beside(field, cell)) }
    reached[cell] = true
  }

  reached
}

fn is_on_edge(field: Field, cell: Cell) -> Bool {
  (width, height) = (field.grid.width, field.grid.height)
  not (0 < cell % width < width - 1 and 0 < cell / width < height - 1)
}

// A step off one side lands on the other. Both are on the edge, so that does no harm.
fn grass_beside(field: Field, cell: Cell) -> List<Cell> {
  [cell - field.grid.width, cell + field.grid.width, cell - 1, cell + 1].filter(
    next => field.ground.get(next) == :grass
  )
}

// Returns what `--round` makes of a medal's score, given the scores in its range that have a pen.
pub fn rounded(usual: Int, possible: [Int]) -> Int {
  for distance in 0..256 {
    for score in [usual - distance, usual + distance] {
      if score % 5 == 0 and possible.has(score) { return score }
    }
  }

  usual
}
