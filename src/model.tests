// A slow and obvious version of the puzzle, written from the spec. It calls none of the program.
import ./field { Cell, Field }

// Returns the cells that the herd can walk to, or none if it escapes.
pub fn pasture(field: Field, herders: [Cell]) -> List<Cell>? {
  (width, height) = (field.grid.width, field.grid.height)
  var cells: List<Cell> = [field.herd]
  var done = 0
  while done < cells.size {
    (x, y) = (cells[done] % width, cells[done] / width)
    if x == 0 or y == 0 or x == width - 1 or y == height - 1 { return none }
    for (next_x, next_y) in [(x - 1, y), (x + 1, y), (x, y - 1), (x, y + 1)] {
      next = next_y * width + next_x
      if field.ground[next] == :grass and not herders.has(next) { _ = cells.push_unique(next) }
    }

    done += 1
  }

  cells.sorted()
}

pub data Answer { herders: List<Cell>, score: Int }

// Tries every way to place up to this many herders, and returns those that hold the herd.
pub fn all_answers(field: Field, allowed: Int, placed: [Cell] = []) -> List<Answer> {
  var answers = List<Answer>()
  if pasture(field, placed) is some(cells) {
    answers.push(Answer { herders: placed, score: cells.size })
  }

  if placed.size == allowed { return answers }

  for cell in (placed.last() else -1) + 1..field.ground.size {
    if field.ground[cell] == :grass and cell != field.herd {
      answers.append(all_answers(field, allowed, placed + [cell]))
    }
  }

  answers
}
