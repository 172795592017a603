// A puzzle as plain text: its map's rows, its herders, and a line for each medal.
import ./field { Cell, Field }
import ./medals { awards_of, herder_names }
import ./puzzle { Puzzle }

pub fn write(puzzle: Puzzle) -> Text {
  field = puzzle.best.field
  var text = ""
  for cell in 0..field.ground.size {
    text.push(symbol_at(field, cell))
    if field.grid.column(cell) == field.grid.width - 1 { text.push('\n') }
  }

  text.add("herders {puzzle.allowed}\n")
  for award in awards_of(puzzle) {
    text.add("{award.medal.name} {award.pen.score()}: {herder_names(award.pen)}\n")
  }

  text
}

fn symbol_at(field: Field, cell: Cell) -> u8 {
  match field.ground[cell] {
    :grass if cell == field.herd => 'H'
    :grass => '.'
    :rock => '#'
    :water => '~'
  }
}
