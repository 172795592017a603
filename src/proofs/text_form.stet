// Why changing one cell changes a map's check code: it changes just one byte of the rows, and a
// CRC-32 always shows that.
part of text_form

pub proof fn one_cell_changes_the_check_code(field: Field, edited: Field, cell: Cell) {
  require field.grid == edited.grid, field.herd == edited.herd, 0 <= cell < field.ground.size
  require every other in 0..field.ground.size {
    (edited.ground[other] != field.ground[other]) == (other == cell)
  }

  claim check_code(edited) != check_code(field)

  count = field.ground.size
  one_symbol_differs(field, edited, cell, count)

  // That byte comes straight after those of the earlier cells.
  crc.crc32_shows_change(
    0,
    printed(field, count),
    printed(field, cell).size,
    symbol_at(edited, cell),
  )
}

// The bytes that stand for a map's first cells.
spec fn printed(field: Field, count: Int) -> [u8] {
  if count <= 0 or count > field.ground.size { return [] }
  so_far = printed(field, count - 1) + [symbol_at(field, count - 1)]
  if field.grid.column(count - 1) == field.grid.width - 1 { so_far + ['\n'] } else { so_far }
}

proof fn one_symbol_differs(field: Field, edited: Field, cell: Cell, count: Int) {
  require field.grid == edited.grid, field.herd == edited.herd, 0 <= cell < field.ground.size
  require 0 <= count <= field.ground.size
  require every other in 0..field.ground.size {
    (edited.ground[other] != field.ground[other]) == (other == cell)
  }

  spec at = printed(field, cell).size
  claim if count <= cell {
    printed(edited, count) == printed(field, count)
  } else {
    at < printed(field, count).size
      and printed(field, count)[at] == symbol_at(field, cell)
      and printed(edited, count) == printed(field, count).with_item_at(at, symbol_at(edited, cell))
  }

  if count > 0 { one_symbol_differs(field, edited, cell, count - 1) }
}
