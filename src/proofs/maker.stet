// Why a pond always has room to grow, and why flooding a map's pockets leaves it with none.
part of maker

spec fn has_allowed_sides(grid: Grid) -> Bool { 8 <= grid.width <= 16 and 8 <= grid.height <= 16 }

spec fn is_surrounded(grid: Grid, cells: [Cell], cell: Cell) -> Bool {
  every other: Cell {
    if grid.has(other) and grid.is_beside(cell, other) { cells.has(other) }
  }
}

spec fn has_shore(grid: Grid, cells: [Cell]) -> Bool {
  any cell in cells { not is_surrounded(grid, cells, cell) }
}

proof fn a_small_pond_has_a_shore(grid: Grid, cells: [Cell]) {
  require has_allowed_sides(grid), 0 < cells.size < grid.width * grid.height, grid.has(cells[0])
  claim has_shore(grid, cells)

  if not has_shore(grid, cells) {
    size = grid.width * grid.height
    prove every cell in 0..size { cells.has(cell) } by {
      with_no_shore_all_cells_are_alike(grid, cells, cell)
    }

    pigeonhole(range_list(0, size), cell => cell, cells)
  }
}

// Every cell is joined to the first by steps left and up.
proof fn with_no_shore_all_cells_are_alike(grid: Grid, cells: [Cell], cell: Cell) {
  require has_allowed_sides(grid), grid.has(cell), not has_shore(grid, cells)
  claim cells.has(cell) == cells.has(0)
  decreases cell

  if cell > 0 {
    nearer = if grid.column(cell) > 0 { cell - 1 } else { cell - grid.width }
    prove grid.has(nearer) and grid.is_beside(cell, nearer) and grid.is_beside(nearer, cell)
    with_no_shore_all_cells_are_alike(grid, cells, nearer)
  }
}

proof fn flooding_cuts_no_walk(field: Field, flooded: Field) {
  require flooded.grid == field.grid, flooded.herd == field.herd
  require every cell in 0..field.ground.size {
    (flooded.ground[cell] == :grass) == can_reach(field, [], cell)
  }

  claim has_no_pockets(flooded)

  pen.walks_carry_over(field, [], flooded, [])
}
