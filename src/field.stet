// The map: a grid of grass, rocks and water, with the herd on one cell.

// Cells are numbered from 0, in reading order.
pub type Cell = Int
pub type Ground = grass | rock | water
pub type Direction = up | right | down | left  // in clockwise order

pub data Grid { width: Size, height: Size } where width > 0 and height > 0

pub data Field { grid: Grid, ground: List<Ground>, herd: Cell }
  where ground.size == grid.width * grid.height, ground.get(herd) == :grass

pub fn Grid.row(self, cell: Cell) -> Int { cell / @width }

pub fn Grid.column(self, cell: Cell) -> Int { cell % @width }

// A cell's name is its column's letter and its row's number, such as C7.
pub fn Grid.cell_name(self, cell: Cell) -> Text { "{column_name(@column(cell))}{@row(cell) + 1}" }

pub fn column_name(column: Int) -> Char { Char(u8(Int('A') + column)) }

pub spec fn Grid.has(self, cell: Cell) -> Bool { 0 <= cell < @width * @height }

// Whether two cells share a side.
pub spec fn Grid.is_beside(self, a: Cell, b: Cell) -> Bool {
  (@row(a) - @row(b)).abs() + (@column(a) - @column(b)).abs() == 1
}

pub fn Grid.is_edge(self, cell: Cell) -> Bool {
  @row(cell) == 0 or @row(cell) == @height - 1 or @column(cell) == 0 or @column(cell) == @width - 1
}

// Every proof about escape rests on `is_edge`, so this ties it to where each cell lies.
pub proof fn the_edge_is_the_outer_ring(grid: Grid, x: Size, y: Size, cell: Cell) {
  require x < grid.width, y < grid.height, cell == y * grid.width + x
  claim grid.column(cell) == x and grid.row(cell) == y
  claim grid.is_edge(cell) == not (0 < x < grid.width - 1 and 0 < y < grid.height - 1)
}

// A herd that's kept from the edge can't step off the map, and from any edge cell it could.
pub proof fn only_the_edge_leads_off_the_map(grid: Grid, cell: Cell) {
  require grid.has(cell), grid.width * grid.height <= Int.max_value()
  claim grid.is_edge(cell)
    == (grid.step(cell, :up) is none
      or grid.step(cell, :right) is none
      or grid.step(cell, :down) is none
      or grid.step(cell, :left) is none)
}

// Returns none for a step that would leave the map.
pub fn Grid.step(self, cell: Cell, direction: Direction) -> Cell? {
  claim if @has(cell) and result is some(next) { @has(next) and @is_beside(cell, next) }

  match direction {
    :up if @row(cell) > 0 => cell - @width
    :right if @column(cell) < @width - 1 => cell + 1
    :down if @row(cell) < @height - 1 => cell + @width
    :left if @column(cell) > 0 => cell - 1
    else => none
  }
}

pub fn Grid.neighbors(self, cell: Cell) -> List<Cell> {
  claim if @has(cell) {
    every other: Cell {
      result.has(other) == (@has(other) and @is_beside(cell, other))
    }
  }

  Direction.all.filter_map(direction => @step(cell, direction))
}

// Returns the cell, and those that share a side or a corner with it.
pub fn Grid.block_around(self, cell: Cell) -> List<Cell> {
  var cells = List<Cell>()
  for row in max(@row(cell) - 1, 0)..min(@row(cell) + 2, @height) {
    for column in max(@column(cell) - 1, 0)..min(@column(cell) + 2, @width) {
      cells.push(row * @width + column)
    }
  }

  cells
}

pub fn Field.is_grass(self, cell: Cell) -> Bool { @ground.get(cell) == :grass }
