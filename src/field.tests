import ./sketch { sketch }

//  0  1  2  3
//  4  5  6  7
//  8  9 10 11
const small = Grid { width: 4, height: 3 }

test "steps go across or down, and never wrap around" {
  expect small.neighbors(5) == [1, 6, 9, 4]
  expect small.neighbors(3) == [7, 2]
  expect small.neighbors(8) == [4, 9]
}

test "a block has its corners too, and never wraps around" {
  expect small.block_around(5) == [0, 1, 2, 4, 5, 6, 8, 9, 10]
  expect small.block_around(3) == [2, 3, 6, 7]
  expect small.block_around(8) == [4, 5, 8, 9]
}

test "the edge is the outer ring" {
  cell = each(0..12)
  expect small.is_edge(cell) == (cell != 5 and cell != 6)
}

test "only grass on the map is grass" {
  field = sketch("#H~.")
  expect [-1, 0, 1, 2, 3, 4].filter(cell => field.is_grass(cell)) == [1, 3]
}

test "a cell is named by its column and its row" {
  grid = Grid { width: 5, height: 3 }
  expect [0, 4, 5, 14].map(cell => grid.cell_name(cell)) == ["A1", "E1", "A2", "E3"]
}
