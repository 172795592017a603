import ./field { Ground }
import ./reader { field_in, herders_in, name_in, shaded_in }
import ./sketch { sketch }

fn lane() -> Field { sketch(".~~#.\n#H...\n.#~~.") }

test "a map shows its ground and its herd, and gives nothing away" {
  svg = draw_field(lane()).text()
  expect field_in(svg, lane().grid) == lane()
  expect herders_in(svg, lane().grid) == [] and shaded_in(svg, lane().grid) == []
}

test "a pen is shaded and counted up to its herder" {
  pen = Pen.close(lane(), [9]) else panic("it holds")
  svg = draw_pen(pen).text()
  expect field_in(svg, lane().grid) == lane()
  expect herders_in(svg, lane().grid) == [9]
  expect shaded_in(svg, lane().grid) == [6, 7, 8]
  expect draw_count(pen) is [_, last] and last.text().contains(">3</text>")
}

test "the labels around a map give every cell its name" {
  grid = Grid { width: each(8, 16), height: each(8, 16) }
  labels = draw_labels(grid).text()
  for cell in 0..grid.width * grid.height {
    expect name_in(labels, grid, cell) == grid.cell_name(cell)
  }
}

test "a pond of any shape is painted on its water, and nowhere else" {
  grid = Grid { width: 3, height: 4 }
  for shape in 0..1 << 9 {
    ground =
      List.filled_by(12, cell => if (shape >> cell) % 2 == 1 { Ground.water } else { :grass })
    field = Field { grid, ground, herd: 10 }
    expect field_in(draw_field(field).text(), grid) == field
  }
}
