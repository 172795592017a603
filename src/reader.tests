// Reads a drawing back, by where its sprites and its shading are.
import ./field { Cell, Field, Grid, Ground }

// Returns the cell of each tag that begins with this text.
pub fn cells_of(svg: Str, tag: Str, grid: Grid) -> List<Cell> {
  svg.split_text(tag)
    .list()[1..]
    .map(rest => number(rest, "y") / 100 * grid.width + number(rest, "x") / 100)
}

pub fn herders_in(svg: Str, grid: Grid) -> List<Cell> { cells_of(svg, "<use href='#herder'", grid) }

pub fn shaded_in(svg: Str, grid: Grid) -> List<Cell> {
  group = svg.cut_text(`<g class="pen"`).1 else return []
  cells_of(group.cut_text("</g>").0, "<rect", grid)
}

pub fn field_in(svg: Str, grid: Grid) -> Field {
  var ground = List.filled(grid.width * grid.height, Ground.grass)
  for cell in cells_of(svg, "<use href='#rock", grid) { ground[cell] = :rock }
  for cell in cells_of(svg, "<use href='#ripple'", grid) { ground[cell] = :water }
  [herd] = cells_of(svg, "<use href='#herd'", grid) else panic("a map has one herd")
  Field { grid, ground, herd }
}

fn number(tag: Str, attribute: Str) -> Int {
  value = tag.cut('>').0.cut_text(" {attribute}='").1 else panic("the tag has that attribute")
  value.cut('\'').0.to_int() else panic("the attribute is a number")
}
