// Reads a drawing back, by where its sprites, paint and words are. It calls none of the program.
import ./field { Cell, Field, Grid, Ground }

// Returns the cell of each tag that begins with this text.
pub fn cells_of(svg: Str, tag: Str, grid: Grid) -> List<Cell> {
  svg.split_text(tag).list()[1..].map(rest => {
    (x, y) = (number(rest, "x"), number(rest, "y"))
    if x % 100 != 0 or y % 100 != 0 { panic("the tag lines up with a cell") }
    cell_at(x, y, grid) else panic("the tag is on the map")
  })
}

fn cell_at(x: Int, y: Int, grid: Grid) -> Cell? {
  is_on_map = 0 <= x < 100 * grid.width and 0 <= y < 100 * grid.height
  if is_on_map { y / 100 * grid.width + x / 100 } else { none }
}

pub fn herders_in(svg: Str, grid: Grid) -> List<Cell> { cells_of(svg, "<use href='#herder'", grid) }

pub fn shaded_in(svg: Str, grid: Grid) -> List<Cell> {
  group = svg.cut_text(`<g class="pen"`).1 else return []
  cells_of(group.cut_text("</g>").0, "<rect", grid)
}

pub fn field_in(svg: Str, grid: Grid) -> Field {
  var ground = List.filled(grid.width * grid.height, Ground.grass)
  for cell in cells_of(svg, "<use href='#rock", grid) { ground[cell] = :rock }
  for cell in water_in(svg, grid) { ground[cell] = :water }
  [herd] = cells_of(svg, "<use href='#herd'", grid) else panic("a map has one herd")
  Field { grid, ground, herd }
}

// Returns the cells that have ripples, which each coat of the ponds' paint has to agree with.
fn water_in(svg: Str, grid: Grid) -> List<Cell> {
  rippled = cells_of(svg, "<use href='#ripple'", grid)
  ponds = svg.cut_text(`fill="#6db8e0">`).1 else panic("a map has a group for its ponds")
  [_, shore, surface] =
    ponds.cut_text("</g>").0.split_text("<path").list() else panic("ponds have two coats")
  for path in [shore, surface] {
    if painted_by(path, grid) != Set.of(rippled) { panic("the ponds are painted on the water") }
  }

  rippled
}

// Returns the cells that a path of rectangles touches, with its stroke.
fn painted_by(path: Str, grid: Grid) -> Set<Cell> {
  reach = number(path, "stroke-width").ceil_div(2)
  var cells = Set<Cell>()
  for outline in attribute(path, "d").split('M').list()[1..] {
    [x, y, width, height, back] = outline.split_in(separators).filter_map(part => part.to_int())
      else panic("an outline has a corner and three sides")
    if back != -width { panic("an outline is a rectangle") }

    first = cell_at(x - reach, y - reach, grid) else panic("the paint starts on the map")
    last = cell_at(x + width + reach, y + height + reach, grid) else panic("and ends on it")
    for row in first / grid.width..=last / grid.width {
      for column in first % grid.width..=last % grid.width { cells.add(row * grid.width + column) }
    }
  }

  cells
}

const separators = ascii_set(" hvz")

data Label { x: Int, y: Int, words: Text }

fn labels_in(svg: Str) -> List<Label> {
  svg.split_text("<text").list()[1..].map(rest => {
    (tag, some(content)) = rest.cut('>') else panic("the tag is closed")
    x = if tag.contains(" x=") { number(tag, "x") } else { 0 }
    Label { x, y: number(tag, "y"), words: content.cut('<').0 }
  })
}

// Returns everything that's written, in order.
pub fn texts_in(svg: Str) -> List<Text> { labels_in(svg).map(label => label.words) }

// Returns the lines at the foot of a page.
pub fn footer_in(page: Str) -> List<Text> {
  page.lines().filter(line => line.contains(`font-size="12"`)).flat_map(texts_in)
}

// Returns a cell's name, by the letter above its column and the number left of its row.
pub fn name_in(map: Str, grid: Grid, cell: Cell) -> Text {
  labels = labels_in(map)
  [letter] = labels.filter(label => label.y < 0 and label.x.floor_div(100) == cell % grid.width)
    else panic("a column has one letter")
  [digits] = labels.filter(label => label.x < 0 and label.y.floor_div(100) == cell / grid.width)
    else panic("a row has one number")
  letter.words + digits.words
}

// Returns each cell that has something written on it, and what that is.
pub fn numbered_in(map: Str, grid: Grid) -> List<(Cell, Text)> {
  labels_in(map).filter_map(label => (try cell_at(label.x, label.y, grid), label.words))
}

const quotes = ascii_set("'\"")

fn attribute(tag: Str, name: Str) -> Text {
  rest = tag.cut('>').0.cut_text(" {name}=").1 else panic("the tag has that attribute")
  rest.split_in(quotes).get(1) else panic("the attribute is quoted")
}

fn number(tag: Str, name: Str) -> Int {
  attribute(tag, name).to_int() else panic("the attribute is a number")
}
