// Draws a map as SVG.
import markup
import ./field { Cell, Direction, Field, Grid, column_name }
import ./pen { Pen }

// A page has to include these once. Each is drawn to fill one cell.
pub const sprites: Html = embed "sprites.svg"

// Their ids.
type Sprite = rock_round | rock_pair | rock_peak | ripple | tuft | herd | herder

// A cell's side, in the units of the drawing.
pub const cell_size = 100

// The map as the reader first sees it.
pub fn draw_field(field: Field) -> Html { "{lawn(field)}{scenery(field)}" }

// The map with the pen shaded, and its herders in place.
pub fn draw_pen(pen: Pen) -> Html {
  grid = pen.field.grid
  shading = pasture(pen).map(cell => square(grid, cell))
  herders = pen.herders.map(cell => place(:herder, grid, cell))
  """
    {lawn(pen.field)}<g class="pen" fill="#ffc94d">{shading}</g>
    {scenery(pen.field)}{herders}
    """
}

// Numbers the pen's cells, so that a reader can check the score. The herd's own cell is the first.
pub fn draw_count(pen: Pen) -> List<Html> {
  var numbers = List<Html>()
  for at, cell in pasture(pen).filter(cell => cell != pen.field.herd) {
    (x, y) = corner(pen.field.grid, cell)
    numbers.push(
      "<text x='{x + 50}' y='{y + 63}' font-size='36' text-anchor='middle' fill='#6b4500'>{at + 2}</text>\n"
    )
  }

  numbers
}

// Letters above the columns, and numbers to the left of the rows.
pub fn draw_labels(grid: Grid) -> Html {
  var labels = List<Html>()
  for column in 0..grid.width {
    labels.push("<text x='{column * cell_size + 50}' y='-20'>{column_name(column)}</text>")
  }

  for row in 0..grid.height {
    labels.push("<text x='-36' y='{row * cell_size + 62}'>{row + 1}</text>")
  }

  "<g font-size='32' text-anchor='middle' fill='#5c6b52'>{labels}</g>\n"
}

fn pasture(pen: Pen) -> List<Cell> {
  List.filled_by(pen.inside.size, cell => Int(cell)).filter(cell => pen.inside[cell])
}

fn corner(grid: Grid, cell: Cell) -> (Int, Int) {
  (grid.column(cell) * cell_size, grid.row(cell) * cell_size)
}

fn square(grid: Grid, cell: Cell) -> Html {
  (x, y) = corner(grid, cell)
  "<rect x='{x}' y='{y}' width='{cell_size}' height='{cell_size}'/>"
}

fn place(sprite: Sprite, grid: Grid, cell: Cell) -> Html {
  (x, y) = corner(grid, cell)
  "<use href='#{sprite}' x='{x}' y='{y}'/>\n"
}

fn lawn(field: Field) -> Html {
  "<rect width='{field.grid.width * cell_size}' height='{field.grid.height * cell_size}' fill='#dff0c4'/>\n"
}

// Everything that lies on top of the grass and its shading.
fn scenery(field: Field) -> Html {
  var things = List<Html>()
  for cell in 0..field.ground.size {
    if sprite_at(field, cell) is some(sprite) { things.push(place(sprite, field.grid, cell)) }
  }

  "{ponds(field)}{grid_lines(field.grid)}{things}"
}

fn sprite_at(field: Field, cell: Cell) -> Sprite? {
  // Scrambles the cell's number, so that rocks and tufts vary without forming stripes.
  variety = (u32(cell) *% 2_654_435_761) >> 20
  match field.ground[cell] {
    :rock => [Sprite.rock_round, :rock_pair, :rock_peak][variety % 3]
    :water => :ripple
    :grass if cell == field.herd => :herd
    :grass if variety % 4 == 0 => :tuft
    :grass => none
  }
}

fn grid_lines(grid: Grid) -> Html {
  (width, height) = (grid.width * cell_size, grid.height * cell_size)
  var lines = ""
  for column in 1..grid.width { lines.add("M{column * cell_size} 0v{height}") }
  for row in 1..grid.height { lines.add("M0 {row * cell_size}h{width}") }
  """
    <g fill="none" stroke="#35502a">
    <path d="{lines}" stroke-width="2" opacity=".35"/>
    <rect width="{width}" height="{height}" stroke-width="4" stroke-dasharray="15 10"/>
    </g>
    """
}

// A thick round stroke through the middles of the water cells joins them into ponds.
fn ponds(field: Field) -> Html {
  var outline = ""
  for cell, ground in field.ground {
    if ground != :water { continue }

    (x, y) = corner(field.grid, cell)
    right = water_beside(field, cell, :right)
    below = water_beside(field, cell, :down)
    (width, height) = (if right is none { 50 } else { 150 }, if below is none { 50 } else { 150 })
    is_block =
      below is not none and right is some(next) and water_beside(field, next, :down) is not none
    start = "M{x + 25} {y + 25}"
    if is_block {
      outline.add("{start}h{width}v{height}h-{width}z")
    } else {
      outline.add("{start}h{width}v50h-{width}z{start}h50v{height}h-50z")
    }
  }

  """
    <g stroke-linejoin="round" fill="#6db8e0">
    <path d="{outline}" stroke="#2f7aa6" stroke-width="46"/>
    <path d="{outline}" stroke="#6db8e0" stroke-width="39"/>
    </g>
    """
}

fn water_beside(field: Field, cell: Cell, direction: Direction) -> Cell? {
  next = try field.grid.step(cell, direction)
  if field.ground[next] == :water { next } else { none }
}
