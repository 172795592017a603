// Maps for tests.
import random
import ./field { Field, Grid, Ground }

// Reads a map in which . is grass, # is a rock, ~ is water and H is the herd.
pub fn sketch(text: Str) -> Field {
  rows = text.lines()
  symbols = rows.join("")
  Field {
    grid: Grid { width: rows[0].size, height: rows.size },
    ground: symbols.bytes.map(ground_of),
    herd: symbols.find('H') else panic("the sketch has no herd"),
  }
}

table ground_of(symbol: u8) -> Ground {
  '#'  => :rock
  '~'  => :water
  else => :grass
}

// Scatters rocks, and often more of them on the edge, which lets few herders hold wide pens.
pub fn scatter(seed: u64, width: Size, height: Size) -> Field {
  var rng = random.new(seed)
  grid = Grid { width, height }
  (inland, on_edge) = (0.45 * rng.float(), rng.float())
  var ground = List.filled_by(width * height, cell => {
    if rng.chance(if grid.is_edge(cell) { on_edge } else { inland }) { Ground.rock } else { :grass }
  })

  herd = rng.between(1, height - 2) * width + rng.between(1, width - 2)
  ground[herd] = :grass
  Field { grid, ground, herd }
}
