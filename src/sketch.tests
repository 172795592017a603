// Maps for tests.
import ./field { Field, Grid, Ground }

// Reads a map in which . is grass, # is a rock, ~ is water and H is the herd.
pub fn sketch(text: Str) -> Field {
  rows = text.lines()
  symbols = rows.join("")
  Field {
    grid: Grid { width: rows[0].size, height: rows.size },
    ground: symbols.bytes.map(ground_of),
    herd: symbols.find('H') else panic("the sketch has no herd"),
  }
}

table ground_of(symbol: u8) -> Ground {
  '#'  => :rock
  '~'  => :water
  else => :grass
}
