// A puzzle as plain text: its map's rows, its herders, and a line for each medal.
part proofs/text_form

import crc
import ./field { Cell, Field, Grid, Ground }
import ./medals { Medal, awards_of, herder_names }
import ./puzzle { Puzzle }
import ./sizes { Herders, Side, max_herders, max_side, min_herders, min_side }

pub fn write(puzzle: Puzzle) -> Text {
  var text = rows_of(puzzle.best.field)
  text.add("herders {puzzle.allowed}\n")
  ties = puzzle.widest.size
  for award in awards_of(puzzle) {
    text.add("{award.medal.name} {award.pen.score()}: {herder_names(award.pen)}")
    if award.medal == :best and ties > 1 { text.add(" (one of {ties})") }
    text.push('\n')
  }

  text
}

// Tells a map from an edited one, so that a key can't pass for another puzzle's.
pub fn check_code(field: Field) -> u32 { crc.crc32(0, rows_of(field)) }

fn rows_of(field: Field) -> Text {
  claim result.bytes == printed(field, field.ground.size)

  var text = ""
  for cell in 0..field.ground.size {
    text.push(symbol_at(field, cell))
    if field.grid.column(cell) == field.grid.width - 1 { text.push('\n') }
  }

  text
}

fn symbol_at(field: Field, cell: Cell) -> u8 {
  match field.ground[cell] {
    :grass if cell == field.herd => 'H'
    :grass => '.'
    :rock => '#'
    :water => '~'
  }
}

table ground_of(symbol: u8) -> Ground? {
  '.' or 'H' => :grass
  '#'        => :rock
  '~'        => :water
  else       => none
}

// What an editor's file says.
pub data OwnMap { field: Field, herders: Herders? }

pub data BadMap { line: Int?, problem: LogLine }

pub BadMap is Shown {
  fn text(self) -> LogLine {
    if @line is some(line) { "line {line}: {@problem}" } else { @problem }
  }
}

data Row { line: Int, symbols: [u8] }

const byte_order_mark = "\u{feff}"

// This takes bytes, since a line that's ignored needn't be UTF-8.
pub fn parse(text: [u8]) -> OwnMap {
  var rows = List<Row>()
  var herders: Herders? = none
  var line = 0
  for whole in (text.strip_prefix(byte_order_mark) else text).split('\n') {
    line += 1
    content = (whole.strip_suffix("\r") else whole).trim_end_chars(" ")
    if content.is_empty() or Medal.all.any(medal => content.starts_with(medal.name)) { continue }
    if herders is not none {
      fail BadMap { line, problem: "only medals can come after the herders line" }
    }

    if content.starts_with("herders") {
      if rows.is_empty() {
        fail BadMap { line, problem: "the herders line goes after the rows" }
      }

      herders = parse_herders(content, line)
    } else {
      if rows.size == max_side {
        fail BadMap { line, problem: "a map can't have more than {max_side} rows" }
      }

      rows.push(parse_row(content, line))
    }
  }

  OwnMap { field: field_of(rows), herders }
}

fn parse_herders(content: [u8], line: Int) -> Herders {
  if content.strip_prefix("herders ")?.parse_digits(10) is some(number)
      and Herders.of(number) is some(herders) {
    return herders
  }

  fail BadMap {
    line,
    problem: "expected `herders N`, where N is from {min_herders} to {max_herders}",
  }
}

fn parse_row(symbols: [u8], line: Int) -> Row {
  if symbols.find_where(symbol => ground_of(symbol) is none) is some(at) {
    fail BadMap { line, problem: "character {at + 1} isn't one of . # ~ H" }
  }

  Row { line, symbols }
}

fn field_of(rows: [Row]) -> Field {
  grid = grid_of(rows)
  symbols = rows.flat_map(row => copy row.symbols)
  herd = symbols.find('H') else fail BadMap { line: none, problem: "the map has no H for the herd" }
  if symbols[herd + 1..].find('H') is some(after) {
    line = rows[grid.row(herd + 1 + after)].line
    fail BadMap { line, problem: "there's a second H, but a map has just one herd" }
  }

  if grid.is_edge(herd) {
    fail BadMap { line: rows[grid.row(herd)].line, problem: "the herd, H, can't be on the edge" }
  }

  ground = symbols.map(symbol => ground_of(symbol) else panic("a row has only the map's symbols"))
  Field { grid, ground, herd }
}

fn grid_of(rows: [Row]) -> Grid {
  // The row at fault is one that differs from most, even if it's the first.
  usual = rows.max_by(row => rows.count(other => other.symbols.size == row.symbols.size))
    else fail BadMap { line: none, problem: "the map has no rows" }
  length = usual.symbols.size
  if rows.first_where(row => row.symbols.size != length) is some(odd) {
    fail BadMap {
      line: odd.line,
      problem: "this row's length is {odd.symbols.size}, but on line {usual.line} it's {length}",
    }
  }

  width = Side.of(length) else fail BadMap {
    line: usual.line,
    problem: "a row needs {min_side} to {max_side} cells, but this has {length}",
  }

  height = Side.of(rows.size) else fail BadMap {
    line: none,
    problem: "a map needs {min_side} to {max_side} rows, but this has {rows.size}",
  }

  Grid { width, height }
}
