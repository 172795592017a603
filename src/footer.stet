// The words at the foot of a page, which say how to make its puzzle again.
import ./puzzle { Puzzle }

// Where a puzzle came from.
pub type Source = seed(u64) | map(path: Text, check_code: u32)

// A file's name gets a line of its own, since it may be very wide.
pub fn footer_of(puzzle: Puzzle, source: Source, is_rounded: Bool) -> List<Text> {
  grid = puzzle.best.field.grid
  ending = if is_rounded { " · rounded" } else { "" }
  options = "width {grid.width} · height {grid.height} · {puzzle.allowed} herders{ending}"
  match source {
    :seed(seed) => ["Seed {seed} · {options}"]
    :map(path, code) => [
      "Map {shortened(name_of(path))}",
      "check {Int(code).hex(8).upper_ascii()} · {options}",
    ]
  }
}

// Leaves out the folders, and replaces any character that would break a page's XML.
fn name_of(path: Str) -> Text {
  var name = ""
  for char in (path.cut_last('/').1 else path).chars {
    is_unfit = char.is_unsafe_to_print() or char is '\u{fffe}' | '\u{ffff}'
    name.push_char(if is_unfit { '\u{fffd}' } else { char })
  }

  name
}

const max_name_chars = 60

// A name that's too long loses its middle, and the ellipsis counts toward the limit.
fn shortened(name: Str) -> Text {
  chars = name.char_list()
  if chars.size <= max_name_chars { return name }

  opening = chars[..max_name_chars / 2] + ['…']
  var text = ""
  for char in opening + chars.last_items(max_name_chars - opening.size) { text.push_char(char) }
  text
}
