import ./maker { Recipe }
import ./samples { paddock }
import ./sketch { sketch }

const rows: List<Text> = paddock.lines().map(row => copy row)

fn complaint(lines: [Text]) -> Text {
  _ = parse(lines.join("\n")) catch e { return "{e}" }
  "accepted"
}

fn with_line(line: Int, text: Str) -> Text {
  var lines = copy rows
  lines[line - 1] = text
  complaint(lines)
}

test "a seed's text reads back as its map and its herders, which make the same puzzle" {
  recipe = Recipe { seed: 2, width: each(8, 16), height: each(8, 16), herders: each(3, 8) }
  puzzle = maker.make(recipe)
  expect parse(write(puzzle)) == OwnMap { field: puzzle.best.field, herders: recipe.herders }
  expect Puzzle.as_drawn(puzzle.best.field, recipe.herders) == puzzle
}

test "blank lines, medals, spaces at the end and Windows line ends are ignored" {
  gap = each("\n", "\r\n", "  \r\n", "\n\n \n", "\ngood\nbetter 1: ?\nbest é H\r\n")
  field = sketch(rows.join("\n"))
  expect parse(rows.join(gap)) == OwnMap { field, herders: none }
  expect parse("{gap}{rows.join(gap)}{gap}herders 6{gap}") == OwnMap { field, herders: 6 }
}

test "a row has only the four symbols" {
  row = each(".x......#.", ". ......#.", ".h......#.", ".é......#.", ".\r......#.")
  expect with_line(2, row) == "line 2: character 2 isn't one of . # ~ H"
  expect with_line(2, ".#......#.\t") == "line 2: character 11 isn't one of . # ~ H"
  expect parse(['\n', 0xff]) fails BadMap { line: some(2), .. }
}

test "a byte order mark at the very start is ignored, whatever line it's on" {
  text = "{each("", "\r\n", "best 1: A1\n")}{rows.join("\n")}"
  expect parse("\u{feff}{text}") == parse(text)
}

test "any other byte order mark is a stray character" {
  expect with_line(1, "\u{feff}\u{feff}{rows[0]}") == "line 1: character 1 isn't one of . # ~ H"
  expect with_line(1, "\u{feff}{rows[0]}\u{feff}") == "line 1: character 11 isn't one of . # ~ H"
  expect with_line(1, "\n\u{feff}{rows[0]}") == "line 2: character 1 isn't one of . # ~ H"
  expect complaint(rows + ["\u{feff}herders 5"]) == "line 9: character 1 isn't one of . # ~ H"
}

test "the row that's blamed for its length is the odd one out" {
  expect with_line(3, "...........") == "line 3: this row's length is 11, but on line 1 it's 10"
  expect with_line(1, ".........") == "line 1: this row's length is 9, but on line 2 it's 10"
}

test "a map has 8 to 16 cells a side" {
  expect complaint([]) == "the map has no rows"
  expect complaint(rows[..7]) == "a map needs 8 to 16 rows, but this has 7"
  expect complaint(rows + List.filled(9, rows[7])) == "line 17: a map can't have more than 16 rows"
  length = each(7, 17)
  expect complaint(rows.map(row => row[..7].pad_end(length, '.')))
    == "line 1: a row needs 8 to 16 cells, but this has {length}"
}

test "a map has one herd, away from the edge" {
  expect with_line(4, "..........") == "the map has no H for the herd"
  expect with_line(4, "...HH.....") == "line 4: there's a second H, but a map has just one herd"
  expect with_line(6, "H.........") == "line 6: there's a second H, but a map has just one herd"
  expect with_line(4, each("H.........", ".........H"))
    == "line 4: the herd, H, can't be on the edge"
  expect complaint(rows[3..] + rows[..3]) == "line 1: the herd, H, can't be on the edge"
  expect complaint(rows[4..] + rows[..4]) == "line 8: the herd, H, can't be on the edge"
}

test "one herders line may follow the rows" {
  bad: Text = each("herders", "herders 2", "herders 9", "herders5", "herders +5", "herders 5 6")
  expect complaint(rows + [bad]) == "line 9: expected `herders N`, where N is from 3 to 8"
  expect with_line(1, "herders 5") == "line 1: the herders line goes after the rows"
  expect complaint(rows + ["herders 5", "", "best", each("herders 5", "..........")])
    == "line 12: only medals can come after the herders line"
}

test "a damaged map is refused, or else read as it now is" (changes: List<(u8, u8)>) {
  var text = "{rows.join("\n")}\n".into_bytes()
  for (at, byte) in changes {
    text[Int(at) % text.size] = if byte < 200 { ".#~H"[byte % 4] } else { byte }
  }

  field = (parse(text) catch _ { return }).field
  expect field == sketch(text.utf8_lossy().trim_end())
}
