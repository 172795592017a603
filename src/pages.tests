import ./field { Cell, Field }
import ./maker { Recipe, make }
import ./model
import ./reader { field_in, herders_in, name_in, numbered_in, shaded_in, texts_in }
import ./sketch { sketch }

fn printed_score(svg: Str, medal: Str) -> Int {
  rest = svg.cut_text("class=\"{medal}\">").1 else panic("the page has that medal")
  rest.cut('<').0.to_int() else panic("a score is a number")
}

// Plays the herders from one of the key's maps on the field, and expects the pen that's shaded
// there and the score that both pages print. Returns those herders.
fn replay(map: Str, field: Field, question: Str, medal: Str) -> List<Cell> {
  herders = herders_in(map, field.grid)
  shaded = shaded_in(map, field.grid)
  expect field_in(map, field.grid) == field
  expect herders.all(cell => field.ground[cell] == :grass and cell != field.herd)
  expect model.pasture(field, herders) == shaded
  expect printed_score(question, medal) == printed_score(map, medal) == shaded.size
  herders
}

test "playing the key's herders on the printed map gives each printed score" {
  recipe = Recipe { seed: u64(each(0..3)), width: each(9, 12), height: 10, herders: each(3, 6) }
  grid = Grid { width: recipe.width, height: recipe.height }
  puzzle = make(recipe)
  question = puzzle_page(puzzle, []).text()
  key = key_page(puzzle, []).text()
  field = field_in(question, grid)

  [_, best, good, better] =
    key.split_text(`<g class="map"`).list() else panic("the key has three maps")
  for (medal, map) in [("good", good), ("better", better), ("best", best)] {
    herders = replay(map, field, question, medal)
    expect herders.size <= recipe.herders

    names = herders.sorted().map(cell => grid.cell_name(cell))
    expect map.contains(">Herders on {names.join(", ")}<")
  }

  expect printed_score(question, "good")
    < printed_score(question, "better")
    < printed_score(question, "best")
}

test "the puzzle shows how many herders there are, but not where they go" {
  puzzle = make(Recipe { seed: 1, width: 8, height: 8, herders: 4 })
  svg = puzzle_page(puzzle, []).text()
  (above, some(row)) = svg.cut_text("<g class='team'") else panic("the page has a team")
  expect above.contains("up to 4 herders") and row.count("#herder") == 4
  expect not above.contains("#herder") and shaded_in(svg, puzzle.best.field.grid) == []
}

test "the key's words agree with its own maps" {
  recipe = Recipe { seed: 4, width: each(8, 16), height: 11, herders: each(3, 6) }
  grid = Grid { width: recipe.width, height: recipe.height }
  key = key_page(make(recipe), []).text()
  [opening, best, good, better] =
    key.split_text(`<g class="map"`).list() else panic("the key has three maps")

  widest = shaded_in(best, grid)
  expect texts_in(opening) == [
    "The Widest Pen: Key",
    "No pen with {recipe.herders} herders holds more than these {widest.size} squares. The bison stand on number 1.",
  ]

  // Each shaded cell but the herd's has a number, from 2 up to the score.
  large_map = best.cut_text("<circle").0
  numbered = numbered_in(large_map, grid)
  expect (numbered.map(((cell, _)) => cell) + [field_in(best, grid).herd]).sorted() == widest
  for at, (_, number) in numbered { expect number == "{at + 2}" }

  // Only the large map has labels, so a reader finds every herder by those.
  for (map, title, stars) in [
    (good, "Good", "★"),
    (better, "Better", "★★"),
    (best, "Best", "★★★"),
  ] {
    names = herders_in(map, grid).sorted().map(cell => name_in(large_map, grid, cell))
    caption = map.cut_text("<circle").1 else panic("a medal follows each map")
    expect texts_in(caption)[..4]
      == ["{shaded_in(map, grid).size}", title, stars, "Herders on {names.join(", ")}"]
  }
}

test "the puzzle states the rules, labels its map and names its scores, and says no more" {
  puzzle = make(Recipe { seed: 0, width: 8, height: 8, herders: 3 })
  texts = texts_in(puzzle_page(puzzle, ["Footer"]).text())
  expect texts[..5] == [
    "Close the Widest Pen",
    "The bison walk across, up or down, never diagonally, and never over rocks or water.",
    "If they step on any square at the edge of the map, they escape!",
    "Put up to 3 herders on empty grass squares to keep them in.",
    "Score 1 for each square that the bison can still reach, including the one they start on.",
  ]
  expect texts[5..].join(" ")
    == "A B C D E F G H 1 2 3 4 5 6 7 8 8 Good ★ 13 Better ★★ 15 Best ★★★ You Footer"
}

test "a page shows just the medals that its puzzle has, with no gap for the others" {
  (rows, names, badges, frames) = each(
    ("#####\n#H.##\n##...\n#####", "good better best", "110 285 460", "350 240 600"),
    ("####\n#H..\n####", "good best", "197 372", "350 420"),
    ("#####\n#.H..\n#####", "better best", "197 372", "350 420"),
    ("#####\n#..H.\n#####", "best", "285", "420"),
  )
  field = sketch(rows)
  puzzle = Puzzle.as_drawn(field, 3)
  (question, key) = (puzzle_page(puzzle, []).text(), key_page(puzzle, []).text())
  expect offsets(question, `<g transform="translate(`) == badges
  expect offsets(key, `<g class="map" transform="translate(`) == frames
  expect question.contains("up to 3 herders") and question.count("'#herder'") == 3

  maps = key.split_text(`<g class="map"`).list()
  for medal in Medal.all {
    expect question.contains(">{medal.title}<") == names.contains(medal.name)
    expect key.contains(">{medal.title}<") == names.contains(medal.name)
    map = maps.first_where(map => map.contains(">{medal.title}<")) else continue
    expect replay(map, field, question, medal.name).size <= 3
  }
}

// Returns how far across the page each group with this opening is.
fn offsets(svg: Str, opening: Str) -> Text {
  svg.split_text(opening).list()[1..].map(rest => rest.cut(' ').0).join(" ")
}

test "the key says how many pens tie" {
  puzzle = Puzzle.as_drawn(sketch(".....\n.....\n..H..\n.....\n....."), 6)
  expect texts_in(key_page(puzzle, []).text())[1..3] == [
    "No pen with 6 herders holds more than these 2 squares. The bison stand on number 1.",
    "4 pens get this score, and this is one of them.",
  ]
}

test "the key's words fit a pen of one square" {
  puzzle = Puzzle.as_drawn(sketch("...\n.H.\n..."), 5)
  expect texts_in(key_page(puzzle, []).text())[1..3]
    == ["No pen with 5 herders holds more than the 1 square that the bison stand on.", "A"]
}
