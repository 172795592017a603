import ./maker { Recipe, make }
import ./model
import ./reader { field_in, herders_in, shaded_in }

fn printed_score(svg: Str, medal: Str) -> Int {
  rest = svg.cut_text("class=\"{medal}\">").1 else panic("the page has that medal")
  rest.cut('<').0.to_int() else panic("a score is a number")
}

test "playing the key's herders on the printed map gives each printed score" {
  recipe = Recipe { seed: u64(each(0..3)), width: each(9, 12), height: 10, herders: each(3, 6) }
  grid = Grid { width: recipe.width, height: recipe.height }
  puzzle = make(recipe)
  question = puzzle_page(puzzle, "").text()
  key = key_page(puzzle, "").text()
  field = field_in(question, grid)

  [_, best, good, better] =
    key.split_text(`<g class="map"`).list() else panic("the key has three maps")
  for (medal, map) in [("good", good), ("better", better), ("best", best)] {
    herders = herders_in(map, grid)
    shaded = shaded_in(map, grid)
    expect field_in(map, grid) == field
    expect herders.size <= recipe.herders
    expect herders.all(cell => field.ground[cell] == :grass and cell != field.herd)
    expect model.pasture(field, herders) == shaded
    expect printed_score(question, medal) == shaded.size
    expect printed_score(map, medal) == shaded.size

    names = herders.sorted().map(cell => picture.cell_name(grid, cell))
    expect map.contains(">Herders on {names.join(", ")}<")
  }

  expect printed_score(question, "good")
    < printed_score(question, "better")
    < printed_score(question, "best")
}

test "the puzzle shows how many herders there are, but not where they go" {
  puzzle = make(Recipe { seed: 1, width: 8, height: 8, herders: 4 })
  svg = puzzle_page(puzzle, "").text()
  (above, some(row)) = svg.cut_text("<g class='team'") else panic("the page has a team")
  expect above.contains("up to 4 herders") and row.count("#herder") == 4
  expect not above.contains("#herder") and shaded_in(svg, puzzle.best.field.grid) == []
}
