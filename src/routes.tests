import ./sketch { sketch }

fn routes_on(text: Str, herders: [Cell] = []) -> List<Route> {
  field = sketch(text)
  escape_routes(field, List.filled_by(field.ground.size, cell => cell == field.herd), herders)
}

test "a herd that's walled in has no route" { expect routes_on(".#.\n~H#\n.~.") == [] }

test "the gap in a lane is at its far end" {
  expect routes_on("#####\n#H...\n#####") == [Route { cells: [7, 8, 9], gap: 9 }]
}

test "the gap in a lane that forks is at the fork" {
  expect routes_on("###.#\n#H...\n###.#").map(route => route.gap) == [8]
}

test "no route passes a herder" {
  expect routes_on("...\n.H.\n...").map(route => route.gap) == [1, 3, 5, 7]
  expect routes_on("...\n.H.\n...", [3, 7]).map(route => route.gap) == [1, 5]
}

test "the shortest route is diverted to make room for a second" {
  routes = routes_on("""
    ##########
    ##...#####
    ##.#H#####
    ..........
    ##########
    """)
  expect routes.map(route => route.cells).sorted()
    == [[14, 13, 12, 22, 32, 31, 30], [34, 35, 36, 37, 38, 39]]
}
