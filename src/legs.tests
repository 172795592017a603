import ./sketch { sketch }

// Returns each fence of one herder that's walked from a rock, with its score.
fn lone_herders(text: Str) -> List<(Cell, Int)> {
  field = sketch(text)
  legs = Survey.of(field).legs_from(starts_of(field)[0])
  legs[0].stops.filter_map(stop => {
    rest = try legs[stop.next_leg].home
    (stop.herder, stop.area + rest - herd_bonus)
  })
}

test "a lane can be closed at any of its cells" {
  expect lone_herders("#####\n#H...\n#####") == [(7, 1), (8, 2), (9, 3)]
}

test "a walk's area leaves out islands, and the grass that they shut off" {
  expect lone_herders("""
    #######
    #H....#
    #..~..#
    #.~.#..
    #..#..#
    #.....#
    #######
    """)
    == [(26, 19), (27, 20)]
}

test "rocks and water that touch at a corner are one clump" {
  expect clumps_of(sketch("#H.#\n.~..")).map(clump => clump else -1)
    == [0, -1, -1, 3, -1, 0, -1, -1]
}
