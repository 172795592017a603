import ./sketch { sketch }

// The ways out are cell 2, at the top, and cell 14, on the right.
fn paddock() -> Field {
  sketch("""
    .#.#.
    #...#
    ~.H..
    ~...#
    .~~#.
    """)
}

fn score_with(herders: [Cell]) -> Size? { Pen.close(paddock(), herders)?.score() }

test "rocks, water and herders stop the herd, which can't cut a corner" {
  expect score_with([2, 14]) == 9
}

test "a herder's cell doesn't score, and the herd's does" {
  expect score_with([7, 14]) == 8
  expect score_with([7, 11, 13, 17]) == 1
}

test "grass that's shut off from the herd doesn't score" { expect score_with([7, 13]) == 6 }

test "one open route is an escape" {
  expect score_with([]) is none
  expect score_with([each(2, 14)]) is none
}

test "a herder can't stand on a rock, in water, on the herd or off the map" {
  expect score_with([2, 14, each(1, 10, 12, -1, 25)]) is none
}

test "a herd that starts on the edge has already escaped" {
  expect Pen.close(sketch("H."), [1]) is none
}
