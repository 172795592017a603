// The command with --round.
import server/scenarios { CommandResult, read_file, run_command }
import ./machine { run_on, with_tool }
import ./reader { footer_in }
import ./samples { corner, meadow, seed_7 }

const rounded_28 = """
  ~~~~~~~~..
  ~#..~~...#
  #........#
  .#....#..#
  ..#..H#.#~
  ...####..#
  .......#..
  ~~#..#...#
  ~~.....#..
  ..........
  herders 5
  good 15: G2, H3
  better 25: I1, I7
  best 31: I1, E7, J7, G9, I9

  """

const rounded_41 = """
  ........
  #.~~~#..
  ...~~H#.
  ....~..#
  ....~..#
  ..#..#.#
  #......#
  ....####
  herders 3
  good 5: G6
  better 10: D6, D7
  best 14: C4, B5, D7

  """

const rounded_9 = """
  ~~~#...#
  ~~#.#...
  ~#...#..
  #.......
  #.H..#..
  ~~~.....
  #~~.....
  ~~~#....
  herders 3
  good 5: D3, D4, D5
  better 12: G4, D5, E6
  best 16: G4, F6, E7

  """

// Good is usually 17, and no pen scores 15.
const rounded_88 = """
  ~~##~~....
  ~#..~~....
  ~#....#...
  ~....H#...
  ~~#..#.#..
  .#........
  ..#.#.#..#
  ...#......
  ....#.#..#
  ..........
  herders 4
  good 10: E4, D5
  better 20: H6, F7
  best 29: I6, I8, H9, F10

  """

// No multiple of 5 in either range has a pen.
const rounded_2 = """
  ~~~#....#.
  ~~#.#.....
  ~~...##...
  ~~..#.H#..
  ~~....#...
  ~~#....#..
  #...#.....
  #..#......
  #~~....#..
  ~~~~~.#...
  herders 3
  good 19: F6
  better 23: H7, F8, G8
  best 32: I7, I8, F10

  """

const yard = """
  ...........
  #######....
  #.....#....
  #.....#....
  #....H.....
  #######..#.
  ...........
  .~.........
  herders 5

  """

test "a seed's scores are rounded, and its text comes back the same" with scenarios {
  (options, text) = each(
    ("--seed 28", rounded_28),
    ("--seed 41 --width 8 --height 8 --herders 3", rounded_41),
    ("--seed 9 --width 8 --height 8 --herders 3", rounded_9),
    ("--seed 88 --herders 4", rounded_88),
    ("--seed 2 --herders 3", rounded_2),
  )
  with_tool(() => {
    expect run_command("{options} --round --text") == CommandResult { stdout: text }
    expect run_on(text, "--round --text") == CommandResult { stdout: text }
  })
}

test "a rounded text, given back without --round, gets the usual scores" with scenarios {
  rounded_7 = seed_7.replace(
    "good 14: E6, E7, F8, H8, E10\nbetter 28: F2, I7, H8, E10",
    "good 15: E6, F7, G8, E10\nbetter 25: F5, G5, J7, I8, E10",
  )
  with_tool(() => {
    expect run_command("--seed 7 --round --text") == CommandResult { stdout: rounded_7 }
    expect run_on(rounded_7, "--text") == CommandResult { stdout: seed_7 }
  })
}

test "an editor's map is rounded, and keeps its medals and its ties" with scenarios {
  (map, medals) = each(
    ("{corner}", "good 10: G4, F5, E6\nbetter 15: E4\nbest 21: C3, B4, B6, C7\n"),
    ("{yard}", "better 15: G5\nbest 21: H3, I4, J5, H7, I7\n"),
    ("{meadow}herders 6\n", "good 1: D3, C4, E4, D5\nbest 2: D2, C3, E3, C4, E4, D5 (one of 4)\n"),
  )
  with_tool(() => {
    expect run_on(map, "--round --text") == CommandResult { stdout: map + medals }
    expect run_on(map + medals, "--round --text") == CommandResult { stdout: map + medals }
  })
}

test "both pages have the rounded scores, and their footers say so" with scenarios {
  with_tool(() => {
    question = run_command("--seed 28 --round --key k.svg").stdout
    key = read_file("k.svg") else panic("the key is saved")
    for page in [question, key] {
      expect [`"good">15<`, `"better">25<`, `"best">31<`].all(score => page.contains(score))
      expect footer_in(page) == ["Seed 28 · width 10 · height 10 · 5 herders · rounded"]
    }

    expect key.contains(">Herders on G2, H3<") and key.contains(">Herders on I1, I7<")
  })
}

// Returns the page with its footer marked as rounded, and no other change.
fn marked(page: Str) -> Text {
  [_, options] = footer_in(page) else panic("a map's footer has two lines")
  page.replace(options, "{options} · rounded")
}

test "where no score is rounded, only the footers change" with scenarios {
  with_tool(() => {
    usual = run_on(meadow, "--herders 6 --key usual.svg").stdout
    expect run_on(meadow, "--herders 6 --round --key k.svg")
      == CommandResult { stdout: marked(usual) }
    expect read_file("usual.svg") is some(key) and read_file("k.svg") == marked(key)
  })
}

test "the help describes --round" with scenarios {
  with_tool(() => {
    help = run_command("--help").stdout
    expect help.lines().any(line => line.contains("--round") and line.contains("fives"))
  })
}
