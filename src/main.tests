import server/scenarios { CommandResult, read_file, run_command, write_file }
import ./machine { run_on, with_tool }
import ./reader
import ./samples { corner, golden_key, golden_puzzle, meadow, paddock, seed_7 }

test "it prints the puzzle, or saves it with its key" with scenarios {
  puzzle = maker.make(Recipe { seed: 3, width: 9, height: 8, herders: 4 })
  footer: List<Text> = ["Seed 3 · width 9 · height 8 · 4 herders"]
  page = pages.puzzle_page(puzzle, footer).text()
  options = "--seed 3 --width 9 --height 8 --herders 4"
  with_tool(() => {
    expect run_command(options) == CommandResult { stdout: page }
    expect run_command("{options} --out p.svg --key k.svg") == CommandResult {}
    expect read_file("p.svg") == page
    expect read_file("k.svg") == pages.key_page(puzzle, footer).text()
  })
}

// This sees what reading a page back can't: its colors, layers and layout. After a change to those,
// save both pages again with these options, and look at them.
test "the pages are the ones that were checked by eye" with scenarios {
  with_tool(() => {
    result = run_command("--seed 7 --width 10 --height 8 --herders 4 --key k.svg")
    expect result == CommandResult { stdout: golden_puzzle }
    expect read_file("k.svg") == golden_key
  })
}

test "a random puzzle's footer is enough to make its key later" with scenarios {
  options = each("", "--width 9 --height 11 --herders 4")
  with_tool(() => {
    first = run_command("{options} --key first.svg")
    rest = first.stdout.cut_text(">Seed ").1 else panic("the page has a footer")
    [seed, _, "width", width, _, "height", height, _, herders, "herders"] =
      rest.cut('<').0.words().list() else panic("the footer has every option")

    footer = "--seed {seed} --width {width} --height {height} --herders {herders}"
    expect run_command("{footer} --key later.svg") == first
    expect read_file("first.svg") is some(key) and read_file("later.svg") == key
  })
}

test "by default it makes a new puzzle, 10 by 10 with 5 herders" with scenarios {
  with_tool(() => {
    first = run_command("")
    expect first.stdout.contains(" · width 10 · height 10 · 5 herders<")
    expect run_command("") != first
  })
}

test "a number that's out of range is refused" with scenarios {
  option = each(
    "--width 7",
    "--width 17",
    "--height 7",
    "--height 17",
    "--herders 2",
    "--herders 9",
    "--seed -1",
  )
  with_tool(() => {
    result = run_command(option)
    expect result.exit_code == 2 and result.stdout == ""
    expect result.stderr.contains(option.cut(' ').0)
  })
}

test "a seed that runs out of maps writes nothing" with scenarios {
  scenarios.run(() => command(max_maps: 2), autostart: false, () => {
    write_file("k.svg", "old")
    expect run_command("--seed 1 --width 8 --height 16 --herders 3 --key k.svg") == CommandResult {
      exit_code: 1,
      stderr: "widest-pen: none of 2 maps made a puzzle, so try another seed\n",
    }

    expect read_file("k.svg") == "old"
  })
}

test "the text takes the place of the puzzle's page, and the key stays" with scenarios {
  with_tool(() => {
    expect run_command("--seed 7 --text") == CommandResult { stdout: seed_7 }
    expect run_command("--seed 7 --text --out p.txt --key k.svg") == CommandResult {}
    expect read_file("p.txt") == seed_7
    expect run_command("--seed 7 --key usual.svg").exit_code == 0
    expect read_file("k.svg") == read_file("usual.svg")
  })
}

const park = """
  .#..~~~#....
  ...#~.#.#...
  ...#........
  ...#H....~#.
  ....###..~~~
  #.........~~
  .........#..
  ..#...##....
  herders 4
  good 11: J3, H4, I5
  better 16: J3, H6, I7
  best 22: J3, E6, F7, I8

  """

const crags = "~~~.....\n~.~.....\n~~~.....\n........\n........\n.....##.\n.....H..\n.....#..\n"

test "a seed's text, given back, gives the same text" with scenarios {
  text = each(seed_7, park)
  with_tool(() => {
    expect run_on(text, "--text") == CommandResult { stdout: text }
  })
}

test "an editor's map gets the medals that it has, and its count of ties" with scenarios {
  with_tool(() => {
    from_windows = "{paddock}\nherders 6 \nbest 99: A1\n".replace("\n", "\r\n")
    expect run_on(from_windows, "--herders 3 --text")
      == CommandResult { stdout: "{paddock}herders 3\nbetter 28: H4, E6\nbest 32: J4, E8\n" }
    expect run_on(meadow, "--herders 6 --text") == CommandResult {
      stdout: "{meadow}herders 6\ngood 1: D3, C4, E4, D5\nbest 2: D2, C3, E3, C4, E4, D5 (one of 4)\n",
    }

    expect run_on("{crags}herders 4\n", "--text") == CommandResult {
      stdout: "{crags}herders 4\ngood 1: E7, G7\nbest 2: E7, H7, G8 (one of 2)\n",
    }

    expect run_on(meadow, "--text")
      == CommandResult { stdout: "{meadow}herders 5\nbest 1: D3, C4, E4, D5\n" }
  })
}

const lanes = "###.####\n........\n###H####\n........\n########\n########\n########\n########\n"

test "of pens that tie for best, the one with the fewest herders is shown" with scenarios {
  map = "{lanes}herders 4\n"
  medals = "good 3: D1, B2, E2, D4\nbetter 5: D1, A2, F2, D4\nbest 7: D2, A4, H4 (one of 2)\n"
  with_tool(() => {
    expect run_on(map, "--text") == CommandResult { stdout: map + medals }
  })
}

test "a map's file may begin with a byte order mark" with scenarios {
  with_tool(() => {
    expect run_on("\u{feff}{corner}", "--text") == CommandResult {
      stdout: "{corner}good 7: F4, F5, F6, G7\nbetter 17: C4\nbest 21: C3, B4, B6, C7\n",
    }
  })
}

test "a map's pages have its file's name and its check code in place of the seed" with scenarios {
  style = `font-size="12" text-anchor="middle" fill="#5c6b52"`
  seed_footer = "y=\"1154\" {style}>Seed 7"
  map_footer = """
    y="1139" {style}>Map a&amp;b.txt</text>
    <text x="420" y="1154" {style}>check E2F039BE
    """
  with_tool(() => {
    write_file("maps/a&b.txt", run_command("--seed 7 --height 8 --herders 4 --text").stdout)
    expect run_command("--map maps/a&b.txt --out p.svg --key k.svg") == CommandResult {}
    expect read_file("p.svg") == golden_puzzle.replace(seed_footer, map_footer)
    expect read_file("k.svg") == golden_key.replace(seed_footer, map_footer)
  })
}

// Returns the lines at the foot of a page.
fn footer_in(page: Str) -> List<Text> {
  page.lines().filter(line => line.contains(`font-size="12"`)).flat_map(reader.texts_in)
}

// Makes a map's puzzle and its key, and returns the footer that they have to share.
fn footer_for(path: Str, map: Str, options: Str = "") -> List<Text> {
  write_file(path, map)
  footer = footer_in(run_command("--map {path} --key k.svg {options}").stdout)
  expect read_file("k.svg") is some(key) and footer_in(key) == footer
  footer
}

test "an edited map's key can't pass for the old puzzle's" with scenarios {
  with_tool(() => {
    expect footer_for("m.txt", seed_7)
      == ["Map m.txt", "check 7AA9CFCC · width 10 · height 10 · 5 herders"]
    expect footer_for("m.txt", seed_7.replace(".#....#...", ".#........"))
      == ["Map m.txt", "check 1BF035F3 · width 10 · height 10 · 5 herders"]
  })
}

test "a map's footer has two lines, and a long name loses its middle" with scenarios {
  (season, accent) = ("north-paddock-spring-edition-", "é")
  rest = "check 7AA9CFCC · width 10 · height 10"
  with_tool(() => {
    expect footer_for("{season.repeat(5)}.txt", seed_7, "--round") == [
      "Map north-paddock-spring-edition-n…h-paddock-spring-edition-.txt",
      "{rest} · 5 herders · rounded",
    ]
    expect footer_for("{accent.repeat(56)}.txt", seed_7)
      == ["Map {accent.repeat(56)}.txt", "{rest} · 5 herders"]
    expect footer_for("{accent.repeat(57)}.txt", seed_7)
      == ["Map {accent.repeat(30)}…{accent.repeat(25)}.txt", "{rest} · 5 herders"]

    from_windows = seed_7.cut_text("herders").0.replace("\n", "\r\n")
    expect footer_for("maps/w.txt", from_windows, "--herders 6")
      == ["Map w.txt", "{rest} · 6 herders"]
  })
}

test "a map that's refused says why, and nothing is written" with scenarios {
  (row, problem) = each(
    (".........\n...H....", "line 3: this row's length is 9, but on line 1 it's 8"),
    ("........\n...H....", "it takes at least 4 herders to close a pen on this map"),
    ("...#....\n..#H~...\n...#....", "the herd is already shut in, with no herders"),
  )
  with_tool(() => {
    expect run_on(meadow.replace("........\n...H....", row), "--herders 3 --key k.svg")
      == CommandResult { exit_code: 1, stderr: "widest-pen: {problem}\n" }
    expect run_command("--map gone.txt --out p.svg --key k.svg") == CommandResult {
      exit_code: 1,
      stderr: "widest-pen: \"gone.txt\": no such file or folder\n",
    }

    expect read_file("k.svg") is none and read_file("p.svg") is none
  })
}

const closed = "........\n........\n...#....\n..#H~...\n...#....\n........\n........\n........\n"

test "a herd that's shut in gets no text" with scenarios {
  with_tool(() => {
    expect run_on(closed, "--text") == CommandResult {
      exit_code: 1,
      stderr: "widest-pen: the herd is already shut in, with no herders\n",
    }
  })
}

test "a bad herders line is refused despite --herders, and ignored lines are counted"
    with scenarios {
  with_tool(() => {
    expect run_on("\n{meadow}best 99: A1\nherders 9\n", "--herders 6 --text") == CommandResult {
      exit_code: 1,
      stderr: "widest-pen: line 11: expected `herders N`, where N is from 3 to 8\n",
    }
  })
}

test "a map can't have a seed or a size, or be an output" with scenarios {
  options = each(
    "--seed 7 --key other.svg",
    "--width 8",
    "--width 10",
    "--height 10",
    "--key ./map.txt",
    "--key map.txt --out other.svg",
    "--text --out map.txt --key other.svg",
  )
  with_tool(() => {
    result = run_on(meadow, options)
    expect result.exit_code == 2 and result.stdout == "" and result.stderr.contains("map")
    expect read_file("map.txt") == meadow and read_file("other.svg") is none
  })
}

const rounded_28 = """
  ~~~~~~~~..
  ~#..~~...#
  #........#
  .#....#..#
  ..#..H#.#~
  ...####..#
  .......#..
  ~~#..#...#
  ~~.....#..
  ..........
  herders 5
  good 15: G2, H3
  better 25: I1, I7
  best 31: I1, E7, J7, G9, I9

  """

const rounded_41 = """
  ........
  #.~~~#..
  ...~~H#.
  ....~..#
  ....~..#
  ..#..#.#
  #......#
  ....####
  herders 3
  good 5: G6
  better 10: D6, D7
  best 14: C4, B5, D7

  """

const rounded_9 = """
  ~~~#...#
  ~~#.#...
  ~#...#..
  #.......
  #.H..#..
  ~~~.....
  #~~.....
  ~~~#....
  herders 3
  good 5: D3, D4, D5
  better 12: G4, D5, E6
  best 16: G4, F6, E7

  """

// Good is usually 17, and no pen scores 15.
const rounded_88 = """
  ~~##~~....
  ~#..~~....
  ~#....#...
  ~....H#...
  ~~#..#.#..
  .#........
  ..#.#.#..#
  ...#......
  ....#.#..#
  ..........
  herders 4
  good 10: E4, D5
  better 20: H6, F7
  best 29: I6, I8, H9, F10

  """

// No multiple of 5 in either range has a pen.
const rounded_2 = """
  ~~~#....#.
  ~~#.#.....
  ~~...##...
  ~~..#.H#..
  ~~....#...
  ~~#....#..
  #...#.....
  #..#......
  #~~....#..
  ~~~~~.#...
  herders 3
  good 19: F6
  better 23: H7, F8, G8
  best 32: I7, I8, F10

  """

test "a seed's scores are rounded, and its text comes back the same" with scenarios {
  (options, text) = each(
    ("--seed 28", rounded_28),
    ("--seed 41 --width 8 --height 8 --herders 3", rounded_41),
    ("--seed 9 --width 8 --height 8 --herders 3", rounded_9),
    ("--seed 88 --herders 4", rounded_88),
    ("--seed 2 --herders 3", rounded_2),
  )
  with_tool(() => {
    expect run_command("{options} --round --text") == CommandResult { stdout: text }
    expect run_on(text, "--round --text") == CommandResult { stdout: text }
  })
}

test "a rounded text, given back without --round, gets the usual scores" with scenarios {
  rounded_7 = seed_7.replace(
    "good 14: E6, E7, F8, H8, E10\nbetter 28: F2, I7, H8, E10",
    "good 15: E6, F7, G8, E10\nbetter 25: F5, G5, J7, I8, E10",
  )
  with_tool(() => {
    expect run_command("--seed 7 --round --text") == CommandResult { stdout: rounded_7 }
    expect run_on(rounded_7, "--text") == CommandResult { stdout: seed_7 }
  })
}

const yard = """
  ...........
  #######....
  #.....#....
  #.....#....
  #....H.....
  #######..#.
  ...........
  .~.........
  herders 5

  """

test "an editor's map is rounded, and keeps its medals and its ties" with scenarios {
  (map, medals) = each(
    ("{corner}", "good 10: G4, F5, E6\nbetter 15: E4\nbest 21: C3, B4, B6, C7\n"),
    ("{yard}", "better 15: G5\nbest 21: H3, I4, J5, H7, I7\n"),
    ("{meadow}herders 6\n", "good 1: D3, C4, E4, D5\nbest 2: D2, C3, E3, C4, E4, D5 (one of 4)\n"),
  )
  with_tool(() => {
    expect run_on(map, "--round --text") == CommandResult { stdout: map + medals }
    expect run_on(map + medals, "--round --text") == CommandResult { stdout: map + medals }
  })
}

test "both pages have the rounded scores, and their footers say so" with scenarios {
  with_tool(() => {
    question = run_command("--seed 28 --round --key k.svg").stdout
    key = read_file("k.svg") else panic("the key is saved")
    for page in [question, key] {
      expect [`"good">15<`, `"better">25<`, `"best">31<`].all(score => page.contains(score))
      expect page.contains(">Seed 28 · width 10 · height 10 · 5 herders · rounded<")
    }

    expect key.contains(">Herders on G2, H3<") and key.contains(">Herders on I1, I7<")
  })
}

test "where no score is rounded, only the footers change" with scenarios {
  with_tool(() => {
    usual = run_on(meadow, "--herders 6 --key usual.svg").stdout
    (plain, marked) = (" · 6 herders<", " · 6 herders · rounded<")
    expect run_on(meadow, "--herders 6 --round --key k.svg")
      == CommandResult { stdout: usual.replace(plain, marked) }
    expect read_file("usual.svg") is some(key) and read_file("k.svg") == key.replace(plain, marked)
  })
}

test "the help describes --round" with scenarios {
  with_tool(() => {
    help = run_command("--help").stdout
    expect help.lines().any(line => line.contains("--round") and line.contains("fives"))
  })
}
