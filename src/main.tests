import server/scenarios { CommandResult, read_file, run_command, write_file }
import ./machine { with_tool }
import ./reader
import ./samples { golden_key, golden_puzzle, seed_7 }

test "it prints the puzzle, or saves it with its key" with scenarios {
  puzzle = maker.make(Recipe { seed: 3, width: 9, height: 8, herders: 4 })
  footer: List<Text> = ["Seed 3 · width 9 · height 8 · 4 herders"]
  page = pages.puzzle_page(puzzle, footer).text()
  options = "--seed 3 --width 9 --height 8 --herders 4"
  with_tool(() => {
    expect run_command(options) == CommandResult { stdout: page }
    expect run_command("{options} --out p.svg --key k.svg") == CommandResult {}
    expect read_file("p.svg") == page
    expect read_file("k.svg") == pages.key_page(puzzle, footer).text()
  })
}

// This sees what reading a page back can't: its colors, layers and layout. After a change to those,
// save both pages again with these options, and look at them.
test "the pages are the ones that were checked by eye" with scenarios {
  with_tool(() => {
    result = run_command("--seed 7 --width 10 --height 8 --herders 4 --key k.svg")
    expect result == CommandResult { stdout: golden_puzzle }
    expect read_file("k.svg") == golden_key
  })
}

test "a random puzzle's footer is enough to make its key later" with scenarios {
  options = each("", "--width 9 --height 11 --herders 4")
  with_tool(() => {
    first = run_command("{options} --key first.svg")
    rest = first.stdout.cut_text(">Seed ").1 else panic("the page has a footer")
    [seed, _, "width", width, _, "height", height, _, herders, "herders"] =
      rest.cut('<').0.words().list() else panic("the footer has every option")

    footer = "--seed {seed} --width {width} --height {height} --herders {herders}"
    expect run_command("{footer} --key later.svg") == first
    expect read_file("first.svg") is some(key) and read_file("later.svg") == key
  })
}

test "by default it makes a new puzzle, 10 by 10 with 5 herders" with scenarios {
  with_tool(() => {
    first = run_command("")
    expect first.stdout.contains(" · width 10 · height 10 · 5 herders<")
    expect run_command("") != first
  })
}

test "a number that's out of range is refused" with scenarios {
  option = each(
    "--width 7",
    "--width 17",
    "--height 7",
    "--height 17",
    "--herders 2",
    "--herders 9",
    "--seed -1",
  )
  with_tool(() => {
    result = run_command(option)
    expect result.exit_code == 2 and result.stdout == ""
    expect result.stderr.contains(option.cut(' ').0)
  })
}

test "a seed that runs out of maps writes nothing" with scenarios {
  scenarios.run(() => command(max_maps: 2), autostart: false, () => {
    write_file("k.svg", "old")
    expect run_command("--seed 1 --width 8 --height 16 --herders 3 --key k.svg") == CommandResult {
      exit_code: 1,
      stderr: "widest-pen: none of 2 maps made a puzzle, so try another seed\n",
    }

    expect read_file("k.svg") == "old"
  })
}

test "the text takes the place of the puzzle's page, and the key stays" with scenarios {
  with_tool(() => {
    expect run_command("--seed 7 --text") == CommandResult { stdout: seed_7 }
    expect run_command("--seed 7 --text --out p.txt --key k.svg") == CommandResult {}
    expect read_file("p.txt") == seed_7
    expect run_command("--seed 7 --key usual.svg").exit_code == 0
    expect read_file("k.svg") == read_file("usual.svg")
  })
}

test "a map's pages have its file's name and its check code in place of the seed" with scenarios {
  style = `font-size="12" text-anchor="middle" fill="#5c6b52"`
  seed_footer = "y=\"1154\" {style}>Seed 7"
  map_footer = """
    y="1139" {style}>Map a&amp;b.txt</text>
    <text x="420" y="1154" {style}>check E2F039BE
    """
  with_tool(() => {
    write_file("maps/a&b.txt", run_command("--seed 7 --height 8 --herders 4 --text").stdout)
    expect run_command("--map maps/a&b.txt --out p.svg --key k.svg") == CommandResult {}
    expect read_file("p.svg") == golden_puzzle.replace(seed_footer, map_footer)
    expect read_file("k.svg") == golden_key.replace(seed_footer, map_footer)
  })
}

// Returns the lines at the foot of a page.
fn footer_in(page: Str) -> List<Text> {
  page.lines().filter(line => line.contains(`font-size="12"`)).flat_map(reader.texts_in)
}

// Makes a map's puzzle and its key, and returns the footer that they have to share.
fn footer_for(path: Str, map: Str, options: Str = "") -> List<Text> {
  write_file(path, map)
  footer = footer_in(run_command("--map {path} --key k.svg {options}").stdout)
  expect read_file("k.svg") is some(key) and footer_in(key) == footer
  footer
}

test "an edited map's key can't pass for the old puzzle's" with scenarios {
  with_tool(() => {
    expect footer_for("m.txt", seed_7)
      == ["Map m.txt", "check 7AA9CFCC · width 10 · height 10 · 5 herders"]
    expect footer_for("m.txt", seed_7.replace(".#....#...", ".#........"))
      == ["Map m.txt", "check 1BF035F3 · width 10 · height 10 · 5 herders"]
  })
}

test "a map's footer has two lines, and a long name loses its middle" with scenarios {
  (season, accent) = ("north-paddock-spring-edition-", "é")
  rest = "check 7AA9CFCC · width 10 · height 10"
  with_tool(() => {
    expect footer_for("{season.repeat(5)}.txt", seed_7, "--round") == [
      "Map north-paddock-spring-edition-n…h-paddock-spring-edition-.txt",
      "{rest} · 5 herders · rounded",
    ]
    expect footer_for("{accent.repeat(56)}.txt", seed_7)
      == ["Map {accent.repeat(56)}.txt", "{rest} · 5 herders"]
    expect footer_for("{accent.repeat(57)}.txt", seed_7)
      == ["Map {accent.repeat(30)}…{accent.repeat(25)}.txt", "{rest} · 5 herders"]

    from_windows = seed_7.cut_text("herders").0.replace("\n", "\r\n")
    expect footer_for("maps/w.txt", from_windows, "--herders 6")
      == ["Map w.txt", "{rest} · 6 herders"]
  })
}
