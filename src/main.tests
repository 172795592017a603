import file_details
import server/scenarios { CommandResult, main_host, read_file, run_command, write_file }

fn with_tool(scene: fn()) { scenarios.run(main, autostart: false, scene) }

test "it prints the puzzle, or saves it with its key" with scenarios {
  puzzle = maker.make(Recipe { seed: 3, width: 9, height: 8, herders: 4 })
  footer = "Seed 3 · width 9 · height 8 · 4 herders"
  page = pages.puzzle_page(puzzle, footer).text()
  options = "--seed 3 --width 9 --height 8 --herders 4"
  with_tool(() => {
    expect run_command(options) == CommandResult { stdout: page }
    expect run_command("{options} --out p.svg --key k.svg") == CommandResult {}
    expect read_file("p.svg") == page
    expect read_file("k.svg") == pages.key_page(puzzle, footer).text()
  })
}

const golden_puzzle: Str = embed "golden/puzzle.svg"
const golden_key: Str = embed "golden/key.svg"

// This sees what reading a page back can't: its colors, layers and layout. After a change to those,
// save both pages again with these options, and look at them.
test "the pages are the ones that were checked by eye" with scenarios {
  with_tool(() => {
    result = run_command("--seed 7 --width 10 --height 8 --herders 4 --key k.svg")
    expect result == CommandResult { stdout: golden_puzzle }
    expect read_file("k.svg") == golden_key
  })
}

test "a random puzzle's footer is enough to make its key later" with scenarios {
  options = each("", "--width 9 --height 11 --herders 4")
  with_tool(() => {
    first = run_command("{options} --key first.svg")
    rest = first.stdout.cut_text(">Seed ").1 else panic("the page has a footer")
    [seed, _, "width", width, _, "height", height, _, herders, "herders"] =
      rest.cut('<').0.words().list() else panic("the footer has every option")

    footer = "--seed {seed} --width {width} --height {height} --herders {herders}"
    expect run_command("{footer} --key later.svg") == first
    expect read_file("first.svg") is some(key) and read_file("later.svg") == key
  })
}

test "by default it makes a new puzzle, 10 by 10 with 5 herders" with scenarios {
  with_tool(() => {
    first = run_command("")
    expect first.stdout.contains(" · width 10 · height 10 · 5 herders<")
    expect run_command("") != first
  })
}

test "a number that's out of range is refused" with scenarios {
  option = each(
    "--width 7",
    "--width 17",
    "--height 7",
    "--height 17",
    "--herders 2",
    "--herders 9",
    "--seed -1",
  )
  with_tool(() => {
    result = run_command(option)
    expect result.exit_code == 2 and result.stdout == ""
    expect result.stderr.contains(option.cut(' ').0)
  })
}

test "the puzzle can't be saved over its key" with scenarios {
  with_tool(() => {
    result = run_command("--out a.svg --key ./a.svg")
    expect result.exit_code == 2 and result.stderr.contains("can't go to the same file")
    expect read_file("a.svg") is none
  })
}

test "nor by a link to a key that isn't there yet" with scenarios {
  with_tool(() => {
    main_host().edit_disk(disk => with Fs, Disk, FileInfo, FileControl = edit disk {
      file_details.make_symlink("k.svg", "link.svg") catch _ { panic("the link can be made") }
    })

    result = run_command("--seed 1 --out link.svg --key k.svg")
    expect result.exit_code == 2 and result.stderr.contains("can't go to the same file")
    expect read_file("k.svg") is some(key) and key.contains("The Widest Pen: Key")
  })
}

test "old pages are replaced, unless the command is refused or the key fails" with scenarios {
  with_tool(() => {
    for name in ["p.svg", "k.svg"] { write_file(name, "old") }
    expect run_command("--seed 1 --out k.svg --key k.svg").exit_code == 2
    expect run_command("--seed 1 --out p.svg --key missing/k.svg").exit_code == 1
    expect read_file("p.svg") == "old" and read_file("k.svg") == "old"

    expect run_command("--seed 1 -o p.svg -k k.svg") == CommandResult {}
    expect read_file("p.svg") == run_command("--seed 1 --key new.svg").stdout
    expect read_file("k.svg") == read_file("new.svg")
  })
}

test "no puzzle is printed if its key can't be saved" with scenarios {
  with_tool(() => {
    expect run_command("--seed 1 --key missing/k.svg") == CommandResult {
      exit_code: 1,
      stderr: "widest-pen: \"missing/k.svg\": no such file or folder\n",
    }
  })
}

test "a seed that runs out of maps writes nothing" with scenarios {
  scenarios.run(() => command(max_maps: 2), autostart: false, () => {
    write_file("k.svg", "old")
    expect run_command("--seed 1 --width 8 --height 16 --herders 3 --key k.svg") == CommandResult {
      exit_code: 1,
      stderr: "widest-pen: none of 2 maps made a puzzle, so try another seed\n",
    }

    expect read_file("k.svg") == "old"
  })
}

const seed_7 = """
  .#..##...#
  ..........
  ...~~.~~~~
  ..#H~..~~~
  ..#.~...~~
  ..#.....~#
  .#....#...
  #.........
  ~##....#..
  #~##.##...
  herders 5
  good 14: E6, E7, F8, H8, E10
  better 28: F2, I7, H8, E10
  best 32: D2, G2, J7, I8, E10

  """

test "the text takes the place of the puzzle's page, and the key stays" with scenarios {
  with_tool(() => {
    expect run_command("--seed 7 --text") == CommandResult { stdout: seed_7 }
    expect run_command("--seed 7 --text --out p.txt --key k.svg") == CommandResult {}
    expect read_file("p.txt") == seed_7
    expect run_command("--seed 7 --key usual.svg").exit_code == 0
    expect read_file("k.svg") == read_file("usual.svg")
  })
}
