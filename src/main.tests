// The command with a seed. own_map.tests and rounding.tests have --map and --round.
import server/scenarios { CommandResult, read_file, run_command, write_file }
import ./machine { with_tool }
import ./reader { footer_in }
import ./samples { golden_key, golden_puzzle, seed_7 }

test "it prints the puzzle, or saves it with its key" with scenarios {
  puzzle = maker.make(Recipe { seed: 3, width: 9, height: 8, herders: 4 })
  footer: List<Text> = ["Seed 3 · width 9 · height 8 · 4 herders"]
  page = pages.puzzle_page(puzzle, footer).text()
  options = "--seed 3 --width 9 --height 8 --herders 4"
  with_tool(() => {
    expect run_command(options) == CommandResult { stdout: page }
    expect run_command("{options} --out p.svg --key k.svg") == CommandResult {}
    expect read_file("p.svg") == page
    expect read_file("k.svg") == pages.key_page(puzzle, footer).text()
  })
}

// This sees what reading a page back can't: its colors, layers and layout. After a change to those,
// save both pages again with these options, and look at them.
test "the pages are the ones that were checked by eye" with scenarios {
  with_tool(() => {
    result = run_command("--seed 7 --width 10 --height 8 --herders 4 --key k.svg")
    expect result == CommandResult { stdout: golden_puzzle }
    expect read_file("k.svg") == golden_key
  })
}

test "by default it makes a new puzzle, 10 by 10 with 5 herders" with scenarios {
  with_tool(() => {
    first = run_command("")
    expect footer_in(first.stdout) is [line]
      and line.ends_with(" · width 10 · height 10 · 5 herders")
    expect run_command("") != first
  })
}

test "the text takes the place of the puzzle's page, and the key stays" with scenarios {
  with_tool(() => {
    expect run_command("--seed 7 --text") == CommandResult { stdout: seed_7 }
    expect run_command("--seed 7 --text --out p.txt --key k.svg") == CommandResult {}
    expect read_file("p.txt") == seed_7
    expect run_command("--seed 7 --key usual.svg").exit_code == 0
    expect read_file("k.svg") == read_file("usual.svg")
  })
}

test "a number that's out of range is refused" with scenarios {
  option = each(
    "--width 7",
    "--width 17",
    "--height 7",
    "--height 17",
    "--herders 2",
    "--herders 9",
    "--seed -1",
  )
  with_tool(() => {
    result = run_command(option)
    expect result.exit_code == 2 and result.stdout == ""
    expect result.stderr.contains(option.cut(' ').0)
  })
}

test "a seed that runs out of maps writes nothing" with scenarios {
  scenarios.run(() => command(max_maps: 2), autostart: false, () => {
    write_file("k.svg", "old")
    expect run_command("--seed 1 --width 8 --height 16 --herders 3 --key k.svg") == CommandResult {
      exit_code: 1,
      stderr: "widest-pen: none of 2 maps made a puzzle, so try another seed\n",
    }

    expect read_file("k.svg") == "old"
  })
}
