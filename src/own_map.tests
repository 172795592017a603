// The command with --map.
import server/scenarios { CommandResult, read_file, run_command }
import ./machine { run_on, with_tool }
import ./samples { corner, meadow, paddock, seed_7 }

const park = """
  .#..~~~#....
  ...#~.#.#...
  ...#........
  ...#H....~#.
  ....###..~~~
  #.........~~
  .........#..
  ..#...##....
  herders 4
  good 11: J3, H4, I5
  better 16: J3, H6, I7
  best 22: J3, E6, F7, I8

  """

const crags = "~~~.....\n~.~.....\n~~~.....\n........\n........\n.....##.\n.....H..\n.....#..\n"
const lanes = "###.####\n........\n###H####\n........\n########\n########\n########\n########\n"
const closed = "........\n........\n...#....\n..#H~...\n...#....\n........\n........\n........\n"

test "a seed's text, given back, gives the same text" with scenarios {
  text = each(seed_7, park)
  with_tool(() => {
    expect run_on(text, "--text") == CommandResult { stdout: text }
  })
}

test "an editor's map gets the medals that it has, and its count of ties" with scenarios {
  with_tool(() => {
    from_windows = "{paddock}\nherders 6 \nbest 99: A1\n".replace("\n", "\r\n")
    expect run_on(from_windows, "--herders 3 --text")
      == CommandResult { stdout: "{paddock}herders 3\nbetter 28: H4, E6\nbest 32: J4, E8\n" }
    expect run_on(meadow, "--herders 6 --text") == CommandResult {
      stdout: "{meadow}herders 6\ngood 1: D3, C4, E4, D5\nbest 2: D2, C3, E3, C4, E4, D5 (one of 4)\n",
    }

    expect run_on("{crags}herders 4\n", "--text") == CommandResult {
      stdout: "{crags}herders 4\ngood 1: E7, G7\nbest 2: E7, H7, G8 (one of 2)\n",
    }

    expect run_on(meadow, "--text")
      == CommandResult { stdout: "{meadow}herders 5\nbest 1: D3, C4, E4, D5\n" }
  })
}

test "of pens that tie for best, the one with the fewest herders is shown" with scenarios {
  map = "{lanes}herders 4\n"
  medals = "good 3: D1, B2, E2, D4\nbetter 5: D1, A2, F2, D4\nbest 7: D2, A4, H4 (one of 2)\n"
  with_tool(() => {
    expect run_on(map, "--text") == CommandResult { stdout: map + medals }
  })
}

test "a map's file may begin with a byte order mark" with scenarios {
  with_tool(() => {
    expect run_on("\u{feff}{corner}", "--text") == CommandResult {
      stdout: "{corner}good 7: F4, F5, F6, G7\nbetter 17: C4\nbest 21: C3, B4, B6, C7\n",
    }
  })
}

test "a map that's refused says why, and nothing is written" with scenarios {
  (row, problem) = each(
    (".........\n...H....", "line 3: this row's length is 9, but on line 1 it's 8"),
    ("........\n...H....", "it takes at least 4 herders to close a pen on this map"),
    ("...#....\n..#H~...\n...#....", "the herd is already shut in, with no herders"),
  )
  with_tool(() => {
    expect run_on(meadow.replace("........\n...H....", row), "--herders 3 --key k.svg")
      == CommandResult { exit_code: 1, stderr: "widest-pen: {problem}\n" }
    expect run_command("--map gone.txt --out p.svg --key k.svg") == CommandResult {
      exit_code: 1,
      stderr: "widest-pen: \"gone.txt\": no such file or folder\n",
    }

    expect read_file("k.svg") is none and read_file("p.svg") is none
  })
}

test "a herd that's shut in gets no text" with scenarios {
  with_tool(() => {
    expect run_on(closed, "--text") == CommandResult {
      exit_code: 1,
      stderr: "widest-pen: the herd is already shut in, with no herders\n",
    }
  })
}

test "a bad herders line is refused despite --herders, and ignored lines are counted"
    with scenarios {
  with_tool(() => {
    expect run_on("\n{meadow}best 99: A1\nherders 9\n", "--herders 6 --text") == CommandResult {
      exit_code: 1,
      stderr: "widest-pen: line 11: expected `herders N`, where N is from 3 to 8\n",
    }
  })
}

test "a map can't have a seed or a size, or be an output" with scenarios {
  options = each(
    "--seed 7 --key other.svg",
    "--width 8",
    "--width 10",
    "--height 10",
    "--key ./map.txt",
    "--key map.txt --out other.svg",
    "--text --out map.txt --key other.svg",
  )
  with_tool(() => {
    result = run_on(meadow, options)
    expect result.exit_code == 2 and result.stdout == "" and result.stderr.contains("map")
    expect read_file("map.txt") == meadow and read_file("other.svg") is none
  })
}
