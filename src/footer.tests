import server/scenarios { CommandResult, read_file, run_command, write_file }
import ./machine { with_tool }
import ./reader { footer_in }
import ./samples { golden_key, golden_puzzle, seed_7 }

// Makes a map's puzzle and its key, and returns the footer that they have to share.
fn footer_for(path: Str, map: Str, options: Str = "") -> List<Text> {
  write_file(path, map)
  footer = footer_in(run_command("--map {path} --key k.svg {options}").stdout)
  expect read_file("k.svg") is some(key) and footer_in(key) == footer
  footer
}

test "a random puzzle's footer is enough to make its key later" with scenarios {
  options = each("", "--width 9 --height 11 --herders 4")
  with_tool(() => {
    first = run_command("{options} --key first.svg")
    [line] = footer_in(first.stdout) else panic("the page has a footer of one line")
    ["Seed", seed, _, "width", width, _, "height", height, _, herders, "herders"] =
      line.words().list() else panic("the footer has every option")

    footer = "--seed {seed} --width {width} --height {height} --herders {herders}"
    expect run_command("{footer} --key later.svg") == first
    expect read_file("first.svg") is some(key) and read_file("later.svg") == key
  })
}

// This compares whole pages, so it also sees where the lines are, and that nothing else differs.
test "a map's pages have its file's name and its check code in place of the seed" with scenarios {
  style = `font-size="12" text-anchor="middle" fill="#5c6b52"`
  seed_footer = "y=\"1154\" {style}>Seed 7"
  map_footer = """
    y="1139" {style}>Map a&amp;b.txt</text>
    <text x="420" y="1154" {style}>check E2F039BE
    """
  with_tool(() => {
    write_file("maps/a&b.txt", run_command("--seed 7 --height 8 --herders 4 --text").stdout)
    expect run_command("--map maps/a&b.txt --out p.svg --key k.svg") == CommandResult {}
    expect read_file("p.svg") == golden_puzzle.replace(seed_footer, map_footer)
    expect read_file("k.svg") == golden_key.replace(seed_footer, map_footer)
  })
}

test "an edited map's key can't pass for the old puzzle's" with scenarios {
  with_tool(() => {
    expect footer_for("m.txt", seed_7)
      == ["Map m.txt", "check 7AA9CFCC · width 10 · height 10 · 5 herders"]
    expect footer_for("m.txt", seed_7.replace(".#....#...", ".#........"))
      == ["Map m.txt", "check 1BF035F3 · width 10 · height 10 · 5 herders"]
  })
}

test "a map's footer has two lines, and a long name loses its middle" with scenarios {
  (season, accent) = ("north-paddock-spring-edition-", "é")
  rest = "check 7AA9CFCC · width 10 · height 10"
  with_tool(() => {
    expect footer_for("{season.repeat(5)}.txt", seed_7, "--round") == [
      "Map north-paddock-spring-edition-n…h-paddock-spring-edition-.txt",
      "{rest} · 5 herders · rounded",
    ]
    expect footer_for("{accent.repeat(56)}.txt", seed_7)
      == ["Map {accent.repeat(56)}.txt", "{rest} · 5 herders"]
    expect footer_for("{accent.repeat(57)}.txt", seed_7)
      == ["Map {accent.repeat(30)}…{accent.repeat(25)}.txt", "{rest} · 5 herders"]

    from_windows = seed_7.cut_text("herders").0.replace("\n", "\r\n")
    expect footer_for("maps/w.txt", from_windows, "--herders 6")
      == ["Map w.txt", "{rest} · 6 herders"]
  })
}
