// widest-pen [--seed N] [--width N] [--height N] [--herders N] [--text] [--out FILE] [--key FILE]
import cli
import io
import ./maker { Herders, Recipe, Side }
import ./pages
import ./text_form

const program = "widest-pen"

// Makes an enclosure puzzle with scores to beat, as a page of SVG.
data Options {
  seed: u64?,  // which puzzle to make, or else a random one
  width: Side = 10,  // columns in the map
  height: Side = 10,  // rows in the map
  herders: Herders = 5,  // how many herders the reader may place
  text: Bool,  // give the map and its answers as plain text, in place of the puzzle's page
  out: cli.File?,  // save the puzzle here instead of printing it
  key: cli.File?,  // also save the answer key here
}

Options is cli.Cli { out as "-o --out", key as "-k --key" }

// A random seed is kept short, since people copy it from the page.
const random_seeds = 1_000_000

fn recipe_of(options: Options) -> Recipe {
  seed = options.seed else u64(Random.below(random_seeds))
  Recipe { seed, width: options.width, height: options.height, herders: options.herders }
}

fn footer_of(recipe: Recipe) -> Text {
  "Seed {recipe.seed} · width {recipe.width} · height {recipe.height} · {recipe.herders} herders"
}

fn would_share_file(options: Options) -> Bool {
  key = options.key?.path() else return false
  out = options.out?.path() else return io.is_same_file("/dev/stdout", key)
  if io.stat(out) is not none or io.stat(key) is not none { return io.is_same_file(out, key) }

  // Files that don't exist yet can only be compared by their paths.
  io.is_within(out, key) and io.is_within(key, out)
}

fn write_page(file: cli.File?, page: Str) { io.save_or_print(file?.path(), add => add(page)) }

fn refuse_same_file() -> u8 {
  cli.report(cli.invalid(program, "the puzzle and its key can't go to the same file"))
}

fn run(options: Options, max_maps: Size) -> u8 {
  if would_share_file(options) { return refuse_same_file() }

  recipe = recipe_of(options)
  puzzle = maker.make(recipe, max_maps)
  footer = footer_of(recipe)

  // The key goes first, so that no puzzle is put out when its key couldn't be saved.
  if options.key is some(key) { write_page(key, pages.key_page(puzzle, footer).text()) }

  // A link to the key can't be recognized until the key exists.
  if would_share_file(options) { return refuse_same_file() }

  page: Text = if options.text {
    text_form.write(puzzle)
  } else {
    pages.puzzle_page(puzzle, footer).text()
  }

  write_page(options.out, page)
  0
}

fn command(max_maps: Size) -> u8 {
  options = cli.read<Options>(program) catch e { return cli.report(e) }
  run(options, max_maps) catch e { io.report(1, "widest-pen: {e}") }
}

fn main() -> u8 { command(maker.map_limit) }
