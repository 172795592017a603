// widest-pen [--seed N] [--width N] [--height N] [--herders N] [--round] [--text] [--out FILE]
//            [--key FILE]
// widest-pen --map FILE [--herders N] [--round] [--text] [--out FILE] [--key FILE]
import cli
import io
import ./clashes { would_change_map, would_log_to_map, would_share_file }
import ./footer { Source, footer_of }
import ./maker { Recipe }
import ./pages
import ./puzzle { Puzzle }
import ./saving { Stop, write_page, write_pair }
import ./sizes { Herders, Side }
import ./text_form

const program = "widest-pen"

// Makes an enclosure puzzle with scores to beat, as a page of SVG.
data Options {
  seed: u64?,         // which puzzle to make, or else a random one
  width: Side?,       // columns in the map, or else 10
  height: Side?,      // rows in the map, or else 10
  map: cli.File?,     // use this map, in the form that --text gives, instead of a seed's
  herders: Herders?,  // how many herders the reader may place, or else the map's number, or 5
  round: Bool,        // round the good and better scores to fives, where the map has such pens
  text: Bool,         // give the map and its answers as text, instead of the puzzle's page
  out: cli.File?,     // save the puzzle here instead of printing it
  key: cli.File?,     // also save the answer key here
}

Options is cli.Cli { out as "-o --out", key as "-k --key" }

// A random seed is kept short, since people copy it from the page.
const random_seeds = 1_000_000

const default_side = 10
const default_herders = 5

const exit_failed: u8 = 1
const exit_refused: u8 = 2        // as cli.report gives for a wrong option
const exit_reader_gone: u8 = 141  // as a shell shows a program that's ended by SIGPIPE

fn from_seed(options: Options, max_maps: Size) -> (Puzzle, Source) {
  recipe = Recipe {
    seed: options.seed else u64(Random.below(random_seeds)),
    width: options.width else default_side,
    height: options.height else default_side,
    herders: options.herders else default_herders,
  }

  (maker.make(recipe, max_maps), :seed(recipe.seed))
}

fn from_map(file: cli.File, herders: Herders?) -> (Puzzle, Source) {
  own = text_form.parse(io.read(file.path()))
  puzzle = Puzzle.as_drawn(own.field, herders else own.herders else default_herders)
  (puzzle, :map(file.text(), text_form.check_code(own.field)))
}

fn has_map_and_recipe(options: Options) -> Bool {
  options.map is not none
    and (options.seed is not none or options.width is not none or options.height is not none)
}

fn refuse(reason: LogLine) -> u8 { cli.report(cli.invalid(program, reason)) }

fn refuse_same_file() -> u8 { refuse("the puzzle and its key can't go to the same file") }

fn run(options: Options, max_maps: Size) -> u8 {
  // No page is saved or printed until the outputs have been found to lead away from the map.
  claim before write_page(_, _) {
    would_change_map(options.map, options.out, options.key) returned false
  }

  claim before write_pair(_, _, _, _) {
    would_change_map(options.map, options.out, options.key) returned false
  }

  claim never uses files except [files.read, write_page, write_pair]
  claim never uses Stdout except [write_page, write_pair, cli.report]

  if would_log_to_map(options.map) { return exit_refused }
  if has_map_and_recipe(options) {
    return refuse("--map can't be used with --seed, --width or --height")
  }

  if would_change_map(options.map, options.out, options.key) {
    return refuse("no output can go to the same file as the map")
  }

  if would_share_file(options.out, options.key) { return refuse_same_file() }

  (usual, source) = match options.map {
    some(file) => from_map(file, options.herders)
    none => from_seed(options, max_maps)
  }

  puzzle = if options.round { usual.rounded() } else { usual }
  footer = footer_of(puzzle, source, options.round)
  page: Text = if options.text {
    text_form.write(puzzle)
  } else {
    pages.puzzle_page(puzzle, footer).text()
  }

  match options.key {
    some(key) => write_pair(options.out, page, key, pages.key_page(puzzle, footer).text())
    none => write_page(options.out, page)
  }

  0
}

fn command(max_maps: Size) -> u8 {
  options = cli.read<Options>(program) catch e { return cli.report(e) }
  run(options, max_maps) catch e {
    match e {
      Stop(:same_file) => refuse_same_file()
      Stop(:reader_gone) => exit_reader_gone
      else => io.report(exit_failed, "widest-pen: {e}")
    }
  }
}

pub fn main() -> u8 { command(maker.map_limit) }
