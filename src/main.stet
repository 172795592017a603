// widest-pen [--seed N] [--width N] [--height N] [--herders N] [--round] [--text] [--out FILE]
//            [--key FILE]
// widest-pen --map FILE [--herders N] [--round] [--text] [--out FILE] [--key FILE]
import cli
import file_changes
import file_details
import io
import ./footer { Source, footer_of }
import ./maker { Herders, Recipe, Side }
import ./pages
import ./puzzle { Puzzle }
import ./text_form

const program = "widest-pen"

// Makes an enclosure puzzle with scores to beat, as a page of SVG.
data Options {
  seed: u64?,         // which puzzle to make, or else a random one
  width: Side?,       // columns in the map, or else 10
  height: Side?,      // rows in the map, or else 10
  map: cli.File?,     // use this map, in the form that --text gives, instead of a seed's
  herders: Herders?,  // how many herders the reader may place, or else the map's number, or 5
  round: Bool,        // round the good and better scores to fives, where the map has such pens
  text: Bool,         // give the map and its answers as text, instead of the puzzle's page
  out: cli.File?,     // save the puzzle here instead of printing it
  key: cli.File?,     // also save the answer key here
}

Options is cli.Cli { out as "-o --out", key as "-k --key" }

// A random seed is kept short, since people copy it from the page.
const random_seeds = 1_000_000

const default_side = 10
const default_herders = 5

fn from_seed(options: Options, max_maps: Size) -> (Puzzle, Source) {
  recipe = Recipe {
    seed: options.seed else u64(Random.below(random_seeds)),
    width: options.width else default_side,
    height: options.height else default_side,
    herders: options.herders else default_herders,
  }

  (maker.make(recipe, max_maps), :seed(recipe.seed))
}

fn from_map(file: cli.File, herders: Herders?) -> (Puzzle, Source) {
  own = text_form.parse(io.read(file.path()))
  puzzle = Puzzle.as_drawn(own.field, herders else own.herders else default_herders)
  (puzzle, :map(file.text(), text_form.check_code(own.field)))
}

fn has_map_and_recipe(options: Options) -> Bool {
  options.map is not none
    and (options.seed is not none or options.width is not none or options.height is not none)
}

fn would_change_map(options: Options) -> Bool {
  map = options.map?.path() else return false
  if options.key is some(key) and io.is_same_file(key.path(), map) { return true }
  out = options.out?.path() else return io.is_same_file("/dev/stdout", map)
  io.is_same_file(out, map)
}

// After `2>> FILE`, even a refusal would be added to the map.
fn would_log_to_map(options: Options) -> Bool {
  map = options.map?.path() else return false
  io.stat(map)?.kind == :file and io.is_same_file("/dev/stderr", map)
}

fn would_share_file(options: Options) -> Bool {
  key = options.key?.path() else return false
  out = options.out?.path() else return io.is_same_file("/dev/stdout", key)
  if io.stat(out) is not none or io.stat(key) is not none { return io.is_same_file(out, key) }

  // Files that don't exist yet can only be compared by their paths.
  io.is_within(out, key) and io.is_within(key, out)
}

fn write_page(file: cli.File?, page: Str) { io.save_or_print(file?.path(), add => add(page)) }

// The ways to end early that aren't reported as a failure to save.
type Stop = same_file | reader_gone

// Saves both pages or neither, but for a failure at the very last step.
fn write_pair(options: Options, page: Str, key: cli.File, key_page: Str) {
  if save_after(key.path(), key_page, () => write_before_key(options, page)) { return }

  // A pipe or a device can't wait. It goes first, so that no puzzle is put out without its key.
  write_page(key, key_page)
  write_page(options.out, page)
}

// Writes the page to a hidden file, which only takes the path's place once `first` has succeeded.
// Returns false, having done nothing, if the path isn't one that can be saved that way.
fn save_after<E>(path: Path, page: Str, first: fn() fails E | io.Error) -> Bool {
  _ = file_details.resolve_link(path) catch io.Error { reason: :denied, .. } { return false }

  var has_begun = false
  file_changes.save_by_writer(path, draft => {
    has_begun = true
    draft.add(page)
    draft.sync()  // A full disk has to show now, and not after `first`.
    first()
  }) catch io.Error(e) {
    if has_begun or e.reason is not (:invalid | :not_file) { fail e }
  }

  has_begun
}

// Puts out the puzzle while its key waits.
fn write_before_key(options: Options, page: Str) {
  // If the reader had gone, write_page would end the program, and leave the key's hidden file.
  if options.out is some(out) and not ["/dev/stdout", "/dev/fd/1"].has(out.text()) {
    write_page(out, page)

    // Two names for a new file, such as a link and its target, only show as one once it exists.
    if would_share_file(options) {
      io.remove(file_details.resolve_link(out.path()))
      fail Stop.same_file
    }
  } else {
    io.write_stdout(page) catch io.Error { reason: :closed, .. } { fail Stop.reader_gone }
  }
}

fn refuse(reason: LogLine) -> u8 { cli.report(cli.invalid(program, reason)) }

fn refuse_same_file() -> u8 { refuse("the puzzle and its key can't go to the same file") }

fn run(options: Options, max_maps: Size) -> u8 {
  // No page is saved or printed until the outputs have been found to lead away from the map.
  claim before write_page(_, _) { would_change_map(options) returned false }
  claim before write_pair(_, _, _, _) { would_change_map(options) returned false }
  claim never uses files except [files.read, write_page, write_pair]
  claim never uses Stdout except [write_page, write_pair, cli.report]

  if would_log_to_map(options) { return 2 }
  if has_map_and_recipe(options) {
    return refuse("--map can't be used with --seed, --width or --height")
  }

  if would_change_map(options) {
    return refuse("no output can go to the same file as the map")
  }

  if would_share_file(options) { return refuse_same_file() }

  (usual, source) = match options.map {
    some(file) => from_map(file, options.herders)
    none => from_seed(options, max_maps)
  }

  puzzle = if options.round { usual.rounded() } else { usual }
  footer = footer_of(puzzle, source, options.round)
  page: Text = if options.text {
    text_form.write(puzzle)
  } else {
    pages.puzzle_page(puzzle, footer).text()
  }

  match options.key {
    some(key) => write_pair(options, page, key, pages.key_page(puzzle, footer).text())
    none => write_page(options.out, page)
  }

  0
}

fn command(max_maps: Size) -> u8 {
  options = cli.read<Options>(program) catch e { return cli.report(e) }
  run(options, max_maps) catch e {
    match e {
      Stop(:same_file) => refuse_same_file()
      Stop(:reader_gone) => 141
      else => io.report(1, "widest-pen: {e}")
    }
  }
}

fn main() -> u8 { command(maker.map_limit) }
