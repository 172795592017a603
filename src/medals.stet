// A puzzle's medals. The pages and the text all take them from here, so they can't disagree.
import ./pen { Pen }
import ./puzzle { Puzzle }

pub table Medal | title: Str | color: Str | stars: Str {
  good          | "Good"     | "#e9b78c"  | "★"
  better        | "Better"   | "#d5dbe0"  | "★★"
  best          | "Best"     | "#ffc94d"  | "★★★"
}

// A medal, and a pen that wins it.
pub data Award { medal: Medal, pen: Pen }

// The medals that the puzzle has, from good to best.
pub fn awards_of(puzzle: Puzzle) -> List<Award> {
  Medal.all.filter_map(medal => Award { medal, pen: try pen_for(puzzle, medal) })
}

fn pen_for(puzzle: Puzzle, medal: Medal) -> Pen? {
  match medal {
    :good => puzzle.good
    :better => puzzle.better
    :best => puzzle.best
  }
}

// Where the herders stand, in reading order, such as "F2, I7, H8".
pub fn herder_names(pen: Pen) -> Text {
  pen.herders.sorted().map(cell => pen.field.grid.cell_name(cell)).join(", ")
}
