// Lays out the puzzle and its key, each as an A4 page of SVG.
import markup
import ./field { Grid }
import ./medals { Award, Medal, awards_of, herder_names }
import ./pen { Pen }
import ./picture { cell_size }
import ./puzzle { Puzzle }

const badge_spacing = 175

pub fn puzzle_page(puzzle: Puzzle, footer: [Text]) -> Html {
  field = puzzle.best.field
  map: Html = "{picture.draw_field(field)}{picture.draw_labels(field.grid)}"
  awards = awards_of(puzzle)

  // With fewer medals, their row closes up from both ends.
  inset = badge_spacing * (Medal.all.size - awards.size) / 2
  medals =
    List.filled_by(awards.size, at => badge(awards[at], 110 + inset + badge_spacing * at, 1072))
  body: Html = """
    <g font-size="18" text-anchor="middle">
    <text x="420" y="122">The bison walk across, up or down, never diagonally, and never over rocks or water.</text>
    <text x="420" y="148">If they step on any square at the edge of the map, they escape!</text>
    <text x="420" y="182" font-size="21" font-weight="bold">Put up to {puzzle.allowed} herders on empty grass squares to keep them in.</text>
    <text x="420" y="214">Score 1 for each square that the bison can still reach, including the one they start on.</text>
    </g>
    {fitted(map, field.grid, Frame { middle: 420, top: 272, side: 660 })}
    {team(puzzle.allowed)}
    {medals}
    <text x="{686 - inset}" y="1079" font-size="20" font-weight="bold" text-anchor="end">You</text>
    <circle cx="{732 - inset}" cy="1072" r="34" fill="none" stroke="#35502a" stroke-width="2" stroke-dasharray="6 5"/>
    """
  page("Close the Widest Pen", body, footer)
}

pub fn key_page(puzzle: Puzzle, footer: [Text]) -> Html {
  best = Award { medal: :best, pen: puzzle.best }
  lesser = awards_of(puzzle).filter(award => award.medal != :best)
  answer = if lesser.is_empty() { lone_answer(best) } else { top_answer(best) }
  others = List.filled_by(
    lesser.size,
    at => lesser_answer(lesser[at], 420 + 180 * (2 * at + 1 - lesser.size)),
  )
  page("The Widest Pen: Key", "{verdict(puzzle)}\n{answer}{others}", footer)
}

fn verdict(puzzle: Puzzle) -> Html {
  (score, ties) = (puzzle.best.score(), puzzle.widest.size)
  ending: Text = if score == 1 {
    "the 1 square that the bison stand on."
  } else {
    "these {score} squares. The bison stand on number 1."
  }

  limit = "No pen with {puzzle.allowed} herders holds more than {ending}"
  if ties == 1 { return sentence(limit, 120) }

  tie = "{ties} pens get this score, and this is one of them."
  "{sentence(limit, 112)}\n{sentence(tie, 134)}"
}

fn sentence(words: Str, y: Int) -> Html {
  """
    <text x="420" y="{y}" font-size="18" text-anchor="middle">{words}</text>
    """
}

fn top_answer(best: Award) -> Html {
  """
    {counted_map(best.pen, Frame { middle: 350, top: 176, side: 550 })}
    {badge(best, 684, 451)}
    {positions(best.pen, 350, 756)}
    """
}

// With no lesser pens below it, the best one fills the page.
fn lone_answer(best: Award) -> Html {
  """
    {counted_map(best.pen, Frame { middle: 420, top: 240, side: 680 })}
    {badge(best, 385, 1050)}
    {positions(best.pen, 420, 960)}
    """
}

fn counted_map(pen: Pen, frame: Frame) -> Html {
  grid = pen.field.grid
  map: Html = "{picture.draw_pen(pen)}{picture.draw_count(pen)}{picture.draw_labels(grid)}"
  fitted(map, grid, frame)
}

fn lesser_answer(award: Award, middle: Int) -> Html {
  pen = award.pen
  """

    {fitted(picture.draw_pen(pen), pen.field.grid, Frame { middle, top: 864, side: 230 })}
    {badge(award, middle - 35, 818)}
    {positions(pen, middle, 1118)}
    """
}

fn page(title: Str, body: Html, footer: [Text]) -> Html {
  """
    <svg xmlns="http://www.w3.org/2000/svg" width="210mm" height="297mm" viewBox="0 0 840 1188" font-family="Helvetica, Arial, sans-serif" fill="#26361f">
    <title>{title}</title>
    {picture.sprites}
    <rect width="840" height="1188" fill="#fff"/>
    <text x="420" y="80" font-size="44" font-weight="bold" text-anchor="middle" fill="#2f6b2f">{title}</text>
    {body}
    {footer_lines(footer)}</svg>

    """
}

// The last line is always in one place, and any others go above it.
fn footer_lines(lines: [Text]) -> List<Html> {
  List.filled_by(lines.size, at => {
    y = 1154 - 15 * (lines.size - 1 - at)
    """
      <text x="420" y="{y}" font-size="12" text-anchor="middle" fill="#5c6b52">{lines[at]}</text>

      """
  })
}

// A square part of the page.
data Frame { middle: Int, top: Int, side: Int }

// Scales a map to fit the frame, and centers it there.
fn fitted(map: Html, grid: Grid, frame: Frame) -> Html {
  (width, height) = (grid.width * cell_size, grid.height * cell_size)
  scale = F64(frame.side) / F64(max(width, height))
  """
    <g class="map" transform="translate({frame.middle} {frame.top + frame.side / 2}) scale({scale.to_fixed(4)}) translate({-width / 2} {-height / 2})">
    {map}</g>
    """
}

// The herders, in a row for the reader to cross off.
fn team(count: Size) -> Html {
  var herders = List<Html>()
  for at in 0..count {
    herders.push("<use href='#herder' x='{120 * at - 60 * count + 10}'/>")
  }

  "<g class='team' transform='translate(420 958) scale(.48)'>{herders}</g>"
}

fn badge(award: Award, x: Int, y: Int) -> Html {
  """
    <g transform="translate({x} {y})" font-weight="bold">
    <circle r="34" fill="{award.medal.color}" stroke="#35502a" stroke-width="2"/>
    <circle r="28" fill="none" stroke="#fff" stroke-width="2"/>
    <text y="10" font-size="28" text-anchor="middle" class="{award.medal.name}">{award.pen.score()}</text>
    <text x="44" y="-2" font-size="20">{award.medal.title}</text>
    <text x="44" y="20" font-size="18" fill="#c98a00">{award.medal.stars}</text>
    </g>
    """
}

fn positions(pen: Pen, x: Int, y: Int) -> Html {
  "<text x='{x}' y='{y}' font-size='14' text-anchor='middle'>Herders on {herder_names(pen)}</text>"
}
