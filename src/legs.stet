// Walks round the inside of a fence, with the left hand on it.
//
// Between one herder and the next, the walk only depends on the rocks and water. So every fence is
// a chain of such legs, and there are few enough of them to list. The walk also measures the pen:
// a wall below the walker adds the grass above that wall, and a wall above takes that away.
import ./field { Cell, Direction, Field }
import ./pen { roam }
import ./sizes { max_cells }

// The herd's cell counts this much extra, which tells a walk round the herd from any other loop.
// It's more than any pen's area.
pub const herd_bonus = max_cells

pub data Pose { cell: Cell, facing: Direction }

// Where the next herder could stand, the area up to there, and the leg that would follow.
pub data Stop { herder: Cell, area: Int, next_leg: Size }

pub data Leg {
  stops: List<Stop>,
  home: Int?,  // the leg's area, if it gets back to the start with no more herders
}

// A walk starts and ends facing its anchor, a cell of the fence above the herd. In the herd's
// column, it stays below the ceiling.
pub data Start { pose: Pose, anchor: Cell, ceiling: Cell }

pub type Survey {
  field: Field,
  pub readonly clumps: List<Cell?>,  // for rock or water, the first cell of all that it's joined to
  grass_above: List<Int>,
}

pub fn Survey.of(field: Field) -> Survey {
  var grass_above = List<Int>.filled(field.grid.width, 0)
  for cell, is_reached in roam(field, []) {
    bonus = if cell == field.herd { herd_bonus } else { 0 }
    grass_above.push(grass_above[cell] + Int(is_reached) + bonus)
  }

  Survey { field, clumps: clumps_of(field), grass_above }
}

// The herd can't cut a corner, so rocks and water are joined by their corners too.
fn clumps_of(field: Field) -> List<Cell?> {
  var clumps = List<Cell?>.filled(field.ground.size, none)
  for first in 0..clumps.size {
    var waiting: List<Cell> = [first]
    while waiting.pop() is some(cell) {
      if field.is_grass(cell) or clumps[cell] is not none { continue }
      clumps[cell] = first
      waiting.append(field.grid.block_around(cell))
    }
  }

  clumps
}

// Every fence can be walked from one of these, meeting its herders one after another.
//
// It's usually the pen's top cell in the herd's column, facing up. But the rock there may hang from
// a herder higher in that column, who'd be met both first and last. The pen then lies on both sides
// of that herder and not under them, so the walk starts on their left.
pub fn starts_of(field: Field) -> List<Start> {
  grid = field.grid
  var starts = List<Start>()
  for row in 0..grid.row(field.herd) {
    anchor = row * grid.width + grid.column(field.herd)
    under = anchor + grid.width
    starts.push(Start { pose: Pose { cell: under, facing: :up }, anchor, ceiling: anchor })
    if field.is_grass(anchor) {
      starts.push(Start { pose: Pose { cell: anchor - 1, facing: :right }, anchor, ceiling: under })
    }
  }

  starts.filter(start => field.is_grass(start.pose.cell) and not grid.is_edge(start.pose.cell))
}

// Returns the leg from the start, and then all that can follow it.
pub fn Survey.legs_from(self, start: Start) -> List<Leg> {
  var poses: List<Pose> = [start.pose]
  var numbers = Map<Pose, Size>()
  var legs = List<Leg>()
  while legs.size < poses.size {
    from = poses[legs.size]
    legs.push(@walk(start, from, pose => {
      number = numbers.get_or_insert(pose, poses.size)
      if number == poses.size { poses.push(pose) }
      number
    }))
  }

  legs
}

// Walks on from facing the anchor or a herder, for as long as the walker could be in a pen.
fn Survey.walk(self, start: Start, from: Pose, number_leg: fn(Pose) -> Size) -> Leg {
  grid = @field.grid
  post = @ahead(from)
  last_clump = if from == start.pose { none } else { @clump_behind(from) }
  var is_taken = List.filled_by(@clumps.size, cell => cell == @field.herd or cell == from.cell)
  var pose = from, area = 0, stops = List<Stop>(), has_looped = false
  loop {
    next = @ahead(pose)
    if next == post or next == start.anchor or not @field.is_grass(next) {
      if pose.facing == :up { area -= @grass_above[pose.cell] }
      if pose.facing == :down { area += @grass_above[next] }
      pose.facing = right_of(pose.facing)

      // A herder who joins a clump to itself is idle, or else holds the herd with no help.
      if last_clump is not none and @clumps[next] == last_clump { has_looped = true }
    } else {
      if not has_looped and not is_taken[next] {
        stops.push(Stop { herder: next, area, next_leg: number_leg(pose) })
      }

      is_too_high = next <= start.ceiling and grid.column(next) == grid.column(start.ceiling)
      if grid.is_edge(next) or is_too_high { return Leg { stops, home: none } }
      is_taken[next] = true
      pose = Pose { cell: next, facing: left_of(pose.facing) }
    }

    // No two poses lead to the same one, so the walk has to come round.
    if pose == start.pose { return Leg { stops, home: area } }
    if pose == from { return Leg { stops, home: none } }
  }
}

// The clump that the walker's hand was on just before this pose, if it was on one.
fn Survey.clump_behind(self, pose: Pose) -> Cell? {
  beside = @ahead(Pose { ..pose, facing: left_of(pose.facing) })
  @clumps[beside] else @clumps[@ahead(Pose { ..pose, cell: beside })]
}

fn Survey.ahead(self, pose: Pose) -> Cell {
  @field.grid.step(pose.cell, pose.facing) else panic("a walker stays away from the edge")
}

fn right_of(direction: Direction) -> Direction { Direction.all[(Int(direction) + 1) % 4] }

fn left_of(direction: Direction) -> Direction { Direction.all[(Int(direction) + 3) % 4] }
