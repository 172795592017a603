// How much of the best score the good and the better medal stand for.
//
// A seed's puzzle and an editor's both take these from here. If they differed, a seed's text would
// come back changed when it's given to --map.

// In percent of the best score.
pub data Share { least: Size, ideal: Size, most: Size } where least <= ideal <= most < 100

pub const good_share = Share { least: 30, ideal: 50, most: 60 }
pub const better_share = Share { least: 65, ideal: 75, most: 90 }

// Returns the score that the medal aims for.
pub fn Share.aim(self, best: Size) -> Int { @ideal * best / 100 }

// Returns the lowest and the highest score that the medal may have.
pub fn Share.bounds(self, best: Size) -> (Int, Int) {
  ((@least * best).ceil_div(100), @most * best / 100)
}

pub fn Share.allows(self, score: Size, best: Size) -> Bool {
  (low, high) = @bounds(best)
  low <= score <= high
}
