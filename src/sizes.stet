// How large a puzzle may be, whether it comes from a seed or from an editor's map.

pub const min_side = 8
pub const max_side = 16
pub const max_cells = max_side * max_side

pub type Side = Int where min_side <= it <= max_side

pub const min_herders = 3
pub const max_herders = 8

pub type Herders = Int where min_herders <= it <= max_herders
