// The vectors that the lanes compute with.

pub const lane_count = 16

// One value for each season.
pub type Row<T> = [T; lane_count]
