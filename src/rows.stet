// The vectors that the lanes compute with.
import masks

pub const lane_count = 16

// One value for each season.
pub type Row<T> = [T; lane_count]

pub inline fn row_by<T: Plain>(in_lane: fn(masks.Lane16) -> T) -> Row<T> {
  var row = [in_lane(0); lane_count]
  for k in 0..lane_count { row[k] = in_lane(k) }
  row
}

pub inline fn any_lane(holds: fn(masks.Lane16) -> Bool) -> Bool { masks.bitmask_x16(holds) != 0 }

// A float that holds whole numbers, exactly. Vectors can divide floats but not integers, and they
// multiply them faster too. calendar.stet says which orchards an F32 is wide enough for.
pub trait Whole: Float + Ordered {
  type Packed: Plain  // a number of bins, as it's kept in a table

  pack(bins: u32) -> Self.Packed uses nothing
  unpack(bins: Self.Packed) -> Self uses nothing
  from_count(count: i32) -> Self uses nothing
  to_count(self) -> u32 uses nothing
  rounded_product(self, other: Self) -> Self uses nothing
  rounded_up(self) -> Self uses nothing
}

// Floats of this size have no room for a fraction, so adding one rounds to the nearest whole
// number.
const f32_rounder = 3 << 22
const f64_rounder = 3 << 51

// No count is outside the clamp in `to_count`. It's there because it's the conversion that vectors
// have, where `u32(x)` goes a lane at a time.
pub F32 is Whole {
  Packed = u16

  fn pack(bins: u32) -> u16 { u16(bins) }
  fn unpack(bins: u16) -> F32 { F32(bins) }
  fn from_count(count: i32) -> F32 { F32(count) }
  fn to_count(self) -> u32 { u32(@to_int_clamped(0, 1 << 30)) }
  fn rounded_product(self, other: F32) -> F32 { @mul_add(other, f32_rounder) - f32_rounder }
  fn rounded_up(self) -> F32 { @ceil() }
}

pub F64 is Whole {
  Packed = u32

  fn pack(bins: u32) -> u32 { bins }
  fn unpack(bins: u32) -> F64 { F64(bins) }
  fn from_count(count: i32) -> F64 { F64(count) }
  fn to_count(self) -> u32 { u32(@to_int_clamped(0, 1 << 30)) }
  fn rounded_product(self, other: F64) -> F64 { @mul_add(other, f64_rounder) - f64_rounder }
  fn rounded_up(self) -> F64 { @ceil() }
}

pub inline fn row_of<N: Whole>(number: Int) -> Row<N> { [N.from_count(i32(number)); lane_count] }

// Each of these is one instruction, where `min` and `max` would also look for NaNs.
pub inline fn lesser<N: Whole>(one: N, other: N) -> N {
  if one < other { one } else { other }
}

pub inline fn greater<N: Whole>(one: N, other: N) -> N {
  if one > other { one } else { other }
}
