// Places along the bar. They're exact decimals, because with floats 1 - (1 - x) isn't always x, so
// reversing twice would shift the stops, and could merge two that were apart.

// A signed distance along the bar, whose whole length is 1.
pub type Offset = Decimal(9)

pub type Position = Offset where 0 <= it <= 1

// How far from one stop to the next the blend is half and half.
pub type Midpoint = Offset where 0 < it < 1

pub fn nearest_position(fraction: F64) -> Position? {
  claim (result is none) == fraction.is_nan()

  if fraction.is_nan() { return none }
  Offset.units((fraction * 1e9).round().to_int_clamped(0, 1_000_000_000))
}

pub proof fn survives_as_float(at: Position) { claim nearest_position(F64(at)) == at }

pub proof fn stay_apart_as_floats(a: Position, b: Position) {
  claim if a < b { (F64(a) - F64(b)).abs() > 1e-10 }
  claim if a > b { (F64(a) - F64(b)).abs() > 1e-10 }
}

expect nearest_position(0.1) == 0.1 and nearest_position(1.0 / 3.0) == 0.333333333
expect nearest_position(-3.0) == 0 and nearest_position(F64.infinity()) == 1
expect nearest_position(F64.nan()) is none
