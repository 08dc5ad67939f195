// Ramps of plain numbers, for the tests.

import ./positions { Position }
import ./ramps { Ramp, Stop }

pub fn mix(a: F64, b: F64, weight: F64) -> F64 { a + (b - a) * weight }

pub fn ramp_of(points: [(Position, F64)]) -> Ramp<F64> {
  Ramp<F64>.new(points.map(((position, value)) => Stop { position, value }), mix)
}

pub fn points(ramp: Ramp<F64>) -> List<(Position, F64)> {
  ramp.stops().map(stop => (stop.position, stop.value))
}
