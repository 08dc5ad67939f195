// The blend between two neighboring stops.
//
// A midpoint bends it by Schlick's bias curve. Unlike the power curve of CSS, that looks the same
// from either end, so a reversed ramp is a true mirror image.

import ./positions { Midpoint, Position }

pub data Segment { start: Position, end: Position, midpoint: Midpoint } where start < end

// How much of the end's value is in the blend at a position, from 0 to 1.
pub fn Segment.weight(self, at: Position) -> F64 {
  require @start <= at <= @end

  F64(@pull_to_end(at)) / F64(@total_pull(at))
}

fn Segment.pull_to_end(self, at: Position) -> Int { (at - @start).units * (1 - @midpoint).units }

fn Segment.total_pull(self, at: Position) -> Int {
  @pull_to_end(at) + (@end - at).units * @midpoint.units
}
