// The blend between two neighboring stops.
//
// A midpoint bends it by Schlick's bias curve. Unlike the power curve of CSS, that looks the same
// from either end, so a reversed ramp is a true mirror image. Any part of it is also
// a curve of the same kind, so a stop can be added without changing the picture.

import ./positions { Midpoint, Offset, Position }

pub data Segment { start: Position, end: Position, midpoint: Midpoint } where start < end

// How much of the end's value is in the blend at a position, from 0 to 1.
pub fn Segment.weight(self, at: Position) -> F64 {
  require @start <= at <= @end

  F64(@pull_to_end(at)) / F64(@total_pull(at))
}

// Where on the bar the midpoint is.
pub fn Segment.halfway(self) -> Position {
  spec error = (result - @start).units * 1_000_000_000 - (@end - @start).units * @midpoint.units

  claim -500_000_000 <= error <= 500_000_000

  @start + ((@end - @start).mul(@midpoint, :half_even) else panic("it's within the segment"))
}

// The midpoints with which the two parts, on either side of a new stop, follow the same curve as
// the whole did.
pub fn Segment.split(self, at: Position) -> (Midpoint, Midpoint) {
  require @start <= at <= @end

  (@midpoint_of_part(@start, at), @midpoint_of_part(at, @end))
}

// A part is never more lopsided than the whole, so this can't round to 0 or 1.
fn Segment.midpoint_of_part(self, from: Position, to: Position) -> Midpoint {
  Offset.from_ratio(@total_pull(from), @total_pull(from) + @total_pull(to), :half_even)
    else panic("the ratio is between 0 and 1")
}

fn Segment.pull_to_end(self, at: Position) -> Int { (at - @start).units * (1 - @midpoint).units }

fn Segment.total_pull(self, at: Position) -> Int {
  @pull_to_end(at) + (@end - at).units * @midpoint.units
}
