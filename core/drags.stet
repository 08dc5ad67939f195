// What a drag does to the ramp.
//
// Each move starts again from the ramp as it was when it was grabbed. So nothing is lost along the
// way, whatever the pointer crossed, squeezed or tore off, and going back restores it exactly.

import ./positions { Midpoint, Offset, Position }
import ./ramps { Ramp, StopId, keeps_spacing, only_these_moved }
import ./segments { Segment }

// Where a dragged midpoint ends up. It stays out of the last 5% at each end, where the blend would
// look like a hard edge, unless it began there.
pub fn midpoint_at(segment: Segment, landing: Position) -> Midpoint {
  // A position is rounded, so these two wouldn't always come out exactly from the ratio.
  if landing == segment.halfway() { return segment.midpoint }
  if landing == center_of(segment) { return 0.5 }

  ratio = Offset.from_ratio(
    (landing - segment.start).units,
    (segment.end - segment.start).units,
    :half_even,
  ) else panic("a segment has a length")
  limited_midpoint(ratio, segment.midpoint)
}

pub fn limited_midpoint(wanted: Offset, current: Midpoint) -> Midpoint {
  wanted.clamp(min(current, 0.05), max(current, 0.95))
}

pub fn center_of(segment: Segment) -> Position { Segment { ..segment, midpoint: 0.5 }.halfway() }

// The ramp when a group has been dragged by an offset, and perhaps away from the bar.
pub fn dragged<T: Owned + Copy>(
  grabbed: Ramp<T>,
  group: Set<StopId>,
  offset: Offset,
  is_away: Bool,
) -> Ramp<T> {
  spec others = grabbed.markers.filter(marker => not group.has(marker.id))

  claim if is_away and others.size >= 2 {
    identical(result.markers, others)
  } else {
    only_these_moved(result.markers, grabbed.markers, group)
  }

  claim keeps_spacing(result.markers, grabbed.markers, group)
  claim if offset == 0 and not is_away { identical(result.markers, grabbed.markers) }

  var ramp = grabbed
  if is_away and ramp.can_remove(group) {
    ramp.remove(group) catch _ { panic("two others remain") }
  } else {
    ramp.move(group, offset)
  }

  ramp
}
