// What the drag of a stop, a group's end or a midpoint does to the ramp.
//
// Each move starts again from the ramp as it was when it was grabbed. So nothing is lost along the
// way, whatever the pointer crossed, squeezed or tore off, and going back restores it exactly.

import ./grips { Grip, Move }
import ./guides { Spot }
import ./positions { Midpoint, Offset, Position }
import ./ramps { GroupEnd, Ramp, StopId, between, keeps_spacing, only_these_moved }
import ./segments { Segment }

// A stop that's held takes the rest of its group along.
pub data HeldStop { id: StopId, grip: Grip, is_torn_off: Bool = false }

pub fn HeldStop.new<T: Owned + Copy>(id: StopId, ramp: Ramp<T>, pressed: Spot) -> HeldStop {
  HeldStop { id, grip: Grip.new(ramp.markers[index_of(ramp, id)].stop.position, pressed) }
}

// Returns the ramp and the selection after a move. The ramp from before the press only differs from
// the one that was grabbed if the press added this stop.
pub fn HeldStop.drag<T: Owned + Copy>(
  edit self,
  move: Move,
  grabbed: Ramp<T>,
  group: Set<StopId>,
  before_press: Ramp<T>,
) -> (Ramp<T>, Set<StopId>) {
  aim = @grip.follow(move.layout, move.spot, is_torn_off: @is_torn_off)
  magnets = other_positions(grabbed, group)
  landing = @grip.landing(move, aim, magnets, :any_line)
  Dragged { ramp, is_torn_off } = dragged(grabbed, group, landing - @grip.origin, aim.is_away)
  @is_torn_off = is_torn_off
  if not is_torn_off { return (ramp, group) }

  // Adding a stop split a midpoint, so tearing that stop off again has to undo the split too.
  if grabbed.markers.size > before_press.markers.size { return (before_press, Set()) }
  (ramp, Set())
}

data Dragged<T: Owned + Copy> { ramp: Ramp<T>, is_torn_off: Bool }

// The ramp when a group has been dragged by an offset, and perhaps away from the bar.
fn dragged<T: Owned + Copy>(
  grabbed: Ramp<T>,
  group: Set<StopId>,
  offset: Offset,
  is_away: Bool,
) -> Dragged<T> {
  spec others = grabbed.markers.filter(marker => not group.has(marker.id))

  claim result.is_torn_off == (is_away and others.size >= 2)
  claim if is_away and others.size >= 2 {
    identical(result.ramp.markers, others)
  } else {
    only_these_moved(result.ramp.markers, grabbed.markers, group)
  }

  claim keeps_spacing(result.ramp.markers, grabbed.markers, group)
  claim if offset == 0 and not is_away { identical(result.ramp.markers, grabbed.markers) }

  var ramp = grabbed
  is_torn_off = is_away and ramp.can_remove(group)
  if is_torn_off {
    ramp.remove(group) catch _ { panic("two others remain") }
  } else {
    ramp.move(group, offset)
  }

  Dragged { ramp, is_torn_off }
}

pub data HeldEnd { end: GroupEnd, grip: Grip }

pub fn HeldEnd.new<T: Owned + Copy>(
  end: GroupEnd,
  ramp: Ramp<T>,
  group: Set<StopId>,
  pressed: Spot,
) -> HeldEnd {
  HeldEnd { end, grip: Grip.new(position_of_end(ramp, group, end), pressed) }
}

// Stretches the group as it was grabbed, in place of whatever the last move left in the ramp.
pub fn HeldEnd.drag<T: Owned + Copy>(
  edit self,
  move: Move,
  grabbed: Ramp<T>,
  group: Set<StopId>,
  edit ramp: Ramp<T>,
) {
  aim = @grip.follow(move.layout, move.spot)
  other_end = position_of_end(grabbed, group, if @end is :first { :last } else { :first })
  magnets = other_positions(grabbed, group)
  landing = @grip.landing(move, aim, magnets, :short_of(other_end))
  ramp = grabbed
  ramp.stretch(group, @end, landing)
}

fn position_of_end<T: Owned + Copy>(ramp: Ramp<T>, group: Set<StopId>, end: GroupEnd) -> Position {
  (first, last) = ramp.group_ends(group) else panic("only a group has ends to hold")
  ramp.markers[if end is :first { first } else { last }].stop.position
}

// A midpoint is named by the stop to its left. The segment is its blend, as it was at the press.
pub data HeldMidpoint { id: StopId, segment: Segment, grip: Grip }

pub fn HeldMidpoint.new<T: Owned + Copy>(id: StopId, ramp: Ramp<T>, pressed: Spot) -> HeldMidpoint {
  index = index_of(ramp, id)
  segment = between(ramp.markers[index].stop, ramp.markers[index + 1].stop)
  HeldMidpoint { id, segment, grip: Grip.new(segment.halfway(), pressed) }
}

pub fn HeldMidpoint.drag<T: Owned + Copy>(edit self, move: Move, edit ramp: Ramp<T>) {
  aim = @grip.follow(move.layout, move.spot)
  landing = @grip.landing(move, aim, [center_of(@segment)], :no_line)
  ramp.set_midpoint(Set.of([@id]), midpoint_at(@segment, landing))
}

// Where a dragged midpoint ends up. It stays out of the last 5% at each end, where the blend would
// look like a hard edge, unless it began there.
fn midpoint_at(segment: Segment, landing: Position) -> Midpoint {
  // A position is rounded, so these two wouldn't always come out exactly from the ratio.
  if landing == segment.halfway() { return segment.midpoint }
  if landing == center_of(segment) { return 0.5 }

  ratio = Offset.from_ratio(
    (landing - segment.start).units,
    (segment.end - segment.start).units,
    :half_even,
  ) else panic("a segment has a length")
  limited_midpoint(ratio, segment.midpoint)
}

pub fn limited_midpoint(wanted: Offset, current: Midpoint) -> Midpoint {
  wanted.clamp(min(current, 0.05), max(current, 0.95))
}

fn center_of(segment: Segment) -> Position { Segment { ..segment, midpoint: 0.5 }.halfway() }

fn index_of<T: Owned + Copy>(ramp: Ramp<T>, id: StopId) -> Int {
  ramp.markers.find_where(marker => marker.id == id) else panic("a handle's stop is in the ramp")
}

// The positions of the stops that aren't in the group.
pub fn other_positions<T: Owned + Copy>(ramp: Ramp<T>, group: Set<StopId>) -> List<Position> {
  ramp.markers.filter_map(marker => if group.has(marker.id) { none } else { marker.stop.position })
}
