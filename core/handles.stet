// Where the handles are, and what a press at a point would do.
//
// Each kind of handle has its own row, so that none can hide another. For a bar that runs to the
// right, they are:
//
//        [         ]        the ends of a selected group
//           .    .     .    midpoints
//     o==================o  the bar, with its anchors on the canvas
//        ^     ^   ^     ^  stops
//              ^            and the rest of a stack

import ./guides { Guide, Point, Spot, distance, rounding_error }
import ./positions { Position, nearest_position }
import ./ramps { GroupEnd, Marker, Ramp, StopId, between }

pub type Pixels = F64 where it >= 0.0 and it.is_finite()

// The defaults suit a mouse.
pub data Metrics {
  grab_radius: Pixels = 8.0,
  bar_thickness: Pixels = 20.0,
  row_spacing: Pixels = 18.0,
  // How far the pointer goes before a click becomes a drag.
  drag_threshold: Pixels = 3.0,
  snap_distance: Pixels = 4.0,
  // How far it goes beyond the bar, or beyond the row that it pressed in, to tear a stop off.
  tear_distance: Pixels = 40.0,
}

pub type Anchor = start | end

// A midpoint is named by the stop to its left.
pub type Part = stop(StopId) | midpoint(StopId) | stretch(GroupEnd) | anchor(Anchor)

// Draw it at `point`. `foot` is the place on the bar that it stands for, and only a stop has a
// value.
pub data Handle<T: Owned + Copy> {
  part: Part,
  point: Point,
  foot: Point,
  is_selected: Bool = false,
  value: T? = none,
}

pub type Target = grab(Part) | add(Position) | nothing

// How the ramp is laid out on one surface.
pub data Layout { guide: Guide, has_anchors: Bool, metrics: Metrics }

// The stops from left to right, and then the midpoints, the group's ends and the anchors.
pub fn Layout.handles<T: Owned + Copy>(
  self,
  ramp: Ramp<T>,
  selection: Set<StopId>,
) -> List<Handle<T>> {
  claim result.size >= ramp.markers.size
  claim every i, handle in result {
    if i < ramp.markers.size {
      stands_for(handle, ramp.markers[i], selection)
    } else {
      handle.part is not :stop(_) and (@has_anchors or handle.part is not :anchor(_))
    }
  }

  var handles = @stop_handles(ramp.markers, selection)
  handles.append(@midpoint_handles(ramp.markers))
  handles.append(@stretch_handles(ramp, selection))
  if @has_anchors {
    handles.push(Handle { part: :anchor(:start), point: @guide.start, foot: @guide.start })
    handles.push(Handle { part: :anchor(:end), point: @guide.end, foot: @guide.end })
  }

  handles
}

pub spec fn stands_for<T: Owned + Copy>(
  handle: Handle<T>,
  marker: Marker<T>,
  selection: Set<StopId>,
) -> Bool {
  handle.part == :stop(marker.id)
    and handle.is_selected == selection.has(marker.id)
    and handle.value is some(value)
    and identical(value, marker.stop.value)
}

fn Layout.stop_handles<T: Owned + Copy>(
  self,
  markers: [Marker<T>],
  selection: Set<StopId>,
) -> List<Handle<T>> {
  var stack_sizes = Map<Position, Int>(), handles = List<Handle<T>>()
  for at, marker in markers {
    invariant handles.size == at
    invariant every i, handle in handles { stands_for(handle, markers[i], selection) }

    edit row = stack_sizes.get_or_insert(@place_of(marker.stop.position), 0)
    row += 1
    handles.push(Handle {
      ..@handle_at<T>(:stop(marker.id), marker.stop.position, row),
      is_selected: selection.has(marker.id),
      value: marker.stop.value,
    })
  }

  handles
}

// A blend that's too short to see has no handle, which would only crowd its neighbors'.
fn Layout.midpoint_handles<T: Owned + Copy>(self, markers: [Marker<T>]) -> List<Handle<T>> {
  var handles = List<Handle<T>>()
  for index in 1..markers.size {
    left = markers[index - 1]
    right = markers[index]
    if left.stop.position == right.stop.position { continue }

    segment = between(left.stop, right.stop)
    if F64(segment.end - segment.start) * @guide.length() >= 2.0 * @metrics.grab_radius {
      handles.push(@handle_at<T>(:midpoint(left.id), segment.halfway(), -1))
    }
  }

  handles
}

fn Layout.stretch_handles<T: Owned + Copy>(
  self,
  ramp: Ramp<T>,
  selection: Set<StopId>,
) -> List<Handle<T>> {
  (first, last) = ramp.group_ends(selection) else return []
  low = ramp.markers[first].stop.position
  high = ramp.markers[last].stop.position
  if low == high { return [] }

  last_row = if @place_of(low) == @place_of(high) { -3 } else { -2 }
  [@handle_at<T>(:stretch(:first), low, -2), @handle_at<T>(:stretch(:last), high, last_row)]
}

fn Layout.handle_at<T: Owned + Copy>(self, part: Part, at: Position, row: Int) -> Handle<T> {
  point = @guide.point_at(at, F64(row) * @spacing_of(row))
  Handle { part, point, foot: @guide.point_at(at) }
}

// Up to three rows go inside a conic bar. On a small circle they close up, since a row that reached
// the center would have all its handles at one point, on top of the anchor.
fn Layout.spacing_of(self, row: Int) -> F64 {
  if row >= 0 or @guide.shape is not :conic { return @metrics.row_spacing }
  min(@metrics.row_spacing, distance(@guide.start, @guide.end) / 4.0)
}

// The two ends of a conic bar are the same place.
fn Layout.place_of(self, at: Position) -> Position {
  if @guide.shape is :conic and at == 1 { 0 } else { at }
}

// A press grabs the nearest handle in reach. Otherwise, on the bar or in the row of stops, it adds
// a stop, unless it's level with one: a near miss shouldn't leave a twin behind.
pub fn Layout.target<T: Owned + Copy>(
  self,
  ramp: Ramp<T>,
  selection: Set<StopId>,
  point: Point,
) -> Target {
  claim if result is :grab(:stop(id)) { ramp.has_stop(id) }
  claim if result is :grab(:anchor(_)) { @has_anchors }
  claim if @guide.locate(point) is some(spot)
      and 0.0 <= spot.along <= 1.0
      and spot.across.abs() <= @metrics.bar_thickness / 2.0 {
    result is not :nothing
  }

  claim if result is :add(at) {
    every marker in ramp.markers { marker.stop.position != at }
  }

  if @handle_in_reach(@handles(ramp, selection), point) is some(part) { return :grab(part) }

  spot = @guide.locate(point) else return :nothing
  at = nearest_position(spot.along) else panic("a spot is finite")
  if not @is_on_bar(spot, at) { return :nothing }
  id = @stop_level_with(ramp.markers, spot.along, at) else return :add(at)
  :grab(:stop(id))
}

// A handle is in reach if it's within a grab radius, measured straight to it.
fn Layout.handle_in_reach<T: Owned + Copy>(self, handles: [Handle<T>], point: Point) -> Part? {
  claim match result {
    some(part) => is_nearest_in_reach(part, handles, point, @metrics.grab_radius)
    none => not is_any_in_reach(handles, point, @metrics.grab_radius)
  }

  in_reach = handles.filter(handle => distance(handle.point, point) <= @metrics.grab_radius)
  in_reach.min_by(handle => distance(handle.point, point))?.part
}

pub spec fn is_any_in_reach<T: Owned + Copy>(
  handles: [Handle<T>],
  point: Point,
  reach: F64,
) -> Bool {
  any handle in handles { distance(handle.point, point) <= reach }
}

pub spec fn is_nearest_in_reach<T: Owned + Copy>(
  part: Part,
  handles: [Handle<T>],
  point: Point,
  reach: F64,
) -> Bool {
  any handle in handles {
    gap = distance(handle.point, point)
    handle.part == part
      and gap <= reach
      and every other in handles { not distance(other.point, point) < gap }
  }
}

// The bar reaches a grab radius beyond each end. Even with no thickness it can be pressed, though a
// point on a slant or a rim is rounded to one side of it.
fn Layout.is_on_bar(self, spot: Spot, nearest: Position) -> Bool {
  edge = max(@metrics.bar_thickness / 2.0, rounding_error)
  -edge <= spot.across <= max(edge, @metrics.row_spacing + @metrics.grab_radius)
    and (0.0 <= spot.along <= 1.0 or @is_level_with(nearest, spot.along))
}

// Whether a position is within a grab radius, measured along the bar and not across it.
fn Layout.is_level_with(self, at: Position, along: F64) -> Bool {
  @guide.pixels_ahead(at, along).abs() <= @metrics.grab_radius
}

// The nearest stop that's level with the pointer, or else one that's right at the position that
// `along` rounds to. Of a stack, this picks the stop whose value shows on the pointer's side of the
// hard edge.
fn Layout.stop_level_with<T: Owned + Copy>(
  self,
  markers: [Marker<T>],
  along: F64,
  rounded: Position,
) -> StopId? {
  claim if result is some(id) {
    any marker in markers { marker.id == id }
  }

  nearest = try markers.min_by(marker => @guide.pixels_ahead(marker.stop.position, along).abs())
  level = if @is_level_with(nearest.stop.position, along) { nearest.stop.position } else { rounded }
  stack = markers.filter(marker => @place_of(marker.stop.position) == @place_of(level))

  // Where a conic bar's ends meet, the stops at 1 come before those at 0.
  in_turn = stack.sorted_by(marker => -marker.stop.position)
  if @guide.pixels_ahead(level, along) > 0.0 { in_turn.first()?.id } else { in_turn.last()?.id }
}
