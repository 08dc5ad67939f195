// A gradient as plain data: its stops, and the value that they give at each position.

import ./guides { Guide, Point }
import ./positions { Midpoint, Offset, Position }
import ./segments { Segment }

// The midpoint is that of the blend from this stop to the next.
pub data Stop<T: Owned + Copy> { position: Position, value: T, midpoint: Midpoint = 0.5 }

// Names a stop within its ramp, wherever the stop moves to.
pub type StopId = distinct Int

pub data Marker<T: Owned + Copy> { id: StopId, stop: Stop<T> }

// Stops that share a position are a stack, which makes a hard edge: the ramp arrives at the first
// one's value and leaves from the last one's.
pub type Ramp<T: Owned + Copy> {
  pub readonly markers: List<Marker<T>>,
  blend: fn(T, T, F64) -> T,
  next_id: StopId,
}
  claim @markers.size >= 2
  claim is_in_order(@markers)
  claim every j in 0..@markers.size {
    every i in 0..j { @markers[i].id != @markers[j].id }
  }
  claim every marker in @markers { marker.id < @next_id }

spec fn is_in_order<T: Owned + Copy>(markers: [Marker<T>]) -> Bool {
  every j in 0..markers.size {
    every i in 0..j { markers[i].stop.position <= markers[j].stop.position }
  }
}

pub data TooFewStops { count: Int }

TooFewStops is Shown {
  fn text(self) -> Text {
    "a ramp needs at least two stops, but this would have {@count}"
  }
}

// The stops may come in any order, and stacked ones keep the order that they came in.
// `blend(a, b, weight)` should give a at a weight of 0, and b at 1.
pub fn Ramp.new(stops: [Stop<T>], take blend: fn(T, T, F64) -> T) -> Ramp<T> fails TooFewStops {
  claim fails == (stops.size < 2)
  claim if succeeds {
    result.markers.size == stops.size and every index, stop in stops {
      any marker in result.markers { marker.id == StopId(index) and identical(marker.stop, stop) }
    }
  }

  claim if succeeds {
    every j, right in result.markers {
      every i in 0..j {
        left = result.markers[i]
        left.stop.position < right.stop.position or left.id < right.id
      }
    }
  }

  spec is_sorted = every j, right in stops {
    every i in 0..j { stops[i].position <= right.position }
  }

  claim if succeeds and is_sorted {
    every index, stop in stops { identical(result.markers[index].stop, stop) }
  }

  if stops.size < 2 { fail TooFewStops { count: stops.size } }
  markers = List.filled_by(stops.size, index => Marker { id: StopId(index), stop: stops[index] })
  prove if is_sorted { identical(in_order(markers), markers) }
  Ramp { markers: in_order(markers), blend, next_id: StopId(stops.size) }
}

// The sort has to be stable, since the order within a stack decides how a hard edge looks.
fn in_order<T: Owned + Copy>(take markers: List<Marker<T>>) -> List<Marker<T>> {
  markers.sort_by_int(marker => marker.stop.position.units)
  markers
}

// The stops from left to right. `Ramp.new` makes the same gradient from them.
pub fn Ramp.stops(self) -> List<Stop<T>> { @markers.map(marker => marker.stop) }

internal fn Ramp.has_same_positions(self, other: Ramp<T>) -> Bool {
  claim result
    == (@markers.size == other.markers.size
      and every i, marker in @markers { marker.stop.position == other.markers[i].stop.position })

  @markers.map(marker => marker.stop.position) == other.markers.map(marker => marker.stop.position)
}

pub spec fn Ramp.has_stop(self, id: StopId) -> Bool {
  any marker in @markers { marker.id == id }
}

// The value at a position. Beyond the outer stops it's theirs, and right on a hard edge it's the
// value to the right.
pub fn Ramp.sample(self, at: Position) -> T {
  spec stops = @markers.map(marker => marker.stop)

  claim if at < stops[0].position { identical(result, stops[0].value) }
  claim if at >= stops[stops.size - 1].position { identical(result, stops[stops.size - 1].value) }
  claim every i in 1..stops.size {
    left = stops[i - 1]
    right = stops[i]
    if left.position == at < right.position {
      identical(result, left.value)
    } else if left.position < at < right.position {
      segment = Segment { start: left.position, end: right.position, midpoint: left.midpoint }
      identical(result, @blend(left.value, right.value, segment.weight(at)))
    } else {
      true
    }
  }

  next = @count_up_to(at)
  if next == 0 { return @markers[0].stop.value }

  left = @markers[next - 1].stop
  if next == @markers.size or left.position == at { return left.value }

  right = @markers[next].stop
  @blend(left.value, right.value, between(left, right).weight(at))
}

// The value that paints a point of the artwork, or none if the point can't be measured. Before a
// line's start it's the very first stop's, so that a hard edge at 0 shows.
pub fn Ramp.value_at(self, guide: Guide, point: Point) -> T? {
  at = try guide.position_at(point)
  if at == 0 and guide.is_before_start(point) { @markers[0].stop.value } else { @sample(at) }
}

// Evenly spaced samples that include both ends, as for a lookup table. A single one is from the
// middle.
pub fn Ramp.samples(self, count: Size) -> List<T> {
  if count == 1 { return [@sample(0.5)] }

  List.filled_by(count, index => {
    at = Offset.from_ratio(index, count - 1, :half_even) else panic("the ratio is from 0 to 1")
    @sample(at)
  })
}

// Adds a stop with the value that the ramp has there, after any others at that position. The
// midpoints on either side are set so that the ramp keeps its shape.
pub fn Ramp.add(edit self, at: Position) -> ignorable StopId {
  spec before = old @markers
  spec place = (old self).count_up_to(at)

  claim @markers.size == before.size + 1
  claim @markers[place].id == result and @markers[place].stop.position == at
  claim identical(@markers[place].stop.value, (old self).sample(at))
  claim every i, marker in before {
    is_undisturbed(marker, @markers[if i < place { i } else { i + 1 }])
  }

  claim every i, marker in before {
    i == place - 1 or identical(marker, @markers[if i < place { i } else { i + 1 }])
  }

  index = @count_up_to(at)
  var stop = Stop { position: at, value: @sample(at) }
  if 0 < index < @markers.size {
    (left, right) = between(@markers[index - 1].stop, @markers[index].stop).split(at)
    @markers[index - 1].stop.midpoint = left
    stop.midpoint = right
  }

  id = @next_id
  @markers.insert(index, Marker { id, stop })
  @next_id += 1
  id
}

// This ramp is an earlier one with a stop added, which has the value that the earlier one had
// there.
pub spec fn Ramp.has_gained_stop(self, before: Ramp<T>, at: Position) -> Bool {
  place = before.count_up_to(at)
  @markers.size == before.markers.size + 1
    and @markers[place].stop.position == at
    and identical(@markers[place].stop.value, before.sample(at))
    and every i, marker in before.markers {
      is_undisturbed(marker, @markers[if i < place { i } else { i + 1 }])
    }
}

spec fn is_undisturbed<T: Owned + Copy>(before: Marker<T>, after: Marker<T>) -> Bool {
  after.id == before.id
    and after.stop.position == before.stop.position
    and identical(after.stop.value, before.stop.value)
}

// Removes all of these stops, or none of them if that would leave fewer than two. Here and in the
// other edits, an id that the ramp doesn't have is passed over.
pub fn Ramp.remove(edit self, ids: Set<StopId>) fails TooFewStops {
  spec others = (old @markers).filter(marker => not ids.has(marker.id))

  claim fails == (others.size < 2)
  claim if succeeds { identical(@markers, others) } else { identical(self, old self) }

  if not @can_remove(ids) { fail TooFewStops { count: @count_others(ids) } }
  @markers.retain(marker => not ids.has(marker.id))
}

pub fn Ramp.can_remove(self, ids: Set<StopId>) -> Bool { @count_others(ids) >= 2 }

fn Ramp.count_others(self, ids: Set<StopId>) -> Int {
  @markers.count(marker => not ids.has(marker.id))
}

pub fn Ramp.set_value(edit self, ids: Set<StopId>, value: T) {
  claim @markers.size == old @markers.size
  claim every i, was in old @markers {
    stop = if ids.has(was.id) { Stop { ..was.stop, value } } else { was.stop }
    identical(@markers[i], Marker { ..was, stop })
  }

  for edit marker in @markers {
    if ids.has(marker.id) { marker.stop.value = value }
  }
}

pub fn Ramp.set_midpoint(edit self, ids: Set<StopId>, midpoint: Midpoint) {
  claim @markers.size == old @markers.size
  claim every i, was in old @markers {
    stop = if ids.has(was.id) { Stop { ..was.stop, midpoint } } else { was.stop }
    identical(@markers[i], Marker { ..was, stop })
  }

  @change_midpoints(ids, _ => midpoint)
}

internal fn Ramp.change_midpoints(edit self, ids: Set<StopId>, change: fn(Midpoint) -> Midpoint) {
  for edit marker in @markers {
    if ids.has(marker.id) { marker.stop.midpoint = change(marker.stop.midpoint) }
  }
}

// Moves these stops together, as far as they can go with all of them on the bar, and returns how
// far that was. They cross any others in the way. One that lands right on another stacks with it,
// on the side that it came from.
pub fn Ramp.move(edit self, ids: Set<StopId>, offset: Offset) -> ignorable Offset {
  claim only_these_moved(@markers, old @markers, ids)
  claim min(offset, 0) <= result <= max(offset, 0)
  claim if result != offset and (old @markers).any(before => ids.has(before.id)) {
    any after in @markers {
      ids.has(after.id) and after.stop.position == if offset > 0 { 1 } else { 0 }
    }
  }

  claim every before in old @markers {
    if ids.has(before.id) {
      any after in @markers {
        after.id == before.id and after.stop.position == before.stop.position + result
      }
    }
  }

  claim if offset == 0 { identical(@markers, old @markers) }
  claim stacks_keep_order(@markers, old @markers)

  (first, last) = @group_ends(ids) else return 0
  allowed = offset.clamp(-@markers[first].stop.position, 1 - @markers[last].stop.position)
  @markers = repositioned(@markers, ids, position => position + allowed)
  allowed
}

pub type GroupEnd = first | last

// Takes one end of a group to a position, while its other end stays and the stops between keep
// their proportions. It can be squeezed as far as a stack, but not turned inside out. A group
// that's already a stack has no proportions, and stays as it is.
pub fn Ramp.stretch(edit self, ids: Set<StopId>, end: GroupEnd, to: Position) {
  claim only_these_moved(@markers, old @markers, ids)
  claim (old self).is_stretched_into(@markers, ids, end, to)
  claim @is_stack(ids) == (old self).is_squeezed_flat(ids, end, to)
  claim stacks_keep_order(@markers, old @markers)

  (first, last) = @group_ends(ids) else return
  low = @markers[first].stop.position
  high = @markers[last].stop.position
  if low == high { return }

  (new_low, new_high) = match end {
    :first => (min(to, high), high)
    :last => (low, max(to, low))
  }

  @markers = repositioned(@markers, ids, at => rescaled(at, low, high, new_low, new_high))
}

pub spec fn Ramp.is_stack(self, ids: Set<StopId>) -> Bool {
  every a in @markers {
    every b in @markers {
      if ids.has(a.id) and ids.has(b.id) { a.stop.position == b.stop.position }
    }
  }
}

// The group is a stack already, or its end is taken to the other or past it.
pub spec fn Ramp.is_squeezed_flat(self, ids: Set<StopId>, end: GroupEnd, to: Position) -> Bool {
  (first, last) = @group_ends(ids) else return true
  low = @markers[first].stop.position
  high = @markers[last].stop.position
  low == high or if end is :first { to >= high } else { to <= low }
}

// The end that's pulled goes as far as it may, the other stays, and the rest keep their
// proportions.
pub spec fn Ramp.is_stretched_into(
  self,
  after: [Marker<T>],
  ids: Set<StopId>,
  end: GroupEnd,
  to: Position,
) -> Bool {
  (first, last) = @group_ends(ids) else return identical(after, @markers)
  low = @markers[first].stop.position
  high = @markers[last].stop.position
  if low == high { return identical(after, @markers) }

  new_low = if end is :last { low } else if to < high { to } else { high }
  new_high = if end is :first { high } else if to > low { to } else { low }
  every was in @markers {
    if ids.has(was.id) {
      any now in after {
        now.id == was.id
          and is_in_proportion(was.stop.position, low, high, now.stop.position, new_low, new_high)
      }
    }
  }
}

// `now` is the nearest position to being as far through the new range as `was` is through the old.
// That leaves no room for rounding at either end.
spec fn is_in_proportion(
  was: Position,
  low: Position,
  high: Position,
  now: Position,
  new_low: Position,
  new_high: Position,
) -> Bool {
  opaque

  length = (high - low).units
  error = (now - new_low).units * length - (was - low).units * (new_high - new_low).units
  -length <= 2 * error <= length
}

fn rescaled(
  at: Position,
  low: Position,
  high: Position,
  new_low: Position,
  new_high: Position,
) -> Position {
  claim if low < high { is_in_proportion(at, low, high, result, new_low, new_high) }
  claim if at == low or new_low == new_high { result == new_low }
  claim if low < high and at == high { result == new_high }

  along = (at - low).mul_div((new_high - new_low).units, (high - low).units, :half_even)
    else panic("the result is within the group's new length")
  new_low + along
}

fn repositioned<T: Owned + Copy>(
  markers: [Marker<T>],
  ids: Set<StopId>,
  new_position: fn(Position) -> Position,
) -> List<Marker<T>> {
  in_order(markers.map(marker => {
    if not ids.has(marker.id) { return marker }
    Marker { ..marker, stop: Stop { ..marker.stop, position: new_position(marker.stop.position) } }
  }))
}

// Every stop is still there with its value and midpoint, and only these may be somewhere else.
pub spec fn only_these_moved<T: Owned + Copy>(
  after: [Marker<T>],
  before: [Marker<T>],
  ids: Set<StopId>,
) -> Bool {
  after.size == before.size and every was in before {
    any now in after {
      now.id == was.id
        and identical(now.stop.value, was.stop.value)
        and now.stop.midpoint == was.stop.midpoint
        and (ids.has(was.id) or now.stop.position == was.stop.position)
    }
  }
}

// Any two of these stops are as far apart as they were.
pub spec fn keeps_spacing<T: Owned + Copy>(
  after: [Marker<T>],
  before: [Marker<T>],
  ids: Set<StopId>,
) -> Bool {
  every a in before {
    every b in before {
      if ids.has(a.id) and ids.has(b.id) {
        every new_a in after {
          every new_b in after {
            if new_a.id == a.id and new_b.id == b.id {
              new_b.stop.position - new_a.stop.position == b.stop.position - a.stop.position
            }
          }
        }
      }
    }
  }
}

// Stops that share a position are in the order that they had before, wherever they were then.
spec fn stacks_keep_order<T: Owned + Copy>(after: [Marker<T>], before: [Marker<T>]) -> Bool {
  every j, right in after {
    every i in 0..j {
      left = after[i]
      if left.stop.position == right.stop.position {
        every n in 0..before.size {
          every m in 0..n { not (before[m].id == right.id and before[n].id == left.id) }
        }
      }
    }
  }
}

// Mirrors the ramp from end to end.
pub fn Ramp.reverse(edit self) {
  claim is_mirror_image(@markers, old @markers, 0, @markers.size - 1, 1)

  @markers = mirrored(@markers, 0, @markers.size - 1, 1)
}

// Mirrors the part of the ramp from the first of these stops to the last, where it stands. Any
// other stops between them are part of that picture, so they go along.
pub fn Ramp.reverse_group(edit self, ids: Set<StopId>) {
  claim is_group_mirrored(@markers, old @markers, ids)

  (first, last) = @group_ends(ids) else return
  ends_sum = @markers[first].stop.position + @markers[last].stop.position
  @markers = mirrored(@markers, first, last, ends_sum)
}

// The stops from the first of these to the last are mirrored in place, and nothing else changes.
pub spec fn is_group_mirrored<T: Owned + Copy>(
  after: [Marker<T>],
  before: [Marker<T>],
  ids: Set<StopId>,
) -> Bool {
  if not before.any(marker => ids.has(marker.id)) { return identical(after, before) }

  every last, high in before {
    every first, low in before {
      if are_group_ends(before, ids, first, last) {
        is_mirror_image(after, before, first, last, low.stop.position + high.stop.position)
      }
    }
  }
}

spec fn are_group_ends<T: Owned + Copy>(
  markers: [Marker<T>],
  ids: Set<StopId>,
  first: Int,
  last: Int,
) -> Bool {
  0 <= first <= last < markers.size
    and ids.has(markers[first].id)
    and ids.has(markers[last].id)
    and every i, marker in markers {
      if ids.has(marker.id) { first <= i <= last }
    }
}

// The indexes of the first and the last of these stops, or none if the ramp has none of them.
internal fn Ramp.group_ends(self, ids: Set<StopId>) -> (Int, Int)? {
  claim match result {
    some((first, last)) => are_group_ends(@markers, ids, first, last)
    none => not @markers.any(marker => ids.has(marker.id))
  }

  first = try @markers.find_where(marker => ids.has(marker.id))
  last = try @markers.find_last_where(marker => ids.has(marker.id))
  (first, last)
}

// Turns around the markers from first to last, and takes each position p to ends_sum - p.
fn mirrored<T: Owned + Copy>(
  markers: [Marker<T>],
  first: Int,
  last: Int,
  ends_sum: Offset,
) -> List<Marker<T>> {
  require 0 <= first <= last < markers.size
  claim is_mirror_image(result, markers, first, last, ends_sum)

  List.filled_by(markers.size, index => {
    if not first <= index <= last { return markers[index] }

    // A stop's midpoint is for the blend to its right, which used to be on its left. The blend
    // after the last one isn't mirrored.
    source = first + last - index
    midpoint: Midpoint = if index == last {
      markers[last].stop.midpoint
    } else {
      1 - markers[source - 1].stop.midpoint
    }

    stop = markers[source].stop
    Marker {
      id: markers[source].id,
      stop: Stop { ..stop, position: ends_sum - stop.position, midpoint },
    }
  })
}

pub spec fn is_mirror_image<T: Owned + Copy>(
  after: [Marker<T>],
  before: [Marker<T>],
  first: Int,
  last: Int,
  ends_sum: Offset,
) -> Bool {
  after.size == before.size and 0 <= first <= last < after.size and every i, marker in after {
    if first <= i <= last {
      twin = before[first + last - i]
      marker.id == twin.id
        and identical(marker.stop.value, twin.stop.value)
        and marker.stop.position + twin.stop.position == ends_sum
        and if i < last {
          marker.stop.midpoint + before[first + last - i - 1].stop.midpoint == 1
        } else {
          marker.stop.midpoint == before[i].stop.midpoint
        }
    } else {
      identical(marker, before[i])
    }
  }
}

// How many stops are at or before a position.
fn Ramp.count_up_to(self, at: Position) -> Int {
  claim 0 <= result <= @markers.size
  claim every i, marker in @markers { (marker.stop.position <= at) == (i < result) }

  @markers.partition_point(marker => marker.stop.position <= at)
}

internal fn between<T: Owned + Copy>(left: Stop<T>, right: Stop<T>) -> Segment {
  Segment { start: left.position, end: right.position, midpoint: left.midpoint }
}
