// A gradient as plain data: its stops, and the value that they give at each position.

import ./positions { Midpoint, Offset, Position }
import ./segments { Segment }

// The midpoint is that of the blend from this stop to the next.
pub data Stop<T: Owned + Copy> { position: Position, value: T, midpoint: Midpoint = 0.5 }

// Names a stop within its ramp, wherever the stop moves to.
pub type StopId = distinct Int

pub data Marker<T: Owned + Copy> { id: StopId, stop: Stop<T> }

// Stops that share a position are a stack, which makes a hard edge: the ramp arrives at the first
// one's value and leaves from the last one's.
pub type Ramp<T: Owned + Copy> {
  pub readonly markers: List<Marker<T>>,
  blend: fn(T, T, F64) -> T,
  next_id: StopId,
}
  claim @markers.size >= 2
  claim is_in_order(@markers)

spec fn is_in_order<T: Owned + Copy>(markers: [Marker<T>]) -> Bool {
  every j in 0..markers.size {
    every i in 0..j { markers[i].stop.position <= markers[j].stop.position }
  }
}

pub data TooFewStops { count: Int }

TooFewStops is Shown {
  fn text(self) -> Text { "a ramp needs at least two stops, and was given {@count}" }
}

// The stops may come in any order, and stacked ones keep the order that they came in.
// `blend(a, b, weight)` should give a at a weight of 0, and b at 1.
pub fn Ramp.new(stops: [Stop<T>], take blend: fn(T, T, F64) -> T) -> Ramp<T> fails TooFewStops {
  claim fails == (stops.size < 2)

  if stops.size < 2 { fail TooFewStops { count: stops.size } }
  markers = List.filled_by(stops.size, index => Marker { id: StopId(index), stop: stops[index] })
  Ramp { markers: in_order(markers), blend, next_id: StopId(stops.size) }
}

// The sort has to be stable, since the order within a stack decides how a hard edge looks.
fn in_order<T: Owned + Copy>(take markers: List<Marker<T>>) -> List<Marker<T>> {
  markers.sort_by_int(marker => marker.stop.position.units)
  markers
}

// The stops from left to right. `Ramp.new` makes the same gradient from them.
pub fn Ramp.stops(self) -> List<Stop<T>> { @markers.map(marker => marker.stop) }

// The value at a position. Beyond the outer stops it's theirs, and right on a hard edge it's the
// value to the right.
pub fn Ramp.sample(self, at: Position) -> T {
  next = @count_up_to(at)
  if next == 0 { return @markers[0].stop.value }

  left = @markers[next - 1].stop
  if next == @markers.size or left.position == at { return left.value }

  right = @markers[next].stop
  @blend(left.value, right.value, between(left, right).weight(at))
}

// Evenly spaced samples that include both ends, as for a lookup table. A single one is from the
// middle.
pub fn Ramp.samples(self, count: Size) -> List<T> {
  if count == 1 { return [@sample(0.5)] }

  List.filled_by(count, index => {
    at = Offset.from_ratio(index, count - 1, :half_even) else panic("the ratio is from 0 to 1")
    @sample(at)
  })
}

// How many stops are at or before a position.
fn Ramp.count_up_to(self, at: Position) -> Int {
  @markers.partition_point(marker => marker.stop.position <= at)
}

fn between<T: Owned + Copy>(left: Stop<T>, right: Stop<T>) -> Segment {
  Segment { start: left.position, end: right.position, midpoint: left.midpoint }
}
