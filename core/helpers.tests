// Ramps of plain numbers, and guides to lay them on, for the tests.

import vectors { vec2 }
import ./guides { Guide, Shape }
import ./positions { Midpoint, Offset, Position }
import ./ramps { Ramp, Stop, StopId }

pub fn mix(a: F64, b: F64, weight: F64) -> F64 { a + (b - a) * weight }

pub fn ramp_of(points: [(Position, F64)]) -> Ramp<F64> {
  Ramp<F64>.new(points.map(((position, value)) => Stop { position, value }), mix)
}

pub fn points(ramp: Ramp<F64>) -> List<(Position, F64)> {
  ramp.stops().map(stop => (stop.position, stop.value))
}

// A new ramp numbers its stops from 0, in the order that they were given.
pub fn ids(numbers: [Int]) -> Set<StopId> { Set.of(numbers.map(number => StopId(number))) }

// Few places, so that generated stops often stack.
pub type Tenths = Int where 0 <= it <= 10

pub type Percent = Int where 1 <= it <= 99

pub fn tenths(count: Tenths) -> Position { Offset.units(count * 100_000_000) }

pub data StopSketch { place: Tenths, midpoint: Percent, is_selected: Bool }

// A ramp and a selection, for tests to generate. Each stop's value is its id.
pub data Sketch { first: StopSketch, second: StopSketch, rest: List<StopSketch> }

fn Sketch.all(self) -> List<StopSketch> { [@first, @second] + @rest }

pub fn Sketch.ramp(self) -> Ramp<F64> {
  var stops = List<Stop<F64>>()
  for index, sketch in @all() {
    midpoint: Midpoint = Offset.units(sketch.midpoint * 10_000_000)
    stops.push(Stop { position: tenths(sketch.place), value: F64(index), midpoint })
  }

  Ramp<F64>.new(stops, mix)
}

pub fn Sketch.selection(self) -> Set<StopId> {
  var selection = Set<StopId>()
  for index, sketch in @all() {
    if sketch.is_selected { selection.add(StopId(index)) }
  }

  selection
}

// On a straight bar, position p is at x = 100 + 100 p.
pub fn guide_of(shape: Shape) -> Guide { Guide.new(shape, vec2(100.0, 100.0), vec2(200.0, 100.0)) }
