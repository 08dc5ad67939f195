// The value that paints each point of the artwork.

import gradient_stops { Guide, Offset, Position, Ramp, Shape }
import vectors { vec2 }
import ./helpers { guide_of, ramp_of }

fn band() -> Ramp<F64> { ramp_of([(0, 0.0), (0, 100.0), (1, 100.0), (1, 0.0)]) }

test "a band that's clear at both ends is clear before a line's start too" {
  (x, value) =
    each((50.0, 0.0), (99.0, 0.0), (100.0, 100.0), (299.0, 100.0), (300.0, 0.0), (350.0, 0.0))
  expect band().value_at(guide_of(:line, end: (300.0, 100.0)), vec2(x, 100.0)) == value
  expect band().sample(0) == 100.0
}

test "nothing is before the start of a radial guide" {
  expect band().value_at(guide_of(:radial, end: (300.0, 100.0)), vec2(each(100.0, 50.0), 100.0))
    == 100.0
}

// Few places, so that generated stops often stack, at the ends too.
type Halves = Int where 0 <= it <= 2

// Few pixels, so that a point is often level with a line's start.
type Pixel = Int where -6 <= it <= 6

test "a point has the first stop's value before a line's start, and otherwise its position's" (
  first: Halves,
  rest: List<Halves>,
  shape: Shape,
  end: (Pixel, Pixel),
) {
  var stops = List<(Position, F64)>()
  for index, place in [first, 0] + rest {
    stops.push((Offset.units(place * 500_000_000), F64(index)))
  }

  ramp = ramp_of(stops)
  start = vec2(20.0, -30.0)
  guide = Guide.new(shape, start, start + vec2(F64(end.0), F64(end.1))) catch _ { return }
  for x in -6..=6 {
    for y in -6..=6 {
      point = start + vec2(F64(x), F64(y))
      position = guide.position_at(point) else panic("the point is finite")
      is_before = shape is :line and x * end.0 + y * end.1 < 0
      expect ramp.value_at(guide, point)
        == if is_before { ramp.stops()[0].value } else { ramp.sample(position) }
    }
  }
}

test "the first stop shows just before the start and far before it, on a tiny line and a huge one" {
  line = Guide.new(:line, vec2(0.0, 0.0), vec2(1.0, 1.0) * each(1e-100, 200.0, 1e200))
  expect band().value_at(line, vec2(-2.0, 1.0) * each(1e-12, 1.0, 1e200)) == 0.0
}

test "a point that can't be measured has no value" {
  point = vec2(each(F64.nan(), F64.infinity(), -F64.infinity()), 100.0)
  expect band().value_at(guide_of(each(Shape.all), end: (300.0, 100.0)), point) is none
}
