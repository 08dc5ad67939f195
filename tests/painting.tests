// The value that paints each point of the artwork.

import gradient_stops { Guide, Position, Ramp, Shape, Stop }
import vectors { vec2 }

fn mix(a: F64, b: F64, weight: F64) -> F64 { a + (b - a) * weight }

fn ramp_of(points: [(Position, F64)]) -> Ramp<F64> {
  Ramp<F64>.new(points.map(((position, value)) => Stop { position, value }), mix)
}

fn band() -> Ramp<F64> { ramp_of([(0, 0.0), (0, 100.0), (1, 100.0), (1, 0.0)]) }

fn guide_of(shape: Shape) -> Guide { Guide.new(shape, vec2(100.0, 100.0), vec2(300.0, 100.0)) }

test "a band that's clear at both ends is clear before a line's start too" {
  (x, value) =
    each((50.0, 0.0), (99.0, 0.0), (100.0, 100.0), (299.0, 100.0), (300.0, 0.0), (350.0, 0.0))
  expect band().value_at(guide_of(:line), vec2(x, 100.0)) == value
  expect band().sample(0) == 100.0
}

test "nothing is before the start of a radial guide" {
  expect band().value_at(guide_of(:radial), vec2(each(100.0, 50.0), 100.0)) == 100.0
}
