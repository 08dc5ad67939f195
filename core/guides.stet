// Lays the bar on a line or a circle. Points are in the caller's pixels, with y pointing down.

import math { tau }
import vectors { Vec2, vec2 }
import ./positions { Position, nearest_position }

pub type Point = Vec2<F64>

// A distance of fewer pixels than this is only what rounding left, as of a change of view.
pub const rounding_error = 1e-6

// A radial gradient's bar runs from the center out to the rim. A conic one's runs once around the
// rim, clockwise, so its two ends meet.
pub type Shape = line | radial | conic

// For a circle, start is the center and end is on the rim.
pub type Guide { pub readonly shape: Shape, pub readonly start: Point, pub readonly end: Point }

pub Guide is Equal

pub data BadGuide {}

BadGuide is Shown {
  fn text(self) -> Text {
    "a guide needs two different points, a finite distance apart"
  }
}

pub fn Guide.new(shape: Shape, start: Point, end: Point) -> Guide fails BadGuide {
  guide = Guide { shape, start, end }
  if not 0.0 < guide.length() < F64.infinity() { fail BadGuide {} }
  guide
}

// Whether they differ by no more than rounding.
internal fn Guide.is_same_as(self, other: Guide) -> Bool {
  @shape == other.shape
    and distance(@start, other.start) < rounding_error
    and distance(@end, other.end) < rounding_error
}

// The guide when what was at pixel p is at p * scale + shift, or none if that's no valid guide.
internal fn Guide.in_new_view(self, scale: F64, shift: Point) -> Guide? {
  Guide.new(@shape, @start * scale + shift, @end * scale + shift) catch _ { none }
}

pub spec fn can_follow(guide: Guide?, scale: F64, shift: Point) -> Bool {
  was = guide else return true
  was.in_new_view(scale, shift) is not none
}

pub spec fn has_followed(after: Guide?, before: Guide?, scale: F64, shift: Point) -> Bool {
  was = before else return after is none
  after is some(now)
    and now.shape == was.shape
    and identical(now.start, was.start * scale + shift)
    and identical(now.end, was.end * scale + shift)
}

// Equal guides can still differ in the sign of a zero.
pub proof fn follow_alike(a: Guide, b: Guide, scale: F64, shift: Point) {
  require 0.0 < scale < F64.infinity() and shift.x.is_finite() and shift.y.is_finite()
  claim if a == b and can_follow(a, scale, shift) and can_follow(b, scale, shift) {
    a.in_new_view(scale, shift) == b.in_new_view(scale, shift)
  }

  scale_alike(a.start.x, b.start.x, scale, shift.x)
  scale_alike(a.start.y, b.start.y, scale, shift.y)
  scale_alike(a.end.x, b.end.x, scale, shift.x)
  scale_alike(a.end.y, b.end.y, scale, shift.y)
}

proof fn scale_alike(a: F64, b: F64, scale: F64, shift: F64) {
  require 0.0 < scale < F64.infinity() and shift.is_finite()
  claim if a == b { a * scale + shift == b * scale + shift }
}

// The length of the bar.
pub fn Guide.length(self) -> F64 {
  match @shape {
    :line | :radial => @reach()
    :conic => @reach() * tau
  }
}

// The point at a position on the bar, or that many pixels to one side of it. A positive `across` is
// below a bar that runs to the right, and outside a conic one.
pub fn Guide.point_at(self, at: Position, across: F64 = 0.0) -> Point {
  match @shape {
    :line | :radial => @start.mix(@end, F64(at)) + @direction().perpendicular() * across
    :conic => {
      angle = F64(at) * tau
      @start + @direction().rotate(vec2(angle.cos(), angle.sin())) * (@reach() + across)
    }
  }
}

// The position on the bar that a point of the artwork stands for, or none if the point can't be
// measured. To paint the point, use `Ramp.value_at`.
pub fn Guide.position_at(self, point: Point) -> Position? {
  spot = try @locate(point)
  nearest_position(match @shape {
    :line | :conic => spot.along
    :radial => distance(@start, point) / @reach()
  })
}

// Only a line has anything before its start.
internal fn Guide.is_before_start(self, point: Point) -> Bool {
  if @shape is not :line or not @direction().dot(point - @start) < 0.0 { return false }

  // A slanted line's direction is rounded, which can tip a point that's level with the start.
  (@end - @start).dot(point - @start) != 0.0
}

// A point in the bar's own terms. `along` is a fraction of its length, which is outside 0 to 1
// beyond the ends of a straight bar, and `across` is in pixels.
pub data Spot { along: F64, across: F64 }

// Undoes `point_at`. It's none if the point isn't finite, or is too far away to measure.
internal fn Guide.locate(self, point: Point) -> Spot? {
  forward = @direction().dot(point - @start)
  sideways = @direction().cross(point - @start)
  spot = match @shape {
    :line | :radial => Spot { along: forward / @reach(), across: sideways }
    :conic => Spot {
      along: (sideways.atan2(forward) / tau).floor_mod(1.0),
      across: distance(@start, point) - @reach(),
    }
  }

  if spot.along.is_finite() and spot.across.is_finite() { spot } else { none }
}

// How many pixels along the bar a position is ahead of a fraction of it, by the shortest way.
internal fn Guide.pixels_ahead(self, at: Position, along: F64) -> F64 {
  claim if along == F64(at) { not result.abs() > 0.0 }

  gap = F64(at) - along
  shortest = if @shape is :conic { gap - gap.round() } else { gap }
  prove if gap == 0.0 { shortest == 0.0 }
  @length() * shortest
}

fn Guide.reach(self) -> F64 { distance(@start, @end) }

fn Guide.direction(self) -> Point { (@end - @start).map(part => part / @reach()) }

pub fn distance(a: Point, b: Point) -> F64 { (b.x - a.x).hypot(b.y - a.y) }
