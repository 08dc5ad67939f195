import math { tau }
import random
import vectors { vec2 }
import ./guides { Shape }
import ../tests/helpers { Sketch, guide_of, ids, ramp_of }

fn layout_of(shape: Shape, has_anchors: Bool = false) -> Layout {
  Layout { guide: guide_of(shape), has_anchors, metrics: Metrics {} }
}

test "each kind of handle has its own row" {
  ramp = ramp_of([(0, 1.0), (0.5, 2.0), (0.5, 3.0), (0.6, 4.0)])
  handles = layout_of(:line, has_anchors: true).handles(ramp, ids([0, 2]))
  expected: List<(Part, Point)> = [
    (:stop(0), vec2(100.0, 118.0)),
    (:stop(1), vec2(150.0, 118.0)),
    (:stop(2), vec2(150.0, 136.0)),
    (:stop(3), vec2(160.0, 118.0)),
    (:midpoint(0), vec2(125.0, 82.0)),
    (:stretch(:first), vec2(100.0, 64.0)),
    (:stretch(:last), vec2(150.0, 64.0)),
    (:anchor(:start), vec2(100.0, 100.0)),
    (:anchor(:end), vec2(200.0, 100.0)),
  ]

  expect handles.map(handle => (handle.part, handle.point)) == expected
  expect handles.filter(handle => handle.is_selected).filter_map(handle => handle.value)
    == [1.0, 3.0]
  expect handles[2].foot == vec2(150.0, 100.0)
}

test "one stop or a stack has no ends to stretch" {
  ramp = ramp_of([(0, 1.0), (0.5, 2.0), (0.5, 3.0)])
  handles = layout_of(:line).handles(ramp, each(ids([0]), ids([1, 2])))
  expect handles.all(handle => handle.part is not :stretch(_))
}

test "on a short guide, only the rows inside a circle close up" {
  shape = each(Shape.all)
  guide = Guide.new(shape, vec2(0.0, 0.0), vec2(40.0, 0.0))
  layout = Layout { guide, has_anchors: false, metrics: Metrics {} }
  handles = layout.handles(ramp_of([(0, 1.0), (0.5, 2.0)]), ids([0, 1]))
  heights = handles.map(handle => distance(handle.point, handle.foot).round())
  inner = if shape is :conic { 10.0 } else { 18.0 }
  expect heights == [18.0, 18.0, inner, 2.0 * inner, 2.0 * inner]
}

fn target_at(x: F64, y: F64) -> Target {
  ramp = ramp_of([(0.1, 1.0), (0.5, 2.0), (0.5, 3.0), (0.9, 4.0)])
  layout_of(:line).target(ramp, ids([]), vec2(x, y))
}

test "a press on the bar adds, unless it's near a stop" {
  expect target_at(125.0, each(90.0, 100.0, 126.0)) == :add(0.25)
  expect target_at(117.5, each(100.0, 118.0)) == :grab(:stop(0))
  expect target_at(118.5, each(100.0, 118.0)) == :add(0.185)
  expect target_at(130.0, 82.0) == :grab(:midpoint(0))
}

test "a press just off the end adds there, and one further away does nothing" {
  expect target_at(207.5, 100.0) == :add(1)
  expect target_at(208.5, 100.0) == :nothing
  expect target_at(120.0, each(89.0, 127.0, F64.nan(), F64.infinity())) == :nothing
}

test "a press beside a hard edge grabs the stop that shows on that side" {
  expect target_at(148.0, 100.0) == :grab(:stop(1)) and target_at(152.0, 100.0) == :grab(:stop(2))

  ramp = ramp_of([(0, 1.0), (1, 2.0)])
  expect layout_of(:conic).target(ramp, ids([]), vec2(200.0, 103.0)) == :grab(:stop(0))
  expect layout_of(:conic).target(ramp, ids([]), vec2(200.0, 97.0)) == :grab(:stop(1))
}

test "with no reach, a press that rounds to a stack still grabs the stop on its side" {
  metrics = Metrics { grab_radius: 0.0 }
  line = Layout { ..layout_of(:line), metrics }
  stacked = ramp_of([(0.5, 1.0), (0.5, 2.0)])
  expect line.target(stacked, ids([]), vec2(150.0 - 1e-8, 100.0)) == :grab(:stop(0))
  expect line.target(stacked, ids([]), vec2(150.0 + 1e-8, 100.0)) == :grab(:stop(1))

  // Either end of a conic bar stands for the seam.
  conic = Layout { ..layout_of(:conic), metrics }
  before_seam = vec2(200.0, 100.0 - 1e-8)
  expect conic.target(ramp_of([(0, 1.0), (1, 2.0)]), ids([]), before_seam) == :grab(:stop(1))
  expect conic.target(ramp_of([(0, 1.0), (0.5, 2.0)]), ids([]), before_seam) == :grab(:stop(0))
}

test "every handle can be grabbed, even in a stack" (sketch: Sketch, shape: Shape) {
  layout = layout_of(shape, has_anchors: true)
  for handle in layout.handles(sketch.ramp(), sketch.selection()) {
    expect layout.target(sketch.ramp(), sketch.selection(), handle.point) == :grab(handle.part)
  }
}

test "of handles at the same point, a press grabs the first that's listed" {
  layout = Layout { ..layout_of(:line, has_anchors: true), metrics: Metrics { row_spacing: 0.0 } }
  ramp = ramp_of([(0, 1.0), (0, 2.0), (1, 3.0)])
  expect layout.target(ramp, ids([0, 2]), vec2(100.0, 100.0)) == :grab(:stop(0))
}

// Lengths run from a quarter of a pixel to thousands, and often come to a whole number of rows.
test "every handle can be grabbed on a guide of any size and direction" (
  sketch: Sketch,
  shape: Shape,
  x: i8,
  y: i8,
  rows: u8,
  grab_radius: u8,
) {
  metrics = Metrics { row_spacing: F64(rows % 40 + 1), grab_radius: F64(grab_radius % 40) }
  start = vec2(-300.0, 70.0)
  reach = if x == 0 and y == 0 { vec2(1.0, 0.0) } else { vec2(F64(x), F64(y)) }
  ramp = sketch.ramp()
  for scale in [0.25, 1.0, metrics.row_spacing, 100.0] {
    layout = Layout {
      guide: Guide.new(shape, start, start + reach * scale),
      has_anchors: true,
      metrics,
    }

    for handle in layout.handles(ramp, sketch.selection()) {
      expect layout.target(ramp, sketch.selection(), handle.point) == :grab(handle.part)
    }
  }
}

// On the longest guides, the default grab radius is less than a position's rounding.
test "a press on the bar grabs or adds, and never a twin, whatever the metrics and the guide" (
  sketch: Sketch,
  shape: Shape,
  seed: u32,
) {
  var rng = random.new(seed), ramp = sketch.ramp()
  for grab_radius in [0.0, 1e-9, 8.0] {
    for (length, bar_thickness) in [(0.25, 20.0), (300.0, 20.0), (300.0, 0.0), (1e12, 20.0)] {
      start = vec2(rng.float(), rng.float()) * 100.0
      angle = rng.float() * tau
      end = start + vec2(angle.cos(), angle.sin()) * length
      metrics = Metrics { grab_radius, bar_thickness }
      layout = Layout { guide: Guide.new(shape, start, end), has_anchors: false, metrics }
      fraction = 0.001 + 0.998 * rng.float()
      turned = angle + fraction * tau
      point = if shape is :conic {
        start + vec2(turned.cos(), turned.sin()) * length
      } else {
        start.mix(end, fraction)
      }

      target = layout.target(ramp, ids([]), point)
      expect target is not :nothing
      if target is :add(at) {
        expect F64(at).is_near(fraction, 1e-9)
        id = ramp.add(at)
        expect layout.target(ramp, ids([]), point) is :grab(part)
          and (grab_radius == 8.0 or part == :stop(id))
      }
    }
  }
}

test "a small circle's inner handles stay on their own side of its center" {
  center = vec2(100.0, 100.0)
  guide = Guide.new(:conic, center, center + vec2(F64(each(1..=80)), 0.0))
  layout = Layout { guide, has_anchors: true, metrics: Metrics {} }
  ramp = ramp_of([(0, 1.0), (0.25, 2.0), (0.75, 3.0), (1, 4.0)])
  group = each(ids([1, 2]), ids([0, 3]))
  for handle in layout.handles(ramp, group) {
    expect layout.target(ramp, group, handle.point) == :grab(handle.part)
    if handle.part is not :anchor(_) {
      expect (handle.point - center).dot(handle.foot - center) > 0.0
    }
  }
}
