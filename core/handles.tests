import vectors { vec2 }
import ./guides { Shape }
import ./helpers { Sketch, guide_of, ids, ramp_of }

fn view_of(shape: Shape, has_anchors: Bool = false) -> View {
  View { guide: guide_of(shape), has_anchors, metrics: Metrics {} }
}

test "each kind of handle has its own row" {
  ramp = ramp_of([(0, 1.0), (0.5, 2.0), (0.5, 3.0), (0.6, 4.0)])
  handles = view_of(:line, has_anchors: true).handles(ramp, ids([0, 2]))
  expected: List<(Part, Point)> = [
    (:stop(0), vec2(100.0, 118.0)),
    (:stop(1), vec2(150.0, 118.0)),
    (:stop(2), vec2(150.0, 136.0)),
    (:stop(3), vec2(160.0, 118.0)),
    (:midpoint(0), vec2(125.0, 82.0)),
    (:stretch(:first), vec2(100.0, 64.0)),
    (:stretch(:last), vec2(150.0, 64.0)),
    (:anchor(:start), vec2(100.0, 100.0)),
    (:anchor(:end), vec2(200.0, 100.0)),
  ]

  expect handles.map(handle => (handle.part, handle.point)) == expected
  expect handles.filter(handle => handle.is_selected).filter_map(handle => handle.value)
    == [1.0, 3.0]
  expect handles[2].foot == vec2(150.0, 100.0)
}

fn target_at(x: F64, y: F64) -> Target {
  ramp = ramp_of([(0.1, 1.0), (0.5, 2.0), (0.5, 3.0), (0.9, 4.0)])
  view_of(:line).target(ramp, ids([]), vec2(x, y))
}

test "a press on the bar adds, unless it's near a stop" {
  expect target_at(125.0, each(90.0, 100.0, 126.0)) == :add(0.25)
  expect target_at(117.5, each(100.0, 118.0)) == :grab(:stop(0))
  expect target_at(118.5, each(100.0, 118.0)) == :add(0.185)
  expect target_at(130.0, 82.0) == :grab(:midpoint(0))
}

test "a press just off the end adds there, and one further away does nothing" {
  expect target_at(207.5, 100.0) == :add(1)
  expect target_at(208.5, 100.0) == :nothing
  expect target_at(120.0, each(89.0, 127.0, F64.nan(), F64.infinity())) == :nothing
}

test "a press beside a hard edge grabs the stop that shows on that side" {
  expect target_at(148.0, 100.0) == :grab(:stop(1)) and target_at(152.0, 100.0) == :grab(:stop(2))

  ramp = ramp_of([(0, 1.0), (1, 2.0)])
  expect view_of(:conic).target(ramp, ids([]), vec2(200.0, 103.0)) == :grab(:stop(0))
  expect view_of(:conic).target(ramp, ids([]), vec2(200.0, 97.0)) == :grab(:stop(1))
}

test "every handle can be grabbed, even in a stack" (sketch: Sketch, shape: Shape) {
  view = view_of(shape, has_anchors: true)
  for handle in view.handles(sketch.ramp(), sketch.selection()) {
    expect view.target(sketch.ramp(), sketch.selection(), handle.point) == :grab(handle.part)
  }
}
