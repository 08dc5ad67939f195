// Dragging the anchors of the canvas's guide. What the app can do meanwhile is in placing.tests and
// views.tests.

import gradient_stops { Guide, Shape }
import vectors { vec2 }
import ./helpers { editor_of, guide_of, points, short_bar, three_stops }

test "an anchor moves one end of a line, or the whole of a circle" {
  shape = each(Shape.all)
  var editor = editor_of(three_stops, short_bar, canvas: guide_of(shape))
  editor.press(:canvas, vec2(101.0, 101.0))
  editor.drag(vec2(111.0, 131.0))
  expect editor.release() == :committed

  end = if shape is :line { vec2(200.0, 100.0) } else { vec2(210.0, 130.0) }
  expect editor.guide(:canvas) == Guide.new(shape, vec2(110.0, 130.0), end)
  expect editor.guide(:bar) == guide_of(:line) and points(editor.ramp) == three_stops
}

test "an anchor can't be dropped on the other, and canceling puts it back" {
  shape = each(Shape.all)
  var editor = editor_of(three_stops, short_bar, canvas: guide_of(shape))
  editor.press(:canvas, vec2(200.0, 100.0))
  editor.drag(vec2(100.0, 150.0))
  editor.drag(vec2(100.0, 100.0))
  expect editor.guide(:canvas) == Guide.new(shape, vec2(100.0, 100.0), vec2(100.0, 150.0))
  editor.cancel()
  expect editor.guide(:canvas) == guide_of(shape)
}

test "an anchor can't be dropped on the other when the guide is between whole pixels" {
  var editor = editor_of(three_stops, short_bar, canvas: guide_of(:radial))
  editor.place(:canvas, Guide.new(:radial, vec2(100.2, 100.0), vec2(200.2, 100.0)))
  editor.press(:canvas, vec2(200.0, 100.0))
  editor.drag(vec2(150.0, 100.0))
  editor.drag(vec2(100.0, 100.0))
  editor.release()
  expect (editor.guide(:canvas)?.length() else 0.0).round() == 50.0
}

test "an anchor follows the pointer unless that's within half a pixel of the other" (
  shape: Shape,
  x: i16,
  y: i16,
) {
  start = vec2(F64(x), F64(y)) * 0.1
  guide = Guide.new(shape, start, start + vec2(60.0, 80.0))
  var editor = editor_of(three_stops, short_bar, canvas: guide_of(shape))
  editor.place(:canvas, guide)
  is_start_held = shape is :line and each(false, true)
  (held, other) = if is_start_held { (guide.start, guide.end) } else { (guide.end, guide.start) }
  gap = each(0.0, 1e-9, 0.49, 0.51)
  editor.press(:canvas, held)
  editor.drag(other + vec2(gap, 0.0))
  moved = editor.guide(:canvas) else panic("it's still shown")
  expect (moved.end - moved.start).length().is_near(if gap < 0.5 { 100.0 } else { gap }, 1e-6)
}

test "a guide that's already under half a pixel can be moved, or pulled out and put back" {
  guide = Guide.new(:radial, vec2(100.2, 100.0), vec2(100.3, 100.0))
  var editor = editor_of(three_stops, short_bar, canvas: guide_of(:radial))
  editor.place(:canvas, guide)
  start = each(guide.start, guide.end)
  editor.press(:canvas, start)
  editor.drag(start + vec2(F64(each(3..40)), 0.0))
  expect editor.guide(:canvas) != guide
  editor.drag(start)
  expect editor.guide(:canvas) == guide
}
