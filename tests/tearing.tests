// Tearing stops off the bar, and bringing them back. What's special to a conic guide is in
// conic.tests.

import gradient_stops { Divisions, Editor, Shape, Surface }
import vectors { vec2 }
import ./helpers {
  Sketch, Tenths, click, editor_of, glide, guide_of, ids, points, ramp_of, row, set_midpoint, shift,
  short_bar, tenths, three_stops,
}

test "a stop is torn off to either side, and comes back" {
  var editor = editor_of(three_stops, short_bar)
  editor.press(:bar, vec2(150.0, row))
  editor.drag(vec2(150.0, each(59.0, 159.0)))
  expect editor.is_tearing_off() and points(editor.ramp) == [(0, 0.0), (1, 40.0)]
  editor.drag(vec2(170.0, each(61.0, 157.0)))
  expect not editor.is_tearing_off() and editor.selection == ids([1])
  expect points(editor.ramp) == [(0, 0.0), (0.7, 10.0), (1, 40.0)]
}

test "a stop is torn off and restored on either surface, along any shape of guide" {
  surface = each(Surface.all)
  guide = guide_of(each(Shape.all))
  var editor = Editor<F64>.new(ramp_of(three_stops))
  editor.place(surface, guide)
  editor.press(surface, guide.point_at(0.5, 18.0))
  (near, away) = each((57.0, 59.0), (-39.0, -41.0))
  for across in [near, away, near, away] {
    editor.drag(guide.point_at(0.6, across))
    expect editor.is_tearing_off() == (across == away)
    expect points(editor.ramp).has((0.6, 10.0)) == (across == near)
  }

  expect editor.release() == :committed and points(editor.ramp) == [(0, 0.0), (1, 40.0)]
}

test "letting go of a torn stop removes it, but the last two only slide" {
  var editor = editor_of(three_stops, short_bar)
  for x in [150.0, 100.0] {
    editor.press(:bar, vec2(x, row))
    editor.drag(vec2(x + 20.0, 300.0))
    expect editor.release() == :committed
  }

  expect points(editor.ramp) == [(0.2, 0.0), (1, 40.0)]
}

test "a stop that's added and torn off leaves no trace" {
  var editor = editor_of(three_stops, short_bar)
  set_midpoint(edit editor, ids([0]), 0.2)
  before = editor.ramp.markers
  editor.press(:bar, vec2(130.0, 100.0))
  editor.drag(vec2(130.0, 300.0))
  expect editor.release() == :handled and editor.ramp.markers == before
}

test "a group is torn off as one" {
  var editor = editor_of(three_stops + [(0.8, 7.0)], short_bar)
  for x in [100.0, 180.0] { click(edit editor, x, shift) }
  editor.press(:bar, vec2(100.0, row))
  editor.drag(vec2(100.0, 300.0))
  editor.release()
  expect points(editor.ramp) == [(0.5, 10.0), (1, 40.0)] and editor.selection.is_empty()
}

test "dragging any handle away and back restores the ramp" (
  sketch: Sketch,
  shape: Shape,
  pick: u8,
  detour: List<(i16, i16)>,
  way_back: List<(Tenths, i8)>,
  divisions: Divisions,
) {
  var editor = Editor<F64>.new(sketch.ramp())
  if each(false, true) { editor.set_grid(divisions) }
  editor.place(:canvas, guide_of(shape))
  editor.select(sketch.selection())
  handles = editor.handles(:canvas)
  handle = handles[Int(pick) % handles.size]
  start = handle.point
  editor.press(:canvas, start)
  for (x, y) in detour { editor.drag(start + vec2(F64(x), F64(y))) }

  // It has to be away even from the last row of a deep stack.
  var pointer = vec2(900.0, 900.0) + vec2(1.0, 1.0) * (handle.foot - handle.point).length()
  editor.drag(pointer)
  for (place, across) in way_back {
    next = guide_of(shape).point_at(tenths(place), F64(across))
    glide(edit editor, pointer, next)
    pointer = next
  }

  glide(edit editor, pointer, start)
  expect editor.release() == :handled and editor.ramp.markers == sketch.ramp().markers
  expect editor.guide(:canvas) == guide_of(shape)
}
