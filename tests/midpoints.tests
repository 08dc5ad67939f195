// Dragging a midpoint, and its limits.

import gradient_stops { Key, Midpoint }
import vectors { vec2 }
import ./helpers { alt, editor_of, ids, points, set_midpoint, short_bar, three_stops }

test "a midpoint is dragged between its stops, and snaps to the center" {
  var editor = editor_of(three_stops, short_bar)
  editor.press(:bar, vec2(125.0, 82.0))
  path: List<(F64, Midpoint)> = [(110.0, 0.2), (128.0, 0.5), (0.0, 0.05), (190.0, 0.95)]
  for (x, expected) in path {
    editor.drag(vec2(x, each(82.0, 300.0)))
    expect editor.ramp.markers[0].stop.midpoint == expected
  }

  expect editor.release() == :committed and points(editor.ramp) == three_stops
}

test "a midpoint comes back exactly, and snaps to exactly half, though its position is rounded" {
  var editor = editor_of([(0, 1.0), (0.333333333, 2.0)], short_bar)
  set_midpoint(edit editor, ids([0]), 0.123456788)
  start = editor.handles(:bar)[2].point
  editor.press(:bar, start)
  editor.drag(vec2(117.0, start.y))
  expect editor.ramp.markers[0].stop.midpoint == 0.5
  editor.drag(start)
  expect editor.release() == :handled and editor.ramp.markers[0].stop.midpoint == 0.123456788
}

test "a midpoint that's already in the last 5% isn't pulled out, and goes no further in" {
  var editor = editor_of([(0, 1.0), (1, 2.0)], short_bar)
  cases: List<(Midpoint, Key, F64)> = [(0.02, :left, 0.0), (0.98, :right, 300.0)]
  (midpoint, key, x) = each(cases)
  set_midpoint(edit editor, ids([0]), midpoint)
  editor.key(:select_all)
  before = editor.ramp.markers
  editor.press(:bar, editor.handles(:bar)[2].point)
  editor.drag(vec2(x, 82.0))
  expect editor.release() == :handled and editor.key(key, alt) == :handled
  expect editor.ramp.markers == before
}
