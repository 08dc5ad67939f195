// What a press or a click adds and selects. Which handle it finds is in core/handles.tests.

import vectors { vec2 }
import ./helpers {
  abc, click, editor_of, ids, points, row, selected_points, shift, short_bar, three_stops,
}

test "a press on the bar adds a stop, which can be dragged at once" {
  var editor = editor_of(three_stops, short_bar)
  expect editor.press(:bar, vec2(125.0, 100.0)) == :handled
  expect points(editor.ramp)[1] == (0.25, 5.0) and editor.selection == ids([3])
  editor.drag(vec2(180.0, 100.0))
  expect editor.release() == :committed
  expect points(editor.ramp) == [(0, 0.0), (0.5, 10.0), (0.8, 5.0), (1, 40.0)]
}

test "a stop that's added with shift down is selected alone" {
  var editor = editor_of(abc)
  editor.select(ids([0]))
  editor.press(:bar, vec2(100.0, 50.0), shift)
  expect editor.release() == :committed
  expect selected_points(editor) == [(0.25, 25.0)]
}

test "a shaky click selects a stop and moves nothing" {
  var editor = editor_of(three_stops, short_bar)
  editor.press(:bar, vec2(153.0, row))
  editor.drag(vec2(155.0, row))
  expect editor.release() == :handled
  expect points(editor.ramp) == three_stops and editor.selection == ids([1])
}

test "shift picks a group, which moves as one until a plain click" {
  var editor = editor_of(three_stops, short_bar)
  for x in [100.0, 150.0, 200.0, 200.0] { click(edit editor, x, shift) }
  expect editor.selection == ids([0, 1])
  editor.press(:bar, vec2(100.0, row))
  editor.drag(vec2(120.0, 300.0))
  editor.release()
  expect points(editor.ramp) == [(0.2, 0.0), (0.7, 10.0), (1, 40.0)]
  click(edit editor, 120.0)
  expect editor.selection == ids([0])
}

test "a plain press on another stop drags just that one, and a shift click only deselects" {
  var editor = editor_of(three_stops, short_bar)
  editor.select(ids([0, 2]))
  expect editor.press(:bar, vec2(200.0, row), shift) == :handled and not editor.is_dragging()
  editor.press(:bar, vec2(150.0, row))
  editor.drag(vec2(170.0, row))
  expect points(editor.ramp) == [(0, 0.0), (0.7, 10.0), (1, 40.0)]
}

test "stray events change nothing" {
  var editor = editor_of(three_stops, short_bar)
  expect editor.drag(vec2(1.0, 1.0)) == :ignored
  expect editor.release() == :ignored and editor.cancel() == :ignored
  expect editor.press(:bar, vec2(150.0, 300.0)) == :ignored
  expect editor.press(:canvas, vec2(150.0, row)) == :ignored

  editor.press(:bar, vec2(150.0, row))
  expect editor.press(:bar, vec2(125.0, row)) == :handled
  expect editor.drag(vec2(each(F64.nan(), F64.infinity()), row)) == :ignored
  expect points(editor.ramp) == three_stops
}
