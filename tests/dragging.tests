// Dragging a stop or a group's end along the bar, with no grid.

import gradient_stops { Modifiers }
import vectors { vec2 }
import ./helpers {
  alt, click, editor_of, guide_of, ids, points, row, set_midpoint, shift, short_bar, three_stops,
}

test "a stop that's grabbed off center doesn't jump" {
  var editor = editor_of(three_stops, short_bar)
  editor.press(:bar, vec2(155.0, row))
  editor.drag(vec2(165.0, row))
  expect points(editor.ramp)[1] == (0.6, 10.0)
}

test "a stop snaps into a hard edge, unless alt is down, and then crosses" {
  var editor = editor_of(three_stops, short_bar)
  editor.press(:bar, vec2(100.0, row))
  editor.drag(vec2(each(147.0, 153.0), row))
  expect points(editor.ramp) == [(0.5, 0.0), (0.5, 10.0), (1, 40.0)]
  editor.drag(vec2(147.0, row), alt)
  expect points(editor.ramp) == [(0.47, 0.0), (0.5, 10.0), (1, 40.0)]
  editor.drag(vec2(155.0, row))
  expect points(editor.ramp) == [(0.5, 10.0), (0.55, 0.0), (1, 40.0)]
}

test "a stop that began close to another can go back there" {
  var editor = editor_of([(0.5, 1.0), (0.52, 2.0)], short_bar)
  editor.press(:bar, vec2(150.0, row))
  editor.drag(vec2(120.0, row))
  editor.drag(vec2(150.0, row))
  expect editor.release() == :handled and points(editor.ramp) == [(0.5, 1.0), (0.52, 2.0)]
}

test "a stop that's dragged on the canvas moves on the bar too" {
  var editor = editor_of(three_stops, short_bar, canvas: guide_of(:conic))
  editor.press(:canvas, vec2(-18.0, 100.0))
  editor.drag(vec2(100.0, 218.0))
  expect editor.handles(:bar)[1].point == vec2(125.0, row) and editor.handles(:bar)[1].is_selected
}

test "a group is stretched by its ends, and recovers from being squeezed flat" {
  var editor = editor_of([(0.2, 1.0), (0.3, 2.0), (0.6, 3.0), (0.8, 4.0)], short_bar)
  for x in [120.0, 130.0, 160.0] { click(edit editor, x, shift) }
  editor.press(:bar, vec2(160.0, 64.0))
  editor.drag(vec2(0.0, 64.0))
  expect points(editor.ramp) == [(0.2, 1.0), (0.2, 2.0), (0.2, 3.0), (0.8, 4.0)]
  editor.drag(vec2(182.0, 300.0))
  expect editor.release() == :committed
  expect points(editor.ramp) == [(0.2, 1.0), (0.35, 2.0), (0.8, 3.0), (0.8, 4.0)]

  editor.press(:bar, vec2(120.0, 64.0))
  editor.drag(vec2(140.0, 64.0))
  expect points(editor.ramp) == [(0.4, 1.0), (0.5, 2.0), (0.8, 3.0), (0.8, 4.0)]
}

test "a group's end snaps onto another stop, and a midpoint to the center, unless alt is down" {
  var editor = editor_of([(0.2, 1.0), (0.6, 2.0), (0.8, 3.0)], short_bar)
  editor.select(ids([0, 1]))
  modifiers = each(alt, shift, Modifiers {})
  editor.press(:bar, vec2(160.0, 64.0))
  editor.drag(vec2(178.0, 64.0), modifiers)
  expect points(editor.ramp)[1] == (if modifiers.alt { 0.78 } else { 0.8 }, 2.0)
  editor.cancel()

  set_midpoint(edit editor, ids([0]), 0.25)
  editor.press(:bar, vec2(130.0, 82.0))
  editor.drag(vec2(142.0, 82.0), modifiers)
  expect editor.ramp.markers[0].stop.midpoint == if modifiers.alt { 0.55 } else { 0.5 }
}

test "canceling undoes the drag, the new stop and its selection" {
  var editor = editor_of(three_stops, short_bar)
  click(edit editor, 200.0)
  editor.press(:bar, vec2(125.0, 100.0))
  editor.drag(vec2(180.0, 100.0))
  expect editor.cancel() == :handled and not editor.is_dragging()
  expect points(editor.ramp) == three_stops and editor.selection == ids([2])
}
