// The keys, apart from undo and redo, which are in undo.tests.

import gradient_stops { Key, Modifiers, Position, Stop }
import vectors { vec2 }
import ./helpers {
  abc, alt, click, editor_of, ids, points, row, selected_points, set_midpoint, shift, short_bar,
  three_stops,
}

test "tab walks the stops, and lets focus go at either end" {
  var editor = editor_of(three_stops, short_bar)
  for id in 0..3 {
    expect editor.key(:tab) == :handled and editor.selection == ids([id])
  }

  expect editor.key(:tab) == :ignored
  expect editor.key(:escape) == :handled and editor.key(each(:escape, :left, :delete)) == :ignored
  for id in reverse 0..3 {
    expect editor.key(:tab, shift) == :handled and editor.selection == ids([id])
  }

  expect editor.key(:tab, shift) == :ignored
}

test "tab goes on from a group's outer ends, and passes over the stops inside it" {
  var editor = editor_of([(0, 0.0), (0.25, 25.0), (0.5, 50.0), (0.75, 75.0), (1, 100.0)], short_bar)
  editor.select(ids([1, 3]))
  (modifiers, next) = each((Modifiers {}, 4), (shift, 0))
  expect editor.key(:tab, modifiers) == :handled and editor.selection == ids([next])
}

test "keys nudge a stop or its midpoint, and send it to an end" {
  var editor = editor_of(three_stops, short_bar)
  click(edit editor, 150.0)
  expect editor.key(:right, shift) == :committed and editor.key(:left) == :committed
  expect editor.key(:left, alt) == :committed
  expect editor.ramp.stops()[1] == Stop<F64> { position: 0.59, value: 10.0, midpoint: 0.49 }

  editor.key(:home)
  expect points(editor.ramp) == [(0, 0.0), (0, 10.0), (1, 40.0)]
  editor.key(:end)
  expect points(editor.ramp) == [(0, 0.0), (1, 10.0), (1, 40.0)] and editor.key(:right) == :handled
}

test "shift with alt gives a midpoint a large nudge, and home moves the stop even with alt" {
  var editor = editor_of(abc)
  editor.select(ids([1]))
  expect editor.key(:right, Modifiers { shift: true, alt: true }) == :committed
  expect editor.ramp.stops()[1] == Stop<F64> { position: 0.5, value: 50.0, midpoint: 0.6 }
  editor.key(:home, alt)
  expect points(editor.ramp) == [(0, 0.0), (0, 50.0), (1, 100.0)]
  expect editor.ramp.stops()[1].midpoint == 0.6 and editor.steps_to_undo() == 2
}

test "insert adds at the next midpoint, and delete leaves two stops" {
  var editor = editor_of([(0, 0.0), (1, 8.0)], short_bar)
  click(edit editor, each(100.0, 200.0))
  expect editor.key(:delete) == :handled
  expect editor.key(:insert) == :committed and points(editor.ramp)[1] == (0.5, 4.0)
  expect editor.key(:delete) == :committed and points(editor.ramp) == [(0, 0.0), (1, 8.0)]
}

test "insert follows a midpoint that's off center, and adds to a stack" {
  var editor = editor_of([(0, 0.0), (0.5, 10.0), (0.5, 20.0), (1, 40.0)], short_bar)
  set_midpoint(edit editor, ids([0, 2]), 0.2)
  cases: List<(List<Int>, (Position, F64))> = [
    ([0], (0.1, 5.0)),
    ([1], (0.5, 20.0)),
    ([0, 2], (0.6, 30.0)),
    ([3], (0.6, 30.0)),
  ]

  (selected, expected) = each(cases)
  editor.select(ids(selected))
  expect editor.key(:insert) == :committed and editor.selection == ids([4])
  expect selected_points(editor) == [expected]
}

test "reverse takes a selected group, or else the whole ramp" {
  var editor = editor_of([(0, 1.0), (0.2, 2.0), (0.6, 3.0)], short_bar)
  expect editor.key(:reverse) == :committed
  expect points(editor.ramp) == [(0.4, 3.0), (0.8, 2.0), (1, 1.0)]
  editor.key(:select_all)
  editor.key(:reverse)
  expect points(editor.ramp) == [(0.4, 1.0), (0.6, 2.0), (1, 3.0)]
}

test "reverse takes the whole ramp if just one stop is selected, and two stops are a group" {
  var editor = editor_of([(0, 1.0), (0.2, 2.0), (0.6, 3.0)], short_bar)
  editor.select(ids([1]))
  expect editor.key(:reverse) == :committed and editor.selection == ids([1])
  expect points(editor.ramp) == [(0.4, 3.0), (0.8, 2.0), (1, 1.0)]
  editor.select(ids([0, 1]))
  editor.key(:reverse)
  expect points(editor.ramp) == [(0.4, 3.0), (0.8, 1.0), (1, 2.0)]
}

test "during a drag, only escape does anything" {
  var editor = editor_of(three_stops, short_bar)
  editor.press(:bar, vec2(150.0, row))
  editor.drag(vec2(170.0, row))
  key = each(Key.all)
  expect editor.key(key) == :handled and editor.is_dragging() == (key != :escape)
  expect points(editor.ramp)[1] == (if key == :escape { 0.5 } else { 0.7 }, 10.0)
}
