import vectors { vec2 }
import ./guides { Shape }
import ./positions { Midpoint }
import ../tests/helpers {
  Sketch, Tenths, abc, alt, click, editor_of, glide, guide_of, ids, points, ramp_of, row,
  selected_points, shift, short_bar, tenths, three_stops,
}

test "a midpoint is dragged between its stops, and snaps to the center" {
  var editor = editor_of(three_stops, short_bar)
  editor.press(:bar, vec2(125.0, 82.0))
  path: List<(F64, Midpoint)> = [(110.0, 0.2), (128.0, 0.5), (0.0, 0.05), (190.0, 0.95)]
  for (x, expected) in path {
    editor.drag(vec2(x, each(82.0, 300.0)))
    expect editor.ramp.markers[0].stop.midpoint == expected
  }

  expect editor.release() == :committed and points(editor.ramp) == three_stops
}

test "a midpoint comes back exactly, and snaps to exactly half, though its position is rounded" {
  var editor = editor_of([(0, 1.0), (0.333333333, 2.0)], short_bar)
  editor.ramp.set_midpoint(ids([0]), 0.123456788)
  start = editor.handles(:bar)[2].point
  editor.press(:bar, start)
  editor.drag(vec2(117.0, start.y))
  expect editor.ramp.markers[0].stop.midpoint == 0.5
  editor.drag(start)
  expect editor.release() == :handled and editor.ramp.markers[0].stop.midpoint == 0.123456788
}

test "a midpoint that's already in the last 5% isn't pulled out, and goes no further in" {
  var editor = editor_of([(0, 1.0), (1, 2.0)], short_bar)
  cases: List<(Midpoint, Key, F64)> = [(0.02, :left, 0.0), (0.98, :right, 300.0)]
  (midpoint, key, x) = each(cases)
  editor.ramp.set_midpoint(ids([0]), midpoint)
  editor.key(:select_all)
  before = editor.ramp.markers
  editor.press(:bar, editor.handles(:bar)[2].point)
  editor.drag(vec2(x, 82.0))
  expect editor.release() == :handled and editor.key(key, alt) == :handled
  expect editor.ramp.markers == before
}

test "an anchor moves one end of a line, or the whole of a circle" {
  shape = each(Shape.all)
  var editor = editor_of(three_stops, short_bar, canvas: guide_of(shape))
  editor.press(:canvas, vec2(101.0, 101.0))
  editor.drag(vec2(111.0, 131.0))
  expect editor.release() == :committed

  end = if shape is :line { vec2(200.0, 100.0) } else { vec2(210.0, 130.0) }
  expect editor.guide(:canvas) == Guide.new(shape, vec2(110.0, 130.0), end)
  expect editor.guide(:bar) == guide_of(:line) and points(editor.ramp) == three_stops
}

test "an anchor can't be dropped on the other, and canceling puts it back" {
  shape = each(Shape.all)
  var editor = editor_of(three_stops, short_bar, canvas: guide_of(shape))
  editor.press(:canvas, vec2(200.0, 100.0))
  editor.drag(vec2(100.0, 150.0))
  editor.drag(vec2(100.0, 100.0))
  expect editor.guide(:canvas) == Guide.new(shape, vec2(100.0, 100.0), vec2(100.0, 150.0))
  editor.cancel()
  expect editor.guide(:canvas) == guide_of(shape)
}

test "an anchor can't be dropped on the other when the guide is between whole pixels" {
  var editor = editor_of(three_stops, short_bar, canvas: guide_of(:radial))
  editor.place(:canvas, Guide.new(:radial, vec2(100.2, 100.0), vec2(200.2, 100.0)))
  editor.press(:canvas, vec2(200.0, 100.0))
  editor.drag(vec2(150.0, 100.0))
  editor.drag(vec2(100.0, 100.0))
  editor.release()
  expect (editor.guide(:canvas)?.length() else 0.0).round() == 50.0
}

test "an anchor follows the pointer unless that's within half a pixel of the other" (
  shape: Shape,
  x: i16,
  y: i16,
) {
  start = vec2(F64(x), F64(y)) * 0.1
  guide = Guide.new(shape, start, start + vec2(60.0, 80.0))
  var editor = editor_of(three_stops, short_bar, canvas: guide_of(shape))
  editor.place(:canvas, guide)
  is_start_held = shape is :line and each(false, true)
  (held, other) = if is_start_held { (guide.start, guide.end) } else { (guide.end, guide.start) }
  gap = each(0.0, 1e-9, 0.49, 0.51)
  editor.press(:canvas, held)
  editor.drag(other + vec2(gap, 0.0))
  moved = editor.guide(:canvas) else panic("it's still shown")
  expect distance(moved.start, moved.end).is_near(if gap < 0.5 { 100.0 } else { gap }, 1e-6)
}

test "a guide that's already under half a pixel can be moved, or pulled out and put back" {
  guide = Guide.new(:radial, vec2(100.2, 100.0), vec2(100.3, 100.0))
  var editor = editor_of(three_stops, short_bar, canvas: guide_of(:radial))
  editor.place(:canvas, guide)
  start = each(guide.start, guide.end)
  editor.press(:canvas, start)
  editor.drag(start + vec2(F64(each(3..40)), 0.0))
  expect editor.guide(:canvas) != guide
  editor.drag(start)
  expect editor.guide(:canvas) == guide
}

test "a drag carries on through a zoom, and waits while its surface is hidden" {
  var editor = editor_of(three_stops, short_bar)
  editor.press(:bar, vec2(150.0, row))
  editor.place(:bar, none)
  expect editor.drag(vec2(170.0, row)) == :ignored and points(editor.ramp) == three_stops
  editor.place(:bar, Guide.new(:line, vec2(0.0, 100.0), vec2(1000.0, 100.0)))
  editor.drag(vec2(700.0, row))
  expect editor.release() == :committed and points(editor.ramp)[1] == (0.7, 10.0)
}

test "an anchor's drag overrides a new guide, but doesn't show a hidden one again" {
  var editor = editor_of(three_stops, short_bar, canvas: guide_of(:line))
  editor.press(:canvas, vec2(200.0, 100.0))
  editor.place(:canvas, guide_of(:conic))
  editor.drag(vec2(250.0, 100.0))
  expect editor.guide(:canvas) == Guide.new(:line, vec2(100.0, 100.0), vec2(250.0, 100.0))
  editor.place(:canvas, none)
  editor.cancel()
  expect editor.guide(:canvas) is none
}

test "tab walks the stops, and lets focus go at either end" {
  var editor = editor_of(three_stops, short_bar)
  for id in 0..3 {
    expect editor.key(:tab) == :handled and editor.selection == ids([id])
  }

  expect editor.key(:tab) == :ignored
  expect editor.key(:escape) == :handled and editor.key(each(:escape, :left, :delete)) == :ignored
  for id in reverse 0..3 {
    expect editor.key(:tab, shift) == :handled and editor.selection == ids([id])
  }

  expect editor.key(:tab, shift) == :ignored
}

test "tab goes on from a group's outer ends, and passes over the stops inside it" {
  var editor = editor_of([(0, 0.0), (0.25, 25.0), (0.5, 50.0), (0.75, 75.0), (1, 100.0)], short_bar)
  editor.select(ids([1, 3]))
  (modifiers, next) = each((Modifiers {}, 4), (shift, 0))
  expect editor.key(:tab, modifiers) == :handled and editor.selection == ids([next])
}

test "keys nudge a stop or its midpoint, and send it to an end" {
  var editor = editor_of(three_stops, short_bar)
  click(edit editor, 150.0)
  expect editor.key(:right, shift) == :committed and editor.key(:left) == :committed
  expect editor.key(:left, alt) == :committed
  expect editor.ramp.stops()[1] == Stop<F64> { position: 0.59, value: 10.0, midpoint: 0.49 }

  editor.key(:home)
  expect points(editor.ramp) == [(0, 0.0), (0, 10.0), (1, 40.0)]
  editor.key(:end)
  expect points(editor.ramp) == [(0, 0.0), (1, 10.0), (1, 40.0)] and editor.key(:right) == :handled
}

test "shift with alt takes a midpoint a large step, and home moves the stop even with alt" {
  var editor = editor_of(abc)
  editor.select(ids([1]))
  expect editor.key(:right, Modifiers { shift: true, alt: true }) == :committed
  expect editor.ramp.stops()[1] == Stop<F64> { position: 0.5, value: 50.0, midpoint: 0.6 }
  editor.key(:home, alt)
  expect points(editor.ramp) == [(0, 0.0), (0, 50.0), (1, 100.0)]
  expect editor.ramp.stops()[1].midpoint == 0.6 and editor.steps_to_undo() == 2
}

test "insert adds at the next midpoint, and delete leaves two stops" {
  var editor = editor_of([(0, 0.0), (1, 8.0)], short_bar)
  click(edit editor, each(100.0, 200.0))
  expect editor.key(:delete) == :handled
  expect editor.key(:insert) == :committed and points(editor.ramp)[1] == (0.5, 4.0)
  expect editor.key(:delete) == :committed and points(editor.ramp) == [(0, 0.0), (1, 8.0)]
}

test "insert follows a midpoint that's off center, and adds to a stack" {
  var editor = editor_of([(0, 0.0), (0.5, 10.0), (0.5, 20.0), (1, 40.0)], short_bar)
  editor.ramp.set_midpoint(ids([0, 2]), 0.2)
  cases: List<(List<Int>, (Position, F64))> = [
    ([0], (0.1, 5.0)),
    ([1], (0.5, 20.0)),
    ([0, 2], (0.6, 30.0)),
    ([3], (0.6, 30.0)),
  ]

  (selected, expected) = each(cases)
  editor.select(ids(selected))
  expect editor.key(:insert) == :committed and editor.selection == ids([4])
  expect selected_points(editor) == [expected]
}

test "reverse takes a selected group, or else the whole ramp" {
  var editor = editor_of([(0, 1.0), (0.2, 2.0), (0.6, 3.0)], short_bar)
  expect editor.key(:reverse) == :committed
  expect points(editor.ramp) == [(0.4, 3.0), (0.8, 2.0), (1, 1.0)]
  editor.key(:select_all)
  editor.key(:reverse)
  expect points(editor.ramp) == [(0.4, 1.0), (0.6, 2.0), (1, 3.0)]
}

test "reverse takes the whole ramp if just one stop is selected, and two stops are a group" {
  var editor = editor_of([(0, 1.0), (0.2, 2.0), (0.6, 3.0)], short_bar)
  editor.select(ids([1]))
  expect editor.key(:reverse) == :committed and editor.selection == ids([1])
  expect points(editor.ramp) == [(0.4, 3.0), (0.8, 2.0), (1, 1.0)]
  editor.select(ids([0, 1]))
  editor.key(:reverse)
  expect points(editor.ramp) == [(0.4, 3.0), (0.8, 1.0), (1, 2.0)]
}

test "during a drag, only escape does anything" {
  var editor = editor_of(three_stops, short_bar)
  editor.press(:bar, vec2(150.0, row))
  editor.drag(vec2(170.0, row))
  key = each(Key.all)
  expect editor.key(key) == :handled and editor.is_dragging() == (key != :escape)
  expect points(editor.ramp)[1] == (if key == :escape { 0.5 } else { 0.7 }, 10.0)
}

test "a value that's set during a drag isn't lost" {
  var editor = editor_of(three_stops, short_bar)
  editor.press(:bar, vec2(150.0, row))
  editor.drag(vec2(170.0, row))
  editor.set_value(99.0)
  expect editor.drag(vec2(180.0, row)) == :ignored and editor.cancel() == :ignored
  expect editor.selected().map(marker => marker.stop) == [Stop<F64> { position: 0.7, value: 99.0 }]
}

test "a new ramp or a new selection during a drag ends it, so the next move can't wipe it out" {
  var editor = editor_of(three_stops, short_bar)
  earlier = ramp_of([(0.1, 1.0), (0.3, 2.0)])
  editor.press(:bar, vec2(150.0, row))
  editor.drag(vec2(170.0, row))
  if each(true, false) { editor.set_ramp(earlier) } else { editor.select(ids([0])) }
  expected = editor

  expect editor.drag(vec2(180.0, row)) == :ignored
  expect editor.cancel() == :ignored and editor.release() == :ignored
  expect editor.ramp.markers == expected.ramp.markers and editor.selection == expected.selection
}

test "a list that echoes the selection leaves the drag running, even while it's torn off" {
  var editor = editor_of(abc)
  editor.press(:bar, vec2(200.0, 68.0))
  expect editor.select(ids([1])) == :handled and editor.is_dragging()
  editor.drag(vec2(200.0, 200.0))
  expect editor.select(ids([])) == :handled and editor.set_value(7.0) == :handled
  expect editor.is_tearing_off()
  editor.drag(vec2(200.0, 68.0))
  expect editor.release() == :handled and editor.selection == ids([1])
  expect editor.ramp.markers == ramp_of(abc).markers
}

test "selecting another stop ends the drag where it is" {
  var editor = editor_of(abc)
  editor.press(:bar, vec2(200.0, 68.0))
  editor.drag(vec2(300.0, 68.0))
  expect editor.select(ids([0])) == :committed and not editor.is_dragging()
  expect points(editor.ramp)[1] == (0.75, 50.0)
}

test "a stop that's removed because the app selected during its drag is reported" {
  var editor = editor_of(three_stops, short_bar)
  editor.press(:bar, vec2(150.0, row))
  editor.drag(vec2(150.0, 300.0))
  responses = [editor.select(ids([0])), editor.release()]
  expect points(editor.ramp) == [(0, 0.0), (1, 40.0)] and responses == [:committed, :ignored]
}

test "each of the app's calls reports a guide that was being dragged, and no empty edit" {
  var editor = editor_of(three_stops, short_bar, canvas: guide_of(:line))
  has_moved = each(false, true)
  editor.press(:canvas, vec2(200.0, 100.0))
  if has_moved { editor.drag(vec2(250.0, 100.0)) }
  response = match each(0..3) {
    0 => editor.select(ids([0]))
    1 => {
      // With nothing selected, it leaves the drag for the release to report.
      expect editor.set_value(99.0) == :handled
      editor.release()
    }
    else => editor.set_ramp(ramp_of([(0.1, 1.0), (0.3, 2.0)]))
  }

  expect response == if has_moved { :committed } else { :handled }
}

test "a new value is committed, and a selection or a new ramp isn't, unless it ends an edit" {
  var editor = editor_of(three_stops, short_bar)
  earlier = editor.ramp
  expect editor.select(ids([1])) == :handled and editor.set_value(99.0) == :committed
  expect editor.set_ramp(earlier) == :handled
  editor.press(:bar, vec2(125.0, row))
  expect editor.set_ramp(earlier) == :committed
}

test "a new ramp keeps only the selected stops that still exist" {
  var editor = editor_of(three_stops, short_bar)
  saved = editor.ramp
  click(edit editor, 125.0)
  editor.select(ids([0, 3, 77]))
  expect editor.selection == ids([0, 3])
  editor.set_ramp(saved)
  expect points(editor.ramp) == three_stops and editor.selection == ids([0])
}
