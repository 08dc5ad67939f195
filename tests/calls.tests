// The app's calls `select`, `set_value` and `set_ramp`: when they end a drag, and what they answer.

import gradient_stops { Modifiers, Stop, StopId }
import random
import vectors { vec2 }
import ./events { random_event, send, session_editor }
import ./helpers {
  abc, editor_of, guide_of, ids, points, ramp_of, row, selected_points, short_bar, three_stops,
}

test "a value that's set during a drag isn't lost" {
  var editor = editor_of(three_stops, short_bar)
  editor.press(:bar, vec2(150.0, row))
  editor.drag(vec2(170.0, row))
  editor.set_value(99.0)
  expect editor.drag(vec2(180.0, row)) == :ignored and editor.cancel() == :ignored
  expect editor.selected().map(marker => marker.stop) == [Stop<F64> { position: 0.7, value: 99.0 }]
}

test "a new ramp or a new selection during a drag ends it, so the next move can't wipe it out" {
  var editor = editor_of(three_stops, short_bar)
  earlier = ramp_of([(0.1, 1.0), (0.3, 2.0)])
  editor.press(:bar, vec2(150.0, row))
  editor.drag(vec2(170.0, row))
  if each(true, false) { editor.set_ramp(earlier) } else { editor.select(ids([0])) }
  expected = editor

  expect editor.drag(vec2(180.0, row)) == :ignored
  expect editor.cancel() == :ignored and editor.release() == :ignored
  expect editor.ramp.markers == expected.ramp.markers and editor.selection == expected.selection
}

test "a list that echoes the selection leaves the drag running, even while it's torn off" {
  var editor = editor_of(abc)
  editor.press(:bar, vec2(200.0, 68.0))
  expect editor.select(ids([1])) == :handled and editor.is_dragging()
  editor.drag(vec2(200.0, 200.0))
  expect editor.select(ids([])) == :handled and editor.set_value(7.0) == :handled
  expect editor.is_tearing_off()
  editor.drag(vec2(200.0, 68.0))
  expect editor.release() == :handled and editor.selection == ids([1])
  expect editor.ramp.markers == ramp_of(abc).markers
}

test "selecting another stop ends the drag where it is" {
  var editor = editor_of(abc)
  editor.press(:bar, vec2(200.0, 68.0))
  editor.drag(vec2(300.0, 68.0))
  expect editor.select(ids([0])) == :committed and not editor.is_dragging()
  expect points(editor.ramp)[1] == (0.75, 50.0)
}

test "a stop that's removed because the app selected during its drag is reported" {
  var editor = editor_of(three_stops, short_bar)
  editor.press(:bar, vec2(150.0, row))
  editor.drag(vec2(150.0, 300.0))
  responses = [editor.select(ids([0])), editor.release()]
  expect points(editor.ramp) == [(0, 0.0), (1, 40.0)] and responses == [:committed, :ignored]
}

test "each of the app's calls reports a guide that was being dragged, and no empty edit" {
  var editor = editor_of(three_stops, short_bar, canvas: guide_of(:line))
  has_moved = each(false, true)
  editor.press(:canvas, vec2(200.0, 100.0))
  if has_moved { editor.drag(vec2(250.0, 100.0)) }
  response = match each(0..3) {
    0 => editor.select(ids([0]))
    1 => {
      // With nothing selected, it leaves the drag for the release to report.
      expect editor.set_value(99.0) == :handled
      editor.release()
    }
    else => editor.set_ramp(ramp_of([(0.1, 1.0), (0.3, 2.0)]))
  }

  expect response == if has_moved { :committed } else { :handled }
}

test "a new value is committed, and a selection or a new ramp isn't, unless it ends an edit" {
  var editor = editor_of(three_stops, short_bar)
  earlier = editor.ramp
  expect editor.select(ids([1])) == :handled and editor.set_value(99.0) == :committed
  expect editor.set_ramp(earlier) == :handled
  editor.press(:bar, vec2(125.0, row))
  expect editor.set_ramp(earlier) == :committed
}

test "a ramp that ends a drag is committed, whether or not it's the editor's own" {
  var editor = editor_of(abc)
  editor.press(:bar, vec2(200.0, 68.0))
  editor.drag(vec2(300.0, 68.0))
  if each(true, false) {
    expect editor.set_ramp(editor.ramp) == :committed and selected_points(editor) == [(0.75, 50.0)]
  } else {
    expect editor.set_ramp(ramp_of([(0, 1.0), (1, 2.0)])) == :committed
  }

  expect editor.steps_to_undo() == 2 and editor.release() == :ignored
}

test "a ramp is committed after a press that added a stop" {
  var editor = editor_of(abc)
  editor.press(:bar, vec2(100.0, 50.0))
  expect editor.set_ramp(editor.ramp) == :committed and editor.steps_to_undo() == 2
}

test "a ramp is only handled after a press that changed nothing, or with no drag running" {
  var editor = editor_of(abc)
  if each(true, false) { editor.press(:bar, vec2(200.0, 68.0)) }
  ramp = each(editor.ramp, ramp_of([(0, 1.0), (1, 2.0)]))
  expect editor.set_ramp(ramp) == :handled and editor.steps_to_undo() == 1
}

test "an app that echoes the selection after every event gets what a quiet one does" (seed: u32) {
  var rng = random.new(seed), quiet = session_editor(), echoing = session_editor()
  for _ in 0..150 {
    event = random_event(edit rng, quiet, [quiet.ramp])
    modifiers = Modifiers { shift: rng.below(3) == 0 }
    expect send(edit echoing, event, modifiers) == send(edit quiet, event, modifiers)

    // A list has its own order, and may still show a stop that's torn off.
    shown = echoing.selected().map(marker => marker.id).reversed()
    gone = List
      .filled_by(10, id => StopId(id))
      .filter(id => not echoing.ramp.markers.any(marker => marker.id == id))
    expect echoing.select(Set.of(shown + gone)) == :handled
    if shown.is_empty() { expect echoing.set_value(7.0) == :handled }

    expect echoing.ramp.markers == quiet.ramp.markers and echoing.selection == quiet.selection
    expect echoing.is_dragging() == quiet.is_dragging()
  }
}
