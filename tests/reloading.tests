// Which stops stay selected when the app gives the editor a ramp, as after saving and reloading it.

import gradient_stops { Editor, Modifiers, Ramp, Stop }
import random
import vectors { vec2 }
import ./events { random_event, send, session_editor }
import ./helpers {
  abc, click, editor_of, ids, mix, points, selected_points, short_bar, three_stops,
}

fn reloaded(editor: Editor<F64>) -> Ramp<F64> { Ramp<F64>.new(editor.ramp.stops(), mix) }

test "a new stop stays selected through a reload, and through undoing and redoing that" {
  var editor = editor_of([(0, 0.0), (1, 100.0)])
  editor.press(:bar, vec2(100.0, 50.0))
  editor.release()
  expect editor.set_ramp(reloaded(editor)) == :handled and selected_points(editor) == [(0.25, 25.0)]
  editor.set_value(7.0)
  expect points(editor.ramp) == [(0, 0.0), (0.25, 7.0), (1, 100.0)] and editor.steps_to_undo() == 3
  for _ in 0..2 { editor.key(:undo) }
  expect selected_points(editor) == [(0.25, 25.0)]
  editor.key(:redo)
  expect selected_points(editor) == [(0.25, 25.0)]
}

test "a reload keeps the selection's place in a stack, and other positions keep it by id" {
  var editor = editor_of([(0, 0.0), (0.5, 10.0), (0.5, 90.0), (1, 100.0)])
  editor.select(ids([1]))
  editor.key(:reverse)
  editor.set_ramp(reloaded(editor))
  expect points(editor.ramp) == [(0, 100.0), (0.5, 90.0), (0.5, 10.0), (1, 0.0)]
  expect selected_points(editor) == [(0.5, 10.0)]

  var moved = editor.ramp
  moved.move(editor.selection, 0.3)
  editor.set_ramp(moved)
  expect selected_points(editor) == [(0.8, 10.0)]
}

test "a ramp with the same positions keeps the selection in place, whatever its ids and values" {
  var editor = editor_of(abc), reversed = editor.ramp
  reversed.reverse()
  editor.select(ids([0]))
  editor.set_ramp(reversed)
  expect selected_points(editor) == [(0, 100.0)]
}

test "a new ramp keeps only the selected stops that still exist" {
  var editor = editor_of(three_stops, short_bar)
  saved = editor.ramp
  click(edit editor, 125.0)
  editor.select(ids([0, 3, 77]))
  expect editor.selection == ids([0, 3])
  editor.set_ramp(saved)
  expect points(editor.ramp) == three_stops and editor.selection == ids([0])
}

fn stops_and_selection(editor: Editor<F64>) -> List<(Stop<F64>, Bool)> {
  editor.ramp.markers.map(marker => (marker.stop, editor.selection.has(marker.id)))
}

test "saving the stops and loading them back never changes which are selected" (seed: u32) {
  var rng = random.new(seed), editor = session_editor()
  for _ in 0..150 {
    event = random_event(edit rng, editor, [session_editor().ramp])
    _ = send(edit editor, event, Modifiers { shift: rng.below(3) == 0 })
    if rng.below(5) > 0 { continue }

    before = stops_and_selection(editor)
    editor.set_ramp(Ramp<F64>.new(editor.ramp.stops(), mix))
    expect stops_and_selection(editor) == before
  }
}
