// Long runs of events in any order, through the public interface, checked against the rules in
// NOTES.md after each one.

import gradient_stops { Guide, Marker, Modifiers, Point, Ramp, Shape, Stop }
import random
import ./events { random_event, send, session_editor }
import ./helpers { positions }

fn find(ramp: Ramp<F64>, wanted: Marker<F64>) -> Stop<F64>? {
  ramp.markers.first_where(marker => marker.id == wanted.id)?.stop
}

test "no run of events breaks a rule" (seed: u32) {
  var rng = random.new(seed), editor = session_editor()

  // What an app would have saved, if it saved after each `committed`, and kept what it passed to
  // `set_ramp`, `place` and `change_view`.
  var saved = editor.ramp, saved_guide = editor.guide(:canvas), was_placed_in_drag = false
  var history: List<Ramp<F64>> = [saved], seen = List<List<Marker<F64>>>()
  for _ in 0..150 {
    before = editor
    seen.push(before.ramp.markers)
    event = random_event(edit rng, editor, history)
    response =
      send(edit editor, event, Modifiers { shift: rng.below(3) == 0, alt: rng.below(4) == 0 })

    expect editor.ramp.markers.size >= 2
    expect positions(editor.ramp).is_sorted()
    expect editor.selected().size == editor.selection.size

    if event is :set_value(_) | :select(_) | :set_ramp(_) {
      is_idle = if event is :select(_) {
        editor.selection == before.selection
      } else {
        event is :set_value(_) and before.selection.is_empty()
      }

      expect editor.is_dragging() == (is_idle and before.is_dragging())
      if is_idle { expect response == :handled }
    }

    if event is :set_grid(divisions) {
      expect editor.grid == divisions and editor.ramp.markers == before.ramp.markers
      expect editor.is_dragging() == before.is_dragging()
    } else {
      expect editor.grid == before.grid
    }

    // Whichever call ends a drag where it is has to report what the drag did to the stops.
    is_canceled = event is :cancel | :key(:escape)
    if before.ramp.markers != saved.markers and not editor.is_dragging() and not is_canceled {
      expect response == :committed
    }

    if event is :set_ramp(ramp) { saved = ramp }
    if event is :place(:canvas, guide) {
      saved_guide = guide
      was_placed_in_drag = editor.is_dragging()
    }

    if event is :change_view(scale, shift) and saved_guide is some(guide) {
      saved_guide = Guide.new(guide.shape, guide.start * scale + shift, guide.end * scale + shift)
    }

    if response is :ignored {
      expect editor.ramp.markers == before.ramp.markers and editor.selection == before.selection
    }

    for marker in editor.ramp.markers {
      value = find(saved, marker)?.value else find(before.ramp, marker)?.value
      if event is :key(:undo | :redo) and response is :committed {
        // It goes back to a ramp that the app has seen, whatever its values were.
        expect seen.has(editor.ramp.markers)
      } else if event is :set_value(given) and editor.selection.has(marker.id) {
        expect marker.stop.value == given
      } else if value is some(kept) {
        expect marker.stop.value == kept
      } else if not before.is_tearing_off() {
        expect marker.stop.value == saved.sample(marker.stop.position)
      }
    }

    if event is :drag(_) and not before.is_tearing_off() {
      for marker in before.ramp.markers.filter(marker => not before.selection.has(marker.id)) {
        expect find(editor.ramp, marker)?.position == marker.stop.position
      }
    }

    if response is :committed {
      // A release may have moved the guide instead, and so may an undo or a redo, but any other
      // key changes the stops.
      if event is :key(key) and key is not :undo | :redo {
        expect editor.ramp.markers != saved.markers
      }

      saved = editor.ramp
      saved_guide = editor.guide(:canvas)
      was_placed_in_drag = false
      history.push(saved)
    }

    if not editor.is_dragging() {
      expect editor.ramp.markers == saved.markers

      // An anchor's drag overrides a guide that's placed during it, even if it's then canceled.
      if not was_placed_in_drag { expect editor.guide(:canvas) == saved_guide }
    }
  }
}

test "wild points, guides and views never cause a panic" (
  shape: Shape,
  start: Point,
  end: Point,
  steps: List<(Point, (F64, Point)?)>,
) {
  var editor = session_editor()
  editor.place(:canvas, Guide.new(shape, start, end) catch _ { none })
  for handle in editor.handles(:canvas) {
    editor.press(:canvas, handle.point)
    for (point, view) in steps {
      if view is some((scale, shift)) {
        editor.change_view(scale, shift) catch _ {}
      }

      editor.drag(point)
    }

    editor.cancel()
  }

  expect editor.ramp.markers == session_editor().ramp.markers
}
