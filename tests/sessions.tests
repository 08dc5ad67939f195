// The rules that hold after every event, whatever came before it, each tried on random sessions.

import gradient_stops { Editor, Guide, Marker, Modifiers, Point, Ramp, Response, Shape, Stop }
import random
import ./events { Event, random_event, send, session_editor }
import ./helpers { positions }

// What an app would have saved, if it saved after each `committed`, and kept what it passed to
// `set_ramp`, `place` and `change_view`.
data Saved { ramp: Ramp<F64>, guide: Guide?, was_placed_in_drag: Bool = false }

fn Saved.update(edit self, event: Event, response: Response, editor: Editor<F64>) {
  if event is :set_ramp(ramp) { @ramp = ramp }
  if event is :place(:canvas, guide) {
    @guide = guide
    @was_placed_in_drag = editor.is_dragging()
  }

  if event is :change_view(scale, shift) and @guide is some(guide) {
    @guide = Guide.new(guide.shape, guide.start * scale + shift, guide.end * scale + shift)
  }

  if response is :committed {
    self = Saved { ramp: editor.ramp, guide: editor.guide(:canvas) }
  }
}

// One event of a session, with the editor and what the app has saved on either side of it.
data Turn {
  event: Event,
  response: Response,
  before: Editor<F64>,
  after: Editor<F64>,
  saved_before: Saved,
  saved_after: Saved,
}

fn session(seed: u32) -> List<Turn> {
  var rng = random.new(seed), editor = session_editor(), turns = List<Turn>()
  var saved = Saved { ramp: editor.ramp, guide: editor.guide(:canvas) }
  var committed_ramps: List<Ramp<F64>> = [editor.ramp]
  for _ in 0..150 {
    before = editor
    saved_before = saved
    event = random_event(edit rng, editor, committed_ramps)
    response =
      send(edit editor, event, Modifiers { shift: rng.below(3) == 0, alt: rng.below(4) == 0 })
    saved.update(event, response, editor)
    if response is :committed { committed_ramps.push(editor.ramp) }
    turns.push(Turn { event, response, before, after: editor, saved_before, saved_after: saved })
  }

  turns
}

fn find(ramp: Ramp<F64>, wanted: Marker<F64>) -> Stop<F64>? {
  ramp.markers.first_where(marker => marker.id == wanted.id)?.stop
}

test "there are always two stops or more, in order, and every selected stop is one of them" (
  seed: u32,
) {
  for turn in session(seed) {
    expect turn.after.ramp.markers.size >= 2
    expect positions(turn.after.ramp).is_sorted()
    expect turn.after.selected().size == turn.after.selection.size
  }
}

test "an event that's ignored leaves the stops and the selection alone" (seed: u32) {
  for Turn { response, before, after, .. } in session(seed) {
    if response is :ignored {
      expect after.ramp.markers == before.ramp.markers and after.selection == before.selection
    }
  }
}

test "select, set_value and set_ramp end any drag, unless they have nothing to do" (seed: u32) {
  for Turn { event, response, before, after, .. } in session(seed) {
    is_idle = match event {
      :select(_) => after.selection == before.selection
      :set_value(_) => before.selection.is_empty()
      :set_ramp(_) => false
      else => continue
    }

    expect after.is_dragging() == (is_idle and before.is_dragging())
    if is_idle { expect response == :handled }
  }
}

test "only set_grid changes the grid, and it moves no stop and ends no drag" (seed: u32) {
  for Turn { event, before, after, .. } in session(seed) {
    if event is :set_grid(divisions) {
      expect after.grid == divisions and after.ramp.markers == before.ramp.markers
      expect after.is_dragging() == before.is_dragging()
    } else {
      expect after.grid == before.grid
    }
  }
}

test "a drag never moves a stop that isn't selected" (seed: u32) {
  for Turn { event, before, after, .. } in session(seed) {
    if event is not :drag(_) or before.is_tearing_off() { continue }
    for marker in before.ramp.markers.filter(marker => not before.selection.has(marker.id)) {
      expect find(after.ramp, marker)?.position == marker.stop.position
    }
  }
}

test "a stop keeps its value until it's given one, and a new stop takes the ramp's" (seed: u32) {
  for Turn { event, response, before, after, saved_before, .. } in session(seed) {
    // The next test has these.
    if event is :key(:undo | :redo) and response is :committed { continue }

    known = if event is :set_ramp(ramp) { ramp } else { saved_before.ramp }
    for marker in after.ramp.markers {
      value = find(known, marker)?.value else find(before.ramp, marker)?.value
      if event is :set_value(given) and after.selection.has(marker.id) {
        expect marker.stop.value == given
      } else if value is some(kept) {
        expect marker.stop.value == kept
      } else if not before.is_tearing_off() {
        expect marker.stop.value == known.sample(marker.stop.position)
      }
    }
  }
}

test "undo and redo only lead to stops that the app has seen" (seed: u32) {
  var seen = List<List<Marker<F64>>>()
  for Turn { event, response, before, after, .. } in session(seed) {
    seen.push(before.ramp.markers)
    if event is :key(:undo | :redo) and response is :committed {
      expect seen.has(after.ramp.markers)
    }
  }
}

test "whichever call ends a drag where it is reports what the drag did to the stops" (seed: u32) {
  for Turn { event, response, before, after, saved_before, .. } in session(seed) {
    is_unsaved = before.ramp.markers != saved_before.ramp.markers
    is_canceled = event is :cancel | :key(:escape)
    if is_unsaved and not after.is_dragging() and not is_canceled { expect response == :committed }
  }
}

// An undo or a redo may have moved the guide instead.
test "any other key than undo or redo is only committed if it changes the stops" (seed: u32) {
  for Turn { event, response, after, saved_before, .. } in session(seed) {
    if response is :committed and event is :key(key) and key is not :undo | :redo {
      expect after.ramp.markers != saved_before.ramp.markers
    }
  }
}

test "between drags, the editor has the stops and the guide that the app has saved" (seed: u32) {
  for Turn { after, saved_after, .. } in session(seed) {
    if after.is_dragging() { continue }
    expect after.ramp.markers == saved_after.ramp.markers

    // An anchor's drag overrides a guide that's placed during it, even if it's then canceled.
    if not saved_after.was_placed_in_drag { expect after.guide(:canvas) == saved_after.guide }
  }
}

test "wild points, guides and views never cause a panic" (
  shape: Shape,
  start: Point,
  end: Point,
  moves: List<(Point, (F64, Point)?)>,
) {
  var editor = session_editor()
  editor.place(:canvas, Guide.new(shape, start, end) catch _ { none })
  for handle in editor.handles(:canvas) {
    editor.press(:canvas, handle.point)
    for (point, view) in moves {
      if view is some((scale, shift)) {
        editor.change_view(scale, shift) catch _ {}
      }

      editor.drag(point)
    }

    editor.cancel()
  }

  expect editor.ramp.markers == session_editor().ramp.markers
}
