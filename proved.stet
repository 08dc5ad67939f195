// Rules about several calls, each as a function that makes them. This file is only here for its
// proofs, and the package's users can't import it.

import ./core/editors { Editor, Key, Modifiers, Response, Surface }
import ./core/guides { Point }
import ./core/ramps { GroupEnd, Ramp, StopId, keeps_spacing, only_these_moved }

pub fn reverse_twice<T: Owned + Copy>(edit ramp: Ramp<T>) {
  claim identical(ramp.markers, old ramp.markers)

  ramp.reverse()
  ramp.reverse()
}

pub fn reverse_group_twice<T: Owned + Copy>(edit ramp: Ramp<T>, ids: Set<StopId>) {
  claim identical(ramp.markers, old ramp.markers)

  ramp.reverse_group(ids)
  ramp.reverse_group(ids)
}

pub fn press_reverse_twice<T: Owned + Copy>(edit editor: Editor<T>) {
  claim identical(editor.ramp.markers, old editor.ramp.markers)

  editor.key(:reverse)
  editor.key(:reverse)
}

// Saves the stops, and loads them straight back.
pub fn reload<T: Owned + Copy>(edit editor: Editor<T>, take blend: fn(T, T, F64) -> T) {
  claim editor.ramp.markers.size == old editor.ramp.markers.size
  claim every i, was in old editor.ramp.markers {
    now = editor.ramp.markers[i]
    identical(now.stop, was.stop)
      and editor.selection.has(now.id) == (old editor.selection).has(was.id)
  }

  editor.set_ramp(Ramp<T>.new(editor.ramp.stops(), blend) catch _ { panic("it had two stops") })
}

// Presses on a stop, takes the pointer along any path to the end, and lets go. Returns the stops
// that were held.
pub fn drag_and_drop<T: Owned + Copy>(
  edit editor: Editor<T>,
  surface: Surface,
  start: Point,
  modifiers: Modifiers,
  path: [(Point, Modifiers)],
  end: Point,
  last_modifiers: Modifiers,
) -> Set<StopId> {
  require not editor.is_dragging()
  require editor.target(surface, start) is :grab(:stop(id))
    and not (modifiers.shift and editor.selection.has(id))

  spec before = old editor.ramp.markers

  claim if (old editor).pulls_away(surface, start, end) is some(is_away) {
    others = before.filter(marker => not result.has(marker.id))
    if is_away and others.size >= 2 {
      identical(editor.ramp.markers, others)
    } else {
      only_these_moved(editor.ramp.markers, before, result)
        and keeps_spacing(editor.ramp.markers, before, result)
    }
  }

  editor.press(surface, start, modifiers)
  spec pressed = editor
  group = editor.selection
  for (point, held) in path {
    invariant editor.is_same_drag(pressed)

    editor.drag(point, held)
  }

  editor.drag(end, last_modifiers)
  editor.release()
  group
}

// Presses on a stop, takes the pointer along any path to a point that's away from the bar, brings
// it back along any other to where it pressed, and lets go. The app may echo the selection
// after every event.
pub fn drag_away_and_back<T: Owned + Copy>(
  edit editor: Editor<T>,
  surface: Surface,
  start: Point,
  modifiers: Modifiers,
  path: [(Point, Modifiers)],
  away: Point,
  way_back: [(Point, Modifiers)],
  last_modifiers: Modifiers,
  is_echoed: Bool,
) -> Response {
  require not editor.is_dragging()
  require editor.target(surface, start) is :grab(:stop(id))
    and not (modifiers.shift and editor.selection.has(id))

  claim if (old editor).pulls_away(surface, start, away) == true {
    identical(editor.ramp.markers, old editor.ramp.markers) and result is :handled
  }

  editor.press(surface, start, modifiers)
  if is_echoed { echo(edit editor) }
  spec pressed = editor
  for (point, held) in path {
    invariant editor.is_same_drag(pressed)

    editor.drag(point, held)
    if is_echoed { echo(edit editor) }
  }

  editor.drag(away, modifiers)
  if is_echoed { echo(edit editor) }
  spec pulled_away = editor
  for (point, held) in way_back {
    invariant editor.is_same_drag(pulled_away)

    editor.drag(point, held)
    if is_echoed { echo(edit editor) }
  }

  editor.drag(start, last_modifiers)
  if is_echoed { echo(edit editor) }
  response = editor.release()
  if is_echoed { echo(edit editor) }
  response
}

fn echo<T: Owned + Copy>(edit editor: Editor<T>) {
  claim identical(editor, old editor)

  editor.select(editor.selection)
}

// Moves the pointer with alt down. Returns an editor that had the same move, without a grid.
pub fn drag_with_alt<T: Owned + Copy>(
  edit editor: Editor<T>,
  point: Point,
  shift: Bool,
) -> Editor<T> {
  claim identical(editor.ramp, result.ramp)

  var plain = editor
  plain.set_grid(none) catch _ { panic("none is accepted") }
  plain.drag(point, Modifiers { shift, alt: true })
  editor.drag(point, Modifiers { shift, alt: true })
  plain
}

// Moves the pointer while it holds a group's end. Returns an editor that had the same move, without
// a grid.
pub fn stretch_with_grid<T: Owned + Copy>(
  edit editor: Editor<T>,
  end: GroupEnd,
  point: Point,
  modifiers: Modifiers,
) -> Editor<T> {
  proved require editor.is_holding(:stretch(end))
  claim editor.ramp.is_stack(editor.selection) == result.ramp.is_stack(result.selection)

  var plain = editor
  plain.set_grid(none) catch _ { panic("none is accepted") }
  plain.drag(point, modifiers)
  editor.drag(point, modifiers)
  plain
}

pub type DragEvent = move(Point, Modifiers) | change_view(F64, Point) | set_grid(Int?)

// Presses, moves the pointer and changes the view and the grid in any order, and cancels. Returns
// an editor that saw the same changes, and nothing of the pointer, or none if the press began no
// drag.
pub fn drag_through_views_then_cancel<T: Owned + Copy>(
  edit editor: Editor<T>,
  surface: Surface,
  start: Point,
  modifiers: Modifiers,
  events: [DragEvent],
) -> Editor<T>? {
  require not editor.is_dragging()
  claim identical(editor.ramp, old editor.ramp)
  claim if result is some(untouched) { identical(editor, untouched) }
  claim if result is not none and events.all(event => event is :move(_, _)) {
    identical(editor, old editor)
  }

  var untouched = editor
  editor.press(surface, start, modifiers)
  if not editor.is_dragging() { return none }

  for event in events {
    invariant editor.is_dragging() and identical(editor.canceled(), untouched)
    invariant if events.all(each => each is :move(_, _)) { identical(untouched, old editor) }

    match event {
      :move(point, held) => editor.drag(point, held)
      :change_view(scale, shift) => {
        editor.change_view(scale, shift) catch _ { continue }
        untouched.change_view(scale, shift) catch _ { return untouched }
      }
      :set_grid(divisions) => {
        editor.set_grid(divisions) catch _ { continue }
        untouched.set_grid(divisions) catch _ { return untouched }
      }
    }
  }

  editor.cancel()
  untouched
}

pub type Call<T: Owned + Copy> =
  | press(Surface, Point, Modifiers)
  | drag(Point, Modifiers)
  | release
  | cancel
  | key(Key, Modifiers)
  | select(Set<StopId>)
  | set_value(T)
  | set_ramp(Ramp<T>)

// Makes any of the calls that give an answer. What an app has saved is the gradient as canceling
// would leave it, so only a call that's `committed` may change that. The one exception is a ramp
// that the app supplies, and then nothing of the user's may be waiting to be saved.
pub fn answer<T: Owned + Copy>(edit editor: Editor<T>, call: Call<T>) -> Response {
  spec saved = (old editor).canceled()

  claim if result is :committed { not editor.is_dragging() }
  claim if result is not :committed {
    if call is :set_ramp(_) {
      (old editor).is_laid_out_like(saved)
    } else {
      editor.canceled().is_laid_out_like(saved)
    }
  }

  match call {
    :press(surface, point, modifiers) => editor.press(surface, point, modifiers)
    :drag(point, modifiers) => editor.drag(point, modifiers)
    :release => editor.release()
    :cancel => editor.cancel()
    :key(key, modifiers) => editor.key(key, modifiers)
    :select(ids) => editor.select(ids)
    :set_value(value) => editor.set_value(value)
    :set_ramp(ramp) => editor.set_ramp(ramp)
  }
}

// Undoes as many as `count` steps, and then redoes as many as it undid.
// allow(deep-input): it's only proved, and never run.
pub fn undo_then_redo<T: Owned + Copy>(edit editor: Editor<T>, count: Size) {
  claim terminates
  claim identical(editor.ramp, old editor.ramp)
  claim editor.has_same_timeline(old editor)

  if count == 0 or editor.key(:undo) is not :committed { return }
  undo_then_redo(edit editor, count - 1)
  editor.key(:redo)
}

// This and the next three make an edit that joins no run, and undo it. Those that return a Bool say
// whether there was an edit.
pub fn key_then_undo<T: Owned + Copy>(
  edit editor: Editor<T>,
  key: Key,
  modifiers: Modifiers,
) -> Bool {
  proved require editor.keeps_steps() and key is not :undo | :redo
  claim if result { editor.looks_like(old editor) }

  editor.close_run()
  if editor.key(key, modifiers) is not :committed { return false }
  editor.key(:undo)
  true
}

pub fn set_value_then_undo<T: Owned + Copy>(edit editor: Editor<T>, value: T) -> Bool {
  proved require editor.keeps_steps()
  claim if result { editor.looks_like(old editor) }

  editor.close_run()
  if editor.set_value(value) is not :committed { return false }
  editor.key(:undo)
  true
}

pub fn set_ramp_then_undo<T: Owned + Copy>(edit editor: Editor<T>, ramp: Ramp<T>) {
  proved require editor.keeps_steps()
  claim editor.looks_like(old editor)

  editor.set_ramp(ramp)
  editor.key(:undo)
}

pub fn drag_then_undo<T: Owned + Copy>(
  edit editor: Editor<T>,
  surface: Surface,
  start: Point,
  modifiers: Modifiers,
  path: [(Point, Modifiers)],
) -> Bool {
  proved require editor.keeps_steps() and not editor.is_dragging()
  claim if result { editor.looks_like(old editor) }

  editor.press(surface, start, modifiers)
  if not editor.is_dragging() { return false }

  for (point, held) in path {
    invariant editor.is_dragging() and identical(editor.canceled(), old editor)
    invariant editor.has_own_guide()

    editor.drag(point, held)
  }

  // No guide holds a NaN, but the prover can't tell.
  if editor.guide(:canvas) != editor.guide(:canvas) { panic("a guide equals itself") }
  if editor.release() is not :committed { return false }
  editor.key(:undo)
  true
}
