// Rules about several calls, each as a function that makes them. This file is only here for its
// proofs, and the package's users can't import it.

import ./core/editors { Editor, Modifiers, Surface }
import ./core/guides { Point }
import ./core/ramps { Ramp, StopId }

pub fn reverse_twice<T: Owned + Copy>(edit ramp: Ramp<T>) {
  claim identical(ramp.markers, old ramp.markers)

  ramp.reverse()
  ramp.reverse()
}

pub fn reverse_group_twice<T: Owned + Copy>(edit ramp: Ramp<T>, ids: Set<StopId>) {
  claim identical(ramp.markers, old ramp.markers)

  ramp.reverse_group(ids)
  ramp.reverse_group(ids)
}

// Returns whether the press began a drag.
pub fn drag_then_cancel<T: Owned + Copy>(
  edit editor: Editor<T>,
  surface: Surface,
  start: Point,
  modifiers: Modifiers,
  path: [(Point, Modifiers)],
) -> Bool {
  require not editor.is_dragging()
  claim identical(editor.ramp, old editor.ramp)
  claim if result { identical(editor.selection, old editor.selection) }

  editor.press(surface, start, modifiers)
  if not editor.is_dragging() { return false }

  for (point, held) in path {
    // No move touches the copy that the press took.
    invariant editor.would_cancel_to(old editor.ramp, old editor.selection)

    editor.drag(point, held)
  }

  editor.cancel()
  true
}
