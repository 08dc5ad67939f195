// All that happens to an anchor while it's held. Its drag moves the canvas's guide, and leaves the
// ramp alone. Meanwhile the app may change the view, place another guide or hide the canvas.

import ./guides { Guide, Point, distance, rounding_error }
import ./handles { Anchor }

// Anchors that are any closer are on the same pixel.
const min_anchor_gap = 0.5

pub type HeldAnchor {
  pub readonly anchor: Anchor,
  // The guide from before the press, which follows the view.
  pub readonly original: Guide,
  // The pixel where the anchor was at the press, which doesn't follow the view.
  pub readonly grabbed_at: Point,
  // Where the pointer last put the guide. It follows the view, and the canvas only differs from it
  // if the app has placed another since.
  pub readonly dragged: Guide? = none,
}

pub fn HeldAnchor.new(anchor: Anchor, guide: Guide) -> HeldAnchor {
  HeldAnchor { anchor, original: guide, grabbed_at: point_of(guide, anchor) }
}

// Keeps the anchor up with a pointer that has traveled this far since its press. That overrides any
// guide that the app has placed.
pub fn HeldAnchor.drag(edit self, travel: Point, edit canvas: Guide?) {
  moved = with_anchor_moved(@original, @anchor, @shift_for(travel)) else return
  @dragged = moved
  canvas = moved
}

// The anchor goes as far as the pointer has, less however far the view has carried it already.
fn HeldAnchor.shift_for(self, travel: Point) -> Point {
  shift = travel - (point_of(@original, @anchor) - @grabbed_at)
  if shift.length() < rounding_error { Point.zero() } else { shift }
}

// It's none if the guide that canceling would restore can't follow the view.
pub fn HeldAnchor.in_new_view(self, scale: F64, shift: Point) -> HeldAnchor? {
  original = try @original.in_new_view(scale, shift)
  HeldAnchor { ..self, original, dragged: @dragged?.in_new_view(scale, shift) }
}

// Whether the view has carried the anchor less than this far from where it was grabbed.
pub fn HeldAnchor.has_stayed_within(self, limit: F64) -> Bool {
  distance(@grabbed_at, point_of(@original, @anchor)) < limit
}

// Whether there's a new guide to save if the drag ends now, whoever put it there.
pub fn HeldAnchor.has_new_guide(self, canvas: Guide?) -> Bool { canvas != @original }

// If the app has replaced or hidden the guide since, nothing of the drag is left to undo.
pub fn HeldAnchor.has_last_word(self, canvas: Guide?) -> Bool {
  canvas is not none and canvas == @dragged
}

// Puts the guide back, but doesn't show a canvas that the app has hidden.
pub fn HeldAnchor.cancel(self, edit canvas: Guide?) {
  if canvas is not none { canvas = @original }
}

pub fn point_of(guide: Guide, anchor: Anchor) -> Point {
  if anchor is :start { guide.start } else { guide.end }
}

// The guide when an anchor has been dragged, or none if it would be on the other one, and closer
// than it began. A circle's center carries its rim along.
fn with_anchor_moved(grabbed: Guide, anchor: Anchor, shift: Point) -> Guide? {
  is_carried = anchor is :start and grabbed.shape is not :line
  start = if anchor is :start { grabbed.start + shift } else { grabbed.start }
  end = if anchor is :end or is_carried { grabbed.end + shift } else { grabbed.end }
  least = min(min_anchor_gap, distance(grabbed.start, grabbed.end))
  if not is_carried and distance(start, end) < least { return none }

  Guide.new(grabbed.shape, start, end) catch _ { none }
}
