// The terms that the editor's claims use, and those in proved.stet. None of this is ever run.
//
// Several look like the code that they check. Keep them apart from it, or one slip would change
// both.

part of editors

spec fn are_in_ramp<T: Owned + Copy>(ids: Set<StopId>, ramp: Ramp<T>) -> Bool {
  every id: StopId {
    if ids.has(id) { ramp.has_stop(id) }
  }
}

pub spec fn Editor.has_selected(self, ids: Set<StopId>) -> Bool {
  every marker in @ramp.markers { @selection.has(marker.id) == ids.has(marker.id) }
}

// They have exactly the same stops, selection and guides.
pub spec fn Editor.looks_like(self, other: Editor<T>) -> Bool {
  identical(@ramp, other.ramp)
    and @has_selected(other.selection)
    and identical(@bar, other.bar)
    and identical(@canvas, other.canvas)
}

// The same stops are in the same order, at the same positions and with the same midpoints, and the
// canvas has the same guide.
pub spec fn Editor.is_laid_out_like(self, other: Editor<T>) -> Bool {
  (identical(@canvas, other.canvas) or @canvas == other.canvas)
    and @ramp.markers.size == other.ramp.markers.size
    and every i, marker in @ramp.markers {
      twin = other.ramp.markers[i]
      marker.id == twin.id
        and marker.stop.position == twin.stop.position
        and marker.stop.midpoint == twin.stop.midpoint
    }
}

// Nothing changes until the pointer has moved, and only a stop's drag changes the selection. Stops
// are missing from the ramp just while they're torn off.
spec fn Gesture.fits(self, ramp: Ramp<T>, selection: Set<StopId>) -> Bool {
  is_selection_kept = identical(selection, @grabbed.selection)
  is_torn_off = @held is :stop(held) and held.is_torn_off
  (@has_moved or (identical(ramp, @grabbed.ramp) and is_selection_kept))
    and is_torn_off == (ramp.markers.size < @grabbed.ramp.markers.size)
    and if @held is :stop(held) { @grabbed.selection.has(held.id) } else { is_selection_kept }
}

pub spec fn Editor.is_holding(self, part: Part) -> Bool {
  gesture = @gesture else return false
  match gesture.held {
    :stop(held) => part == :stop(held.id) and @selection.has(held.id)
    :stretch(held) => part == :stretch(held.end)
    :midpoint(held) => part == :midpoint(held.id)
    :anchor(held) => part == :anchor(held.anchor)
  }
}

// What a drag was given by its press, which no move changes, and what it has done that no move
// undoes.
pub spec fn Editor.is_same_drag(self, earlier: Editor<T>) -> Bool {
  now = @gesture else return earlier.gesture is none
  was = earlier.gesture else return false
  identical(@metrics, earlier.metrics)
    and identical(@bar, earlier.bar)
    and (was.held is :anchor(_) or identical(@canvas, earlier.canvas))
    and identical(now, Gesture { ..was, held: now.held, has_moved: now.has_moved })
    and (now.has_moved or identical(self, earlier))
    and match was.held {
      :stop(held) => now.held is :stop(now_held)
        and now_held.id == held.id
        and now_held.grip.origin == held.grip.origin
        and identical(now_held.grip.pressed, held.grip.pressed)
        and (now_held.grip.has_been_away or not held.grip.has_been_away)
      :midpoint(_) => now.held is :midpoint(_)
      :stretch(_) => now.held is :stretch(_)
      :anchor(held) => now.held is :anchor(now_held)
        and now_held.anchor == held.anchor
        and identical(now_held.original, held.original)
        and identical(now_held.grabbed_at, held.grabbed_at)
        and (earlier.canvas is none or @canvas is not none)
    }
}

// It's none for a move that doesn't count.
spec fn Editor.spot_of_move(self, point: Point) -> Spot? {
  gesture = try @gesture
  is_anchor_left_behind = gesture.held is :anchor(held)
    and not distance(held.grabbed_at, point_of(held.original, held.anchor))
      < @metrics.drag_threshold
  is_shake = not gesture.has_moved
    and distance(gesture.pressed_at, point) < @metrics.drag_threshold
    and not is_anchor_left_behind
  if is_shake { none } else { @guide(gesture.surface)?.locate(point) }
}

// Whether a drag from start to end takes a stop away from the bar, or none if it's too short to be
// a drag, or can't be measured.
pub spec fn Editor.pulls_away(self, surface: Surface, start: Point, end: Point) -> Bool? {
  guide = try @guide(surface)
  if distance(start, end) < @metrics.drag_threshold { return none }
  is_pulled_away(try guide.locate(start), try guide.locate(end), @metrics.tear_distance)
}

// What a drag of a stop or of a group's end may have done, with the pointer at this spot.
spec fn Gesture.leads_to(
  self,
  ramp: Ramp<T>,
  selection: Set<StopId>,
  pointer: Spot,
  metrics: Metrics,
) -> Bool {
  group = @grabbed.selection
  others = @grabbed.ramp.markers.filter(marker => not group.has(marker.id))
  is_kept = only_these_moved(ramp.markers, @grabbed.ramp.markers, group)
  match @held {
    :stop(held) => {
      is_away = is_pulled_away(held.grip.pressed, pointer, metrics.tear_distance)
      is_new = @grabbed.ramp.markers.size > @before.ramp.markers.size
      (held.grip.has_been_away or not is_away)
        and if is_away and others.size >= 2 {
          selection.is_empty()
            and identical(ramp.markers, if is_new { @before.ramp.markers } else { others })
        } else {
          is_kept
            and keeps_spacing(ramp.markers, @grabbed.ramp.markers, group)
            and identical(selection, group)
        }
    }
    :stretch(_) => is_kept
    :midpoint(_) | :anchor(_) => true
  }
}

spec fn Gesture.landing_without_grid(
  self,
  grip: Grip,
  layout: Layout,
  pointer: Spot,
  is_alt_down: Bool,
) -> Position {
  var moved = grip
  aim = moved.follow(layout, pointer)
  move = Move { layout, spot: pointer, is_alt_down, grid: none }
  moved.landing(move, aim, other_positions(@grabbed.ramp, @grabbed.selection), :any_line)
}

// If an anchor is held, its drag has left the ramp alone, and the canvas has the guide that the
// drag has given it, and not one from the app.
pub spec fn Editor.has_own_guide(self) -> Bool {
  gesture = @gesture else return true
  :anchor(held) = gesture.held else return true
  identical(@ramp, gesture.before.ramp)
    and @canvas is not none
    and identical(@canvas, held.dragged else held.original)
}

// The editor as canceling would leave it.
pub spec fn Editor.canceled(self) -> Editor<T> {
  gesture = @gesture else return self
  canvas: Guide? = if gesture.held is :anchor(held) and @canvas is not none {
    held.original
  } else {
    @canvas
  }

  Editor {
    ..self,
    ramp: gesture.before.ramp,
    selection: gesture.before.selection,
    canvas,
    gesture: none,
  }
}

pub spec fn Editor.would_cancel_to(self, ramp: Ramp<T>, selection: Set<StopId>) -> Bool {
  @gesture is some(gesture)
    and identical(gesture.before.ramp, ramp)
    and identical(gesture.before.selection, selection)
}

pub spec fn Editor.keeps_steps(self) -> Bool { @history.limit > 0 }

// They show the same canvas, and have the same steps to take in each direction.
pub spec fn Editor.has_same_timeline(self, other: Editor<T>) -> Bool {
  identical(@canvas, other.canvas)
    and identical(@history.past.items(), other.history.past.items())
    and identical(@history.future.items(), other.history.future.items())
    and @is_dragging() == other.is_dragging()
}

spec fn Editor.would_undo_to(self, earlier: Editor<T>) -> Bool {
  @history.past.items().last() is some(step)
    and identical(step.ramp, earlier.ramp)
    and identical(step.selected_before, earlier.selection)
    and identical(if step.guide is none { @canvas } else { step.guide }, earlier.canvas)
}
