// The pointer's gestures: a press, its moves, and the release or cancel that ends it.

part of editors

// What happens between a press and its release.
type Gesture<T: Owned + Copy> {
  surface: Surface,
  pressed_at: Point,
  modifiers: Modifiers,
  held: Held,
  // Before the press, and after it, which differ if it added or selected a stop.
  before: Snapshot<T>,
  grabbed: Snapshot<T>,
  has_moved: Bool = false,
}

type Held = stop(HeldStop) | stretch(HeldEnd) | midpoint(HeldMidpoint) | anchor(HeldAnchor)

pub fn Editor.is_dragging(self) -> Bool { @gesture is not none }

// Whether letting go now would remove the stops that are held.
pub fn Editor.is_tearing_off(self) -> Bool {
  claim result
    == (@gesture is some(gesture) and @ramp.markers.size < gesture.grabbed.ramp.markers.size)

  @gesture?.held is :stop(held) and held.is_torn_off
}

// Grabs a handle or adds a stop. A second press, before the first is released, does nothing.
pub fn Editor.press(
  edit self,
  surface: Surface,
  point: Point,
  modifiers: Modifiers = Modifiers {},
) -> ignorable Response {
  spec target = (old self).target(surface, point)
  spec is_heard = old @gesture is none and (old self).guide(surface)?.locate(point) is not none

  claim if target is not :add(_) { identical(@ramp, old @ramp) }
  claim if not is_heard or target is :nothing { identical(self, old self) }
  claim (result is :ignored) == (old @gesture is none and (not is_heard or target is :nothing))
  claim if is_heard and target is :add(at) {
    @ramp.has_gained_stop(old @ramp, at) and any marker in @ramp.markers {
      @is_holding(:stop(marker.id))
        and marker.stop.position == at
        and every was in old @ramp.markers { was.id != marker.id }
        and every id: StopId { @selection.has(id) == (id == marker.id) }
    }
  }

  // The one press that doesn't take hold of its handle is the one that deselects it.
  claim if is_heard and target is :grab(part) {
    if part is :stop(id) and modifiers.shift and (old @selection).has(id) {
      @gesture is none and not @selection.has(id)
    } else {
      @is_holding(part)
    }
  }

  claim if is_heard and target is :grab(part) {
    every id: StopId {
      was_selected = (old @selection).has(id)
      @selection.has(id)
        == if part is :stop(pressed) {
          if modifiers.shift {
            was_selected != (id == pressed)
          } else {
            id == pressed or (was_selected and (old @selection).has(pressed))
          }
        } else {
          was_selected
        }
    }
  }

  claim if not (old self).is_dragging() and @is_dragging() {
    @would_cancel_to(old @ramp, old @selection)
  }

  claim if not @is_dragging() { identical(@ramp, old @ramp) }

  if @is_dragging() { return :handled }
  spot = @guide(surface)?.locate(point) else return :ignored
  before = @snapshot()
  held: Held = match @target(surface, point) {
    :nothing => return :ignored
    :add(at) => {
      id = @ramp.add(at)
      @selection = Set.of([id])
      :stop(HeldStop { id, grip: Grip.new(at, spot) })
    }
    :grab(part) => {
      if part is :stop(id) {
        if modifiers.shift and @selection.swap_remove(id) { return :handled }
        if not modifiers.shift and not @selection.has(id) { @selection.clear() }
        @selection.add(id)
      }

      @hold(part, spot)
    }
  }

  @gesture = Gesture { surface, pressed_at: point, modifiers, held, before, grabbed: @snapshot() }
  :handled
}

fn Editor.hold(self, part: Part, spot: Spot) -> Held {
  match part {
    :stop(id) => :stop(HeldStop.new(id, @ramp, spot))
    :stretch(end) => :stretch(HeldEnd.new(end, @ramp, @selection, spot))
    :midpoint(id) => :midpoint(HeldMidpoint.new(id, @ramp, spot))
    :anchor(anchor) => {
      guide = @canvas else panic("only the canvas has anchors")
      :anchor(HeldAnchor.new(anchor, guide))
    }
  }
}

// Follows the pointer, whose point is on the surface that was pressed. With no press, it's ignored.
pub fn Editor.drag(
  edit self,
  point: Point,
  modifiers: Modifiers = Modifiers {},
) -> ignorable Response {
  claim @is_same_drag(old self)
  claim identical(@canceled(), (old self).canceled())
  claim if (old self).has_own_guide() { @has_own_guide() }
  claim if (old self).spot_of_move(point) is some(spot) {
    @gesture is some(gesture)
      and gesture.has_moved
      and gesture.leads_to(@ramp, @selection, spot, @metrics)
  } else {
    identical(self, old self)
  }

  claim if (old self).spot_of_move(point) is some(spot)
      and old @gesture is some(was)
      and was.held is :stop(held)
      and @guide(was.surface) is some(guide)
      and held.grip.is_back(guide, spot)
      and (@grid is none or modifiers.alt or held.grip.has_been_away) {
    identical(@ramp.markers, was.grabbed.ramp.markers)
      and identical(@selection, was.grabbed.selection)
  }

  claim if (old self).spot_of_move(point) is some(spot)
      and old @gesture is some(was)
      and was.held is :stretch(held)
      and (old self).layout(was.surface) is some(shown) {
    to = was.landing_without_grid(held.grip, shown, spot, modifiers.alt)
    @ramp.is_stack(@selection)
      == was.grabbed.ramp.is_squeezed_flat(was.grabbed.selection, held.end, to)
  }

  layout = @layout(@gesture?.surface else return :ignored) else return :ignored
  spot = layout.guide.locate(point) else return :ignored
  edit gesture = @gesture else return :ignored
  if gesture.is_shake(point, @metrics.drag_threshold) { return :handled }

  gesture.has_moved = true
  move = Move { layout, spot, is_alt_down: modifiers.alt, grid: @grid }
  grabbed = gesture.grabbed.ramp
  group = gesture.grabbed.selection
  match edit gesture.held {
    :stop(held) => (@ramp, @selection) = held.drag(move, grabbed, group, gesture.before.ramp)
    :stretch(held) => held.drag(move, grabbed, group, edit @ramp)
    :midpoint(held) => held.drag(move, edit @ramp)
    :anchor(held) => held.drag(point - gesture.pressed_at, edit @canvas)
  }

  :handled
}

// A hand that shakes during a click shouldn't move anything. But if the view has taken a held
// anchor away from under it, even a pointer that keeps still has somewhere to bring that anchor.
fn Gesture.is_shake(self, point: Point, threshold: F64) -> Bool {
  not @has_moved
    and distance(@pressed_at, point) < threshold
    and (@held is not :anchor(held) or held.has_stayed_within(threshold))
}

// Ends the drag where `drag` last left it.
pub fn Editor.release(edit self) -> ignorable Response {
  claim identical(self, Editor {
    ..old self,
    selection: @selection,
    gesture: none,
    history: @history,
  })

  claim (result is :ignored) == (old @gesture is none)
  claim if result is :ignored { identical(self, old self) }
  claim (result is :committed) == ((old self).outcome_of_drag() is :committed)

  // Only a NaN would make the canvas differ from itself. `Guide.new` refuses one, but by way of
  // `hypot`, which the prover can't follow.
  claim if result is :committed
      and (old self).has_own_guide()
      and @keeps_steps()
      and @canvas == @canvas {
    @would_undo_to((old self).canceled())
  }

  claim if result is not :committed { identical(@history, old @history) }

  gesture = @gesture else return :ignored

  // A press keeps a group together in case it's dragged, so only now is it known to be a click.
  is_click = not gesture.has_moved and not gesture.modifiers.shift
  clicked: StopId? = if is_click and gesture.held is :stop(held) { held.id } else { none }
  response = @end_drag()
  if clicked is some(id) { @selection = Set.of([id]) }
  response
}

// Ends any drag where it is, which makes a step if it has changed something.
fn Editor.end_drag(edit self) -> ignorable Response {
  response = @outcome_of_drag()
  gesture = @gesture.take() else return response
  if response is not :committed { return response }

  if gesture.held is :anchor(held) {
    if held.has_last_word(@canvas) { @record(gesture.before, guide: held.original) }
  } else {
    @record(gesture.before)
  }

  :committed
}

// What to tell the caller if any drag that's running ends where it is now.
fn Editor.outcome_of_drag(self) -> Response {
  gesture = @gesture else return :handled
  has_new_guide = gesture.held is :anchor(held) and held.has_new_guide(@canvas)
  if has_new_guide or not is_arranged_alike(@ramp, gesture.before.ramp) {
    :committed
  } else {
    :handled
  }
}

// Puts everything back as it was before the press, in the view as it is now. Call it if the pointer
// is lost.
pub fn Editor.cancel(edit self) -> ignorable Response {
  claim if old @gesture is some(was) {
    identical(@ramp, was.before.ramp) and identical(@selection, was.before.selection)
  } else {
    identical(self, old self)
  }

  gesture = @gesture.take() else return :ignored
  @ramp = gesture.before.ramp
  @selection = gesture.before.selection
  if gesture.held is :anchor(held) { held.cancel(edit @canvas) }
  :handled
}
