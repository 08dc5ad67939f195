// The editor's state, and the calls by which an app sets it up and reads it. Its parts take the
// pointer's events and the keys, keep the history, and define the terms that its claims use.

part gestures, keys, undoing, editor_specs

import ./anchors { HeldAnchor, point_of }
import ./drags { HeldEnd, HeldMidpoint, HeldStop, limited_midpoint, other_positions }
import ./grids { Divisions }
import ./grips { Grip, Move, is_pulled_away }
import ./guides { Guide, Point, Spot, can_follow, distance, follow_alike, has_followed }
import ./handles {
  Handle, Layout, Metrics, Part, Target, is_any_in_reach, is_nearest_in_reach, stands_for,
}
import ./histories { Direction, History, Run, Step }
import ./positions { Offset, Position }
import ./ramps {
  Marker, Ramp, Stop, StopId, between, is_group_mirrored, is_mirror_image, keeps_spacing,
  only_these_moved,
}
import ./segments { Segment }

// The ramp can be shown in two places at once: on a bar in a panel, and in the artwork. Only the
// canvas has anchors, which move its guide.
pub type Surface = bar | canvas

// With a pointer, shift adds to the selection and alt turns snapping off. With the arrow keys,
// shift makes a larger nudge and alt moves midpoints.
pub data Modifiers { shift: Bool = false, alt: Bool = false }

// An event that's `ignored` changed nothing, and is the caller's to use. After any other, draw
// again. `committed` says that an edit is complete, which is the time to save it.
pub type Response = ignored | handled | committed

pub data BadViewChange {}

BadViewChange is Shown {
  fn text(self) -> Text {
    "a change of view needs a finite scale above 0 and a finite shift, and has to leave a valid guide"
  }
}

pub data BadGrid { divisions: Int }

BadGrid is Shown {
  fn text(self) -> Text {
    "a grid needs 1 to 1000 divisions, but this would have {@divisions}"
  }
}

pub type Editor<T: Owned + Copy> {
  pub readonly ramp: Ramp<T>,
  pub readonly selection: Set<StopId>,
  pub readonly grid: Divisions? = none,
  metrics: Metrics,
  bar: Guide? = none,
  canvas: Guide? = none,
  gesture: Gesture<T>? = none,
  history: History<T>,
}
  claim are_in_ramp(@selection, @ramp)
  claim if @gesture is some(gesture) { gesture.fits(@ramp, @selection) }
  claim if @gesture is some(gesture) and gesture.held is :anchor(_) { gesture.surface is :canvas }
  // So an undo or a redo never shows a hidden canvas.
  claim if @canvas is none { not @history.has_guides() }

type Snapshot<T: Owned + Copy> { ramp: Ramp<T>, selection: Set<StopId> }
  claim are_in_ramp(@selection, @ramp)

// It isn't shown anywhere until `place` is called. Its history keeps at most `max_steps`.
pub fn Editor.new(
  take ramp: Ramp<T>,
  metrics: Metrics = Metrics {},
  max_steps: Size = 100,
) -> Editor<T> {
  claim identical(result.ramp, ramp) and identical(result.metrics, metrics)
  claim result.selection.is_empty() and result.gesture is none and result.grid is none

  Editor { ramp, selection: Set(), metrics, history: History<T>.new(max_steps) }
}

// Shows the ramp along a guide, or with none hides it. Call it again when the layout changes.
// When the canvas is zoomed or scrolled, call `change_view`. If the canvas is given the shape that
// it shows, with each end less than a millionth of a pixel from where it is, nothing changes.
pub fn Editor.place(edit self, surface: Surface, guide: Guide?) {
  claim if surface is :canvas
      and guide is some(given)
      and old @canvas is some(shown)
      and given.shape == shown.shape
      and distance(shown.start, given.start) < 1e-6
      and distance(shown.end, given.end) < 1e-6 {
    identical(self, old self)
  } else {
    identical(@guide(surface), guide)
  }

  match surface {
    :bar => @bar = guide
    :canvas => {
      if @canvas is some(shown) and guide is some(given) and shown.is_same_as(given) { return }
      @history.forget_guides()
      @canvas = guide
    }
  }
}

// Says that the canvas was zoomed or scrolled: what was at pixel p is now at p * scale + shift. It
// isn't an edit, and any drag carries on.
pub fn Editor.change_view(edit self, scale: F64, shift: Point) fails BadViewChange {
  claim if fails { identical(self, old self) }
  claim if not scale.is_finite()
      or scale <= 0.0
      or not shift.x.is_finite()
      or not shift.y.is_finite() {
    fails
  }

  // The history has no say in whether it's refused.
  claim if 0.0 < scale < F64.infinity()
      and shift.x.is_finite()
      and shift.y.is_finite()
      and can_follow(old @canvas, scale, shift)
      and (old @gesture?.held is not :anchor(held) or can_follow(held.original, scale, shift)) {
    succeeds
  }

  claim identical(self, Editor {
    ..old self,
    canvas: @canvas,
    gesture: @gesture,
    history: @history,
  })

  claim if succeeds {
    has_followed(@canvas, old @canvas, scale, shift)
      and has_followed(@canceled().canvas, (old self).canceled().canvas, scale, shift)
  }

  claim identical(@canceled(), Editor {
    ..(old self).canceled(),
    canvas: @canceled().canvas,
    history: @history,
  })

  claim if succeeds {
    identical(@history, (old @history).in_new_view(scale, shift))
  }

  claim @is_dragging() == (old self).is_dragging()
  claim if (old self).outcome_of_drag() is :handled { @outcome_of_drag() is :handled }

  if not 0.0 < scale < F64.infinity() or not shift.x.is_finite() or not shift.y.is_finite() {
    fail BadViewChange {}
  }

  if @gesture?.held is :anchor(held) and @canvas is some(shown) {
    proof follow_alike(shown, held.original, scale, shift)
  }

  // Either guide may be refused, so the canvas's isn't stored until both are known.
  canvas = @canvas.map(guide => guide.in_new_view(scale, shift) else fail BadViewChange {})
  if edit @gesture is some(gesture) and edit gesture.held is :anchor(held) {
    held = held.in_new_view(scale, shift) else fail BadViewChange {}
  }

  @canvas = canvas
  @history = @history.in_new_view(scale, shift)
}

pub fn Editor.guide(self, surface: Surface) -> Guide? {
  match surface {
    :bar => @bar
    :canvas => @canvas
  }
}

// Makes dragged stops land on a grid of this many equal divisions, or with none takes it away. It
// isn't an edit, and any drag carries on, with the new setting from its next move.
pub fn Editor.set_grid(edit self, divisions: Int?) fails BadGrid {
  claim fails == (divisions is some(count) and not 1 <= count <= 1000)
  claim identical(self, Editor { ..old self, grid: @grid })
  claim @grid == if succeeds { divisions } else { old @grid }

  @grid = divisions.map(count => Divisions.of(count) else fail BadGrid { divisions: count })
}

// Replaces the ramp, as with a preset. If its stops are at just the same positions, as after a
// reload, the selection keeps its places in the left-to-right order. Otherwise it's kept by id, so
// select afresh after an unrelated ramp.
//
// Like a change by `select` or `set_value`, this ends any drag where it is, since the drag's next
// move would wipe it out. It's `committed` if that drag had changed something, and otherwise
// `handled`, so save the ramp that you supply whatever it returns.
pub fn Editor.set_ramp(edit self, take ramp: Ramp<T>) -> ignorable Response {
  claim identical(self, Editor {
    ..old self,
    ramp,
    selection: @selection,
    gesture: none,
    history: @history,
  })

  claim if @ramp.has_same_positions(old @ramp) {
    every i, was in old @ramp.markers {
      @selection.has(@ramp.markers[i].id) == (old @selection).has(was.id)
    }
  } else {
    @has_selected(old @selection)
  }

  response = @end_drag()
  before = @snapshot()
  @selection = before.selection_in(ramp)
  @ramp = ramp
  @record(before)
  response
}

// Selects just these stops, passing over any that the ramp doesn't have. It's `committed` if it
// ends a drag that had changed something. If they're the selection already, it does nothing.
pub fn Editor.select(edit self, ids: Set<StopId>) -> ignorable Response {
  claim if (old self).has_selected(ids) {
    identical(self, old self) and result is :handled
  } else {
    identical(self, Editor { ..old self, selection: @selection, gesture: none, history: @history })
  }

  claim @has_selected(ids)

  if @ramp.markers.all(marker => @selection.has(marker.id) == ids.has(marker.id)) {
    return :handled
  }

  response = @end_drag()
  @selection = ids_in(@ramp, ids)
  response
}

// Gives the selected stops a value, as from a color picker. Values can't be compared, so it's
// `committed` whenever a stop is selected. With none, it does nothing.
pub fn Editor.set_value(edit self, value: T) -> ignorable Response {
  claim if (old @selection).is_empty() {
    identical(self, old self) and result is :handled
  } else {
    identical(self, Editor { ..old self, ramp: @ramp, gesture: none, history: @history })
  }

  claim @ramp.markers.size == old @ramp.markers.size
  claim every i, was in old @ramp.markers {
    stop = if @selection.has(was.id) { Stop { ..was.stop, value } } else { was.stop }
    identical(@ramp.markers[i], Marker { ..was, stop })
  }

  if @selection.is_empty() { return :handled }

  @end_drag()
  if not @history.is_joined_by(:value, @selection) { @record(@snapshot(), :value) }
  @ramp.set_value(@selection, value)
  :committed
}

// The selected stops, from left to right.
pub fn Editor.selected(self) -> List<Marker<T>> {
  @ramp.markers.filter(marker => @selection.has(marker.id))
}

fn Editor.layout(self, surface: Surface) -> Layout? {
  Layout { guide: try @guide(surface), has_anchors: surface is :canvas, metrics: @metrics }
}

pub fn Editor.handles(self, surface: Surface) -> List<Handle<T>> {
  claim if @guide(surface) is not none {
    result.size >= @ramp.markers.size
      and every i, marker in @ramp.markers { stands_for(result[i], marker, @selection) }
  }

  layout = @layout(surface) else return []
  layout.handles(@ramp, @selection)
}

// What a press there would do, as for choosing a cursor or previewing a new stop.
pub fn Editor.target(self, surface: Surface, point: Point) -> Target {
  claim if result is :grab(:stop(id)) { @ramp.has_stop(id) }
  claim if result is :grab(:anchor(_)) { surface is :canvas }
  claim if @guide(surface)?.locate(point) is some(spot)
      and 0.0 <= spot.along <= 1.0
      and spot.across.abs() <= @metrics.bar_thickness / 2.0 {
    result is not :nothing
  }

  claim if result is :add(at) {
    every marker in @ramp.markers { marker.stop.position != at }
  }

  claim if is_any_in_reach(@handles(surface), point, @metrics.grab_radius) {
    result is :grab(part)
      and is_nearest_in_reach(part, @handles(surface), point, @metrics.grab_radius)
  }

  layout = @layout(surface) else return :nothing
  layout.target(@ramp, @selection, point)
}

fn Editor.snapshot(self) -> Snapshot<T> { Snapshot { ramp: @ramp, selection: @selection } }

// What stays selected when another ramp takes this one's place.
fn Snapshot.selection_in(self, ramp: Ramp<T>) -> Set<StopId> {
  if not ramp.has_same_positions(@ramp) { return ids_in(ramp, @selection) }

  var selection = Set<StopId>()
  for index, marker in @ramp.markers {
    invariant every i, was in @ramp.markers {
      selection.has(ramp.markers[i].id) == (i < index and @selection.has(was.id))
    }

    if @selection.has(marker.id) { selection.add(ramp.markers[index].id) }
  }

  selection
}

fn ids_in<T: Owned + Copy>(ramp: Ramp<T>, ids: Set<StopId>) -> Set<StopId> {
  Set.of(ramp.markers.map(marker => marker.id).filter(id => ids.has(id)))
}

// Events never change a stop's value, so there's no need for values that can be compared.
fn is_arranged_alike<T: Owned + Copy>(a: Ramp<T>, b: Ramp<T>) -> Bool {
  a.markers.map(marker => (marker.id, marker.stop.position, marker.stop.midpoint))
    == b.markers.map(marker => (marker.id, marker.stop.position, marker.stop.midpoint))
}
