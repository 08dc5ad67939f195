// Dragging on a conic guide, whose two ends meet at a seam: waiting there, and coming back after
// being torn off.

import gradient_stops { Editor, Point, Position, StopId }
import math { tau }
import vectors { vec2 }
import ./helpers {
  Sketch, Tenths, alt, editor_of, glide, guide_of, ids, points, ramp_of, tenths, three_stops,
}

const four_stops: List<(Position, F64)> = [(0, 1.0), (0.3, 2.0), (0.6, 3.0), (1, 4.0)]

fn position_of(editor: Editor<F64>, id: Int) -> Position? {
  editor.ramp.markers.first_where(marker => marker.id == StopId(id))?.stop.position
}

// The point at a fraction of a turn on the conic bar, and this far from its center.
fn polar(turns: F64, radius: F64) -> Point {
  vec2(100.0, 100.0) + vec2((turns * tau).cos(), (turns * tau).sin()) * radius
}

test "on a conic bar, a stop waits at the seam before it jumps to the other end" {
  guide = guide_of(:conic)
  var editor = editor_of(three_stops, guide)
  editor.press(:bar, guide.point_at(0.5))
  path: List<(Position, Position)> = [(0.7, 0.7), (0.95, 0.95), (0.1, 1), (0.2, 0.2), (0.9, 0)]
  for (pointer, expected) in path {
    editor.drag(guide.point_at(pointer))
    expect points(editor.ramp).has((expected, 10.0))
  }
}

test "the wait at the seam is an eighth of a turn, in either direction" {
  guide = guide_of(:conic)
  var editor = editor_of(three_stops, guide)
  editor.press(:bar, guide.point_at(0.5))
  path: List<(Position, Position)> = [
    (0.9, 0.9),
    (0.124, 1),
    (0.126, 0.126),
    (0.876, 0),
    (0.874, 0.874),
  ]
  for (pointer, expected) in path {
    editor.drag(guide.point_at(pointer))
    expect points(editor.ramp).has((expected, 10.0))
  }
}

test "a stop that can't be torn off slides all the way around, even far from the rim" {
  guide = guide_of(:conic)
  var editor = editor_of([(0, 1.0), (0.5, 2.0)], guide)
  across = each(-70.0, 70.0)
  editor.press(:bar, guide.point_at(0, 18.0))
  path: List<(Position, Position)> = [(0.3, 0.3), (0.7, 0.7), (0.95, 0.95), (0.1, 1), (0.2, 0.2)]
  for (pointer, expected) in path {
    editor.drag(guide.point_at(pointer, across))
    expect points(editor.ramp).has((expected, 1.0))
  }
}

test "a stop that can't be torn off stays put when the pointer drifts back to the rim" {
  guide = guide_of(:conic)
  var editor = editor_of([(0.1, 1.0), (0.5, 2.0)], guide)
  editor.press(:bar, guide.point_at(0.1, 18.0))
  path: List<Position> = [0.3, 0.7, 0.9]
  for pointer in path { editor.drag(guide.point_at(pointer, 60.0)) }
  editor.drag(guide.point_at(0.9, 56.0))
  expect points(editor.ramp) == [(0.5, 2.0), (0.9, 1.0)]
}

// Ninths of a turn from the press, so the pointer is never level with it, or on a tie between the
// two ways around.
type Ninths = Int where 1 <= it <= 8

test "what isn't torn off follows the pointer's angle, however far it is from the rim" (
  sketch: Sketch,
  path: List<(Ninths, u8)>,
) {
  guide = guide_of(:conic)
  var editor = Editor<F64>.new(sketch.ramp())
  editor.place(:bar, guide)
  editor.select(sketch.selection())
  for handle in editor.handles(:bar) {
    var steady = copy editor, wobbly = copy editor
    steady.press(:bar, handle.point)
    wobbly.press(:bar, handle.point)
    outward = (handle.foot - guide.start) * 0.01
    for (ninths, radius) in path {
      angle = F64(ninths) / 9.0 * tau
      direction = outward.rotate(vec2(angle.cos(), angle.sin()))
      steady.drag(guide.start + direction * 100.0, alt)
      wobbly.drag(guide.start + direction * (F64(radius) + 1.0), alt)
      if wobbly.is_tearing_off() { break }
      expect wobbly.ramp.markers == steady.ramp.markers
    }
  }
}

test "a stop that's torn off a conic bar comes back to the seam at the end where it began" {
  guide = guide_of(:conic)
  var editor = editor_of(three_stops, guide)
  editor.press(:bar, guide.point_at(0, 18.0))
  path: List<Position> = [0.3, 0.7, 0.95]
  for pointer in path { editor.drag(guide.point_at(pointer, 70.0)) }
  expect editor.is_tearing_off()
  editor.drag(guide.point_at(0.988, 18.0))
  expect points(editor.ramp) == three_stops
}

test "a torn-off stop comes back to a conic bar where the pointer is, by either way around" {
  cases: List<(Int, F64, Position)> = [(1, 0.9, 0.9), (1, 0.995, 0), (2, 0.05, 0.05), (2, 0.005, 1)]
  (id, back, expected) = each(cases)
  var editor = editor_of(four_stops, guide_of(:conic))
  origin = F64(four_stops[id].0)
  editor.press(:bar, polar(origin, 118.0))
  sweep = (back - origin).floor_mod(1.0) - each(0.0, 1.0)
  for step in 0..=20 { editor.drag(polar(origin + sweep * F64(step) / 20.0, 200.0)) }
  expect editor.is_tearing_off()
  editor.drag(polar(back, 118.0))
  expect position_of(editor, id) == expected
}

test "a stop that comes back elsewhere is restored by sliding on to the press" {
  var editor = editor_of(four_stops, guide_of(:conic))
  start = editor.handles(:bar)[0].point
  editor.press(:bar, start)
  editor.drag(polar(0.0, 200.0))
  editor.drag(polar(0.9, 118.0))
  expect position_of(editor, 0) == 0.9
  for step in 91..100 { editor.drag(polar(F64(step) / 100.0, 118.0)) }
  editor.drag(start)
  expect editor.release() == :handled and editor.ramp.markers == ramp_of(four_stops).markers
}

test "a torn-off stop comes back within a grab radius of its aim, and right on it off the seam" (
  place: Tenths,
  detour: List<(u8, Bool)>,
) {
  guide = guide_of(:conic)
  origin = F64(tenths(place))
  var torn = editor_of([(tenths(place), 1.0), (0.25, 2.0), (0.75, 3.0)], guide_of(:conic))

  // It's grabbed off center, so it's aimed that far from the pointer.
  slip = each(0.0, 0.008)
  torn.press(:bar, polar(origin + slip, 118.0))
  torn.drag(polar(origin, 200.0))
  for (angle, is_inside) in detour {
    torn.drag(polar(F64(angle) / 256.0, if is_inside { 30.0 } else { 200.0 }))
  }

  // The grab radius is 0.0127 of this bar.
  for step in 1..200 by 2 {
    aim = F64(step) / 200.0
    var editor = copy torn
    editor.drag(polar(aim + slip, 118.0), alt)
    at = position_of(editor, 0) else panic("it's back")
    expect (guide.point_at(at) - polar(aim, 100.0)).length() <= 8.0

    is_across_seam = (aim < 0.0127 or aim > 0.9873) and (aim - origin).abs() > 0.5
    expect F64(at).is_near(if is_across_seam { origin.round() } else { aim }, 1e-8)
  }
}

test "a torn-off group comes back as near to its aim as it can without crossing the seam" {
  var editor = editor_of([(0, 1.0), (0.1, 2.0), (0.5, 3.0), (1, 4.0)], guide_of(:conic))
  editor.select(ids([1, 2]))
  editor.press(:bar, polar(0.5, 118.0))
  for turns in [0.5, 0.75, 0.95, 0.02] { editor.drag(polar(turns, 200.0)) }
  editor.drag(polar(0.02, 118.0))
  expect position_of(editor, 1) == 0 and position_of(editor, 2) == 0.4
}

test "a stop that has come back slides on as usual, and waits at the seam" {
  var editor = editor_of(four_stops, guide_of(:conic))
  editor.press(:bar, polar(0.3, 118.0))
  editor.drag(polar(0.3, 200.0))
  path: List<(F64, Position)> = [(0.987, 0.987), (0.99, 0.99), (0.1, 1), (0.2, 0.2)]
  for (pointer, expected) in path {
    editor.drag(polar(pointer, 118.0), alt)
    expect position_of(editor, 1) == expected
  }
}

test "an end stop that's torn off a conic bar is restored by a slow drag back" {
  var editor = editor_of(three_stops, guide_of(:conic))
  (start, away) =
    each((vec2(218.0, 100.0), vec2(100.0, -100.0)), (vec2(236.0, 100.0), vec2(100.0, 300.0)))

  editor.press(:bar, start)
  glide(edit editor, start, away)
  expect editor.is_tearing_off()
  glide(edit editor, away, start)
  expect points(editor.ramp) == three_stops and editor.release() == :handled
}

test "a stop that's taken once around goes to the other end, unless it has been away" {
  guide = guide_of(:conic)
  var editor = editor_of(three_stops, guide)
  has_been_away = each(false, true)
  editor.press(:bar, guide.point_at(0, 18.0))
  if has_been_away { editor.drag(guide.point_at(0, 70.0)) }

  // The grab radius is 0.0127 of this bar.
  path: List<(Position, Position)> = [(0.3, 0.3), (0.7, 0.7), (0.987, 0.987), (0.988, 0), (0, 0)]
  for (pointer, if_away) in path {
    editor.drag(guide.point_at(pointer, 18.0), alt)
    if_near: Position = if pointer == 0 { 1 } else { pointer }
    expect points(editor.ramp).has((if has_been_away { if_away } else { if_near }, 0.0))
  }
}
