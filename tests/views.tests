// Zooming and scrolling the canvas, with and without a drag.

import gradient_stops { BadViewChange, Editor, Point, Response, Shape, Surface }
import vectors { vec2 }
import ./helpers { abc, editor_of, editor_with_line, guide_of }

test "a scroll while a line's end is held leaves its start in the artwork, and so does canceling" {
  var editor = editor_with_line()
  editor.press(:canvas, vec2(300.0, 100.0))
  editor.drag(vec2(350.0, 100.0))
  editor.change_view(1.0, vec2(-50.0, 0.0))
  expect editor.guide(:canvas) == guide_of(:line, (50.0, 100.0), (300.0, 100.0))
  editor.drag(vec2(350.0, 100.0))
  expect editor.guide(:canvas) == guide_of(:line, (50.0, 100.0), (350.0, 100.0))
  editor.cancel()
  expect editor.guide(:canvas) == guide_of(:line, (50.0, 100.0), (250.0, 100.0))
}

test "a zoom isn't an edit, and an anchor stays as many pixels off as it was grabbed" {
  var editor = editor_with_line()
  editor.press(:canvas, vec2(302.0, 100.0))
  editor.change_view(2.0, vec2(0.0, 0.0))
  expect editor.guide(:canvas) == guide_of(:line, (200.0, 200.0), (600.0, 200.0))
  if each(false, true) {
    editor.drag(vec2(502.0, 200.0))
    expect editor.guide(:canvas) == guide_of(:line, (200.0, 200.0), (500.0, 200.0))
    expect editor.release() == :committed
  } else {
    expect editor.release() == :handled
  }
}

test "a circle's center carries its rim through a zoom, and a bad scale is refused" {
  var editor = editor_of(abc, canvas: guide_of(:radial, (100.0, 100.0), (200.0, 100.0)))
  editor.press(:canvas, vec2(100.0, 100.0))
  editor.drag(vec2(120.0, 100.0))
  editor.change_view(2.0, vec2(-100.0, -100.0))
  expect editor.guide(:canvas) == guide_of(:radial, (140.0, 100.0), (340.0, 100.0))
  editor.drag(vec2(150.0, 110.0))
  expect editor.change_view(each(0.0, -1.0, F64.nan()), vec2(0.0, 0.0)) fails BadViewChange {}
  expect editor.guide(:canvas) == guide_of(:radial, (150.0, 110.0), (350.0, 110.0))
  expect editor.is_dragging()
  editor.cancel()
  expect editor.guide(:canvas) == guide_of(:radial, (100.0, 100.0), (300.0, 100.0))
}

// The view, as an app keeps it: a point of the artwork is at point * scale + shift on the screen.
data Camera { scale: F64 = 1.0, shift: Point = vec2(0.0, 0.0), least_scale: F64 = 1.0 }

// A guide is kept in pixels, so what they round away is larger in the artwork the further out the
// view has been. Far enough out, its two ends can round to one point.
fn Camera.tolerance(self) -> F64 { max(1e-6, 1e-9 / @least_scale) }

fn Camera.can_lose_guide(self) -> Bool { @least_scale < 1e-12 }

fn Camera.to_artwork(self, pixel: Point) -> Point { (pixel - @shift) * (1.0 / @scale) }

type Zoom = Int where -3 <= it <= 3

data Change { zoom: Zoom, x: i8, y: i8 }

fn Change.scale(self) -> F64 { (1.1).powi(@zoom) }

fn Change.shift(self) -> Point { vec2(F64(@x), F64(@y)) * 0.7 }

fn look(edit editor: Editor<F64>, edit camera: Camera, change: Change) {
  editor.change_view(change.scale(), change.shift()) catch _ {
    expect camera.can_lose_guide()
    return
  }

  scale = camera.scale * change.scale()
  shift = camera.shift * change.scale() + change.shift()
  camera = Camera { scale, shift, least_scale: min(camera.least_scale, scale) }
}

fn lies_at(editor: Editor<F64>, camera: Camera, start: Point, end: Point) -> Bool {
  shown = editor.guide(:canvas) else return false
  (camera.to_artwork(shown.start) - start).length() < camera.tolerance()
    and (camera.to_artwork(shown.end) - end).length() < camera.tolerance()
}

// How far off center an anchor is grabbed.
type Slip = Int where -5 <= it <= 5

test "only the pointer moves the gradient in the artwork, and canceling puts it back" (
  shape: Shape,
  slip: (Slip, Slip),
  moves: List<(Change, (i8, i8)?)>,
) {
  original = guide_of(shape, (100.3, 100.0), (300.0, 140.7))
  var editor = editor_of(abc, canvas: original), camera = Camera {}
  is_start_held = each(false, true)
  offset = vec2(F64(slip.0), F64(slip.1))
  editor.press(:canvas, offset + if is_start_held { original.start } else { original.end })

  var start = original.start, end = original.end, has_moved = false
  for (change, move) in moves {
    look(edit editor, edit camera, change)
    expect editor.is_dragging() and lies_at(editor, camera, start, end)

    // These points are far from the press, so none is a shake.
    (x, y) = move else continue
    pointer = vec2(F64(x) + 600.0, F64(y))
    shown = editor.guide(:canvas)
    editor.drag(pointer)
    if camera.can_lose_guide() and editor.guide(:canvas) == shown { continue }
    has_moved = true

    // An anchor isn't dropped within half a pixel of the other.
    held = camera.to_artwork(pointer - offset)
    gap = (held - if is_start_held { end } else { start }).length() * camera.scale
    if is_start_held and shape is not :line {
      start = held
      end = held + (original.end - original.start)
    } else if gap >= 0.5 {
      if is_start_held { start = held } else { end = held }
    }

    expect lies_at(editor, camera, start, end)
  }

  var released = copy editor
  expect released.release() == if has_moved { :committed } else { :handled }
  editor.cancel()
  expect lies_at(editor, camera, original.start, original.end)
}

test "a change of view that leaves no valid guide is refused, and changes nothing" {
  var editor = editor_with_line()
  if each(false, true) { editor.press(:canvas, vec2(300.0, 100.0)) }
  (scale, x) = each((F64.infinity(), 0.0), (1.0, F64.nan()), (1e307, 0.0), (1.0, 1e30))
  expect editor.change_view(scale, vec2(x, 0.0)) fails BadViewChange {}
  editor.cancel()
  expect editor.guide(:canvas) == editor_with_line().guide(:canvas)
}

test "a change of view is refused if just the dragged guide, or just the one to restore, is lost" {
  var editor = editor_with_line()
  editor.press(:canvas, vec2(300.0, 100.0))
  editor.drag(vec2(each(101.0, 1e6), 100.0))
  dragged = editor.guide(:canvas)

  // So far out, a guide of a pixel has no length, and further still, nor has one of 200.
  far = if dragged?.length() == 1.0 { 1e17 } else { 1e20 }
  expect editor.change_view(1.0, vec2(far, 0.0)) fails BadViewChange {}
  expect editor.guide(:canvas) == dragged
  editor.cancel()
  expect editor.guide(:canvas) == editor_with_line().guide(:canvas)
}

test "a hidden canvas stays hidden, and the guide of its held anchor still follows" {
  var editor = editor_with_line()
  editor.press(:canvas, vec2(300.0, 100.0))
  editor.place(:canvas, none)
  expect editor.change_view(0.0, vec2(0.0, 0.0)) fails BadViewChange {}
  editor.change_view(1.0, vec2(-50.0, 0.0))
  expect editor.guide(:canvas) is none
  editor.place(:canvas, guide_of(:line, (0.0, 0.0), (9.0, 9.0)))
  editor.cancel()
  expect editor.guide(:canvas) == guide_of(:line, (50.0, 100.0), (250.0, 100.0))
}

test "a shake moves an anchor only if the view has taken it from under the pointer" {
  var editor = editor_with_line()
  editor.press(:canvas, vec2(300.0, 100.0))
  (scroll, end, response) = each((2.0, 302.0, Response.handled), (3.0, 301.0, Response.committed))
  editor.change_view(1.0, vec2(scroll, 0.0))
  editor.drag(vec2(301.0, 100.0))
  expect editor.guide(:canvas) == guide_of(:line, (100.0 + scroll, 100.0), (end, 100.0))
  expect editor.release() == response
}

test "zooming in and out again doesn't make an edit of a drag that comes back" (change: Change) {
  var editor = editor_with_line()
  editor.press(:canvas, vec2(302.0, 101.0))
  editor.drag(vec2(350.0, 100.0))
  editor.change_view(change.scale(), change.shift())
  editor.change_view(1.0 / change.scale(), change.shift() * (-1.0 / change.scale()))
  editor.drag(vec2(302.0, 101.0))
  expect editor.release() == :handled
}

test "any other drag goes on as it does after place" (
  shape: Shape,
  surface: Surface,
  moves: List<(Change, i8, i8)>,
) {
  var editor = editor_of(abc, canvas: guide_of(shape, (100.0, 100.0), (300.0, 100.0)))
  editor.select(Set.of(editor.ramp.markers[..2].map(marker => marker.id)))
  for handle in editor.handles(surface).filter(handle => handle.part is not :anchor(_)) {
    var viewed = copy editor, placed = copy editor, camera = Camera {}
    viewed.press(surface, handle.point)
    placed.press(surface, handle.point)
    for (change, x, y) in moves {
      look(edit viewed, edit camera, change)

      // It's hidden first, or it would keep a guide that's within a millionth of a pixel.
      placed.place(:canvas, none)
      placed.place(:canvas, viewed.guide(:canvas))
      pointer = handle.point + vec2(F64(x), F64(y))
      expect viewed.drag(pointer) == placed.drag(pointer)
      expect viewed.ramp.markers == placed.ramp.markers
    }

    expect viewed.guide(:bar) == editor.guide(:bar) and viewed.release() == placed.release()
  }
}

test "zooming out is refused once the guide would have no length, and canceling still works" {
  var editor = editor_with_line(), camera = Camera {}
  editor.press(:canvas, vec2(300.0, 100.0))
  for _ in 0..200 {
    look(edit editor, edit camera, Change { zoom: -3, x: 123, y: 0 })
    expect lies_at(editor, camera, vec2(100.0, 100.0), vec2(300.0, 100.0))
  }

  expect editor.change_view(0.1, vec2(400.0, 0.0)) fails BadViewChange {}
  expect editor.cancel() == :handled and editor.guide(:canvas) is not none
}
