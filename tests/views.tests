// Zooming and scrolling the canvas, with and without a drag.

import gradient_stops { BadViewChange, Editor, Guide, Point, Ramp, Shape, Stop }
import vectors { vec2 }

fn mix(a: F64, b: F64, weight: F64) -> F64 { a + (b - a) * weight }

fn guide(shape: Shape, start: (F64, F64), end: (F64, F64)) -> Guide {
  Guide.new(shape, vec2(start.0, start.1), vec2(end.0, end.1))
}

fn editor_with(canvas: Guide?) -> Editor<F64> {
  stops: List<Stop<F64>> = [
    Stop { position: 0, value: 0.0 },
    Stop { position: 0.5, value: 50.0 },
    Stop { position: 1, value: 100.0 },
  ]

  var editor = Editor<F64>.new(Ramp<F64>.new(stops, mix))
  editor.place(:bar, guide(:line, (0.0, 50.0), (400.0, 50.0)))
  editor.place(:canvas, canvas)
  editor
}

fn editor_with_line() -> Editor<F64> { editor_with(guide(:line, (100.0, 100.0), (300.0, 100.0))) }

test "a scroll while a line's end is held leaves its start in the artwork, and so does canceling" {
  var editor = editor_with_line()
  editor.press(:canvas, vec2(300.0, 100.0))
  editor.drag(vec2(350.0, 100.0))
  editor.change_view(1.0, vec2(-50.0, 0.0))
  expect editor.guide(:canvas) == guide(:line, (50.0, 100.0), (300.0, 100.0))
  editor.drag(vec2(350.0, 100.0))
  expect editor.guide(:canvas) == guide(:line, (50.0, 100.0), (350.0, 100.0))
  editor.cancel()
  expect editor.guide(:canvas) == guide(:line, (50.0, 100.0), (250.0, 100.0))
}

test "a zoom isn't an edit, and an anchor stays as many pixels off as it was grabbed" {
  var editor = editor_with_line()
  editor.press(:canvas, vec2(302.0, 100.0))
  editor.change_view(2.0, vec2(0.0, 0.0))
  expect editor.guide(:canvas) == guide(:line, (200.0, 200.0), (600.0, 200.0))
  if each(false, true) {
    editor.drag(vec2(502.0, 200.0))
    expect editor.guide(:canvas) == guide(:line, (200.0, 200.0), (500.0, 200.0))
    expect editor.release() == :committed
  } else {
    expect editor.release() == :handled
  }
}

test "a circle's center carries its rim through a zoom, and a bad scale is refused" {
  var editor = editor_with(guide(:radial, (100.0, 100.0), (200.0, 100.0)))
  editor.press(:canvas, vec2(100.0, 100.0))
  editor.drag(vec2(120.0, 100.0))
  editor.change_view(2.0, vec2(-100.0, -100.0))
  expect editor.guide(:canvas) == guide(:radial, (140.0, 100.0), (340.0, 100.0))
  editor.drag(vec2(150.0, 110.0))
  expect editor.change_view(each(0.0, -1.0, F64.nan()), vec2(0.0, 0.0)) fails BadViewChange {}
  expect editor.guide(:canvas) == guide(:radial, (150.0, 110.0), (350.0, 110.0))
  expect editor.is_dragging()
  editor.cancel()
  expect editor.guide(:canvas) == guide(:radial, (100.0, 100.0), (300.0, 100.0))
}
