// An app that saves the gradient, and gives it back to the editor.

import gradient_stops { Editor, Guide, Ramp, Shape, Surface }
import vectors { vec2 }
import ./helpers { abc, editor_of, guide_of, ids, mix, points, ramp_of, selected_points }

fn reloaded(editor: Editor<F64>) -> Ramp<F64> { Ramp<F64>.new(editor.ramp.stops(), mix) }

test "a new stop stays selected through a reload, and through undoing and redoing that" {
  var editor = editor_of([(0, 0.0), (1, 100.0)])
  editor.press(:bar, vec2(100.0, 50.0))
  editor.release()
  expect editor.set_ramp(reloaded(editor)) == :handled and selected_points(editor) == [(0.25, 25.0)]
  editor.set_value(7.0)
  expect points(editor.ramp) == [(0, 0.0), (0.25, 7.0), (1, 100.0)] and editor.steps_to_undo() == 3
  for _ in 0..2 { editor.key(:undo) }
  expect selected_points(editor) == [(0.25, 25.0)]
  editor.key(:redo)
  expect selected_points(editor) == [(0.25, 25.0)]
}

test "a reload keeps the selection's place in a stack, and other positions keep it by id" {
  var editor = editor_of([(0, 0.0), (0.5, 10.0), (0.5, 90.0), (1, 100.0)])
  editor.select(ids([1]))
  editor.key(:reverse)
  editor.set_ramp(reloaded(editor))
  expect points(editor.ramp) == [(0, 100.0), (0.5, 90.0), (0.5, 10.0), (1, 0.0)]
  expect selected_points(editor) == [(0.5, 10.0)]

  var moved = editor.ramp
  moved.move(editor.selection, 0.3)
  editor.set_ramp(moved)
  expect selected_points(editor) == [(0.8, 10.0)]
}

test "a ramp with the same positions keeps the selection in place, whatever its ids and values" {
  var editor = editor_of(abc), reversed = editor.ramp
  reversed.reverse()
  editor.select(ids([0]))
  editor.set_ramp(reversed)
  expect selected_points(editor) == [(0, 100.0)]
}

test "a ramp that ends a drag is committed, whether or not it's the editor's own" {
  var editor = editor_of(abc)
  editor.press(:bar, vec2(200.0, 68.0))
  editor.drag(vec2(300.0, 68.0))
  if each(true, false) {
    expect editor.set_ramp(editor.ramp) == :committed and selected_points(editor) == [(0.75, 50.0)]
  } else {
    expect editor.set_ramp(ramp_of([(0, 1.0), (1, 2.0)])) == :committed
  }

  expect editor.steps_to_undo() == 2 and editor.release() == :ignored
}

test "a ramp is committed after a press that added a stop" {
  var editor = editor_of(abc)
  editor.press(:bar, vec2(100.0, 50.0))
  expect editor.set_ramp(editor.ramp) == :committed and editor.steps_to_undo() == 2
}

test "a ramp is only handled after a press that changed nothing, or with no drag running" {
  var editor = editor_of(abc)
  if each(true, false) { editor.press(:bar, vec2(200.0, 68.0)) }
  ramp = each(editor.ramp, ramp_of([(0, 1.0), (1, 2.0)]))
  expect editor.set_ramp(ramp) == :handled and editor.steps_to_undo() == 1
}

// A line's end has been dragged from 300 to 317, and is still held.
fn editor_with_end_pulled() -> Editor<F64> {
  var editor = editor_of(abc)
  editor.place(:canvas, guide_of(:line, (0.0, 0.0), (300.0, 0.0)))
  editor.press(:canvas, vec2(300.0, 0.0))
  editor.drag(vec2(317.0, 0.0))
  editor
}

// What comes back of 317 when it's saved at a zoom of 110%.
const rounded_end = 316.99999999999994

test "a guide that only differs by rounding keeps the anchors' steps, and another doesn't" {
  var editor = editor_with_end_pulled()
  editor.release()
  editor.place(:canvas, guide_of(:line, (0.0, 0.0), (rounded_end, 0.0)))
  expect editor.guide(:canvas) == guide_of(:line, (0.0, 0.0), (317.0, 0.0))
    and editor.steps_to_undo() == 1
  editor.key(:undo)
  expect editor.guide(:canvas) == guide_of(:line, (0.0, 0.0), (300.0, 0.0))

  editor.key(:redo)
  other =
    each(guide_of(:line, (0.0, 0.0), (317.00001, 0.0)), guide_of(:radial, (0.0, 0.0), (317.0, 0.0)))
  editor.place(:canvas, other)
  expect editor.guide(:canvas) == other and editor.steps_to_undo() == 0
}

test "a guide that only differs by rounding neither takes a drag's step nor makes an edit" {
  var editor = editor_with_end_pulled()
  editor.place(:canvas, guide_of(:line, (0.0, 0.0), (rounded_end, 0.0)))
  expect editor.release() == :committed and editor.steps_to_undo() == 1
  editor.press(:canvas, vec2(317.0, 0.0))
  editor.place(:canvas, guide_of(:line, (0.0, 0.0), (rounded_end, 0.0)))
  expect editor.release() == :handled and editor.steps_to_undo() == 1
}

test "the limit is a millionth of a pixel, for each end, in any direction, and only on the canvas" {
  shifts: List<(F64, F64, Bool)> = [
    (0.99e-6, 0.0, true),
    (0.7e-6, -0.7e-6, true),
    (0.0, 1e-6, false),
    (-0.8e-6, 0.8e-6, false),
  ]

  (x, y, is_near) = each(shifts)
  (start_share, end_share) = each((1.0, 0.0), (0.0, 1.0), (1.0, 1.0))
  shape = each(Shape.all)
  shown = guide_of(shape, (0.0, 0.0), (300.0, 0.0))
  given =
    Guide.new(shape, shown.start + vec2(x, y) * start_share, shown.end + vec2(x, y) * end_share)

  var editor = editor_of(abc)
  surface = each(Surface.all)
  editor.place(surface, shown)
  editor.place(surface, given)
  expect editor.guide(surface) == if is_near and surface is :canvas { shown } else { given }
}
