// What `place` does to a running drag and to the history, and when it leaves the canvas alone.

import gradient_stops { Editor, Guide, Modifiers, Shape, Surface }
import random
import vectors { vec2 }
import ./events { history_event, jitter, send, session_editor }
import ./helpers {
  abc, cba, drag_end, editor_of, editor_with_line, guide_of, points, pull_end, row, selected_points,
  short_bar, steps, three_stops,
}

test "a drag carries on along a new guide, and waits while its surface is hidden" {
  var editor = editor_of(three_stops, short_bar)
  editor.press(:bar, vec2(150.0, row))
  editor.place(:bar, none)
  expect editor.drag(vec2(170.0, row)) == :ignored and points(editor.ramp) == three_stops
  editor.place(:bar, Guide.new(:line, vec2(0.0, 100.0), vec2(1000.0, 100.0)))
  editor.drag(vec2(700.0, row))
  expect editor.release() == :committed and points(editor.ramp)[1] == (0.7, 10.0)
}

test "a stop whose line is replaced by a conic guide comes to the seam from where it was" {
  var editor = editor_of(three_stops, short_bar)
  editor.press(:bar, vec2(100.0, row))
  editor.drag(vec2(190.0, row))
  conic = guide_of(:conic)
  editor.place(:bar, conic)
  editor.drag(conic.point_at(0.05, 18.0))
  expect selected_points(editor) == [(1, 0.0)]
}

test "an anchor's drag overrides a new guide, but doesn't show a hidden one again" {
  var editor = editor_of(three_stops, short_bar, canvas: guide_of(:line))
  editor.press(:canvas, vec2(200.0, 100.0))
  editor.place(:canvas, guide_of(:conic))
  editor.drag(vec2(250.0, 100.0))
  expect editor.guide(:canvas) == Guide.new(:line, vec2(100.0, 100.0), vec2(250.0, 100.0))
  editor.place(:canvas, none)
  editor.cancel()
  expect editor.guide(:canvas) is none
}

test "a different guide forgets the anchors' steps, and the same one doesn't" {
  var editor = editor_with_line()
  editor.key(:reverse)
  drag_end(edit editor, 350.0)
  editor.key(:reverse)
  expect steps(editor) == (3, 0)
  editor.place(:canvas, guide_of(:line, end: (350.0, 100.0)))
  editor.place(:bar, none)
  expect steps(editor) == (3, 0)
  other = guide_of(:line, (0.0, 0.0), (50.0, 0.0))
  editor.place(:canvas, other)
  expect steps(editor) == (2, 0)

  editor.key(:undo)
  expect points(editor.ramp) == cba
  editor.key(:undo)
  expect points(editor.ramp) == abc and editor.guide(:canvas) == other
}

test "hiding the canvas, or a view that loses a kept guide, forgets them in both directions" {
  var editor = editor_with_line()
  (first, last) = each((101.0, 400.0), (400.0, 101.0))
  drag_end(edit editor, first)
  drag_end(edit editor, 350.0)
  editor.key(:reverse)
  drag_end(edit editor, last)
  editor.key(:undo)
  editor.key(:undo)
  expect steps(editor) == (2, 2)

  // So far out, a guide of a pixel has no length.
  if each(false, true) {
    editor.place(:canvas, none)
  } else {
    editor.change_view(1.0, vec2(1e17, 0.0))
  }

  shown = editor.guide(:canvas)
  expect steps(editor) == (0, 1)
  editor.key(:redo)
  expect points(editor.ramp) == cba and editor.guide(:canvas) == shown
}

test "an anchor's drag makes no step if the app has the last word on the guide" {
  var editor = editor_with_line()
  editor.key(:reverse)
  editor.key(:undo)
  pull_end(edit editor, each(300.0, 350.0))
  choices: List<Guide?> = [none, guide_of(:line, end: (200.0, 100.0))]
  placed = each(choices)
  editor.place(:canvas, placed)
  expect editor.release() == :committed and steps(editor) == (0, 1)
  expect editor.guide(:canvas) == placed
}

test "an anchor's drag still makes its step if a guide that's placed during it doesn't last" {
  var editor = editor_with_line()
  pull_end(edit editor, 350.0)
  editor.place(:canvas, guide_of(:line, end: (200.0, 100.0)))
  if each(false, true) {
    editor.drag(vec2(350.0, 100.0))
  } else {
    editor.place(:canvas, guide_of(:line, end: (350.0, 100.0)))
  }

  editor.release()
  expect editor.key(:undo) == :committed
    and editor.guide(:canvas) == guide_of(:line, end: (300.0, 100.0))
}

// A line's end has been dragged from 300 to 317, and is still held.
fn editor_with_end_pulled() -> Editor<F64> {
  var editor = editor_of(abc)
  editor.place(:canvas, guide_of(:line, (0.0, 0.0), (300.0, 0.0)))
  editor.press(:canvas, vec2(300.0, 0.0))
  editor.drag(vec2(317.0, 0.0))
  editor
}

// What comes back of 317 when it's saved at a zoom of 110%.
const rounded_end = 316.99999999999994

test "a guide that only differs by rounding keeps the anchors' steps, and another doesn't" {
  var editor = editor_with_end_pulled()
  editor.release()
  editor.place(:canvas, guide_of(:line, (0.0, 0.0), (rounded_end, 0.0)))
  expect editor.guide(:canvas) == guide_of(:line, (0.0, 0.0), (317.0, 0.0))
    and editor.steps_to_undo() == 1
  editor.key(:undo)
  expect editor.guide(:canvas) == guide_of(:line, (0.0, 0.0), (300.0, 0.0))

  editor.key(:redo)
  other =
    each(guide_of(:line, (0.0, 0.0), (317.00001, 0.0)), guide_of(:radial, (0.0, 0.0), (317.0, 0.0)))
  editor.place(:canvas, other)
  expect editor.guide(:canvas) == other and editor.steps_to_undo() == 0
}

test "a guide that only differs by rounding neither takes a drag's step nor makes an edit" {
  var editor = editor_with_end_pulled()
  editor.place(:canvas, guide_of(:line, (0.0, 0.0), (rounded_end, 0.0)))
  expect editor.release() == :committed and editor.steps_to_undo() == 1
  editor.press(:canvas, vec2(317.0, 0.0))
  editor.place(:canvas, guide_of(:line, (0.0, 0.0), (rounded_end, 0.0)))
  expect editor.release() == :handled and editor.steps_to_undo() == 1
}

test "the limit is a millionth of a pixel, for each end, in any direction, and only on the canvas" {
  shifts: List<(F64, F64, Bool)> = [
    (0.99e-6, 0.0, true),
    (0.7e-6, -0.7e-6, true),
    (0.0, 1e-6, false),
    (-0.8e-6, 0.8e-6, false),
  ]

  (x, y, is_near) = each(shifts)
  (start_share, end_share) = each((1.0, 0.0), (0.0, 1.0), (1.0, 1.0))
  shape = each(Shape.all)
  shown = guide_of(shape, (0.0, 0.0), (300.0, 0.0))
  given =
    Guide.new(shape, shown.start + vec2(x, y) * start_share, shown.end + vec2(x, y) * end_share)

  var editor = editor_of(abc)
  surface = each(Surface.all)
  editor.place(surface, shown)
  editor.place(surface, given)
  expect editor.guide(surface) == if is_near and surface is :canvas { shown } else { given }
}

test "a change of view counts however small it is, where placing its result wouldn't" {
  var viewed = editor_with_line(), placed = editor_with_line()
  viewed.change_view(1.0, vec2(1e-7, 0.0))
  placed.place(:canvas, viewed.guide(:canvas))
  expect viewed.guide(:canvas)?.start == vec2(100.0 + 1e-7, 100.0)
  expect placed.guide(:canvas) == editor_with_line().guide(:canvas)
}

test "an app that lays out its saved guide after every event gets what a quiet one does" (
  seed: u32,
) {
  var rng = random.new(seed), quiet = session_editor(), placing = session_editor()
  for _ in 0..150 {
    event = history_event(edit rng, quiet)
    modifiers = Modifiers { shift: rng.below(3) == 0 }
    expect send(edit placing, event, modifiers) == send(edit quiet, event, modifiers)

    // The app keeps the guide in the artwork's units, under some zoom and scroll.
    shown = placing.guide(:canvas) else continue
    scale = 0.1 + 10.0 * rng.float()
    shift = jitter(edit rng, 5000.0)
    ends = [shown.start, shown.end].map(end => (end - shift) * (1.0 / scale) * scale + shift)
    placing.place(:canvas, Guide.new(shown.shape, ends[0], ends[1]))

    expect placing.guide(:canvas) == quiet.guide(:canvas)
    expect placing.ramp.markers == quiet.ramp.markers
    expect placing.steps_to_undo() == quiet.steps_to_undo()
    expect placing.steps_to_redo() == quiet.steps_to_redo()
  }
}
