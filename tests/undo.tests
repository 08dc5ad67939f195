// Undo and redo, by example.

import gradient_stops { Editor, Position }
import vectors { vec2 }
import ./helpers {
  abc, alt, cba, drag_end, editor_of, editor_with_line, guide_of, ids, points, pull_end, ramp_of,
  shift, steps,
}

fn shows(editor: Editor<F64>, stops: [(Position, F64)], selected: [Int]) -> Bool {
  points(editor.ramp) == stops and editor.selection == ids(selected)
}

test "a stop that's added, dragged and deleted comes back selected, with its id" {
  var editor = editor_of(abc)
  editor.press(:bar, vec2(100.0, 50.0))
  editor.drag(vec2(300.0, 50.0))
  editor.release()
  dragged = editor.ramp.markers
  expect shows(editor, [(0, 0.0), (0.5, 50.0), (0.75, 25.0), (1, 100.0)], [3])
  editor.key(:delete)
  expect steps(editor) == (2, 0)

  expect editor.key(:undo) == :committed
  expect editor.ramp.markers == dragged and editor.selection == ids([3])
  expect editor.key(:undo) == :committed and shows(editor, abc, [])
  expect editor.key(:undo) == :ignored

  expect editor.key(:redo) == :committed
  expect editor.ramp.markers == dragged and editor.selection == ids([3])
  expect editor.key(:redo) == :committed and shows(editor, abc, [])
  expect editor.key(:redo) == :ignored
}

test "a click, a drag that comes back and a canceled one leave what can be redone" {
  var editor = editor_of(abc)
  editor.key(:reverse)
  editor.key(:undo)
  editor.press(:bar, vec2(200.0, 68.0))
  editor.release()
  editor.press(:bar, vec2(200.0, 68.0))
  editor.drag(vec2(200.0, 200.0))
  editor.drag(vec2(200.0, 68.0))
  editor.release()
  editor.press(:bar, vec2(200.0, 68.0))
  editor.drag(vec2(300.0, 68.0))
  expect editor.key(:redo) == :handled and editor.is_dragging()
  expect shows(editor, [(0, 0.0), (0.75, 50.0), (1, 100.0)], [1])
  editor.cancel()
  expect steps(editor) == (0, 1)

  editor.key(:redo)
  expect shows(editor, cba, [])
  editor.key(:undo)
  editor.select(ids([1]))
  editor.key(:right)
  expect steps(editor) == (1, 0)
}

test "a value that ends a drag is a second step, and a preset is a step too" {
  var editor = editor_of(abc)
  editor.press(:bar, vec2(200.0, 68.0))
  editor.drag(vec2(300.0, 68.0))
  editor.set_value(7.0)
  expect steps(editor) == (2, 0)
  editor.key(:undo)
  expect shows(editor, [(0, 0.0), (0.75, 50.0), (1, 100.0)], [1])
  editor.key(:undo)
  expect shows(editor, abc, [])

  expect editor.set_ramp(ramp_of([(0, 1.0), (1, 2.0)])) == :handled and steps(editor) == (1, 0)
  editor.key(:undo)
  expect shows(editor, abc, [])
}

test "a preset that ends a drag comes after it, and is a step even if it's the same ramp" {
  var editor = editor_of(abc)
  editor.press(:bar, vec2(200.0, 68.0))
  editor.drag(vec2(200.0, 200.0))
  expect editor.set_ramp(editor.ramp) == :committed and steps(editor) == (2, 0)
  editor.key(:undo)
  expect shows(editor, [(0, 0.0), (1, 100.0)], [])
  editor.key(:undo)
  expect shows(editor, abc, [])
}

test "a drag that a selection ends is undone to before its press, and redone with its own" {
  var editor = editor_of(abc)
  editor.select(ids([2]))
  editor.press(:bar, vec2(200.0, 68.0))
  editor.drag(vec2(300.0, 68.0))
  expect editor.select(ids([0])) == :committed and steps(editor) == (1, 0)
  editor.key(:undo)
  expect shows(editor, abc, [2])
  editor.key(:redo)
  expect shows(editor, [(0, 0.0), (0.75, 50.0), (1, 100.0)], [1])
}

test "undoing a new stop restores the midpoint that it split" {
  var ramp = ramp_of(abc), editor = editor_of(abc)
  ramp.set_midpoint(ids([0]), 0.2)
  editor.set_ramp(ramp)
  editor.press(:bar, vec2(100.0, 50.0))
  expect editor.release() == :committed and editor.ramp.markers[0] != ramp.markers[0]
  editor.key(:undo)
  expect editor.ramp.markers == ramp.markers
}

test "nudges that cancel out stay one step, which restores the order of a stack" {
  stacked: List<(Position, F64)> = [(0, 0.0), (0.5, 10.0), (0.5, 90.0), (1, 100.0)]
  var editor = editor_of(stacked)
  editor.select(ids([1]))
  editor.key(:right)
  editor.key(:left)
  expect points(editor.ramp) == [(0, 0.0), (0.5, 90.0), (0.5, 10.0), (1, 100.0)]
  expect steps(editor) == (1, 0)
  editor.key(:undo)
  expect shows(editor, stacked, [1])
  editor.key(:redo)
  editor.key(:right)
  expect steps(editor) == (2, 0)
}

test "a sweep of the picker is one step, until the run is closed or the selection differs" {
  var editor = editor_of(abc)
  editor.select(ids([1]))
  for value in [60.0, 70.0, 80.0] {
    editor.set_value(value)
    editor.select(ids([1]))
  }

  expect steps(editor) == (1, 0)
  editor.close_run()
  editor.set_value(90.0)
  expect steps(editor) == (2, 0)
  editor.select(ids([0]))
  editor.set_value(5.0)
  expect steps(editor) == (3, 0)

  editor.key(:undo)
  expect shows(editor, [(0, 0.0), (0.5, 90.0), (1, 100.0)], [0])
  editor.key(:undo)
  expect shows(editor, [(0, 0.0), (0.5, 80.0), (1, 100.0)], [1])
  editor.key(:undo)
  expect shows(editor, abc, [1])
}

test "a picker that echoes its value after an undo makes a step, and drops what could be redone" {
  var editor = editor_of(abc)
  editor.select(ids([1]))
  editor.set_value(7.0)
  editor.key(:undo)
  expect shows(editor, abc, [1]) and steps(editor) == (0, 1)
  expect editor.set_value(50.0) == :committed and steps(editor) == (1, 0)
  expect editor.key(:redo) == :ignored
}

test "nudges join with any modifiers, but values and the other keys don't join them" {
  var editor = editor_of(abc)
  editor.select(ids([1]))
  editor.key(:right)
  editor.key(:right, shift)
  editor.key(:left, alt)
  expect steps(editor) == (1, 0)
  if each(false, true) { editor.set_value(7.0) } else { editor.key(:home) }
  editor.key(:right)
  expect steps(editor) == (3, 0)
}

test "what makes no step leaves a run open" {
  var editor = editor_of(abc)
  editor.select(ids([2]))
  editor.set_value(1.0)
  expect editor.key(:redo) == :ignored and editor.key(:right) == :handled
  editor.press(:bar, vec2(100.0, 50.0))
  expect editor.key(:undo) == :handled
  editor.cancel()
  editor.select(ids([0]))
  editor.press(:bar, vec2(400.0, 68.0))
  editor.set_value(2.0)
  expect steps(editor) == (1, 0)
}

test "closing a run leaves a drag running" {
  var editor = editor_of(abc)
  editor.press(:bar, vec2(100.0, 50.0))
  editor.close_run()
  expect editor.release() == :committed and steps(editor) == (1, 0)
}

test "an anchor's drag is undone and redone in the view of now" {
  var editor = editor_with_line()
  drag_end(edit editor, 350.0)
  editor.change_view(64.0, vec2(-6400.0, -6400.0))
  expect editor.guide(:canvas) == guide_of(:line, (0.0, 0.0), (16000.0, 0.0))
  expect editor.key(:undo) == :committed
  expect editor.guide(:canvas) == guide_of(:line, (0.0, 0.0), (12800.0, 0.0))
  editor.change_view(1.0 / 64.0, vec2(100.0, 100.0))
  expect editor.key(:redo) == :committed
    and editor.guide(:canvas) == guide_of(:line, end: (350.0, 100.0))
}

test "a change of view that's refused leaves the history alone" {
  var editor = editor_with_line()
  drag_end(edit editor, 101.0)
  expect editor.change_view(1.0, vec2(1e17, 0.0)) fails _
  editor.key(:undo)
  expect editor.guide(:canvas) == guide_of(:line, end: (300.0, 100.0))
}

test "an anchor's drag is a step whichever call ends it, even after a scroll" {
  var editor = editor_with_line()
  editor.select(ids([1]))
  pull_end(edit editor, 350.0)
  editor.change_view(1.0, vec2(0.0, 10.0))
  later_steps = match each(0..3) {
    0 => {
      editor.select(ids([0]))
      0
    }
    1 => {
      editor.set_value(7.0)
      1
    }
    else => {
      editor.set_ramp(ramp_of(cba))
      1
    }
  }

  for _ in 0..later_steps { editor.key(:undo) }
  expect steps(editor).0 == 1
    and editor.guide(:canvas) == guide_of(:line, (100.0, 110.0), (350.0, 110.0))
  editor.key(:undo)
  expect shows(editor, abc, [1])
    and editor.guide(:canvas) == guide_of(:line, (100.0, 110.0), (300.0, 110.0))
}

test "an anchor's drag ends a run, even if it's then forgotten" {
  var editor = editor_with_line()
  editor.select(ids([1]))
  editor.set_value(1.0)
  is_dragged = each(false, true)
  if is_dragged { drag_end(edit editor, 350.0) }
  editor.place(:canvas, none)
  editor.set_value(2.0)
  expect editor.steps_to_undo() == if is_dragged { 2 } else { 1 }
}

test "the oldest step is dropped first, and clearing leaves the stops" {
  var editor = Editor<F64>.new(ramp_of(abc), max_steps: 2)
  for _ in 0..3 { editor.key(:reverse) }
  expect editor.key(:undo) == :committed and editor.key(:undo) == :committed
  expect points(editor.ramp) == cba and editor.key(:undo) == :ignored
  editor.clear_history()
  expect points(editor.ramp) == cba and editor.key(:redo) == :ignored
}

test "an editor that keeps no steps still edits" {
  var editor = Editor<F64>.new(ramp_of(abc), max_steps: 0)
  expect editor.key(:reverse) == :committed and editor.key(:undo) == :ignored
  editor.select(ids([1]))
  for value in [1.0, 2.0] { expect editor.set_value(value) == :committed }
  expect steps(editor) == (0, 0) and points(editor.ramp)[1] == (0.5, 2.0)
}

test "it keeps 100 steps by default" {
  var editor = editor_of(abc)
  for _ in 0..101 { editor.key(:reverse) }
  expect steps(editor) == (100, 0)
}

test "an editor can keep more steps than the default, and undo them all" {
  var editor = Editor<F64>.new(ramp_of(abc), max_steps: 150)
  for _ in 0..151 { editor.key(:reverse) }
  expect steps(editor) == (150, 0)
  for _ in 0..150 { expect editor.key(:undo) == :committed }
  expect points(editor.ramp) == cba and steps(editor) == (0, 150)
  expect editor.key(:undo) == :ignored
}

test "a drag that's running when the history is cleared still makes its step" {
  var editor = editor_of(abc)
  editor.key(:reverse)
  editor.press(:bar, vec2(100.0, 50.0))
  editor.clear_history()
  expect steps(editor) == (0, 0) and editor.release() == :committed and steps(editor) == (1, 0)
  editor.key(:undo)
  expect shows(editor, cba, [])
}
