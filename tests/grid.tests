// Snapping to a grid, by example.

import gradient_stops { BadGrid, Editor, Guide, Modifiers, Position }
import vectors { vec2 }
import ./helpers { abc, alt, editor_of, ids, points, ramp_of, selected_positions, shift }

const off_grid: List<(Position, F64)> = [(0, 0.0), (0.2, 20.0), (0.63, 63.0), (1, 100.0)]
const with_group: List<(Position, F64)> = [(0, 0.0), (0.2, 20.0), (0.33, 33.0), (1, 100.0)]

test "a new editor has no grid, and one that's given moves no stop and can be taken away" {
  var editor = Editor<F64>.new(ramp_of(off_grid))
  expect editor.grid is none
  divisions = each(1, 10, 1000)
  editor.set_grid(divisions)
  expect editor.grid == divisions and points(editor.ramp) == off_grid
  editor.set_grid(none)
  expect editor.grid is none and points(editor.ramp) == off_grid and editor.steps_to_undo() == 0
}

test "any other number of divisions is refused, and the grid stays" {
  var editor = editor_of(abc, grid: 10)
  expect editor.set_grid(each(0, -1, 1001, Int.min_value(), Int.max_value())) fails BadGrid { .. }
  expect editor.grid == 10
}

test "setting the grid leaves a run open and a step to redo, and the history leaves it alone" {
  var editor = editor_of(abc, grid: 10)
  editor.select(ids([1]))
  editor.key(:right)
  editor.set_grid(4)
  editor.key(:right)
  expect editor.steps_to_undo() == 1
  expect editor.key(:undo) == :committed and editor.grid == 4
  editor.set_grid(none)
  expect editor.key(:redo) == :committed and editor.grid is none
  expect points(editor.ramp)[1] == (0.52, 50.0)
}

test "a dragged stop lands on a line unless alt is down, and the drag is one step" {
  var editor = editor_of(abc, grid: 10)
  editor.press(:bar, vec2(200.0, 68.0))
  editor.drag(vec2(252.0, 68.0))
  expect points(editor.ramp)[1] == (0.6, 50.0)
  editor.drag(vec2(268.0, 68.0), alt)
  expect points(editor.ramp)[1] == (0.67, 50.0)
  editor.drag(vec2(269.0, 68.0))
  expect points(editor.ramp)[1] == (0.7, 50.0)
  expect editor.release() == :committed and editor.steps_to_undo() == 1
  editor.key(:undo)
  expect points(editor.ramp) == abc and editor.grid == 10
}

test "shift doesn't keep a stop from a line, or keep alt from freeing it" {
  var editor = editor_of(abc, grid: 10)
  editor.press(:bar, vec2(200.0, 68.0))
  editor.drag(vec2(252.0, 68.0), shift)
  expect points(editor.ramp)[1] == (0.6, 50.0)
  editor.drag(vec2(252.0, 68.0), Modifiers { shift: true, alt: true })
  expect points(editor.ramp)[1] == (0.63, 50.0)
}

test "halfway goes to the higher line, and a line is rounded to a position" {
  var editor = editor_of(abc, grid: 4)
  editor.press(:bar, vec2(200.0, 68.0))
  editor.drag(vec2(250.0, 68.0))
  expect points(editor.ramp)[1] == (0.75, 50.0)
  editor.drag(vec2(150.0, 68.0))
  expect points(editor.ramp) == abc
  expect editor.release() == :handled and editor.steps_to_undo() == 0

  editor.set_grid(3)
  editor.press(:bar, vec2(200.0, 68.0))
  editor.drag(vec2(260.0, 68.0))
  expect points(editor.ramp)[1] == (0.666666667, 50.0)
}

test "halfway goes to the higher line wherever the stop was grabbed, though floats are rounded" {
  slip = F64(each(-7..=7))
  var editor = editor_of(off_grid, grid: 10)
  editor.press(:bar, vec2(80.0 + slip, 68.0))
  lines: List<Position> = [0.1, 0.2, 0.3, 0.4, 0.5, 0.6, 0.7, 0.8, 0.9, 1]
  for index, line in lines {
    editor.drag(vec2(20.0 + 40.0 * F64(index) + slip, 68.0))
    expect points(editor.ramp).has((line, 20.0))
  }
}

test "a stop still snaps onto another that's between lines" {
  var editor = editor_of(off_grid, grid: 10)
  editor.press(:bar, vec2(80.0, 68.0))
  editor.drag(vec2(250.0, 68.0))
  expect points(editor.ramp) == [(0, 0.0), (0.63, 20.0), (0.63, 63.0), (1, 100.0)]
  editor.drag(vec2(246.0, 68.0))
  expect points(editor.ramp) == [(0, 0.0), (0.6, 20.0), (0.63, 63.0), (1, 100.0)]
  editor.drag(vec2(390.0, 68.0))
  expect points(editor.ramp) == [(0, 0.0), (0.63, 63.0), (1, 20.0), (1, 100.0)]
}

test "a group keeps its spacing and stops short at the end, and its own end lands on a line" {
  var editor = editor_of(with_group, grid: 10)
  editor.select(ids([1, 2]))
  editor.press(:bar, vec2(80.0, 68.0))
  editor.drag(vec2(168.0, 68.0))
  expect points(editor.ramp) == [(0, 0.0), (0.4, 20.0), (0.53, 33.0), (1, 100.0)]
  editor.drag(vec2(360.0, 68.0))
  expect points(editor.ramp) == [(0, 0.0), (0.87, 20.0), (1, 33.0), (1, 100.0)]
  editor.cancel()

  editor.press(:bar, vec2(132.0, 14.0))
  editor.drag(vec2(228.0, 14.0))
  expect points(editor.ramp) == [(0, 0.0), (0.2, 20.0), (0.6, 33.0), (1, 100.0)]
  editor.drag(vec2(228.0, 14.0), alt)
  expect points(editor.ramp) == [(0, 0.0), (0.2, 20.0), (0.57, 33.0), (1, 100.0)]
}

test "shift doesn't keep a group's end from a line" {
  var editor = editor_of(with_group, grid: 10)
  editor.select(ids([1, 2]))
  editor.press(:bar, vec2(132.0, 14.0))
  editor.drag(vec2(228.0, 14.0), shift)
  expect points(editor.ramp) == [(0, 0.0), (0.2, 20.0), (0.6, 33.0), (1, 100.0)]
}

test "it's the held stop of a group that lands on the line" {
  var editor = editor_of(with_group, grid: 10)
  editor.select(ids([1, 2]))
  editor.press(:bar, vec2(132.0, 68.0))
  editor.drag(vec2(208.0, 68.0))
  expect points(editor.ramp) == [(0, 0.0), (0.37, 20.0), (0.5, 33.0), (1, 100.0)]
  editor.drag(vec2(45.0, 68.0))
  expect points(editor.ramp) == [(0, 0.0), (0, 20.0), (0.13, 33.0), (1, 100.0)]
}

test "a new stop, a key, a midpoint and an anchor take no notice of the grid" {
  var editor = editor_of(abc, grid: 10)
  editor.press(:bar, vec2(292.0, 50.0))
  editor.release()
  expect points(editor.ramp)[2].0 == 0.73
  editor.key(:right)
  expect points(editor.ramp)[2].0 == 0.74
  editor.press(:bar, vec2(100.0, 32.0))
  editor.drag(vec2(132.0, 32.0))
  editor.release()
  expect editor.ramp.stops()[0].midpoint == 0.66

  editor.place(:canvas, Guide.new(:line, vec2(0.0, 0.0), vec2(100.0, 0.0)))
  editor.press(:canvas, vec2(100.0, 0.0))
  editor.drag(vec2(63.0, 0.0))
  expect editor.guide(:canvas)?.end == vec2(63.0, 0.0)
}

test "a shaky click leaves a stop between lines, whether it's new or not, but a drag doesn't" {
  var editor = editor_of(each(abc, off_grid), grid: 10)
  editor.press(:bar, vec2(252.0, 68.0))
  editor.drag(vec2(254.0, 68.0))
  expect points(editor.ramp)[2].0 == 0.63
  editor.drag(vec2(255.0, 68.0))
  expect points(editor.ramp)[2].0 == 0.6
}

test "a running drag uses a new setting from its next move, and canceling leaves the setting" {
  var editor = editor_of(abc)
  editor.press(:bar, vec2(200.0, 68.0))
  editor.drag(vec2(252.0, 68.0))
  expect points(editor.ramp)[1] == (0.63, 50.0)
  editor.set_grid(10)
  expect points(editor.ramp)[1] == (0.63, 50.0) and editor.is_dragging()
  editor.drag(vec2(253.0, 68.0))
  expect points(editor.ramp)[1] == (0.6, 50.0)
  editor.set_grid(none)
  editor.drag(vec2(252.0, 68.0))
  expect points(editor.ramp)[1] == (0.63, 50.0)
  editor.set_grid(5)
  editor.cancel()
  expect points(editor.ramp) == abc and editor.steps_to_undo() == 0 and editor.grid == 5
}

test "the grid serves the canvas too" {
  var editor = editor_of(abc, grid: 8)
  editor.place(:canvas, Guide.new(:conic, vec2(0.0, 0.0), vec2(100.0, 0.0)))
  editor.press(:canvas, vec2(-118.0, 0.0))
  editor.drag(vec2(10.0, -118.0))
  expect points(editor.ramp)[1] == (0.75, 50.0)
  editor.drag(vec2(90.0, -76.0))
  expect points(editor.ramp)[1] == (0.875, 50.0)

  // It waits at the seam.
  editor.drag(vec2(100.0, 60.0))
  expect points(editor.ramp)[1] == (1, 50.0)
}

test "a stop between lines is restored by dragging it away and back, and otherwise takes a line" {
  // With only one other, it slides and isn't torn off.
  stops = each(off_grid, [(0, 0.0), (0.63, 63.0)])
  var editor = editor_of(stops, grid: 10)
  editor.press(:bar, vec2(252.0, 68.0))
  for x in [300.0, 252.0] { editor.drag(vec2(x, 68.0)) }
  expect points(editor.ramp).has((0.6, 63.0))

  editor.drag(vec2(252.0, 200.0))
  expect points(editor.ramp).has((0.6, 63.0)) == (stops.size == 2)
  editor.drag(vec2(each(251.0, 253.0), 68.0))
  expect points(editor.ramp).has((0.6, 63.0))
  editor.drag(vec2(252.0, 68.0))
  expect editor.release() == :handled and points(editor.ramp) == stops
}

test "it's still restored if a zoom has taken the press further from the guide" {
  var editor = editor_of(off_grid, grid: 10)
  editor.place(:canvas, editor.guide(:bar))
  start = vec2(252.0, 68.0)
  editor.press(:canvas, start)
  editor.change_view(1.7, start * -0.7)
  editor.drag(vec2(252.0, 200.0))
  expect editor.is_tearing_off()
  editor.drag(start)
  expect editor.release() == :handled and points(editor.ramp) == off_grid
}

const narrow: List<(Position, F64)> = [
  (0, 0.0),
  (0.62, 62.0),
  (0.63, 63.0),
  (0.64, 64.0),
  (1, 100.0),
]

test "a group's end passes over a line behind its other end, and stacks if it's aimed there" {
  var editor = editor_of(narrow, grid: 10)
  editor.select(ids([1, 2, 3]))
  editor.press(:bar, vec2(256.0, 14.0))
  for x in [259.0, 250.0] {
    editor.drag(vec2(x, 14.0))
    expect selected_positions(editor) == [0.62, 0.66, 0.7]
  }

  editor.drag(vec2(each(248.0, 240.0), 14.0))
  expect selected_positions(editor) == [0.62, 0.62, 0.62]
  editor.drag(vec2(259.0, 14.0), alt)
  expect selected_positions(editor) == [0.62, 0.63375, 0.6475]
}

test "a group's end passes over a line right at its other end, and stacks short of the next" {
  var editor = editor_of([(0, 0.0), (0.52, 52.0), (0.6, 60.0), (1, 100.0)], grid: 10)
  editor.select(ids([1, 2]))
  editor.press(:bar, vec2(208.0, 14.0))
  editor.drag(vec2(232.0, 14.0))
  expect selected_positions(editor) == [0.5, 0.6]
  editor.drag(vec2(244.0, 14.0))
  expect selected_positions(editor) == [0.6, 0.6]
  editor.cancel()

  editor.press(:bar, vec2(240.0, 14.0))
  editor.drag(vec2(212.0, 14.0))
  expect selected_positions(editor) == [0.52, 0.6]
  editor.drag(vec2(204.0, 14.0))
  expect selected_positions(editor) == [0.52, 0.52]
}

test "a group's end that's aimed at the other end or past it stacks, though a line ahead is nearest" {
  var editor = editor_of([(0, 0.0), (0.58, 58.0), (0.8, 80.0), (1, 100.0)], grid: 10)
  editor.select(ids([1, 2]))
  editor.press(:bar, vec2(320.0, 14.0))
  editor.drag(vec2(each(232.0, 228.0), 14.0))
  expect selected_positions(editor) == [0.58, 0.58]
}

test "a narrow group's end still snaps onto another stop, and is restored by going away and back" {
  var editor = editor_of(narrow + [(0.66, 66.0), (0.615, 61.0)], grid: 10)
  editor.select(ids([1, 2, 3]))
  editor.press(:bar, vec2(256.0, 14.0))
  editor.drag(vec2(262.0, 14.0))
  expect selected_positions(editor) == [0.62, 0.64, 0.66]
  editor.drag(vec2(249.0, 14.0))
  expect selected_positions(editor) == [0.62, 0.62, 0.62]
  editor.drag(vec2(256.0, -100.0))
  expect selected_positions(editor) == [0.62, 0.66, 0.7]
  editor.drag(vec2(256.0, 14.0))
  expect selected_positions(editor) == [0.62, 0.63, 0.64] and editor.release() == :handled
}
