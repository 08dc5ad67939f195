// Snapping to a grid, first by example, and then against a model.

import gradient_stops {
  BadGrid, Divisions, Editor, GroupEnd, Guide, Marker, Modifiers, Offset, Part, Position, Ramp,
  Shape,
}
import random
import vectors { vec2 }
import ./events { random_event, random_grid, send, session_editor }
import ./helpers {
  Sketch, abc, alt, editor_of, guide_of, ids, points, ramp_of, selected_positions, shift,
}

const off_grid: List<(Position, F64)> = [(0, 0.0), (0.2, 20.0), (0.63, 63.0), (1, 100.0)]
const with_group: List<(Position, F64)> = [(0, 0.0), (0.2, 20.0), (0.33, 33.0), (1, 100.0)]

const narrow: List<(Position, F64)> = [
  (0, 0.0),
  (0.62, 62.0),
  (0.63, 63.0),
  (0.64, 64.0),
  (1, 100.0),
]

test "a new editor has no grid, and one that's given moves no stop and can be taken away" {
  var editor = Editor<F64>.new(ramp_of(off_grid))
  expect editor.grid is none
  divisions = each(1, 10, 1000)
  editor.set_grid(divisions)
  expect editor.grid == divisions and points(editor.ramp) == off_grid
  editor.set_grid(none)
  expect editor.grid is none and points(editor.ramp) == off_grid and editor.steps_to_undo() == 0
}

test "any other number of divisions is refused, and the grid stays" {
  var editor = editor_of(abc, grid: 10)
  expect editor.set_grid(each(0, -1, 1001, Int.min_value(), Int.max_value())) fails BadGrid { .. }
  expect editor.grid == 10
}

test "setting the grid leaves a run open and a step to redo, and the history leaves it alone" {
  var editor = editor_of(abc, grid: 10)
  editor.select(ids([1]))
  editor.key(:right)
  editor.set_grid(4)
  editor.key(:right)
  expect editor.steps_to_undo() == 1
  expect editor.key(:undo) == :committed and editor.grid == 4
  editor.set_grid(none)
  expect editor.key(:redo) == :committed and editor.grid is none
  expect points(editor.ramp)[1] == (0.52, 50.0)
}

test "a dragged stop lands on a line unless alt is down, and the drag is one step" {
  var editor = editor_of(abc, grid: 10)
  editor.press(:bar, vec2(200.0, 68.0))
  editor.drag(vec2(252.0, 68.0))
  expect points(editor.ramp)[1] == (0.6, 50.0)
  editor.drag(vec2(268.0, 68.0), alt)
  expect points(editor.ramp)[1] == (0.67, 50.0)
  editor.drag(vec2(269.0, 68.0))
  expect points(editor.ramp)[1] == (0.7, 50.0)
  expect editor.release() == :committed and editor.steps_to_undo() == 1
  editor.key(:undo)
  expect points(editor.ramp) == abc and editor.grid == 10
}

test "shift doesn't keep a stop from a line, or keep alt from freeing it" {
  var editor = editor_of(abc, grid: 10)
  editor.press(:bar, vec2(200.0, 68.0))
  editor.drag(vec2(252.0, 68.0), shift)
  expect points(editor.ramp)[1] == (0.6, 50.0)
  editor.drag(vec2(252.0, 68.0), Modifiers { shift: true, alt: true })
  expect points(editor.ramp)[1] == (0.63, 50.0)
}

test "halfway goes to the higher line, and a line is rounded to a position" {
  var editor = editor_of(abc, grid: 4)
  editor.press(:bar, vec2(200.0, 68.0))
  editor.drag(vec2(250.0, 68.0))
  expect points(editor.ramp)[1] == (0.75, 50.0)
  editor.drag(vec2(150.0, 68.0))
  expect points(editor.ramp) == abc
  expect editor.release() == :handled and editor.steps_to_undo() == 0

  editor.set_grid(3)
  editor.press(:bar, vec2(200.0, 68.0))
  editor.drag(vec2(260.0, 68.0))
  expect points(editor.ramp)[1] == (0.666666667, 50.0)
}

test "halfway goes to the higher line wherever the stop was grabbed, though floats are rounded" {
  slip = F64(each(-7..=7))
  var editor = editor_of(off_grid, grid: 10)
  editor.press(:bar, vec2(80.0 + slip, 68.0))
  lines: List<Position> = [0.1, 0.2, 0.3, 0.4, 0.5, 0.6, 0.7, 0.8, 0.9, 1]
  for index, line in lines {
    editor.drag(vec2(20.0 + 40.0 * F64(index) + slip, 68.0))
    expect points(editor.ramp).has((line, 20.0))
  }
}

test "a stop still snaps onto another that's between lines" {
  var editor = editor_of(off_grid, grid: 10)
  editor.press(:bar, vec2(80.0, 68.0))
  editor.drag(vec2(250.0, 68.0))
  expect points(editor.ramp) == [(0, 0.0), (0.63, 20.0), (0.63, 63.0), (1, 100.0)]
  editor.drag(vec2(246.0, 68.0))
  expect points(editor.ramp) == [(0, 0.0), (0.6, 20.0), (0.63, 63.0), (1, 100.0)]
  editor.drag(vec2(390.0, 68.0))
  expect points(editor.ramp) == [(0, 0.0), (0.63, 63.0), (1, 20.0), (1, 100.0)]
}

test "a group keeps its spacing and stops short at the end, and its own end lands on a line" {
  var editor = editor_of(with_group, grid: 10)
  editor.select(ids([1, 2]))
  editor.press(:bar, vec2(80.0, 68.0))
  editor.drag(vec2(168.0, 68.0))
  expect points(editor.ramp) == [(0, 0.0), (0.4, 20.0), (0.53, 33.0), (1, 100.0)]
  editor.drag(vec2(360.0, 68.0))
  expect points(editor.ramp) == [(0, 0.0), (0.87, 20.0), (1, 33.0), (1, 100.0)]
  editor.cancel()

  editor.press(:bar, vec2(132.0, 14.0))
  editor.drag(vec2(228.0, 14.0))
  expect points(editor.ramp) == [(0, 0.0), (0.2, 20.0), (0.6, 33.0), (1, 100.0)]
  editor.drag(vec2(228.0, 14.0), alt)
  expect points(editor.ramp) == [(0, 0.0), (0.2, 20.0), (0.57, 33.0), (1, 100.0)]
}

test "shift doesn't keep a group's end from a line" {
  var editor = editor_of(with_group, grid: 10)
  editor.select(ids([1, 2]))
  editor.press(:bar, vec2(132.0, 14.0))
  editor.drag(vec2(228.0, 14.0), shift)
  expect points(editor.ramp) == [(0, 0.0), (0.2, 20.0), (0.6, 33.0), (1, 100.0)]
}

test "it's the held stop of a group that lands on the line" {
  var editor = editor_of(with_group, grid: 10)
  editor.select(ids([1, 2]))
  editor.press(:bar, vec2(132.0, 68.0))
  editor.drag(vec2(208.0, 68.0))
  expect points(editor.ramp) == [(0, 0.0), (0.37, 20.0), (0.5, 33.0), (1, 100.0)]
  editor.drag(vec2(45.0, 68.0))
  expect points(editor.ramp) == [(0, 0.0), (0, 20.0), (0.13, 33.0), (1, 100.0)]
}

test "a new stop, a key, a midpoint and an anchor take no notice of the grid" {
  var editor = editor_of(abc, grid: 10)
  editor.press(:bar, vec2(292.0, 50.0))
  editor.release()
  expect points(editor.ramp)[2].0 == 0.73
  editor.key(:right)
  expect points(editor.ramp)[2].0 == 0.74
  editor.press(:bar, vec2(100.0, 32.0))
  editor.drag(vec2(132.0, 32.0))
  editor.release()
  expect editor.ramp.stops()[0].midpoint == 0.66

  editor.place(:canvas, Guide.new(:line, vec2(0.0, 0.0), vec2(100.0, 0.0)))
  editor.press(:canvas, vec2(100.0, 0.0))
  editor.drag(vec2(63.0, 0.0))
  expect editor.guide(:canvas)?.end == vec2(63.0, 0.0)
}

test "a shaky click leaves a stop between lines, whether it's new or not, but a drag doesn't" {
  var editor = editor_of(each(abc, off_grid), grid: 10)
  editor.press(:bar, vec2(252.0, 68.0))
  editor.drag(vec2(254.0, 68.0))
  expect points(editor.ramp)[2].0 == 0.63
  editor.drag(vec2(255.0, 68.0))
  expect points(editor.ramp)[2].0 == 0.6
}

test "a running drag uses a new setting from its next move, and canceling leaves the setting" {
  var editor = editor_of(abc)
  editor.press(:bar, vec2(200.0, 68.0))
  editor.drag(vec2(252.0, 68.0))
  expect points(editor.ramp)[1] == (0.63, 50.0)
  editor.set_grid(10)
  expect points(editor.ramp)[1] == (0.63, 50.0) and editor.is_dragging()
  editor.drag(vec2(253.0, 68.0))
  expect points(editor.ramp)[1] == (0.6, 50.0)
  editor.set_grid(none)
  editor.drag(vec2(252.0, 68.0))
  expect points(editor.ramp)[1] == (0.63, 50.0)
  editor.set_grid(5)
  editor.cancel()
  expect points(editor.ramp) == abc and editor.steps_to_undo() == 0 and editor.grid == 5
}

test "the grid serves the canvas too" {
  var editor = editor_of(abc, grid: 8)
  editor.place(:canvas, Guide.new(:conic, vec2(0.0, 0.0), vec2(100.0, 0.0)))
  editor.press(:canvas, vec2(-118.0, 0.0))
  editor.drag(vec2(10.0, -118.0))
  expect points(editor.ramp)[1] == (0.75, 50.0)
  editor.drag(vec2(90.0, -76.0))
  expect points(editor.ramp)[1] == (0.875, 50.0)

  // It waits at the seam.
  editor.drag(vec2(100.0, 60.0))
  expect points(editor.ramp)[1] == (1, 50.0)
}

test "a stop between lines is restored by dragging it away and back, and otherwise takes a line" {
  // With only one other, it slides and isn't torn off.
  stops = each(off_grid, [(0, 0.0), (0.63, 63.0)])
  var editor = editor_of(stops, grid: 10)
  editor.press(:bar, vec2(252.0, 68.0))
  for x in [300.0, 252.0] { editor.drag(vec2(x, 68.0)) }
  expect points(editor.ramp).has((0.6, 63.0))

  editor.drag(vec2(252.0, 200.0))
  expect points(editor.ramp).has((0.6, 63.0)) == (stops.size == 2)
  editor.drag(vec2(each(251.0, 253.0), 68.0))
  expect points(editor.ramp).has((0.6, 63.0))
  editor.drag(vec2(252.0, 68.0))
  expect editor.release() == :handled and points(editor.ramp) == stops
}

test "it's still restored if a zoom has taken the press further from the guide" {
  var editor = editor_of(off_grid, grid: 10)
  editor.place(:canvas, editor.guide(:bar))
  start = vec2(252.0, 68.0)
  editor.press(:canvas, start)
  editor.change_view(1.7, start * -0.7)
  editor.drag(vec2(252.0, 200.0))
  expect editor.is_tearing_off()
  editor.drag(start)
  expect editor.release() == :handled and points(editor.ramp) == off_grid
}

test "a group's end passes over a line behind its other end, and stacks if it's aimed there" {
  var editor = editor_of(narrow, grid: 10)
  editor.select(ids([1, 2, 3]))
  editor.press(:bar, vec2(256.0, 14.0))
  for x in [259.0, 250.0] {
    editor.drag(vec2(x, 14.0))
    expect selected_positions(editor) == [0.62, 0.66, 0.7]
  }

  editor.drag(vec2(each(248.0, 240.0), 14.0))
  expect selected_positions(editor) == [0.62, 0.62, 0.62]
  editor.drag(vec2(259.0, 14.0), alt)
  expect selected_positions(editor) == [0.62, 0.63375, 0.6475]
}

test "a group's end passes over a line right at its other end, and stacks short of the next" {
  var editor = editor_of([(0, 0.0), (0.52, 52.0), (0.6, 60.0), (1, 100.0)], grid: 10)
  editor.select(ids([1, 2]))
  editor.press(:bar, vec2(208.0, 14.0))
  editor.drag(vec2(232.0, 14.0))
  expect selected_positions(editor) == [0.5, 0.6]
  editor.drag(vec2(244.0, 14.0))
  expect selected_positions(editor) == [0.6, 0.6]
  editor.cancel()

  editor.press(:bar, vec2(240.0, 14.0))
  editor.drag(vec2(212.0, 14.0))
  expect selected_positions(editor) == [0.52, 0.6]
  editor.drag(vec2(204.0, 14.0))
  expect selected_positions(editor) == [0.52, 0.52]
}

test "a group's end that's aimed at the other end or past it stacks, though a line ahead is nearest" {
  var editor = editor_of([(0, 0.0), (0.58, 58.0), (0.8, 80.0), (1, 100.0)], grid: 10)
  editor.select(ids([1, 2]))
  editor.press(:bar, vec2(320.0, 14.0))
  editor.drag(vec2(each(232.0, 228.0), 14.0))
  expect selected_positions(editor) == [0.58, 0.58]
}

test "a narrow group's end still snaps onto another stop, and is restored by going away and back" {
  var editor = editor_of(narrow + [(0.66, 66.0), (0.615, 61.0)], grid: 10)
  editor.select(ids([1, 2, 3]))
  editor.press(:bar, vec2(256.0, 14.0))
  editor.drag(vec2(262.0, 14.0))
  expect selected_positions(editor) == [0.62, 0.64, 0.66]
  editor.drag(vec2(249.0, 14.0))
  expect selected_positions(editor) == [0.62, 0.62, 0.62]
  editor.drag(vec2(256.0, -100.0))
  expect selected_positions(editor) == [0.62, 0.66, 0.7]
  editor.drag(vec2(256.0, 14.0))
  expect selected_positions(editor) == [0.62, 0.63, 0.64] and editor.release() == :handled
}

// The drag of a stop or a group's end with a grid, in the plainest way. The pointer pressed right
// on the handle, and stays on the bar.
data Model { grabbed: Editor<F64>, part: Part, origin: Position, last_aimed: Position }

// It's none for a handle that takes no notice of the grid.
fn Model.of(grabbed: Editor<F64>, part: Part) -> Model? {
  origin = match part {
    :stop(id) => try grabbed.ramp.markers.first_where(marker => marker.id == id)?.stop.position
    :stretch(end) => end_of_group(grabbed, end)
    :midpoint(_) | :anchor(_) => return none
  }

  Model { grabbed, part, origin, last_aimed: origin }
}

// The ramp after a move, or none if it snaps onto another stop, where the grid makes no difference.
fn Model.move(edit self, guide: Guide, pointer: Position) -> Ramp<F64>? {
  aim: Offset = if guide.shape is :conic { around_seam(pointer, @last_aimed) } else { pointer }
  aimed: Position = aim.clamp(0, 1)
  @last_aimed = aimed
  group = @grabbed.selection
  is_snapped = @grabbed.ramp.markers.any(marker => {
    gap = (marker.stop.position - aim).abs()
    not group.has(marker.id) and gap <= (@origin - aim).abs() and F64(gap) * guide.length() <= 4.0
  })

  if is_snapped { return none }
  divisions = @grabbed.grid else panic("the model is for an editor with a grid")
  var ramp = @grabbed.ramp
  if @part is :stretch(end) {
    other = end_of_group(@grabbed, if end is :first { :last } else { :first })
    to = if is_ahead(aimed, other, end) {
      line_by_search(aimed, divisions, line => is_ahead(line, other, end))
    } else {
      other
    }

    ramp.stretch(group, end, to)
  } else {
    ramp.move(group, line_by_search(aimed, divisions, _ => true) - @origin)
  }

  ramp
}

// A pointer that has crossed the seam by up to an eighth of a turn aims beyond the end that it
// left.
fn around_seam(pointer: Position, last_aimed: Position) -> Offset {
  if pointer <= 0.125 and last_aimed - pointer > 0.5 { return pointer + 1 }
  if pointer >= 0.875 and pointer - last_aimed > 0.5 { return pointer - 1 }
  pointer
}

fn end_of_group(editor: Editor<F64>, end: GroupEnd) -> Position {
  group = selected_positions(editor)
  group[if end is :first { 0 } else { group.size - 1 }]
}

fn is_ahead(at: Position, other_end: Position, held: GroupEnd) -> Bool {
  if held is :first { at < other_end } else { at > other_end }
}

// Looks at every line that's allowed, and keeps the last of the nearest.
fn line_by_search(
  aim: Position,
  divisions: Divisions,
  is_allowed: fn(Position) -> Bool,
) -> Position {
  lines: List<Position> = List.filled_by(divisions + 1, index => {
    Offset.units((2 * index * 1_000_000_000 + divisions) / (2 * divisions))
  })

  lines.filter(is_allowed).reversed().min_by(line => (line - aim).abs())
    else panic("both ends of the bar are lines")
}

test "what's dragged lands on the stop that it would without a grid, or else on a line" (
  sketch: Sketch,
  shape: Shape,
  divisions: Divisions,
  seed: u32,
) {
  guide = guide_of(shape)
  var rng = random.new(seed), start = Editor<F64>.new(sketch.ramp())
  start.place(:canvas, guide)
  start.select(sketch.selection())
  for handle in start.handles(:canvas) {
    var editor = copy start
    editor.set_grid(if rng.below(2) == 0 { divisions } else { 1 + rng.below(12) })
    editor.press(:canvas, handle.point)
    var model = Model.of(editor, handle.part)
    for _ in 0..5 {
      pointer: Position = Offset.units(rng.below(1_000_000_001))
      point = guide.point_at(pointer)
      var plain = copy editor
      plain.set_grid(none)
      plain.drag(point)
      with_grid: Ramp<F64>? = if edit model is some(held) {
        held.move(guide, pointer)
      } else {
        none
      }

      expected = with_grid else plain.ramp
      editor.drag(point)
      expect editor.ramp.markers == expected.markers
    }
  }
}

fn hundredths(count: Int) -> Position { Offset.units(count * 10_000_000) }

fn is_stack(markers: [Marker<F64>]) -> Bool {
  markers.all(marker => marker.stop.position == markers[0].stop.position)
}

// Without a grid, a group is a stack if its end is aimed at the other or past it, or snaps there.
test "the grid neither squeezes a group into a stack nor keeps it from being one" (
  shape: Shape,
  seed: u32,
) {
  guide = guide_of(shape)
  var rng = random.new(seed)
  for _ in 0..20 {
    // The group's ends are often on lines, and often have no line between them.
    low = rng.below(100)
    high = min(100, low + 1 + rng.below(if rng.below(2) == 0 { 5 } else { 100 }))
    places = [low, high, rng.below(101)]
    var editor = editor_of(places.map(place => (hundredths(place), 1.0)), guide_of(shape))
    editor.select(ids([0, 1]))
    editor.set_grid(1 + rng.below(if rng.below(4) == 0 { 1000 } else { 12 }))
    ends = editor.handles(:bar).filter(handle => handle.part is :stretch(_))
    editor.press(:bar, ends[rng.below(2)].point)
    for _ in 0..10 {
      aim = (places[rng.below(2)] + rng.below(21) - 10).clamp(0, 100)
      point = guide.point_at(hundredths(aim), -36.0)
      var plain = copy editor
      plain.set_grid(none)
      plain.drag(point)
      editor.drag(point)
      expect is_stack(editor.selected()) == is_stack(plain.selected())
    }
  }
}

test "with alt down in every move, an editor with a grid does what one without does" (seed: u32) {
  var rng = random.new(seed), plain = session_editor(), gridded = session_editor()
  for _ in 0..150 {
    gridded.set_grid(random_grid(edit rng))
    event = random_event(edit rng, plain, [plain.ramp])
    if event is :set_grid(_) { continue }

    needs_alt = event is :drag(_) and gridded.grid is not none
    modifiers = Modifiers { shift: rng.below(3) == 0, alt: needs_alt or rng.below(4) == 0 }
    expect send(edit gridded, event, modifiers) == send(edit plain, event, modifiers)
    expect gridded.ramp.markers == plain.ramp.markers and gridded.selection == plain.selection
    expect gridded.guide(:canvas) == plain.guide(:canvas)
  }
}
