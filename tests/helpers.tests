// The helpers that more than one file of tests uses, here or in core/. They only use the package's
// public names. Every ramp is of plain numbers, and a stop is written as (position, value).

import gradient_stops {
  Editor, Guide, Midpoint, Modifiers, Offset, Point, Position, Ramp, Shape, Stop, StopId,
}
import vectors { vec2 }

pub const abc: List<(Position, F64)> = [(0, 0.0), (0.5, 50.0), (1, 100.0)]
pub const cba: List<(Position, F64)> = [(0, 100.0), (0.5, 50.0), (1, 0.0)]

// These are at the same positions, but the middle value isn't the blend of the other two.
pub const three_stops: List<(Position, F64)> = [(0, 0.0), (0.5, 10.0), (1, 40.0)]

pub const shift = Modifiers { shift: true }
pub const alt = Modifiers { alt: true }

pub fn mix(a: F64, b: F64, weight: F64) -> F64 { a + (b - a) * weight }

pub fn ramp_of(stops: [(Position, F64)]) -> Ramp<F64> {
  Ramp<F64>.new(stops.map(((position, value)) => Stop { position, value }), mix)
}

pub fn points(ramp: Ramp<F64>) -> List<(Position, F64)> {
  ramp.stops().map(stop => (stop.position, stop.value))
}

pub fn positions(ramp: Ramp<F64>) -> List<Position> { ramp.stops().map(stop => stop.position) }

// A new ramp numbers its stops from 0, in the order that they were given.
pub fn ids(numbers: [Int]) -> Set<StopId> { Set.of(numbers.map(number => StopId(number))) }

pub fn guide_of(
  shape: Shape,
  start: (F64, F64) = (100.0, 100.0),
  end: (F64, F64) = (200.0, 100.0),
) -> Guide {
  Guide.new(shape, vec2(start.0, start.1), vec2(end.0, end.1)) catch _ { panic("its ends differ") }
}

// Position p is at x = 400 p. Its stops are at y = 68, its midpoints at 32 and a group's ends
// at 14.
pub const long_bar = guide_of(:line, (0.0, 50.0), (400.0, 50.0))

// Position p is at x = 100 + 100 p. Its stops are at y = `row`, its midpoints at 82 and a group's
// ends at 64.
pub const short_bar = guide_of(:line)
pub const row = 118.0

pub fn editor_of(
  stops: [(Position, F64)],
  bar: Guide = long_bar,
  canvas: Guide? = none,
  grid: Int? = none,
) -> Editor<F64> {
  var editor = Editor<F64>.new(ramp_of(stops))
  editor.place(:bar, bar)
  editor.place(:canvas, canvas)
  editor.set_grid(grid)
  editor
}

// It shows `abc` on the long bar, and on the canvas along a line from (100, 100) to (300, 100).
pub fn editor_with_line() -> Editor<F64> {
  editor_of(abc, canvas: guide_of(:line, end: (300.0, 100.0)))
}

pub fn selected_points(editor: Editor<F64>) -> List<(Position, F64)> {
  editor.selected().map(marker => (marker.stop.position, marker.stop.value))
}

pub fn selected_positions(editor: Editor<F64>) -> List<Position> {
  editor.selected().map(marker => marker.stop.position)
}

// How many steps there are to undo, and to redo.
pub fn steps(editor: Editor<F64>) -> (Int, Int) { (editor.steps_to_undo(), editor.steps_to_redo()) }

// Clicks in the short bar's row of stops.
pub fn click(edit editor: Editor<F64>, x: F64, modifiers: Modifiers = Modifiers {}) {
  editor.press(:bar, vec2(x, row), modifiers)
  editor.release()
}

// A real pointer reports the points on its way too.
pub fn glide(edit editor: Editor<F64>, from: Point, to: Point) {
  for step in 1..20 { editor.drag(from.mix(to, F64(step) / 20.0)) }
  editor.drag(to)
}

// Presses on the end of the canvas's guide and takes it to (x, 100), without letting go.
pub fn pull_end(edit editor: Editor<F64>, x: F64) {
  editor.press(:canvas, editor.guide(:canvas)?.end else panic("the canvas is shown"))
  editor.drag(vec2(x, 100.0))
}

pub fn drag_end(edit editor: Editor<F64>, x: F64) {
  pull_end(edit editor, x)
  expect editor.release() == :committed
}

// The editor has no call for this, so it's done as an app would do it.
pub fn set_midpoint(edit editor: Editor<F64>, stops: Set<StopId>, midpoint: Midpoint) {
  var ramp = editor.ramp
  ramp.set_midpoint(stops, midpoint)
  editor.set_ramp(ramp)
}

// Few places, so that generated stops often stack.
pub type Tenths = Int where 0 <= it <= 10

pub type Percent = Int where 1 <= it <= 99

pub fn tenths(count: Tenths) -> Position { Offset.units(count * 100_000_000) }

pub data StopSketch { place: Tenths, midpoint: Percent, is_selected: Bool }

// A ramp and a selection, for tests to generate. Each stop's value is its id.
pub data Sketch { first: StopSketch, second: StopSketch, rest: List<StopSketch> }

fn Sketch.all(self) -> List<StopSketch> { [@first, @second] + @rest }

pub fn Sketch.ramp(self) -> Ramp<F64> {
  var stops = List<Stop<F64>>()
  for index, sketch in @all() {
    midpoint: Midpoint = Offset.units(sketch.midpoint * 10_000_000)
    stops.push(Stop { position: tenths(sketch.place), value: F64(index), midpoint })
  }

  Ramp<F64>.new(stops, mix)
}

pub fn Sketch.selection(self) -> Set<StopId> {
  var selection = Set<StopId>()
  for index, sketch in @all() {
    if sketch.is_selected { selection.add(StopId(index)) }
  }

  selection
}
