// Snapping to a grid, by example.

import gradient_stops { BadGrid, Editor, Guide, Position, Ramp, Stop, StopId }
import vectors { vec2 }

const abc: List<(Position, F64)> = [(0, 0.0), (0.5, 50.0), (1, 100.0)]
const off_grid: List<(Position, F64)> = [(0, 0.0), (0.2, 20.0), (0.63, 63.0), (1, 100.0)]

fn mix(a: F64, b: F64, weight: F64) -> F64 { a + (b - a) * weight }

fn ramp_of(stops: [(Position, F64)]) -> Ramp<F64> {
  Ramp<F64>.new(stops.map(((position, value)) => Stop { position, value }), mix)
}

fn editor_of(stops: [(Position, F64)], grid: Int? = 10) -> Editor<F64> {
  var editor = Editor<F64>.new(ramp_of(stops))
  editor.place(:bar, Guide.new(:line, vec2(0.0, 50.0), vec2(400.0, 50.0)))
  editor.set_grid(grid)
  editor
}

fn ids(numbers: [Int]) -> Set<StopId> { Set.of(numbers.map(number => StopId(number))) }

fn points(editor: Editor<F64>) -> List<(Position, F64)> {
  editor.ramp.stops().map(stop => (stop.position, stop.value))
}

test "a new editor has no grid, and one that's given moves no stop and can be taken away" {
  var editor = Editor<F64>.new(ramp_of(off_grid))
  expect editor.grid is none
  divisions = each(1, 10, 1000)
  editor.set_grid(divisions)
  expect editor.grid == divisions and points(editor) == off_grid
  editor.set_grid(none)
  expect editor.grid is none and points(editor) == off_grid and editor.steps_to_undo() == 0
}

test "any other number of divisions is refused, and the grid stays" {
  var editor = editor_of(abc)
  expect editor.set_grid(each(0, -1, 1001, Int.min_value(), Int.max_value())) fails BadGrid { .. }
  expect editor.grid == 10
}

test "setting the grid leaves a run open and a step to redo, and the history leaves it alone" {
  var editor = editor_of(abc)
  editor.select(ids([1]))
  editor.key(:right)
  editor.set_grid(4)
  editor.key(:right)
  expect editor.steps_to_undo() == 1
  expect editor.key(:undo) == :committed and editor.grid == 4
  editor.set_grid(none)
  expect editor.key(:redo) == :committed and editor.grid is none
  expect points(editor)[1] == (0.52, 50.0)
}
