// Each of the distances that an app can set, tried just inside and just outside its limit.

import gradient_stops { Editor, Guide, Metrics, Position, StopId, Surface }
import vectors { vec2 }
import ./helpers { guide_of, positions, ramp_of }

// These all differ from the defaults and from each other, so no one can stand in for another.
const for_touch = Metrics {
  grab_radius: 22.0,
  bar_thickness: 30.0,
  row_spacing: 50.0,
  drag_threshold: 10.0,
  snap_distance: 16.0,
  tear_distance: 70.0,
}

// Position p is at x = 1000 p, and the row of stops is at y = 50.
fn editor_on(surface: Surface, middle: Position = 0.5) -> Editor<F64> {
  var editor = Editor<F64>.new(ramp_of([(0, 1.0), (middle, 2.0), (1, 3.0)]), for_touch)
  editor.place(surface, guide_of(:line, (0.0, 0.0), (1000.0, 0.0)))
  editor
}

test "the rows are as far apart as the app says" {
  surface = each(Surface.all)
  rows = editor_on(surface).handles(surface).map(handle => handle.point.y)
  expect rows == [50.0, 50.0, 50.0, -50.0, -50.0] + if surface is :canvas { [0.0, 0.0] } else { [] }
}

test "the grab radius is the reach of a handle, of the bar beside it, and of the bar's end" {
  surface = each(Surface.all)
  editor = editor_on(surface)
  expect editor.target(surface, vec2(250.0, -72.0)) == :grab(:midpoint(StopId(0)))
  expect editor.target(surface, vec2(250.0, -73.0)) == :nothing
  expect editor.target(surface, vec2(521.0, 0.0)) == :grab(:stop(StopId(1)))
  expect editor.target(surface, vec2(523.0, 0.0)) == :add(0.523)
  expect editor.target(surface, vec2(1021.0, 20.0)) == :grab(:stop(StopId(2)))
  expect editor.target(surface, vec2(1023.0, 20.0)) == :nothing
}

test "a midpoint has a handle if its stops are two grab radii apart" {
  expect editor_on(:bar, 0.045).handles(:bar).any(handle => handle.part == :midpoint(StopId(0)))
  expect editor_on(:bar, 0.043).handles(:bar).all(handle => handle.part != :midpoint(StopId(0)))
}

test "a press adds from the top of the bar to the bottom of the row of stops" {
  editor = editor_on(:bar)
  expect editor.target(:bar, vec2(100.0, each(-15.0, 72.0))) == :add(0.1)
  expect editor.target(:bar, vec2(100.0, each(-16.0, 73.0))) == :nothing
}

test "a bar that's thicker than the row of stops can be pressed all over" {
  var editor = Editor<F64>.new(editor_on(:bar).ramp, Metrics { bar_thickness: 200.0 })
  editor.place(:bar, guide_of(:line, (0.0, 0.0), (1000.0, 0.0)))
  expect editor.target(:bar, vec2(100.0, 100.0)) == :add(0.1)
  expect editor.target(:bar, vec2(100.0, 101.0)) == :nothing
}

test "a drag begins at the threshold, and after that follows the smallest move" {
  var editor = editor_on(:bar)
  editor.press(:bar, vec2(500.0, 50.0))
  path: List<(F64, Position)> = [(509.0, 0.5), (510.0, 0.51), (501.0, 0.501)]
  for (x, expected) in path {
    expect editor.drag(vec2(x, 50.0)) == :handled and positions(editor.ramp)[1] == expected
  }
}

test "a stop snaps within the snapping distance" {
  var editor = editor_on(:bar)
  editor.press(:bar, vec2(500.0, 50.0))
  path: List<(F64, Position)> = [(983.0, 0.983), (985.0, 1), (17.0, 0.017), (15.0, 0)]
  for (x, expected) in path {
    editor.drag(vec2(x, 50.0))
    expect positions(editor.ramp)[1] == expected
  }
}

test "a stop is torn off beyond the tearing distance from the bar, or from where it was pressed" {
  surface = each(Surface.all)
  var editor = editor_on(surface)
  (pressed, top, bottom) = each((50.0, -70.0, 120.0), (-10.0, -80.0, 70.0))
  editor.press(surface, vec2(500.0, pressed))
  for y in [top, top - 1.0, bottom, bottom + 1.0] {
    editor.drag(vec2(500.0, y))
    expect editor.is_tearing_off() == (y < top or y > bottom)
  }
}

fn editor_without_reach(bar: Guide = guide_of(:line, (0.0, 50.0), (300.0, 50.0))) -> Editor<F64> {
  var editor = Editor<F64>.new(ramp_of([(0, 0.0), (1, 100.0)]), Metrics { grab_radius: 0.0 })
  editor.place(:bar, bar)
  editor
}

test "with a grab radius of 0, a press would add a stop at every pixel between the bar's ends" {
  editor = editor_without_reach()
  for x in 1..300 { expect editor.target(:bar, vec2(F64(x), 50.0)) is :add(_) }
}

test "with a grab radius of 0, a press would add a stop at every degree of a conic guide" {
  editor = editor_without_reach(guide_of(:conic, (0.0, 0.0), (100.0, 0.0)))
  for degrees in 1..360 {
    angle = F64(degrees).to_radians()
    expect editor.target(:bar, vec2(angle.cos(), angle.sin()) * 100.0) is :add(_)
  }
}

test "with a grab radius of 0, a second click grabs the stop that the first one added" {
  var editor = editor_without_reach()
  editor.press(:bar, vec2(100.0, 50.0))
  expect editor.release() == :committed and positions(editor.ramp) == [0, 0.333333333, 1]
  expect editor.target(:bar, vec2(100.0, 50.0)) == :grab(:stop(StopId(2)))
  editor.press(:bar, vec2(100.0, 50.0))
  expect editor.release() == :handled and positions(editor.ramp) == [0, 0.333333333, 1]
}

test "with a grab radius of 0, a press beyond an end is ignored, however close it is" {
  var editor = editor_without_reach()
  expect editor.press(:bar, vec2(each(301.0, 300.0000001, -1e-7, -1.0), 50.0)) == :ignored
}
