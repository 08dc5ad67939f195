// A program that uses the package. It plays a few gestures on a ramp of opacities, and draws each
// result as text. A real app would pass on its pointer's events, and draw with its own graphics.

import gradient_stops { Editor, Guide, Handle, Modifiers, Point, Ramp, Stop, Surface }
import vectors { vec2 }

// The size of a character, in the pixels that the editor works in.
const cell_width = 9.0
const cell_height = 18.0

const columns = 61
const shades: List<Text> = [" ", "░", "▒", "▓", "█"]

fn mix(a: F64, b: F64, weight: F64) -> F64 { a + (b - a) * weight }

fn cell(column: Int, row: Int) -> Point { vec2(F64(column) * cell_width, F64(row) * cell_height) }

fn symbol(handle: Handle<F64>) -> Str {
  match handle.part {
    :stop(_) => if handle.is_selected { "●" } else { "○" }
    :midpoint(_) => "◇"
    :stretch(:first) => "["
    :stretch(:last) => "]"
    :anchor(_) => "+"
  }
}

// Paints the ramp in the cells that `is_painted` picks, with the handles on top.
fn draw(editor: Editor<F64>, surface: Surface, rows: Size, is_painted: fn(Point) -> Bool) {
  guide = editor.guide(surface) else return
  handles = editor.handles(surface)
  for row in 0..rows {
    var line = ""
    for column in 0..columns {
      point = cell(column, row)
      if handles.first_where(handle => is_in_cell(handle.point, point)) is some(handle) {
        line.add(symbol(handle))
      } else if is_painted(point) and editor.ramp.value_at(guide, point) is some(value) {
        line.add(shades[(value * 4.0).round().to_int_clamped(0, 4)])
      } else {
        line.add(" ")
      }
    }

    if not line.is_blank() { Console.print(line.trim_end()) }
  }

  Console.print("")
}

fn is_in_cell(point: Point, center: Point) -> Bool {
  cell_width * (point.x / cell_width).round() == center.x
    and cell_height * (point.y / cell_height).round() == center.y
}

// The bar is in row 2, so its stops are in row 3, its midpoints in row 1 and a group's ends in
// row 0.
fn show(editor: Editor<F64>, title: Str) {
  Console.print(title)
  draw(editor, :bar, 5, point => point.y == cell(0, 2).y)
}

fn drag(edit editor: Editor<F64>, from: Point, to: Point) {
  editor.press(:bar, from)
  editor.drag(to)
  editor.release()
}

fn main() {
  stops: List<Stop<F64>> = [Stop { position: 0, value: 0.2 }, Stop { position: 1, value: 1.0 }]
  var editor = Editor<F64>.new(Ramp<F64>.new(stops, mix))
  editor.place(:bar, Guide.new(:line, cell(0, 2), cell(60, 2)))
  show(editor, "Two stops, and the midpoint between them:")

  drag(edit editor, cell(20, 2), cell(20, 2))
  show(editor, "A click on the bar adds a stop, and the picture stays the same:")

  drag(edit editor, cell(40, 2), cell(20, 2))
  editor.set_value(1.0)
  show(editor, "Another is dragged onto it and made opaque, for a hard edge:")

  editor.press(:bar, cell(20, 4))
  editor.drag(cell(20, 9))
  show(editor, "It's dragged away from the bar:")

  editor.drag(cell(20, 4))
  editor.release()
  show(editor, "And back again:")

  for point in [cell(0, 3), cell(20, 3)] {
    editor.press(:bar, point, Modifiers { shift: true })
    editor.release()
  }

  drag(edit editor, cell(20, 0), cell(45, 0))
  show(editor, "Three stops are selected and stretched:")

  editor.key(:escape)
  editor.key(:reverse)
  show(editor, "The ramp is reversed:")

  center = cell(30, 8)
  editor.place(:canvas, Guide.new(:conic, center, cell(42, 8)))
  Console.print("The same ramp, around a circle in the artwork:")
  draw(editor, :canvas, 17, point => (point - center).length() <= 12.0 * cell_width)
}
