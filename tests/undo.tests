// Undo and redo, first by example, and then against a model. What `place` does to the history is in
// placing.tests.

import gradient_stops { Editor, Guide, Key, Marker, Modifiers, Point, Position, Shape, StopId }
import random
import vectors { vec2 }
import ./events { history_event, pick, send, session_editor }
import ./helpers {
  abc, cba, drag_end, editor_of, editor_with_line, guide_of, ids, points, pull_end, ramp_of, steps,
}

fn shows(editor: Editor<F64>, stops: [(Position, F64)], selected: [Int]) -> Bool {
  points(editor.ramp) == stops and editor.selection == ids(selected)
}

test "a stop that's added, dragged and deleted comes back selected, with its id" {
  var editor = editor_of(abc)
  editor.press(:bar, vec2(100.0, 50.0))
  editor.drag(vec2(300.0, 50.0))
  editor.release()
  dragged = editor.ramp.markers
  expect shows(editor, [(0, 0.0), (0.5, 50.0), (0.75, 25.0), (1, 100.0)], [3])
  editor.key(:delete)
  expect steps(editor) == (2, 0)

  expect editor.key(:undo) == :committed
  expect editor.ramp.markers == dragged and editor.selection == ids([3])
  expect editor.key(:undo) == :committed and shows(editor, abc, [])
  expect editor.key(:undo) == :ignored

  expect editor.key(:redo) == :committed
  expect editor.ramp.markers == dragged and editor.selection == ids([3])
  expect editor.key(:redo) == :committed and shows(editor, abc, [])
  expect editor.key(:redo) == :ignored
}

test "a click, a drag that comes back and a canceled one leave what can be redone" {
  var editor = editor_of(abc)
  editor.key(:reverse)
  editor.key(:undo)
  editor.press(:bar, vec2(200.0, 68.0))
  editor.release()
  editor.press(:bar, vec2(200.0, 68.0))
  editor.drag(vec2(200.0, 200.0))
  editor.drag(vec2(200.0, 68.0))
  editor.release()
  editor.press(:bar, vec2(200.0, 68.0))
  editor.drag(vec2(300.0, 68.0))
  expect editor.key(:redo) == :handled and editor.is_dragging()
  expect shows(editor, [(0, 0.0), (0.75, 50.0), (1, 100.0)], [1])
  editor.cancel()
  expect steps(editor) == (0, 1)

  editor.key(:redo)
  expect shows(editor, cba, [])
  editor.key(:undo)
  editor.select(ids([1]))
  editor.key(:right)
  expect steps(editor) == (1, 0)
}

test "a value that ends a drag is a second step, and a preset is a step too" {
  var editor = editor_of(abc)
  editor.press(:bar, vec2(200.0, 68.0))
  editor.drag(vec2(300.0, 68.0))
  editor.set_value(7.0)
  expect steps(editor) == (2, 0)
  editor.key(:undo)
  expect shows(editor, [(0, 0.0), (0.75, 50.0), (1, 100.0)], [1])
  editor.key(:undo)
  expect shows(editor, abc, [])

  expect editor.set_ramp(ramp_of([(0, 1.0), (1, 2.0)])) == :handled and steps(editor) == (1, 0)
  editor.key(:undo)
  expect shows(editor, abc, [])
}

test "a preset that ends a drag comes after it, and is a step even if it's the same ramp" {
  var editor = editor_of(abc)
  editor.press(:bar, vec2(200.0, 68.0))
  editor.drag(vec2(200.0, 200.0))
  expect editor.set_ramp(editor.ramp) == :committed and steps(editor) == (2, 0)
  editor.key(:undo)
  expect shows(editor, [(0, 0.0), (1, 100.0)], [])
  editor.key(:undo)
  expect shows(editor, abc, [])
}

test "a drag that a selection ends is undone to before its press, and redone with its own" {
  var editor = editor_of(abc)
  editor.select(ids([2]))
  editor.press(:bar, vec2(200.0, 68.0))
  editor.drag(vec2(300.0, 68.0))
  expect editor.select(ids([0])) == :committed and steps(editor) == (1, 0)
  editor.key(:undo)
  expect shows(editor, abc, [2])
  editor.key(:redo)
  expect shows(editor, [(0, 0.0), (0.75, 50.0), (1, 100.0)], [1])
}

test "undoing a new stop restores the midpoint that it split" {
  var ramp = ramp_of(abc), editor = editor_of(abc)
  ramp.set_midpoint(ids([0]), 0.2)
  editor.set_ramp(ramp)
  editor.press(:bar, vec2(100.0, 50.0))
  expect editor.release() == :committed and editor.ramp.markers[0] != ramp.markers[0]
  editor.key(:undo)
  expect editor.ramp.markers == ramp.markers
}

test "nudges that cancel out stay one step, which restores the order of a stack" {
  stacked: List<(Position, F64)> = [(0, 0.0), (0.5, 10.0), (0.5, 90.0), (1, 100.0)]
  var editor = editor_of(stacked)
  editor.select(ids([1]))
  editor.key(:right)
  editor.key(:left)
  expect points(editor.ramp) == [(0, 0.0), (0.5, 90.0), (0.5, 10.0), (1, 100.0)]
  expect steps(editor) == (1, 0)
  editor.key(:undo)
  expect shows(editor, stacked, [1])
  editor.key(:redo)
  editor.key(:right)
  expect steps(editor) == (2, 0)
}

test "a sweep of the picker is one step, until the run is closed or the selection differs" {
  var editor = editor_of(abc)
  editor.select(ids([1]))
  for value in [60.0, 70.0, 80.0] {
    editor.set_value(value)
    editor.select(ids([1]))
  }

  expect steps(editor) == (1, 0)
  editor.close_run()
  editor.set_value(90.0)
  expect steps(editor) == (2, 0)
  editor.select(ids([0]))
  editor.set_value(5.0)
  expect steps(editor) == (3, 0)

  editor.key(:undo)
  expect shows(editor, [(0, 0.0), (0.5, 90.0), (1, 100.0)], [0])
  editor.key(:undo)
  expect shows(editor, [(0, 0.0), (0.5, 80.0), (1, 100.0)], [1])
  editor.key(:undo)
  expect shows(editor, abc, [1])
}

test "a picker that echoes its value after an undo makes a step, and drops what could be redone" {
  var editor = editor_of(abc)
  editor.select(ids([1]))
  editor.set_value(7.0)
  editor.key(:undo)
  expect shows(editor, abc, [1]) and steps(editor) == (0, 1)
  expect editor.set_value(50.0) == :committed and steps(editor) == (1, 0)
  expect editor.key(:redo) == :ignored
}

test "nudges join with any modifiers, but values and the other keys don't join them" {
  var editor = editor_of(abc)
  editor.select(ids([1]))
  editor.key(:right)
  editor.key(:right, Modifiers { shift: true })
  editor.key(:left, Modifiers { alt: true })
  expect steps(editor) == (1, 0)
  if each(false, true) { editor.set_value(7.0) } else { editor.key(:home) }
  editor.key(:right)
  expect steps(editor) == (3, 0)
}

test "what makes no step leaves a run open" {
  var editor = editor_of(abc)
  editor.select(ids([2]))
  editor.set_value(1.0)
  expect editor.key(:redo) == :ignored and editor.key(:right) == :handled
  editor.press(:bar, vec2(100.0, 50.0))
  expect editor.key(:undo) == :handled
  editor.cancel()
  editor.select(ids([0]))
  editor.press(:bar, vec2(400.0, 68.0))
  editor.set_value(2.0)
  expect steps(editor) == (1, 0)
}

test "closing a run leaves a drag running" {
  var editor = editor_of(abc)
  editor.press(:bar, vec2(100.0, 50.0))
  editor.close_run()
  expect editor.release() == :committed and steps(editor) == (1, 0)
}

test "an anchor's drag is undone and redone in the view of now" {
  var editor = editor_with_line()
  drag_end(edit editor, 350.0)
  editor.change_view(64.0, vec2(-6400.0, -6400.0))
  expect editor.guide(:canvas) == guide_of(:line, (0.0, 0.0), (16000.0, 0.0))
  expect editor.key(:undo) == :committed
  expect editor.guide(:canvas) == guide_of(:line, (0.0, 0.0), (12800.0, 0.0))
  editor.change_view(1.0 / 64.0, vec2(100.0, 100.0))
  expect editor.key(:redo) == :committed
    and editor.guide(:canvas) == guide_of(:line, end: (350.0, 100.0))
}

test "a change of view that's refused leaves the history alone" {
  var editor = editor_with_line()
  drag_end(edit editor, 101.0)
  expect editor.change_view(1.0, vec2(1e17, 0.0)) fails _
  editor.key(:undo)
  expect editor.guide(:canvas) == guide_of(:line, end: (300.0, 100.0))
}

test "an anchor's drag is a step whichever call ends it, even after a scroll" {
  var editor = editor_with_line()
  editor.select(ids([1]))
  pull_end(edit editor, 350.0)
  editor.change_view(1.0, vec2(0.0, 10.0))
  later_steps = match each(0..3) {
    0 => {
      editor.select(ids([0]))
      0
    }
    1 => {
      editor.set_value(7.0)
      1
    }
    else => {
      editor.set_ramp(ramp_of(cba))
      1
    }
  }

  for _ in 0..later_steps { editor.key(:undo) }
  expect steps(editor).0 == 1
    and editor.guide(:canvas) == guide_of(:line, (100.0, 110.0), (350.0, 110.0))
  editor.key(:undo)
  expect shows(editor, abc, [1])
    and editor.guide(:canvas) == guide_of(:line, (100.0, 110.0), (300.0, 110.0))
}

test "an anchor's drag ends a run, even if it's then forgotten" {
  var editor = editor_with_line()
  editor.select(ids([1]))
  editor.set_value(1.0)
  is_dragged = each(false, true)
  if is_dragged { drag_end(edit editor, 350.0) }
  editor.place(:canvas, none)
  editor.set_value(2.0)
  expect editor.steps_to_undo() == if is_dragged { 2 } else { 1 }
}

test "the oldest step is dropped first, and clearing leaves the stops" {
  var editor = Editor<F64>.new(ramp_of(abc), max_steps: 2)
  for _ in 0..3 { editor.key(:reverse) }
  expect editor.key(:undo) == :committed and editor.key(:undo) == :committed
  expect points(editor.ramp) == cba and editor.key(:undo) == :ignored
  editor.clear_history()
  expect points(editor.ramp) == cba and editor.key(:redo) == :ignored
}

test "an editor that keeps no steps still edits" {
  var editor = Editor<F64>.new(ramp_of(abc), max_steps: 0)
  expect editor.key(:reverse) == :committed and editor.key(:undo) == :ignored
  editor.select(ids([1]))
  for value in [1.0, 2.0] { expect editor.set_value(value) == :committed }
  expect steps(editor) == (0, 0) and points(editor.ramp)[1] == (0.5, 2.0)
}

test "it keeps 100 steps by default" {
  var editor = editor_of(abc)
  for _ in 0..101 { editor.key(:reverse) }
  expect steps(editor) == (100, 0)
}

test "an editor can keep more steps than the default, and undo them all" {
  var editor = Editor<F64>.new(ramp_of(abc), max_steps: 150)
  for _ in 0..151 { editor.key(:reverse) }
  expect steps(editor) == (150, 0)
  for _ in 0..150 { expect editor.key(:undo) == :committed }
  expect points(editor.ramp) == cba and steps(editor) == (0, 150)
  expect editor.key(:undo) == :ignored
}

test "a drag that's running when the history is cleared still makes its step" {
  var editor = editor_of(abc)
  editor.key(:reverse)
  editor.press(:bar, vec2(100.0, 50.0))
  editor.clear_history()
  expect steps(editor) == (0, 0) and editor.release() == :committed and steps(editor) == (1, 0)
  editor.key(:undo)
  expect shows(editor, cba, [])
}

// What an app can see of an editor. The guide is in the artwork, and not in pixels.
data Scene { markers: List<Marker<F64>>, selection: Set<StopId>, guide: (Shape, Point, Point)? }

type Kind = value | nudge | anchor | other

data Entry { kind: Kind, before: Scene, after: Scene }

// The history in the plainest way: one list of whole scenes, of which the first few are done.
data Model {
  max_steps: Size,
  entries: List<Entry> = [],
  done: Int = 0,
  is_run_open: Bool = false,
  // A point of the artwork is at point * scale + shift on the screen.
  scale: F64 = 1.0,
  shift: Point = vec2(0.0, 0.0),
}

fn Model.scene(self, editor: Editor<F64>) -> Scene {
  guide = editor.guide(:canvas).map(shown => {
    (shown.shape, (shown.start - @shift) * (1.0 / @scale), (shown.end - @shift) * (1.0 / @scale))
  })

  Scene { markers: editor.ramp.markers, selection: editor.selection, guide }
}

fn Model.add(edit self, kind: Kind, before: Scene, after: Scene) {
  if @is_run_open and kind is :value | :nudge and edit @entries.last() is some(latest) {
    if latest.kind == kind and latest.after.selection == before.selection {
      latest.after = after
      return
    }
  }

  all = @entries[..@done] + [Entry { kind, before, after }]
  @entries = all.last_items(@max_steps)
  @done = @entries.size
  @is_run_open = kind is not :anchor
}

fn Model.forget_anchors(edit self) {
  @done = @entries[..@done].count(entry => entry.kind is not :anchor)
  @entries.retain(entry => entry.kind is not :anchor)
}

// The scene that an undo or a redo should lead to, or none if there's no step to take.
fn Model.travel(edit self, key: Key, now: Scene) -> Scene? {
  entry = try @entries.get(if key is :undo { @done - 1 } else { @done })
  @done += if key is :undo { -1 } else { 1 }
  @is_run_open = false
  scene = if key is :undo { entry.before } else { entry.after }
  if entry.kind is :anchor { scene } else { Scene { ..scene, guide: now.guide } }
}

fn is_same_scene(a: Scene, b: Scene) -> Bool {
  if a.markers != b.markers or a.selection != b.selection { return false }
  (shape, start, end) = a.guide else return b.guide is none
  b.guide is some((other_shape, other_start, other_end))
    and shape == other_shape
    and (start - other_start).length() < 1e-6
    and (end - other_end).length() < 1e-6
}

fn is_same_guide(given: Guide?, shown: Guide?) -> Bool {
  given is some(a)
    and shown is some(b)
    and a.shape == b.shape
    and max((a.start - b.start).length(), (a.end - b.end).length()) < 1e-6
}

test "undo and redo agree with a list of whole scenes" (seed: u32) {
  var rng = random.new(seed)
  max_steps = pick<Size>(edit rng, [0, 1, 3, 100, 100])
  var editor = session_editor(max_steps), model = Model { max_steps }

  // Of the drag that's running: the scene before its press, and where it has put a guide.
  var unpressed = model.scene(editor), is_anchor_held = false, dragged: Guide? = none
  for _ in 0..300 {
    if rng.below(20) == 0 {
      editor.close_run()
      model.is_run_open = false
    }

    if rng.below(100) == 0 {
      editor.clear_history()
      model = Model { ..model, entries: [], done: 0 }
    }

    event = history_event(edit rng, editor)
    before = model.scene(editor)
    was_dragging = editor.is_dragging()
    shown = editor.guide(:canvas)
    if event is :press(surface, point) and not was_dragging {
      unpressed = before
      is_anchor_held = editor.target(surface, point) is :grab(:anchor(_))
      dragged = none
    }

    var released = copy editor
    is_drag_an_edit = released.release() is :committed
    response =
      send(edit editor, event, Modifiers { shift: rng.below(3) == 0, alt: rng.below(4) == 0 })
    after = model.scene(editor)

    if was_dragging and not editor.is_dragging() and event is not :cancel | :key(:escape) {
      if is_anchor_held {
        if is_drag_an_edit and shown is not none and shown == dragged {
          model.add(:anchor, unpressed, before)
        }
      } else if before.markers != unpressed.markers {
        model.add(:other, unpressed, before)
      }
    }

    match event {
      :key(_) if was_dragging => {}
      :key(key) if key is :undo | :redo => {
        expected = model.travel(key, before)
        expect response == if expected is none { :ignored } else { :committed }
        expect is_same_scene(after, expected else before)
      }
      :key(key) => if after.markers != before.markers {
        model.add(if key is :left | :right { :nudge } else { :other }, before, after)
      }
      :set_value(_) => if not before.selection.is_empty() { model.add(:value, before, after) }
      :set_ramp(_) => model.add(:other, before, after)
      :place(surface, guide) => if surface is :canvas and not is_same_guide(guide, shown) {
        model.forget_anchors()
      }
      :change_view(scale, shift) => {
        model.scale *= scale
        model.shift = model.shift * scale + shift
        if dragged is some(guide) {
          dragged = Guide.new(guide.shape, guide.start * scale + shift, guide.end * scale + shift)
        }
      }
      :drag(_) => if editor.guide(:canvas) != shown { dragged = editor.guide(:canvas) }
      :press(_, _) | :release | :cancel | :select(_) | :set_grid(_) => {}
    }

    expect editor.steps_to_undo() == model.done
    expect editor.steps_to_redo() == model.entries.size - model.done
  }
}
