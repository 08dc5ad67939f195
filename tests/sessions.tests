// Long runs of events in any order, through the public interface, checked against the rules in
// NOTES.md after each one.

import gradient_stops {
  Editor, Guide, Key, Marker, Modifiers, Point, Ramp, Response, Shape, Stop, StopId, Surface,
}
import random
import vectors { vec2 }
import ./helpers { guide_of, mix, positions }

type Event =
  | press(Surface, Point)
  | drag(Point)
  | release
  | cancel
  | key(Key)
  | place(Surface, Guide?)
  | change_view(F64, Point)
  | set_value(F64)
  | select(List<StopId>)
  | set_ramp(Ramp<F64>)
  | set_grid(Int?)

fn new_editor(max_steps: Size = 100) -> Editor<F64> {
  stops: List<Stop<F64>> = [
    Stop { position: 0, value: 1.0, midpoint: 0.3 },
    Stop { position: 0.5, value: 20.0 },
    Stop { position: 0.5, value: 300.0 },
    Stop { position: 1, value: 4000.0 },
  ]

  var editor = Editor<F64>.new(Ramp<F64>.new(stops, mix), max_steps: max_steps)
  editor.place(:bar, guide_of(:line, (0.0, 0.0), (300.0, 0.0)))
  editor.place(:canvas, guide_of(:conic, (0.0, 0.0), (60.0, 80.0)))
  editor
}

fn pick<T: Copy>(edit rng: random.Rng, choices: [T]) -> T {
  rng.choice(choices) else panic("there's a choice")
}

fn jitter(edit rng: random.Rng, reach: F64) -> Point {
  vec2(rng.float() - 0.5, rng.float() - 0.5) * (2.0 * reach)
}

fn random_grid(edit rng: random.Rng) -> Int? {
  pick<Int?>(edit rng, [none, none, 1 + rng.below(12), 1 + rng.below(1000)])
}

// Points are mostly on or near a handle or the bar, or few presses would hit anything.
fn random_event(edit rng: random.Rng, editor: Editor<F64>, history: [Ramp<F64>]) -> Event {
  surface = pick(edit rng, Surface.all)
  places =
    editor.handles(surface).flat_map(handle => [handle.point, handle.foot]) + [vec2(0.0, 0.0)]
  point = pick(edit rng, places) + jitter(edit rng, pick(edit rng, [0.0, 5.0, 25.0, 200.0]))
  match rng.below(47) {
    0..=9 => :press(surface, point)
    10..=20 => :drag(point)
    21..=28 => :release
    29..=30 => :cancel
    31..=38 => :key(pick(edit rng, Key.all))
    39 => :set_value(F64(rng.below(1000)))
    40 => :select(List.filled_by(rng.below(6), _ => StopId(rng.below(10))))
    41 => :set_ramp(pick(edit rng, history))
    42..=43 => :change_view(0.5 + rng.float(), jitter(edit rng, 50.0))
    44..=45 => :set_grid(random_grid(edit rng))
    else => :place(
      surface,
      Guide.new(pick(edit rng, Shape.all), point, jitter(edit rng, 200.0)) catch _ { none },
    )
  }
}

fn send(edit editor: Editor<F64>, event: Event, modifiers: Modifiers) -> Response {
  match event {
    :press(surface, point) => editor.press(surface, point, modifiers)
    :drag(point) => editor.drag(point, modifiers)
    :release => editor.release()
    :cancel => editor.cancel()
    :key(key) => editor.key(key, modifiers)
    :place(surface, guide) => {
      editor.place(surface, guide)
      :handled
    }
    :change_view(scale, shift) => {
      editor.change_view(scale, shift)
      :handled
    }
    :set_value(value) => editor.set_value(value)
    :select(ids) => editor.select(Set.of(ids))
    :set_ramp(ramp) => editor.set_ramp(ramp)
    :set_grid(divisions) => {
      editor.set_grid(divisions)
      :handled
    }
  }
}

fn find(ramp: Ramp<F64>, wanted: Marker<F64>) -> Stop<F64>? {
  ramp.markers.first_where(marker => marker.id == wanted.id)?.stop
}

test "no run of events breaks a rule" (seed: u32) {
  var rng = random.new(seed), editor = new_editor()

  // What an app would have saved, if it saved after each `committed`, and kept what it passed to
  // `set_ramp`, `place` and `change_view`.
  var saved = editor.ramp, saved_guide = editor.guide(:canvas), was_placed_in_drag = false
  var history: List<Ramp<F64>> = [saved], seen = List<List<Marker<F64>>>()
  for _ in 0..150 {
    before = editor
    seen.push(before.ramp.markers)
    event = random_event(edit rng, editor, history)
    response =
      send(edit editor, event, Modifiers { shift: rng.below(3) == 0, alt: rng.below(4) == 0 })

    expect editor.ramp.markers.size >= 2
    expect positions(editor.ramp).is_sorted()
    expect editor.selected().size == editor.selection.size

    if event is :set_value(_) | :select(_) | :set_ramp(_) {
      is_idle = if event is :select(_) {
        editor.selection == before.selection
      } else {
        event is :set_value(_) and before.selection.is_empty()
      }

      expect editor.is_dragging() == (is_idle and before.is_dragging())
      if is_idle { expect response == :handled }
    }

    if event is :set_grid(divisions) {
      expect editor.grid == divisions and editor.ramp.markers == before.ramp.markers
      expect editor.is_dragging() == before.is_dragging()
    } else {
      expect editor.grid == before.grid
    }

    // Whichever call ends a drag where it is has to report what the drag did to the stops.
    is_canceled = event is :cancel | :key(:escape)
    if before.ramp.markers != saved.markers and not editor.is_dragging() and not is_canceled {
      expect response == :committed
    }

    if event is :set_ramp(ramp) { saved = ramp }
    if event is :place(:canvas, guide) {
      saved_guide = guide
      was_placed_in_drag = editor.is_dragging()
    }

    if event is :change_view(scale, shift) and saved_guide is some(guide) {
      saved_guide = Guide.new(guide.shape, guide.start * scale + shift, guide.end * scale + shift)
    }

    if response is :ignored {
      expect editor.ramp.markers == before.ramp.markers and editor.selection == before.selection
    }

    for marker in editor.ramp.markers {
      value = find(saved, marker)?.value else find(before.ramp, marker)?.value
      if event is :key(:undo | :redo) and response is :committed {
        // It goes back to a ramp that the app has seen, whatever its values were.
        expect seen.has(editor.ramp.markers)
      } else if event is :set_value(given) and editor.selection.has(marker.id) {
        expect marker.stop.value == given
      } else if value is some(kept) {
        expect marker.stop.value == kept
      } else if not before.is_tearing_off() {
        expect marker.stop.value == saved.sample(marker.stop.position)
      }
    }

    if event is :drag(_) and not before.is_tearing_off() {
      for marker in before.ramp.markers.filter(marker => not before.selection.has(marker.id)) {
        expect find(editor.ramp, marker)?.position == marker.stop.position
      }
    }

    if response is :committed {
      // A release may have moved the guide instead, and so may an undo or a redo, but any other
      // key changes the stops.
      if event is :key(key) and key is not :undo | :redo {
        expect editor.ramp.markers != saved.markers
      }

      saved = editor.ramp
      saved_guide = editor.guide(:canvas)
      was_placed_in_drag = false
      history.push(saved)
    }

    if not editor.is_dragging() {
      expect editor.ramp.markers == saved.markers

      // An anchor's drag overrides a guide that's placed during it, even if it's then canceled.
      if not was_placed_in_drag { expect editor.guide(:canvas) == saved_guide }
    }
  }
}

test "an app that echoes the selection after every event gets what a quiet one does" (seed: u32) {
  var rng = random.new(seed), quiet = new_editor(), echoing = new_editor()
  for _ in 0..150 {
    event = random_event(edit rng, quiet, [quiet.ramp])
    modifiers = Modifiers { shift: rng.below(3) == 0 }
    expect send(edit echoing, event, modifiers) == send(edit quiet, event, modifiers)

    // A list has its own order, and may still show a stop that's torn off.
    shown = echoing.selected().map(marker => marker.id).reversed()
    gone = List
      .filled_by(10, id => StopId(id))
      .filter(id => not echoing.ramp.markers.any(marker => marker.id == id))
    expect echoing.select(Set.of(shown + gone)) == :handled
    if shown.is_empty() { expect echoing.set_value(7.0) == :handled }

    expect echoing.ramp.markers == quiet.ramp.markers and echoing.selection == quiet.selection
    expect echoing.is_dragging() == quiet.is_dragging()
  }
}

test "an app that lays out its saved guide after every event gets what a quiet one does" (
  seed: u32,
) {
  var rng = random.new(seed), quiet = new_editor(), placing = new_editor()
  for _ in 0..150 {
    event = history_event(edit rng, quiet)
    modifiers = Modifiers { shift: rng.below(3) == 0 }
    expect send(edit placing, event, modifiers) == send(edit quiet, event, modifiers)

    // The app keeps the guide in the artwork's units, under some zoom and scroll.
    shown = placing.guide(:canvas) else continue
    scale = 0.1 + 10.0 * rng.float()
    shift = jitter(edit rng, 5000.0)
    ends = [shown.start, shown.end].map(end => (end - shift) * (1.0 / scale) * scale + shift)
    placing.place(:canvas, Guide.new(shown.shape, ends[0], ends[1]))

    expect placing.guide(:canvas) == quiet.guide(:canvas)
    expect placing.ramp.markers == quiet.ramp.markers
    expect placing.steps_to_undo() == quiet.steps_to_undo()
    expect placing.steps_to_redo() == quiet.steps_to_redo()
  }
}

test "saving the stops and loading them back never changes which are selected" (seed: u32) {
  var rng = random.new(seed), editor = new_editor()
  for _ in 0..150 {
    event = random_event(edit rng, editor, [new_editor().ramp])
    _ = send(edit editor, event, Modifiers { shift: rng.below(3) == 0 })
    if rng.below(5) > 0 { continue }

    before = stops_and_selection(editor)
    editor.set_ramp(Ramp<F64>.new(editor.ramp.stops(), mix))
    expect stops_and_selection(editor) == before
  }
}

fn stops_and_selection(editor: Editor<F64>) -> List<(Stop<F64>, Bool)> {
  editor.ramp.markers.map(marker => (marker.stop, editor.selection.has(marker.id)))
}

test "with alt down in every move, an editor with a grid does what one without does" (seed: u32) {
  var rng = random.new(seed), plain = new_editor(), gridded = new_editor()
  for _ in 0..150 {
    gridded.set_grid(random_grid(edit rng))
    event = random_event(edit rng, plain, [plain.ramp])
    if event is :set_grid(_) { continue }

    needs_alt = event is :drag(_) and gridded.grid is not none
    modifiers = Modifiers { shift: rng.below(3) == 0, alt: needs_alt or rng.below(4) == 0 }
    expect send(edit gridded, event, modifiers) == send(edit plain, event, modifiers)
    expect gridded.ramp.markers == plain.ramp.markers and gridded.selection == plain.selection
    expect gridded.guide(:canvas) == plain.guide(:canvas)
  }
}

test "wild points, guides and views never cause a panic" (
  shape: Shape,
  start: Point,
  end: Point,
  steps: List<(Point, (F64, Point)?)>,
) {
  var editor = new_editor()
  editor.place(:canvas, Guide.new(shape, start, end) catch _ { none })
  for handle in editor.handles(:canvas) {
    editor.press(:canvas, handle.point)
    for (point, view) in steps {
      if view is some((scale, shift)) {
        editor.change_view(scale, shift) catch _ {}
      }

      editor.drag(point)
    }

    editor.cancel()
  }

  expect editor.ramp.markers == new_editor().ramp.markers
}

// What an app can see of an editor. The guide is in the artwork, and not in pixels.
data Scene { markers: List<Marker<F64>>, selection: Set<StopId>, guide: (Shape, Point, Point)? }

type Kind = value | nudge | anchor | other

data Entry { kind: Kind, before: Scene, after: Scene }

// The history in the plainest way: one list of whole scenes, of which the first few are done.
data Model {
  max_steps: Size,
  entries: List<Entry> = [],
  done: Int = 0,
  is_run_open: Bool = false,
  // A point of the artwork is at point * scale + shift on the screen.
  scale: F64 = 1.0,
  shift: Point = vec2(0.0, 0.0),
}

fn Model.scene(self, editor: Editor<F64>) -> Scene {
  guide = editor.guide(:canvas).map(shown => {
    (shown.shape, (shown.start - @shift) * (1.0 / @scale), (shown.end - @shift) * (1.0 / @scale))
  })

  Scene { markers: editor.ramp.markers, selection: editor.selection, guide }
}

fn Model.add(edit self, kind: Kind, before: Scene, after: Scene) {
  if @is_run_open and kind is :value | :nudge and edit @entries.last() is some(latest) {
    if latest.kind == kind and latest.after.selection == before.selection {
      latest.after = after
      return
    }
  }

  all = @entries[..@done] + [Entry { kind, before, after }]
  @entries = all.last_items(@max_steps)
  @done = @entries.size
  @is_run_open = kind is not :anchor
}

fn Model.forget_anchors(edit self) {
  @done = @entries[..@done].count(entry => entry.kind is not :anchor)
  @entries.retain(entry => entry.kind is not :anchor)
}

// The scene that an undo or a redo should lead to, or none if there's no step to take.
fn Model.travel(edit self, key: Key, now: Scene) -> Scene? {
  entry = try @entries.get(if key is :undo { @done - 1 } else { @done })
  @done += if key is :undo { -1 } else { 1 }
  @is_run_open = false
  scene = if key is :undo { entry.before } else { entry.after }
  if entry.kind is :anchor { scene } else { Scene { ..scene, guide: now.guide } }
}

fn is_same_scene(a: Scene, b: Scene) -> Bool {
  if a.markers != b.markers or a.selection != b.selection { return false }
  (shape, start, end) = a.guide else return b.guide is none
  b.guide is some((other_shape, other_start, other_end))
    and shape == other_shape
    and (start - other_start).length() < 1e-6
    and (end - other_end).length() < 1e-6
}

fn is_same_guide(given: Guide?, shown: Guide?) -> Bool {
  given is some(a)
    and shown is some(b)
    and a.shape == b.shape
    and max((a.start - b.start).length(), (a.end - b.end).length()) < 1e-6
}

// This favors what the history is about, which the other runs would seldom reach.
fn history_event(edit rng: random.Rng, editor: Editor<F64>) -> Event {
  guide = editor.guide(:canvas) else return :place(:canvas, new_editor().guide(:canvas))
  match rng.below(30) {
    0..=3 => :key(:undo)
    4..=6 => :key(:redo)
    7..=8 => :key(pick<Key>(edit rng, [:left, :right]))
    9..=10 => :set_value(F64(rng.below(1000)))
    11..=12 => :press(:canvas, pick(edit rng, [guide.start, guide.end]))
    13 => :place(:canvas, if rng.below(4) == 0 { none } else { guide })
    14 => :change_view(0.5 + rng.float(), jitter(edit rng, 50.0))
    15 => :place(:canvas, Guide.new(guide.shape, guide.start, guide.end + jitter(edit rng, 1e-6)))
    else => random_event(edit rng, editor, [editor.ramp, new_editor().ramp])
  }
}

test "undo and redo agree with a list of whole scenes" (seed: u32) {
  var rng = random.new(seed)
  max_steps = pick<Size>(edit rng, [0, 1, 3, 100, 100])
  var editor = new_editor(max_steps), model = Model { max_steps }

  // Of the drag that's running: the scene before its press, and where it has put a guide.
  var unpressed = model.scene(editor), is_anchor_held = false, dragged: Guide? = none
  for _ in 0..300 {
    if rng.below(20) == 0 {
      editor.close_run()
      model.is_run_open = false
    }

    if rng.below(100) == 0 {
      editor.clear_history()
      model = Model { ..model, entries: [], done: 0 }
    }

    event = history_event(edit rng, editor)
    before = model.scene(editor)
    was_dragging = editor.is_dragging()
    shown = editor.guide(:canvas)
    if event is :press(surface, point) and not was_dragging {
      unpressed = before
      is_anchor_held = editor.target(surface, point) is :grab(:anchor(_))
      dragged = none
    }

    var released = copy editor
    is_drag_an_edit = released.release() is :committed
    response =
      send(edit editor, event, Modifiers { shift: rng.below(3) == 0, alt: rng.below(4) == 0 })
    after = model.scene(editor)

    if was_dragging and not editor.is_dragging() and event is not :cancel | :key(:escape) {
      if is_anchor_held {
        if is_drag_an_edit and shown is not none and shown == dragged {
          model.add(:anchor, unpressed, before)
        }
      } else if before.markers != unpressed.markers {
        model.add(:other, unpressed, before)
      }
    }

    match event {
      :key(_) if was_dragging => {}
      :key(key) if key is :undo | :redo => {
        expected = model.travel(key, before)
        expect response == if expected is none { :ignored } else { :committed }
        expect is_same_scene(after, expected else before)
      }
      :key(key) => if after.markers != before.markers {
        model.add(if key is :left | :right { :nudge } else { :other }, before, after)
      }
      :set_value(_) => if not before.selection.is_empty() { model.add(:value, before, after) }
      :set_ramp(_) => model.add(:other, before, after)
      :place(surface, guide) => if surface is :canvas and not is_same_guide(guide, shown) {
        model.forget_anchors()
      }
      :change_view(scale, shift) => {
        model.scale *= scale
        model.shift = model.shift * scale + shift
        if dragged is some(guide) {
          dragged = Guide.new(guide.shape, guide.start * scale + shift, guide.end * scale + shift)
        }
      }
      :drag(_) => if editor.guide(:canvas) != shown { dragged = editor.guide(:canvas) }
      :press(_, _) | :release | :cancel | :select(_) | :set_grid(_) => {}
    }

    expect editor.steps_to_undo() == model.done
    expect editor.steps_to_redo() == model.entries.size - model.done
  }
}
