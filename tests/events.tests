// Random events and calls, for the tests that play long sessions.

import gradient_stops {
  Editor, Guide, Key, Modifiers, Point, Ramp, Response, Shape, Stop, StopId, Surface,
}
import random
import vectors { vec2 }
import ./helpers { guide_of, mix }

pub type Event =
  | press(Surface, Point)
  | drag(Point)
  | release
  | cancel
  | key(Key)
  | place(Surface, Guide?)
  | change_view(F64, Point)
  | set_value(F64)
  | select(List<StopId>)
  | set_ramp(Ramp<F64>)
  | set_grid(Int?)

pub fn session_editor(max_steps: Size = 100) -> Editor<F64> {
  stops: List<Stop<F64>> = [
    Stop { position: 0, value: 1.0, midpoint: 0.3 },
    Stop { position: 0.5, value: 20.0 },
    Stop { position: 0.5, value: 300.0 },
    Stop { position: 1, value: 4000.0 },
  ]

  var editor = Editor<F64>.new(Ramp<F64>.new(stops, mix), max_steps: max_steps)
  editor.place(:bar, guide_of(:line, (0.0, 0.0), (300.0, 0.0)))
  editor.place(:canvas, guide_of(:conic, (0.0, 0.0), (60.0, 80.0)))
  editor
}

pub fn pick<T: Copy>(edit rng: random.Rng, choices: [T]) -> T {
  rng.choice(choices) else panic("there's a choice")
}

pub fn jitter(edit rng: random.Rng, reach: F64) -> Point {
  vec2(rng.float() - 0.5, rng.float() - 0.5) * (2.0 * reach)
}

pub fn random_grid(edit rng: random.Rng) -> Int? {
  pick<Int?>(edit rng, [none, none, 1 + rng.below(12), 1 + rng.below(1000)])
}

// Points are mostly on or near a handle or the bar, or few presses would hit anything. A
// `set_ramp` is given one of the ramps.
pub fn random_event(edit rng: random.Rng, editor: Editor<F64>, ramps: [Ramp<F64>]) -> Event {
  surface = pick(edit rng, Surface.all)
  places =
    editor.handles(surface).flat_map(handle => [handle.point, handle.foot]) + [vec2(0.0, 0.0)]
  point = pick(edit rng, places) + jitter(edit rng, pick(edit rng, [0.0, 5.0, 25.0, 200.0]))
  match rng.below(47) {
    0..=9 => :press(surface, point)
    10..=20 => :drag(point)
    21..=28 => :release
    29..=30 => :cancel
    31..=38 => :key(pick(edit rng, Key.all))
    39 => :set_value(F64(rng.below(1000)))
    40 => :select(List.filled_by(rng.below(6), _ => StopId(rng.below(10))))
    41 => :set_ramp(pick(edit rng, ramps))
    42..=43 => :change_view(0.5 + rng.float(), jitter(edit rng, 50.0))
    44..=45 => :set_grid(random_grid(edit rng))
    else => :place(
      surface,
      Guide.new(pick(edit rng, Shape.all), point, jitter(edit rng, 200.0)) catch _ { none },
    )
  }
}

// This favors what the history is about, which the other runs would seldom reach.
pub fn history_event(edit rng: random.Rng, editor: Editor<F64>) -> Event {
  guide = editor.guide(:canvas) else return :place(:canvas, session_editor().guide(:canvas))
  match rng.below(30) {
    0..=3 => :key(:undo)
    4..=6 => :key(:redo)
    7..=8 => :key(pick<Key>(edit rng, [:left, :right]))
    9..=10 => :set_value(F64(rng.below(1000)))
    11..=12 => :press(:canvas, pick(edit rng, [guide.start, guide.end]))
    13 => :place(:canvas, if rng.below(4) == 0 { none } else { guide })
    14 => :change_view(0.5 + rng.float(), jitter(edit rng, 50.0))
    15 => :place(:canvas, Guide.new(guide.shape, guide.start, guide.end + jitter(edit rng, 1e-6)))
    else => random_event(edit rng, editor, [editor.ramp, session_editor().ramp])
  }
}

pub fn send(edit editor: Editor<F64>, event: Event, modifiers: Modifiers) -> Response {
  match event {
    :press(surface, point) => editor.press(surface, point, modifiers)
    :drag(point) => editor.drag(point, modifiers)
    :release => editor.release()
    :cancel => editor.cancel()
    :key(key) => editor.key(key, modifiers)
    :place(surface, guide) => {
      editor.place(surface, guide)
      :handled
    }
    :change_view(scale, shift) => {
      editor.change_view(scale, shift)
      :handled
    }
    :set_value(value) => editor.set_value(value)
    :select(ids) => editor.select(Set.of(ids))
    :set_ramp(ramp) => editor.set_ramp(ramp)
    :set_grid(divisions) => {
      editor.set_grid(divisions)
      :handled
    }
  }
}
