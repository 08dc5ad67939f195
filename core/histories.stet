// The steps that can be undone and redone.

import ./ramps { Ramp, StopId }

pub type Direction = undo | redo

// The kinds of edit that can join the step before them.
pub type Run = value | nudge

// The editor has the ramp from one side of a step, so the step only keeps the one from its far
// side. Taking the step, in either direction, exchanges the two.
pub data Step<T: Owned + Copy> {
  ramp: Ramp<T>,
  selected_before: Set<StopId>,
  selected_after: Set<StopId>,
}

// The next step to take in each direction is at the back.
pub type History<T: Owned + Copy> {
  pub readonly past: Deque<Step<T>>,
  pub readonly future: Deque<Step<T>>,
  // The kind of edit that can still join the latest step.
  pub readonly run: Run? = none,
}

pub fn History.new() -> History<T> { History { past: Deque(), future: Deque() } }

pub fn History.record(edit self, take step: Step<T>, run: Run? = none) {
  @future.clear()
  @past.push_back(step)
  @run = run
}

// Whether an edit of this selection joins the latest step. That step already has the ramp to go
// back to, so there's nothing to record.
pub fn History.is_joined_by(self, run: Run, selection: Set<StopId>) -> Bool {
  @run == run and @past.last() is some(latest) and latest.selected_after == selection
}

pub fn History.close_run(edit self) { @run = none }

// Takes a step, and returns the selection that it brings back, or none if there's no step to take.
pub fn History.travel(edit self, direction: Direction, edit ramp: Ramp<T>) -> Set<StopId>? {
  var step = try if direction is :undo { @past.pop_back() } else { @future.pop_back() }
  @run = none
  swap(edit ramp, edit step.ramp)
  selection = if direction is :undo { step.selected_before } else { step.selected_after }
  if direction is :undo { @future.push_back(step) } else { @past.push_back(step) }
  selection
}
