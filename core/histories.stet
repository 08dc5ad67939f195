// The steps that can be undone and redone.

import ./guides { Guide, Point }
import ./ramps { Ramp, StopId }

pub type Direction = undo | redo

// The kinds of edit that can join the step before them.
pub type Run = value | nudge

// The editor has the ramp and the guide from one side of a step, so the step only keeps those from
// its far side. Taking the step, in either direction, exchanges them.
pub data Step<T: Owned + Copy> {
  ramp: Ramp<T>,
  // Only an anchor's drag has one, and it follows the view.
  guide: Guide?,
  selected_before: Set<StopId>,
  selected_after: Set<StopId>,
}

// The next step to take in each direction is at the back.
pub type History<T: Owned + Copy> {
  pub readonly limit: Size,
  pub readonly past: Deque<Step<T>>,
  pub readonly future: Deque<Step<T>>,
  // The kind of edit that can still join the latest step.
  pub readonly run: Run? = none,
}

pub fn History.new(limit: Size) -> History<T> { History { limit, past: Deque(), future: Deque() } }

pub fn History.record(edit self, take step: Step<T>, run: Run? = none) {
  @future.clear()
  @past.push_back(step)
  if @past.size > @limit { @past.pop_front() }
  @run = run
}

// Whether an edit of this selection joins the latest step. That step already has the ramp to go
// back to, so there's nothing to record.
pub fn History.is_joined_by(self, run: Run, selection: Set<StopId>) -> Bool {
  @run == run and @past.last() is some(latest) and latest.selected_after == selection
}

pub fn History.close_run(edit self) { @run = none }

// Takes a step, and returns the selection that it brings back, or none if there's no step to take.
pub fn History.travel(
  edit self,
  direction: Direction,
  edit ramp: Ramp<T>,
  edit canvas: Guide?,
) -> Set<StopId>? {
  var step = try if direction is :undo { @past.pop_back() } else { @future.pop_back() }
  @run = none
  swap(edit ramp, edit step.ramp)
  if step.guide is not none { swap(edit canvas, edit step.guide) }
  selection = if direction is :undo { step.selected_before } else { step.selected_after }
  if direction is :undo { @future.push_back(step) } else { @past.push_back(step) }
  selection
}

// An anchor's drag leaves the ramp alone, so the steps on either side of it still meet.
pub fn History.forget_guides(edit self) {
  @past.retain(step => step.guide is none)
  @future.retain(step => step.guide is none)
}

pub fn History.in_new_view(take self, scale: F64, shift: Point) -> History<T> {
  if not follow_view(edit @past, scale, shift) or not follow_view(edit @future, scale, shift) {
    @forget_guides()
  }

  self
}

// Returns false, and gives up, at a guide that would no longer be valid.
fn follow_view<T: Owned + Copy>(edit steps: Deque<Step<T>>, scale: F64, shift: Point) -> Bool {
  for index in 0..steps.size {
    if edit steps[index].guide is some(guide) {
      guide = guide.in_new_view(scale, shift) else return false
    }
  }

  true
}
