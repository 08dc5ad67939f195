// The steps that can be undone and redone.

import ./guides { Guide, Point, can_follow, has_followed }
import ./ramps { Ramp, StopId }

pub type Direction = undo | redo

// The kinds of edit that can join the step before them.
pub type Run = value | nudge

// The editor has the ramp and the guide from one side of a step, so the step only keeps those from
// its far side. Taking the step, in either direction, exchanges them.
pub data Step<T: Owned + Copy> {
  ramp: Ramp<T>,
  // Only an anchor's drag has one, and it follows the view.
  guide: Guide?,
  selected_before: Set<StopId>,
  selected_after: Set<StopId>,
}

// The next step to take in each direction is at the back.
pub type History<T: Owned + Copy> {
  pub readonly limit: Size,
  pub readonly past: Deque<Step<T>>,
  pub readonly future: Deque<Step<T>>,
  // The kind of edit that can still join the latest step.
  pub readonly run: Run? = none,
}
  claim @past.size + @future.size <= @limit

pub fn History.new(limit: Size) -> History<T> { History { limit, past: Deque(), future: Deque() } }

pub fn History.record(edit self, take step: Step<T>, run: Run? = none) {
  spec all = (old @past).items() + [old step]

  claim identical(@past.items(), all[max(0, all.size - @limit)..])
  claim @future.is_empty() and @run == run and @limit == old @limit

  @future.clear()
  @past.push_back(step)
  if @past.size > @limit { @past.pop_front() }
  @run = run
}

// Whether an edit of this selection joins the latest step. That step already has the ramp to go
// back to, so there's nothing to record.
pub fn History.is_joined_by(self, run: Run, selection: Set<StopId>) -> Bool {
  @run == run and @past.last() is some(latest) and latest.selected_after == selection
}

pub fn History.close_run(edit self) { @run = none }

// Takes a step, and returns the selection that it brings back, or none if there's no step to take.
pub fn History.travel(
  edit self,
  direction: Direction,
  edit ramp: Ramp<T>,
  edit canvas: Guide?,
) -> Set<StopId>? {
  var step = try if direction is :undo { @past.pop_back() } else { @future.pop_back() }
  @run = none
  swap(edit ramp, edit step.ramp)
  if step.guide is not none { swap(edit canvas, edit step.guide) }
  selection = if direction is :undo { step.selected_before } else { step.selected_after }
  if direction is :undo { @future.push_back(step) } else { @past.push_back(step) }
  selection
}

// An anchor's drag leaves the ramp alone, so the steps on either side of it still meet.
pub fn History.forget_guides(edit self) {
  @past.retain(step => step.guide is none)
  @future.retain(step => step.guide is none)
}

pub fn History.in_new_view(take self, scale: F64, shift: Point) -> History<T> {
  spec past = (old @past).items()
  spec future = (old @future).items()

  claim result.limit == old @limit and result.run == old @run
  claim if can_all_follow(past, scale, shift) and can_all_follow(future, scale, shift) {
    have_all_followed(result.past.items(), past, scale, shift)
      and have_all_followed(result.future.items(), future, scale, shift)
  } else {
    not result.has_guides()
  }

  if not follow_view(edit @past, scale, shift) or not follow_view(edit @future, scale, shift) {
    @forget_guides()
  }

  self
}

spec fn can_all_follow<T: Owned + Copy>(steps: [Step<T>], scale: F64, shift: Point) -> Bool {
  every step in steps { can_follow(step.guide, scale, shift) }
}

spec fn have_all_followed<T: Owned + Copy>(
  after: [Step<T>],
  before: [Step<T>],
  scale: F64,
  shift: Point,
) -> Bool {
  after.size == before.size and every i, step in after {
    identical(step, Step { ..before[i], guide: step.guide })
      and has_followed(step.guide, before[i].guide, scale, shift)
  }
}

// Returns false, and gives up, at a guide that would no longer be valid.
fn follow_view<T: Owned + Copy>(edit steps: Deque<Step<T>>, scale: F64, shift: Point) -> Bool {
  spec before = old steps.items()

  claim steps.size == before.size
  claim result == can_all_follow(before, scale, shift)
  claim if result { have_all_followed(steps.items(), before, scale, shift) }

  for index in 0..steps.size {
    invariant steps.size == before.size
    invariant every i, step in steps.items() {
      if i < index {
        identical(step, Step { ..before[i], guide: step.guide })
          and has_followed(step.guide, before[i].guide, scale, shift)
      } else {
        identical(step, before[i])
      }
    }

    invariant every i in 0..index { can_follow(before[i].guide, scale, shift) }

    if edit steps[index].guide is some(guide) {
      guide = guide.in_new_view(scale, shift) else return false
    }
  }

  true
}

pub spec fn History.has_guides(self) -> Bool {
  (@past.items() + @future.items()).any(step => step.guide is not none)
}
