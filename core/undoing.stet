// How the editor keeps its history: making steps of its edits, and taking them.

part of editors

pub fn Editor.steps_to_undo(self) -> Size { @history.past.size }

pub fn Editor.steps_to_redo(self) -> Size { @history.future.size }

// Makes the next value or nudge a step of its own. Call it when the picker or the key is let go.
pub fn Editor.close_run(edit self) { @history.close_run() }

// Forgets every step, in both directions. A drag that's running still makes its own.
pub fn Editor.clear_history(edit self) { @history = History<T>.new(@history.limit) }

// Makes a step of an edit that leaves the selection as it is now.
fn Editor.record(edit self, take before: Snapshot<T>, run: Run? = none, guide: Guide? = none) {
  proved require guide is none or @canvas is not none

  Snapshot { ramp, selection } = take before
  @history.record(Step { ramp, guide, selected_before: selection, selected_after: @selection }, run)
}

fn Editor.travel(edit self, direction: Direction) -> Response {
  proved require not @is_dragging()

  selection = @history.travel(direction, edit @ramp, edit @canvas) else return :ignored
  @selection = ids_in(@ramp, selection)
  :committed
}
