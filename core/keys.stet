// What each key does.

part of editors

// The last four are for whichever shortcuts or buttons the app gives them.
pub type Key =
  | left
  | right
  | home
  | end
  | tab
  | insert
  | delete
  | escape
  | select_all
  | reverse
  | undo
  | redo

// During a drag, escape cancels it, and the other keys do nothing.
pub fn Editor.key(edit self, key: Key, modifiers: Modifiers = Modifiers {}) -> ignorable Response {
  spec was = old @ramp.markers
  spec group = old @selection
  spec is_idle = old @gesture is none

  claim if result is :ignored { identical(self, old self) }
  claim @grid == old @grid
  claim if is_idle { @gesture is none }
  claim if not is_idle and key is not :escape { identical(self, old self) }
  claim if is_idle and key is :tab | :escape | :select_all { identical(@ramp, old @ramp) }
  claim if is_idle and key is :left | :right | :home | :end and not modifiers.alt {
    only_these_moved(@ramp.markers, was, group)
  }

  claim if is_idle and key is :reverse {
    identical(@selection, group)
      and if group.size >= 2 {
        is_group_mirrored(@ramp.markers, was, group)
      } else {
        is_mirror_image(@ramp.markers, was, 0, was.size - 1, 1)
      }
  }

  claim if is_idle and key is :insert and not group.is_empty() {
    @ramp.has_gained_stop(old @ramp, (old self).place_to_insert())
  }

  claim if is_idle and key is :delete and not group.is_empty() {
    others = was.filter(marker => not group.has(marker.id))
    identical(@ramp.markers, if others.size >= 2 { others } else { was })
  }

  claim if is_idle and key is :undo | :redo {
    steps = if key is :undo { old @history.past.items() } else { old @history.future.items() }
    if steps.last() is some(step) {
      result is :committed
        and identical(@ramp, step.ramp)
        and @has_selected(if key is :undo { step.selected_before } else { step.selected_after })
        and identical(@canvas, if step.guide is none { old @canvas } else { step.guide })
        and identical(@bar, old @bar)
    } else {
      result is :ignored
    }
  }

  if @is_dragging() {
    return if key is :escape { @cancel() } else { :handled }
  }

  if @selection.is_empty() and key is not :tab | :select_all | :reverse | :undo | :redo {
    return :ignored
  }

  before = @snapshot()
  match key {
    :left | :right => {
      nudge: Offset = if modifiers.shift { 0.1 } else { 0.01 }
      offset = if key is :left { -nudge } else { nudge }
      if modifiers.alt { @nudge_midpoints(offset) } else { @ramp.move(@selection, offset) }
    }
    :home => @ramp.move(@selection, -1)
    :end => @ramp.move(@selection, 1)
    :tab => {
      // Past the last stop the key is the caller's, so that focus can leave the editor.
      next = @stop_after_selection(backward: modifiers.shift) else return :ignored
      @selection = Set.of([next])
    }
    :insert => @selection = Set.of([@ramp.add(@place_to_insert())])
    :delete => {
      @ramp.remove(@selection) catch _ { return :handled }
      @selection.clear()
    }
    :escape => @selection.clear()
    :select_all => @selection = Set.of(@ramp.markers.map(marker => marker.id))
    :reverse => if @selection.size >= 2 { @ramp.reverse_group(@selection) } else { @ramp.reverse() }
    :undo => return @travel(:undo)
    :redo => return @travel(:redo)
  }

  if is_arranged_alike(@ramp, before.ramp) { return :handled }

  if key is not :left | :right {
    @record(before)
  } else if not @history.is_joined_by(:nudge, @selection) {
    @record(before, :nudge)
  }

  :committed
}

// The last stop has no blend after it, so its midpoint is left alone.
fn Editor.nudge_midpoints(edit self, offset: Offset) {
  proved require not @is_dragging()

  last = @ramp.markers[@ramp.markers.size - 1].id
  ids = @selection.filter(id => id != last)
  @ramp.change_midpoints(ids, midpoint => limited_midpoint(midpoint + offset, midpoint))
}

fn Editor.stop_after_selection(self, backward: Bool = false) -> StopId? {
  (first, last) = @ramp.group_ends(@selection) else (@ramp.markers.size, -1)
  @ramp.markers.get(if backward { first - 1 } else { last + 1 })?.id
}

// The midpoint after the selection, or the one before it at the end of the ramp.
fn Editor.place_to_insert(self) -> Position {
  spec markers = @ramp.markers

  claim if @ramp.group_ends(@selection) is some((_, last)) {
    left = markers[if last + 1 < markers.size { last } else { last - 1 }].stop
    right = markers[if last + 1 < markers.size { last + 1 } else { last }].stop
    if left.position == right.position {
      result == left.position
    } else {
      result
        == Segment { start: left.position, end: right.position, midpoint: left.midpoint }.halfway()
    }
  }

  (_, last) = @ramp.group_ends(@selection) else panic("a selected stop is in the ramp")
  index = min(last, @ramp.markers.size - 2)
  left = @ramp.markers[index].stop
  right = @ramp.markers[index + 1].stop
  if left.position == right.position { left.position } else { between(left, right).halfway() }
}
