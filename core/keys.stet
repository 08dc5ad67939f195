part of editors

// The last two are for whichever shortcuts or buttons the app gives them.
pub type Key = left | right | home | end | tab | insert | delete | escape | select_all | reverse

// During a drag, escape cancels it, and the other keys do nothing.
pub fn Editor.key(edit self, key: Key, modifiers: Modifiers = Modifiers {}) -> ignorable Response {
  if @is_dragging() {
    return if key is :escape { @cancel() } else { :handled }
  }

  if @selection.is_empty() and key is not :tab | :select_all | :reverse { return :ignored }

  before = @ramp
  step: Offset = if modifiers.shift { 0.1 } else { 0.01 }
  match key {
    :left | :right => {
      offset = if key is :left { -step } else { step }
      if modifiers.alt { @nudge_midpoints(offset) } else { @ramp.move(@selection, offset) }
    }
    :home => @ramp.move(@selection, -1)
    :end => @ramp.move(@selection, 1)
    :tab => {
      // Past the last stop the key is the caller's, so that focus can leave the editor.
      next = @stop_after_selection(backward: modifiers.shift) else return :ignored
      @selection = Set.of([next])
    }
    :insert => @selection = Set.of([@ramp.add(@place_to_insert())])
    :delete => {
      @ramp.remove(@selection) catch _ { return :handled }
      @selection.clear()
    }
    :escape => @selection.clear()
    :select_all => @selection = Set.of(@ramp.markers.map(marker => marker.id))
    :reverse => if @selection.size >= 2 { @ramp.reverse_group(@selection) } else { @ramp.reverse() }
  }

  if is_arranged_alike(@ramp, before) { :handled } else { :committed }
}

// The last stop has no blend after it, so its midpoint is left alone.
fn Editor.nudge_midpoints(edit self, offset: Offset) {
  proved require not @is_dragging()

  last = @ramp.markers[@ramp.markers.size - 1].id
  ids = @selection.filter(id => id != last)
  @ramp.change_midpoints(ids, midpoint => limited_midpoint(midpoint + offset, midpoint))
}

fn Editor.stop_after_selection(self, backward: Bool = false) -> StopId? {
  (first, last) = @ramp.group_ends(@selection) else (@ramp.markers.size, -1)
  @ramp.markers.get(if backward { first - 1 } else { last + 1 })?.id
}

// The midpoint after the selection, or the one before it at the end of the ramp.
fn Editor.place_to_insert(self) -> Position {
  (_, last) = @ramp.group_ends(@selection) else panic("a selected stop is in the ramp")
  index = min(last, @ramp.markers.size - 2)
  left = @ramp.markers[index].stop
  right = @ramp.markers[index + 1].stop
  if left.position == right.position { left.position } else { between(left, right).halfway() }
}
