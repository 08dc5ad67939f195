# Notes

## Open questions
None.

## What must always hold
1. My gradient always has at least two stops, in order along the bar.
2. A new stop takes the value that the ramp already had there, and disturbs no other stop.
3. Dragging a stop away removes it only if two others remain, and dragging it back to where I pressed restores it, by any path, even if my app echoes the selection after every event.
4. Reversing twice gives exactly the original stops, including the order of stacked ones.
5. Moving or stretching stops never loses one, changes its value or moves one that I didn't select.
6. Pressing on a handle grabs it, and never adds a stop.
7. Canceling a drag puts everything back as it was, including the history and what I could redo. My gradient goes back to where it lay in the artwork before the press, even if I zoomed or scrolled meanwhile.
8. If my app saves after each `:committed`, it never misses an edit that I made by pointer or key.
9. Zooming or scrolling never changes where my gradient lies in the artwork, or where undo and redo put it.
10. Undo gives me exactly the stops that I had before the step, and undoing any number of steps and then redoing as many gives exactly those that I have now.
11. Setting a grid never moves a stop. With alt down, or once the grid is taken away, stops land just where they would if there had never been one.
12. The grid never changes the spacing of a group that I drag by one of its stops, and never squeezes a group into a stack unless I aim its end at the other end or past it.
13. Saving my stops and loading them straight back never changes which are selected.

## Other rules
These are the ones that neither SPEC.md nor README.md gives.

### Stops and midpoints
- Mirroring is reversing, so nothing doubles a ramp into A-B-A. Reversing a group also mirrors any unselected stops that lie inside it.
- A stop that's added right on a hard edge goes last in the stack. One that lands on another stacks on the side where it was before the key or the drag, even if the drag went past and came back.
- Adding a stop resets the midpoints on either side, so the picture stays the same, up to rounding, if the blend is linear. The old midpoint doesn't come back when that stop is removed, unless it's torn off in the drag that added it.
- A midpoint belongs to the stop on its left, and travels with it. The editor keeps it between 5% and 95%, unless it was already outside. It has no handle if its stops are less than two grab radii apart.
- A group can be squeezed into a stack, but not turned inside out.
- A group is torn off whole or not at all. Stops that can't be torn off keep sliding along the bar.

### Handles and presses
- Each stop in a stack has its own handle, one row further from the bar. Only an exact stack gets rows of its own, so the middle one of three stops within a pixel can be out of a mouse's reach, though not of tab's.
- If several handles are at the same point, as with a `row_spacing` of 0, a press grabs the first that `handles` lists.
- A press on the bar grabs a stop that's within a grab radius along it, or at the very position where it would add one. On a conic guide, 0 and 1 count as one position for this.
- Beyond an end, the bar reaches for a grab radius. However thin it is, a point within a millionth of a pixel of it is on it. A press that misses everything is ignored, and so is any point that isn't finite.
- During a drag, a second press and every key but escape do nothing.

### The grid
- With n divisions, the lines are at 0, 1/n, 2/n and so on up to 1. The nearest takes a dragged stop however far off it is, and in a group it's the stop that I hold that lands there.
- Snapping onto another stop comes before the grid, even between lines, and even if that makes a group a stack or prevents one.
- A stop or a group's end that's between lines is only restored once the pointer has been beyond the tearing distance, and is near the bar again, exactly level with the press. If the pointer was never away, it takes a line.

### Circles
- A circle is either radial, with the bar along a radius, or conic, with the bar around the rim. Dragging its center moves the whole circle.
- On a conic guide whose radius is less than four rows, the rows inside it are a quarter of the radius apart.
- On a conic guide, a dragged stop waits at the seam for an eighth of a turn before it jumps to the other end.
- A torn-off stop comes back to a conic guide where the pointer aims it, whichever way around the pointer came, and slides on from there. A group comes as near to its aim as it can, measured from 0 to 1 and never across the seam. Within a grab radius of the seam, it arrives by the shorter way from where the drag began. And once the pointer has been beyond the tearing distance, whatever it holds goes back to the end where it began whenever the pointer is near the rim and within a grab radius of the angle that it pressed at. So that drag can't take a stop once around, from 0 to 1.

### Anchors
- An anchor can't be dropped within half a pixel of the other one, unless it began at least that close. Within a millionth of a pixel of where it began, it counts as not moved, so that a zoom's rounding isn't an edit.
- After `change_view`, the next move puts a held anchor under the pointer again, as many pixels off as when it was grabbed. If it hasn't been dragged yet, and the view has carried it the drag threshold or more, even the smallest move does that, and it's an edit.
- While an anchor is held, its drag overrides any guide that `place` gives the canvas, but never shows a hidden one. If the app has the last word, by replacing or hiding the guide after the pointer last moved it, the canvas keeps what the app gave it. The release is then `:committed`, but makes no step.
- Only an anchor's step touches a guide. When those steps are forgotten, even during a drag, they go in both directions, and the others stay.

### The app's calls
- `select`, `set_value` and `set_ramp` are `:committed` if the drag that they end had changed something, whatever they're given. The drag is then a step, and a value or a ramp is a second one after it.
- While stops are torn off, nothing is selected and the ramp doesn't have them. So selecting just those leaves the selection as it is, and the drag running.

### The history
- Each new committed edit is one step, and drops all that could be redone. A whole drag is one, with any stop that its press added. Selecting, placing a guide, changing the view, and a drag that's canceled or changes nothing are never steps.
- A nudge is the left or right key, with any modifiers. A run of them stays a step even if they cancel out, but a nudge that changes nothing is no edit.
- A run ends at any other step, even one that's later forgotten, and at an undo or a redo that takes a step. Apart from `close_run` and `clear_history`, whatever makes no step leaves it open.
- Undoing a drag brings back the selection from before its press. Redoing it brings back the drag's own, even if `select` ended it. Modifiers make no difference to either key.
- A full history drops its oldest step first, and doesn't slow a drag's moves. Clearing it changes nothing else, and a drag that's running still makes its step.
