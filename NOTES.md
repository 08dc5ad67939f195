# Notes

## Open questions
None.

## What must always hold
1. My gradient always has at least two stops, in order along the bar.
2. A new stop takes the value that the ramp already had there, and disturbs no other stop.
3. Dragging a stop away removes it only if two others remain, and dragging it back to where I pressed restores it, by any path, even if my app echoes the selection after every event.
4. Reversing twice gives exactly the original stops, including the order of stacked ones.
5. Moving or stretching stops never loses one, changes its value or moves one that I didn't select.
6. Pressing on a handle grabs it, and never adds a stop.
7. Canceling a drag puts everything back as it was.
8. If my app saves after each `:committed`, it never misses an edit that I made by pointer or key.
9. Zooming or scrolling never changes where my gradient lies in the artwork, and canceling afterwards puts it back where it lay before the press.
10. Undo gives me exactly the stops that I had before the step, and undoing any number of steps and then redoing as many gives exactly those that I have now.
11. However I zoom or scroll in between, undo and redo put my gradient where it lay in the artwork.
12. A canceled drag leaves the history as it was, including what I could redo.
13. Setting a grid never moves a stop.
14. The grid never changes the spacing of a group that I drag by one of its stops.
15. With alt down, or once the grid is taken away, stops land just where they would if there had never been one.
16. Saving my stops and loading them straight back never changes which are selected.
17. The grid never squeezes a group into a stack unless I aim its end at the other end or past it.

## Other rules
- Mirroring is reversing, of the whole ramp or of a selected group. Nothing doubles a ramp into A-B-A.
- A circle is both radial, with the bar along a radius, and conic, with the bar around the rim.
- A group is torn off whole if two others remain, and otherwise not at all.
- Right on a hard edge, the ramp has the value of the stack's last stop, so a stop that's added there takes that value and goes last.
- Adding a stop resets the midpoints on either side, so the picture stays the same, up to rounding, if the blend is linear. Removing a stop leaves the other midpoints alone, so the old one only comes back if the new stop is torn off in the drag that added it.
- A midpoint belongs to the stop on its left, and travels with it. The editor keeps it between 5% and 95%, unless it was already outside. It has no handle if its stops are less than two grab radii apart.
- The app can give the editor one grid, for both surfaces, of 1 to 1000 equal divisions. Any other number is refused, and a new editor has none. With n divisions, the lines are at 0, 1/n, 2/n and so on up to 1, each rounded to the nearest position.
- With a grid and without alt, a dragged stop lands on the line nearest to the position that the pointer aims it at, however far off that is, and on the higher of two that are as near. Snapping onto another stop comes first, even between lines, and so does rule 3.
- A dragged end of a group lands as a stop does, except that it passes over the lines at or behind its other end, and takes the nearest of the rest. Aimed at the other end or past it, it makes a stack there. Snapping onto another stop still comes first, even if that makes a stack or prevents one.
- A stop between the grid's lines is restored only exactly level with the press, near the bar, after the pointer has been beyond the tearing distance. A pixel further along, or if the pointer was never away, it takes a line. The same goes for a group's end.
- In a group, it's the stop that I hold that lands on the line, unless the group has to stop short at an end of the bar.
- Midpoints, anchors, keys and the place where a press adds a stop take no notice of the grid.
- Setting the grid or taking it away is no edit and no step, and leaves a run open. A running drag uses the new setting from its next move. Undoing, redoing and canceling leave the setting alone.
- A stop that lands on another stacks on the side where it was before the key or the drag, even if the drag went past and came back.
- Each stop in a stack has its own handle, one row further from the bar. Only an exact stack gets rows of its own, so the middle one of three stops within a pixel can be out of a mouse's reach, though not of tab's.
- Stops that can't be torn off keep sliding along the bar.
- A group can be squeezed into a stack, but not turned inside out.
- Reversing a group also mirrors any unselected stops that lie inside it.
- On a conic guide, a dragged stop waits at the seam for an eighth of a turn before it jumps to the other end.
- A torn-off stop comes back to a conic guide where the pointer aims it, whichever way around the pointer came, and slides on from there. Within a grab radius of the seam, it counts as arriving by the shorter way from where the drag began. A group comes as near to its aim as it can with all its stops between 0 and 1. That nearness is measured from 0 to 1, never across the seam.
- Once the pointer has been beyond the tearing distance of a conic guide, what it holds goes back to the end where it began whenever the pointer is near the rim and within a grab radius of the angle that it pressed at. So that drag can't take a stop once around, from 0 to 1.
- On a conic guide whose radius is less than four rows, the rows inside it are a quarter of the radius apart.
- Dragging a circle's center moves the whole circle. An anchor can't be dropped within half a pixel of the other one, unless it began at least that close. While an anchor is held, its drag overrides any guide that `place` gives the canvas.
- After `change_view`, the next move puts a held anchor under the pointer again, as many pixels off as when it was grabbed. Any other drag goes on as it does after `place`. An anchor within a millionth of a pixel of where it began counts as not moved, so that a zoom's rounding isn't an edit.
- If an anchor is pressed but not yet dragged, and the view carries it the drag threshold or more, the pointer's next move brings it back under the pointer, however small that move is, and that's an edit.
- `change_view` is refused if either the canvas's guide or the one that canceling would restore would be no valid guide. A hidden canvas stays hidden.
- Whatever the grab radius, a press on the bar between its ends grabs a handle or adds a stop, on every shape of guide. If a stop is already at the very position where it would add one, it grabs that stop, and on a conic guide 0 and 1 count as one position for this. Beyond an end, the bar reaches for a grab radius. However thin it is, a point within a millionth of a pixel of it is on it.
- A press grabs the nearest handle in reach. If several are at the same point, as with a `row_spacing` of 0, it grabs the first that `handles` lists.
- If `set_ramp` is given just as many stops, at just the same positions, the selection stays at the same places in the left-to-right order, whatever the ids and values. With any other ramp it's kept by id. Ids only mean something within one ramp and its copies, so with an unrelated ramp, other stops can end up selected.
- A press that misses everything leaves the selection alone.
- During a drag, a second press and every key but escape do nothing. `set_value`, `select` and `set_ramp` end the drag where it is, and return `:committed` if it had changed something, whatever ramp `set_ramp` is given. `set_value` also does whenever a stop is selected, even if it had that value. Otherwise `set_ramp` is `:handled`, and the app has to save the ramp that it supplied.
- A `select` that would leave the selection as it is, and a `set_value` with nothing selected, change nothing, leave any drag running and return `:handled`. While stops are torn off, nothing is selected and the ramp doesn't have them, so selecting just those is such a call too.
- A point that isn't finite is ignored.
- Each new committed edit is one step of the history, and drops all that could be redone. A whole drag is one, with any stop that its press added, whichever call ends it. Selecting, placing a guide, changing the view, and a drag that's canceled or changes nothing are never steps.
- An anchor's drag makes no step if the app has the last word on the guide, by replacing or hiding it after the pointer last moved it. The canvas keeps what the app gave it, and the release is still `:committed`.
- `set_ramp` is always a step, whatever it returns. If it or `set_value` ends a drag that had changed something, that's two steps, the drag first.
- Setting a value joins the latest step if that also set a value, on the same selection. A nudge by the left or right key, with any modifiers, likewise joins a nudge, and that stays a step even if the nudges cancel out. A nudge that changes nothing is no edit.
- Nothing joins a step after an undo or a redo, or once the app has closed the run. An undo or a redo that does nothing leaves the run open. A run stays ended when the anchor's step after it is forgotten.
- Undo brings back the stops and the selection from just before the step, which for a drag is before its press. Redo brings back those from just after it, so if `select` ended a drag, it's the drag's own selection. Ids, values, midpoints and the order of stacked stops are all exact.
- Undo and redo are `:committed`, or `:ignored` if there's no step to take and no drag is running. Modifiers make no difference to them.
- Undoing or redoing an anchor's drag puts the guide where it lay in the artwork, as seen in the view of now. No other step touches a guide.
- If the canvas is given a guide of the shape that it shows at that moment, with each end less than a millionth of a pixel from where it is, nothing changes, even during a drag. It keeps the guide that it has, and every step. The bar always takes the guide that it's given.
- The anchors' steps are forgotten in both directions, and the others stay, if the app hides the canvas or gives it any other guide, even during a drag. The same happens if a change of view would leave a guide in the history invalid, so the history never makes one be refused.
- The history keeps 100 steps, or the number that the editor was made with, and drops the oldest first. Clearing it changes nothing else, and a drag that's running still makes its step. A full history doesn't slow a drag's moves.
