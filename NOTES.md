# Notes

## Open questions
- **What is "mirroring"?** It's taken to be the reversing that SPEC.md speaks of later, of the whole ramp or of a selected group. Nothing doubles a ramp into A-B-A.
- **What is "a circle"?** It could be a bar that runs out along a radius or one that runs around the rim, so both are offered.
- **What if a whole group is dragged away?** SPEC.md only speaks of one stop. A group goes as a whole if two others remain, and otherwise none of it goes.

## What must always hold
1. My gradient always has at least two stops, in order along the bar.
2. A new stop takes the value that the ramp already had there, and disturbs no other stop.
3. Dragging a stop away removes it only if two others remain, and dragging it back restores it.
4. Reversing twice gives exactly the original stops, including the order of stacked ones.
5. Moving or stretching stops never loses one, changes its value or moves one that I didn't select.
6. Pressing on a handle grabs it, and never adds a stop.
7. Canceling a drag puts everything back as it was.
