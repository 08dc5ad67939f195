# Reviews

## 2027-01-09, after the grid (e0f459b)
No bug found.

### What I tried
All of it was through a separate program that imports the package.
- README.md's example, which prints what it says.
- About 300,000 moves of stops, groups and groups' ends to known positions, on slanted lines and both kinds of circle, with grids of 1 to 1000, with alt and without. Each landed where a separate model of the ticket said. Each drag was then either taken away and back, or undone and redone, and was exact.
- 20,000 sessions of 200 mixed calls, with metrics of 0 and of 1e300, guides from a billionth of a pixel to 1e12 pixels, stops a billionth apart, extreme midpoints and extreme zooms. Nothing panicked, an app that saved after each `:committed` and each `set_ramp` missed no change to the stops, and undoing and redoing everything was exact.
- Times with 2,000 and 20,000 stops, spread out or all stacked, with no history and a full one. They grow in step with the stops, and a full history doesn't slow a drag. A move among 20,000 takes about 0.5 ms.

### For the owner to decide
These look deliberate, but could hurt a user. Unless it says otherwise, each has the default metrics, a bar from (0, 50) to (400, 50), and a grid of 10.

1. **With a grid, a hand will seldom restore a stop that's between lines.** This is the open question in NOTES.md. The stops are at 0, 0.63 and 1. Press at (252, 68), drag to (252, 200), come back to (252.25, 68), and release: that's `:committed`, and the stop is at 0.6. On a slanted line and on both circles, only the pressed pixel restored it, of the 49 around the press. Escape and undo do restore it. Should anywhere near the press count as back?
2. **`set_ramp` can keep a drag's edit without any `:committed`.** There's no grid, and the stops are at 0, 0.5 and 1. Press at (200, 68), drag to (300, 68), and call `set_ramp(editor.ramp)`, as an app that echoes its model would. That's `:handled`, the release is `:ignored`, and the stop stays at 0.75, with 2 steps to undo. So an app that only saves after `:committed` misses the edit, as it does a preset. The ticket for undo kept this answer, but rule 8 in NOTES.md has no exception for it, and NOTES.md and README.md both read as if this call would be `:committed`. Should it be, or should they tell apps to save after `set_ramp` too?
3. **Pulling a narrow group wider can flatten it.** Stops at 0.62, 0.63 and 0.64 are selected. Press the group's last end, at (256, 14), drag outward to (259, 14), and release: all three are at 0.62, since the nearest line, 0.6, is behind the other end. That follows the ticket, but a stack can't be stretched again, so only undo brings the proportions back. Should an end pass over the lines behind the other end?
4. **Halfway sometimes takes the lower line, if the lines are rounded.** The bar runs to (600, 50), and the grid is 6. A stop aimed at x = 50 goes down to 0, and one aimed at x = 150 goes up to 0.333333333, though both look exactly halfway. That follows the ticket, which rounds the lines first, and it's a matter of one pixel.

## 2027-01-09, a second look (34a1eee)
One small bug found, which needs a grab radius of 0.

### What I tried
I looked where the review above didn't, through a separate program that added the package with `stet add`.
- Values that aren't numbers: texts, lists, records, Bools and optionals, and also a NaN and a blend with a bound argument. Each went through adding, tearing off, reversing, undo and redo.
- Saving `stops()` as JSON and reading them back, which is exact. A position or a midpoint that's out of range is refused.
- The package's own tests as JavaScript and as Wasm, and `stet release`. All pass.
- The picture, against a separate model, on 20,000 random ramps with hard edges and midpoints, and all three shapes of guide. After 12 clicks or inserts each, after reversing and reloading, and as `value_at` paints it, it was within a millionth of the range of values. No second click would have added a twin, and none of about 200,000 pixels right on a conic seam took the wrong side.
- About 125,000 drags of midpoints to known ratios, and 100,000 drags of anchors with a zoom before every move. Each midpoint landed where it should, and each undo put the guide where it had lain in the artwork.
- Times with 2,000 and 20,000 stops. Painting 1920 × 1080 pixels takes about 65 ms with either, and a full history adds at most a few microseconds to `change_view` or `place`.

### Bug
1. **With a grab radius of 0, most presses on the bar are ignored.** `Metrics` allows it, and an app that finds handles itself, and presses at their exact points, might choose it.
   - Input: `Metrics { grab_radius: 0.0 }`, stops at 0 and 1, and a bar from (0, 50) to (300, 50). Press at (100, 50).
   - The right answer: `:handled`, with a new stop at 0.333333333. The point is right on the bar, and README.md says that a press on the bar gives a new stop, or one that's within reach.
   - What it did: it returned `:ignored`. A press at (99, 50) is `:handled`. Of the 299 whole pixels between the two stops, `target` offers to add at only 99.

### For the owner to decide
These look deliberate, but could hurt a user. Each has the default metrics and no grid.

1. **Reloading the same gradient moves the selection to another stop.** The stops are (0, 0) and (1, 100), on a bar from (0, 50) to (400, 50). Click at (100, 50), which adds and selects a stop at 0.25. Then call `set_ramp` with `Ramp.new(editor.ramp.stops(), mix)`, as an app that saves and reloads would. The stop at 1 is now selected in its place, so `set_value(7)` changes that one. NOTES.md warns of this for an unrelated ramp, but this is the same gradient, saved as README.md says. Should the selection stay on its stop, or be cleared, or should README.md warn of it?
2. **Placing the same guide again can wipe the anchors' steps, by rounding alone.** The canvas has a line from (0, 0) to (300, 0). Drag its end to (317, 0), and release. An app at a zoom of 110% saves that as 317 / 1.1, and at its next layout places it at 316.99999999999994. Undo is now `:ignored`. At that zoom it happened for 76 of 1,000 whole pixels, and with random zooms and scrolls about three times in four. That follows NOTES.md, but nobody can see that the guide differs. Should a guide within a millionth of a pixel count as the same, as it does for a dragged anchor?
3. **A torn-off group can come back on the far side of a conic guide.** The stops are at 0, 0.1, 0.5 and 1, with the middle two selected, on a conic guide from (0, 0) to (100, 0). Press at (-118, 0), drag out to (-200, 0), go clockwise around the outside to (200, 20), and come back at (117, 15), which aims at 0.02. The held stop is at 0.4, over 180 px from its aim, though the group would fit with that stop at 1, 13 px from it. NOTES.md says that a group comes as near to its aim as it can, which is true of the numbers, but not on the screen. Should it be measured around the circle?
