# Reviews

## 2027-01-09, after the grid (e0f459b)
No bug found.

### What I tried
All of it was through a separate program that imports the package.
- README.md's example, which prints what it says.
- About 300,000 moves of stops, groups and groups' ends to known positions, on slanted lines and both kinds of circle, with grids of 1 to 1000, with alt and without. Each landed where a separate model of the ticket said. Each drag was then either taken away and back, or undone and redone, and was exact.
- 20,000 sessions of 200 mixed calls, with metrics of 0 and of 1e300, guides from a billionth of a pixel to 1e12 pixels, stops a billionth apart, extreme midpoints and extreme zooms. Nothing panicked, an app that saved after each `:committed` and each `set_ramp` missed no change to the stops, and undoing and redoing everything was exact.
- Times with 2,000 and 20,000 stops, spread out or all stacked, with no history and a full one. They grow in step with the stops, and a full history doesn't slow a drag. A move among 20,000 takes about 0.5 ms.

### For the owner to decide
These look deliberate, but could hurt a user. Unless it says otherwise, each has the default metrics, a bar from (0, 50) to (400, 50), and a grid of 10.

1. **With a grid, a hand will seldom restore a stop that's between lines.** This is the open question in NOTES.md. The stops are at 0, 0.63 and 1. Press at (252, 68), drag to (252, 200), come back to (252.25, 68), and release: that's `:committed`, and the stop is at 0.6. On a slanted line and on both circles, only the pressed pixel restored it, of the 49 around the press. Escape and undo do restore it. Should anywhere near the press count as back?
2. **`set_ramp` can keep a drag's edit without any `:committed`.** There's no grid, and the stops are at 0, 0.5 and 1. Press at (200, 68), drag to (300, 68), and call `set_ramp(editor.ramp)`, as an app that echoes its model would. That's `:handled`, the release is `:ignored`, and the stop stays at 0.75, with 2 steps to undo. So an app that only saves after `:committed` misses the edit, as it does a preset. The ticket for undo kept this answer, but rule 8 in NOTES.md has no exception for it, and NOTES.md and README.md both read as if this call would be `:committed`. Should it be, or should they tell apps to save after `set_ramp` too?
3. **Pulling a narrow group wider can flatten it.** Stops at 0.62, 0.63 and 0.64 are selected. Press the group's last end, at (256, 14), drag outward to (259, 14), and release: all three are at 0.62, since the nearest line, 0.6, is behind the other end. That follows the ticket, but a stack can't be stretched again, so only undo brings the proportions back. Should an end pass over the lines behind the other end?
4. **Halfway sometimes takes the lower line, if the lines are rounded.** The bar runs to (600, 50), and the grid is 6. A stop aimed at x = 50 goes down to 0, and one aimed at x = 150 goes up to 0.333333333, though both look exactly halfway. That follows the ticket, which rounds the lines first, and it's a matter of one pixel.
