// The logic of a gradient editor, for colors, opacities or any other value that can be blended.
// It draws nothing and reads no input: pass it events, and draw the handles that it returns.

pub module

import ./core/editors
import ./core/grids
import ./core/guides
import ./core/handles
import ./core/positions
import ./core/ramps

pub type Offset = positions.Offset
pub type Position = positions.Position
pub type Midpoint = positions.Midpoint

pub type Stop<T: Owned + Copy> = ramps.Stop<T>
pub type StopId = ramps.StopId
pub type Marker<T: Owned + Copy> = ramps.Marker<T>
pub type Ramp<T: Owned + Copy> = ramps.Ramp<T>
pub type GroupEnd = ramps.GroupEnd
pub type TooFewStops = ramps.TooFewStops

pub type Point = guides.Point
pub type Shape = guides.Shape
pub type Guide = guides.Guide
pub type BadGuide = guides.BadGuide

pub type Editor<T: Owned + Copy> = editors.Editor<T>
pub type Surface = editors.Surface
pub type Key = editors.Key
pub type Modifiers = editors.Modifiers
pub type Response = editors.Response
pub type BadViewChange = editors.BadViewChange
pub type Divisions = grids.Divisions
pub type BadGrid = editors.BadGrid

pub type Handle<T: Owned + Copy> = handles.Handle<T>
pub type Part = handles.Part
pub type Anchor = handles.Anchor
pub type Target = handles.Target
pub type Metrics = handles.Metrics
pub type Pixels = handles.Pixels

// Returns the position that's nearest to a fraction of the bar, or none for NaN. A fraction that's
// beyond either end gets that end.
pub fn nearest_position(fraction: F64) -> Position? { positions.nearest_position(fraction) }
