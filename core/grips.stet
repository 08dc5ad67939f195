// Where the pointer aims what it holds on the bar, and where that lands.

import ./grids { Divisions, nearest_line, nearest_line_short_of }
import ./guides { Guide, Spot }
import ./handles { Layout }
import ./positions { Position, nearest_position, stay_apart_as_floats, survives_as_float }

// How far past the seam of a conic bar the pointer can go, as a fraction of a turn, before what it
// holds leaves that end and jumps to the other.
const seam_hold = 0.125

// Follows a pointer that has grabbed something at a position on the bar.
pub type Grip {
  pub readonly origin: Position,
  pub readonly pressed: Spot,
  // Where the last move aimed. Only a conic guide needs it, but it's kept on every shape, since the
  // app may place a conic one during the drag.
  previous: Position,
  pub readonly has_been_away: Bool,
}

// One move of the pointer, with the settings that it's made under.
pub data Move { layout: Layout, spot: Spot, is_alt_down: Bool, grid: Divisions? }

// Where the pointer would put what it holds. `along` isn't kept within the bar.
pub data Aim { along: F64, is_away: Bool }

pub fn Grip.new(origin: Position, pressed: Spot) -> Grip {
  Grip { origin, pressed, previous: origin, has_been_away: false }
}

// Only a stop can be torn off, and `is_torn_off` says whether the last move left it so.
pub fn Grip.follow(edit self, layout: Layout, pointer: Spot, is_torn_off: Bool = false) -> Aim {
  claim result.is_away == is_pulled_away(@pressed, pointer, layout.metrics.tear_distance)
  claim @origin == old @origin and identical(@pressed, old @pressed)
  claim @has_been_away == (old @has_been_away or result.is_away)
  claim if (old self).is_back(layout.guide, pointer) {
    result.along == F64(@origin) and not result.is_away
  }

  tear = layout.metrics.tear_distance
  is_away =
    not min(@pressed.across, 0.0) - tear <= pointer.across <= max(@pressed.across, 0.0) + tear

  // What's held moves as far as the pointer has, so it doesn't jump if it was grabbed off center.
  var along = F64(@origin) + (pointer.along - @pressed.along)
  if layout.guide.shape is :conic {
    along = around_circle(along, @arrives_from(layout, Aim { along, is_away }, is_torn_off))
  }

  @previous = position_of(along)
  if is_away { @has_been_away = true }
  Aim { along, is_away }
}

// The position that what's held comes from on a conic bar, which decides its side of the seam.
fn Grip.arrives_from(self, layout: Layout, aim: Aim, is_torn_off: Bool) -> Position {
  reach = layout.metrics.grab_radius

  // Dragging back has to restore it, whichever way around the circle the pointer came.
  if @has_been_away and not aim.is_away {
    is_elsewhere = layout.guide.pixels_ahead(@origin, aim.along).abs() > reach
    if not is_elsewhere { return @origin }
  }

  if not is_torn_off { return @previous }

  // While a stop is torn off, the pointer may cut across the circle, so its path says nothing. The
  // stop comes back where it's aimed, and at the seam it arrives from where it began.
  is_at_seam = layout.guide.pixels_ahead(0, aim.along).abs() <= reach
  if is_at_seam { @origin } else { position_of(aim.along.floor_mod(1.0)) }
}

// Picks among the fractions that are the same place on a circle. Near the seam it stays with the
// end that it was at, or a stop there would flicker from one end of the ramp to the other.
fn around_circle(along: F64, previous: Position) -> F64 {
  claim if along == F64(previous) { result == along }

  nearest = along + (F64(previous) - along).round()
  if -seam_hold <= nearest <= 1.0 + seam_hold { nearest } else { nearest.floor_mod(1.0) }
}

// The pointer is right where it pressed. On a conic bar, it could also have got there by going once
// around, which takes a stop to the other end, so there it has to have been away.
pub spec fn Grip.is_back(self, guide: Guide, pointer: Spot) -> Bool {
  identical(pointer, @pressed)
    and pointer.along.is_finite()
    and pointer.across.is_finite()
    and (guide.shape is not :conic or @has_been_away)
}

// The pointer is near while it's within the tearing distance of the bar, of the row that it pressed
// in, or of anywhere between them.
pub spec fn is_pulled_away(pressed: Spot, pointer: Spot, tear_distance: F64) -> Bool {
  lowest = min(pressed.across, 0.0) - tear_distance
  highest = max(pressed.across, 0.0) + tear_distance
  not (lowest <= pointer.across and pointer.across <= highest)
}

fn position_of(along: F64) -> Position {
  nearest_position(along) else panic("it comes from finite spots")
}

// Which of the grid's lines a handle may land on, if there's a grid. A group's end stays short of
// its other end, so whether the group becomes a stack is never up to the grid.
pub type Lines = no_line | any_line | short_of(Position)

// Where what's held ends up. The first of these that applies decides:
// 1. With alt down, it goes just where it's aimed.
// 2. A magnet that's in range takes it.
// 3. If the pointer has been away and is back at its press, it's restored, even between lines.
// 4. With a grid, it takes the nearest of the lines that it may.
pub fn Grip.landing(self, move: Move, aim: Aim, magnets: [Position], lines: Lines) -> Position {
  claim if move.is_alt_down { result == nearest_position(aim.along) }
  claim if aim.along == F64(@origin)
      and (move.grid is none
        or lines is :no_line
        or move.is_alt_down
        or (@has_been_away and not aim.is_away)) {
    result == @origin
  }

  proof survives_as_float(@origin)
  aimed = position_of(aim.along)
  prove if aim.along == F64(@origin) { aimed == @origin }
  if move.is_alt_down {
    aimed
  } else if @magnet_in_range(move.layout, aim, magnets) is some(magnet) {
    magnet
  } else if aimed == @origin and @has_been_away and not aim.is_away {
    @origin
  } else {
    on_grid(aimed, move.grid, lines)
  }
}

// The nearest magnet, if it's within the snapping distance. It doesn't win over the place where the
// drag began, so it's always possible to go back there.
fn Grip.magnet_in_range(self, layout: Layout, aim: Aim, magnets: [Position]) -> Position? {
  claim if aim.along == F64(@origin) and result is some(magnet) { magnet == @origin }

  magnet = try magnets.min_by(magnet => (F64(magnet) - aim.along).abs())
  gap = (F64(magnet) - aim.along).abs()
  gap_to_origin = (F64(@origin) - aim.along).abs()
  proof stay_apart_as_floats(magnet, @origin)
  prove if aim.along == F64(@origin) { gap_to_origin == 0.0 }
  prove if aim.along == F64(@origin) { gap == (F64(magnet) - F64(@origin)).abs() }
  is_in_range = gap <= gap_to_origin and gap * layout.guide.length() <= layout.metrics.snap_distance
  if is_in_range { magnet } else { none }
}

fn on_grid(aimed: Position, grid: Divisions?, lines: Lines) -> Position {
  divisions = grid else return aimed
  match lines {
    :no_line => aimed
    :any_line => nearest_line(aimed, divisions)
    :short_of(other_end) => nearest_line_short_of(other_end, aimed, divisions)
  }
}
