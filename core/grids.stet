// The lines of a grid, which cuts the bar into equal divisions.

import ./positions { Offset, Position }

pub type Divisions = Int where 1 <= it <= 1000

// Of two lines that are as near, this is the higher.
pub fn nearest_line(at: Position, divisions: Divisions) -> Position {
  claim is_nearest_line(result, at, divisions)

  // The lines are rounded, so which of the two is nearer has to be measured from where they are.
  (low, high) = lines_around(at, divisions)
  if at - low < high - at { low } else { high }
}

// The nearest line that can be got to without touching a barrier. A position that's right on the
// barrier stays there.
pub fn nearest_line_short_of(barrier: Position, at: Position, divisions: Divisions) -> Position {
  claim (result < barrier) == (at < barrier) and (result > barrier) == (at > barrier)

  if at == barrier { return at }

  (low, high) = lines_around(at, divisions)
  if low <= barrier < at { return high }
  if at < barrier <= high { return low }
  nearest_line(at, divisions)
}

fn lines_around(at: Position, divisions: Divisions) -> (Position, Position) {
  index = min(at.units * divisions / 1_000_000_000, divisions - 1)
  (line(index, divisions), line(index + 1, divisions))
}

// It's one of the lines, every higher one is further off, and no lower one is nearer.
pub spec fn is_nearest_line(found: Position, at: Position, divisions: Divisions) -> Bool {
  gap = (found.units - at.units).abs()
  (any index in 0..=divisions { found.units == line_units(index, divisions) })
    and every index in 0..=divisions {
      other = line_units(index, divisions)
      if other > found.units {
        gap < (other - at.units).abs()
      } else {
        gap <= (other - at.units).abs()
      }
    }
}

// index / divisions, to the nearest billionth.
spec fn line_units(index: Int, divisions: Divisions) -> Int {
  (2 * index * 1_000_000_000 + divisions) / (2 * divisions)
}

fn line(index: Int, divisions: Divisions) -> Position {
  claim result.units == line_units(index, divisions)

  Offset.from_ratio(index, divisions, :half_up) else panic("the ratio is from 0 to 1")
}
