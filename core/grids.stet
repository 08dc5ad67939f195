// The lines of a grid, which cuts the bar into equal divisions.

import ./positions { Offset, Position }

pub type Divisions = Int where 1 <= it <= 1000

// Of two lines that are as near, this is the higher.
pub fn nearest_line(at: Position, divisions: Divisions) -> Position {
  // The lines are rounded, so which of the two is nearer has to be measured from where they are.
  index = min(at.units * divisions / 1_000_000_000, divisions - 1)
  low = line(index, divisions)
  high = line(index + 1, divisions)
  if at - low < high - at { low } else { high }
}

fn line(index: Int, divisions: Divisions) -> Position {
  Offset.from_ratio(index, divisions, :half_even) else panic("the ratio is from 0 to 1")
}
