// Rules about several calls, each as a function that makes them. This file is only here for its
// proofs, and the package's users can't import it.

import ./core/ramps { Ramp, StopId }

pub fn reverse_twice<T: Owned + Copy>(edit ramp: Ramp<T>) {
  claim identical(ramp.markers, old ramp.markers)

  ramp.reverse()
  ramp.reverse()
}

pub fn reverse_group_twice<T: Owned + Copy>(edit ramp: Ramp<T>, ids: Set<StopId>) {
  claim identical(ramp.markers, old ramp.markers)

  ramp.reverse_group(ids)
  ramp.reverse_group(ids)
}
