// How near an open sleeve is to snapping. The simulation is never told any of this.
import ./catenoid
import ./hoops { Hoops }

// A sleeve is near its limit from this share of its widest gap.
const near_share = 0.94

// Its own shiver can snap a sleeve up to 0.3 mm short of its widest gap, so the "Snaps past" figure
// stops at least this many millimeters short.
const room_to_shiver = 0.5

pub type Strain = at_ease | near_limit | past_limit

pub fn strain(hoops: Hoops) -> Strain {
  share = hoops.gap / catenoid.widest_gap(hoops)
  if share > 1.0 { :past_limit } else if share > near_share { :near_limit } else { :at_ease }
}

// The gap, in whole millimeters, that a sleeve between hoops of these sizes can be eased to.
pub fn snaps_past(sizes: Hoops) -> F64 { (catenoid.widest_gap(sizes) - room_to_shiver).floor() }
