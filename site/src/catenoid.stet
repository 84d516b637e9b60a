// What geometry says about an open sleeve at rest, whose shape is a catenoid. The page uses this to
// mark the rail and draw a graph. The simulation never consults it, so the tests can check one
// against the other.
import ./hoops { Hoops }

const necks_tried = 200

// Each gap that an open sleeve can span, from the least to the widest, with its waist's radius.
pub fn resting_waists(hoops: Hoops) -> List<(F64, F64)> {
  smaller: F64 = min(hoops.left, hoops.right)
  var curve: List<(F64, F64)> = [(0.0, smaller)]
  for step in reverse 1..=necks_tried {
    neck = smaller * (F64(step) / F64(necks_tried))
    gap = neck * ((hoops.left / neck).acosh() + (hoops.right / neck).acosh())

    // Catenoids with narrower necks than this exist, but no film can rest in one.
    if gap < curve[curve.size - 1].0 { break }
    curve.push((gap, neck))
  }

  curve
}

pub fn widest_gap(hoops: Hoops) -> F64 {
  curve = resting_waists(hoops)
  curve[curve.size - 1].0
}

test "equal hoops can be 1.3255 radii apart, as the textbooks say" {
  expect widest_gap(Hoops { left: 50.0, right: 50.0 }).is_near(66.274, 0.01)
  expect widest_gap(Hoops { left: 20.0, right: 20.0 }).is_near(26.510, 0.01)
}
