// What geometry says about an open sleeve at rest, whose shape is a catenoid. The page uses this to
// mark the ruler. The simulation never consults it, so the tests can check one against the other.
import ./hoops { Hoops }

const necks_tried = 200

// The widest gap that any catenoid can span between hoops of these sizes.
pub fn widest_gap(hoops: Hoops) -> F64 {
  smaller = min(hoops.left, hoops.right)
  var widest = 0.0
  for step in 1..necks_tried {
    neck = smaller * F64(step) / F64(necks_tried)
    widest = max(widest, neck * ((hoops.left / neck).acosh() + (hoops.right / neck).acosh()))
  }

  widest
}

test "equal hoops can be 1.3255 radii apart, as the textbooks say" {
  expect widest_gap(Hoops { left: 50.0, right: 50.0 }).is_near(66.274, 0.01)
  expect widest_gap(Hoops { left: 20.0, right: 20.0 }).is_near(26.510, 0.01)
}
