// Where the visitor sees the bench from.
import ./camera { Camera, Point }

// Dragging the backdrop by one pixel turns the view by this many radians.
const turn_rate = 0.004

pub var camera = Camera { width: 1.0, height: 1.0 }

pub fn resize(width: F64, height: F64) { @camera = Camera { ..@camera, width, height } }
pub fn turn(motion: Point) { @camera.turn(-turn_rate * motion.x, turn_rate * motion.y) }
