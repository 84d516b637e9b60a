// What each pointer on the stage is doing.
import ./camera { Camera, Point }
import ./hoops { Side }
import ./lab
import ./stand

// Dragging the backdrop by one pixel turns the view by this many radians.
const turn_rate = 0.004

// A pointer keeps hold of what it first pressed, wherever it goes after that.
pub type Target = hoop(Side) | backdrop
data Grip { target: Target, point: Point }

pub var camera = Camera { width: 1.0, height: 1.0 }
var grips = Map<Int, Grip>()
var pointer: Point? = none

// The gap that the hands have pulled to, before it's rounded or stopped by the ends of the rail.
var pulled_gap = 0.0

// What's being held, or else what the pointer is over.
pub var target: Target? = none
pub live is_holding = not @grips.is_empty()

// The bench moves under a pointer that's at rest, so this is called for every frame.
pub fn survey(width: F64, height: F64) {
  @camera = Camera { ..@camera, width, height }
  @target = @grips.values().first()?.target else @pointer.map(point => target_at(point))
}

fn target_at(point: Point) -> Target {
  if stand.hoop_at(lab.bench.hoops, @camera.lens(), point) is some(side) { return :hoop(side) }
  :backdrop
}

pub fn press(event: PointerEvent) {
  if event.button != 0 { return }
  point = Point { x: event.x, y: event.y }
  @pointer = point
  @grips[event.id] = Grip { target: target_at(point), point }
  @pulled_gap = lab.bench.wanted.gap
}

pub fn move(event: PointerEvent) {
  point = Point { x: event.x, y: event.y }
  @pointer = point
  grip = @grips.get(event.id) else return
  motion = point - grip.point
  match grip.target {
    :hoop(side) => pull(side, @camera.lens().x_under(point) - @camera.lens().x_under(grip.point))
    :backdrop => @camera.turn(-turn_rate * motion.x, turn_rate * motion.y)
  }

  @grips[event.id] = Grip { ..grip, point }
}

pub fn release(event: PointerEvent) { @grips.swap_remove(event.id) }
pub fn leave() { @pointer = none }

// The other hoop mirrors the one that's pulled, unless a second hand is holding it.
fn pull(side: Side, slide: F64) {
  hands = @grips.count((_, grip) => grip.target is :hoop(_))
  @pulled_gap += 2.0 * side.sign * slide / F64(hands)
  lab.set_gap(@pulled_gap.round())
}
