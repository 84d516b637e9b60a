// What each pointer on the stage is doing.
import ./camera { Point }
import ./engine
import ./hoops { Side, within_rail }
import ./lab
import ./mesh { Spot }
import ./stand
import ./viewpoint

// A pointer can take hold of a hoop from this many pixels away.
const easy_reach = 18.0

pub type Finger = wet | dry

// The browser gives an id to the mouse, and to each finger on a touch screen.
pub type Pointer = device(id: Int) | keyboard
data Position { pointer: Pointer, point: Point }

// A pointer keeps hold of what it first pressed, wherever it goes after that.
pub type Target = hoop(Side) | film(Spot) | backdrop
data Grip { target: Target, point: Point }

pub var finger = Finger.wet
var grips = Map<Pointer, Grip>()

// Only the pointer that moved last measures the film.
var latest: Position? = none

// If that's the keyboard's, the stage has to draw it.
pub live key_point: Point? = if @latest?.pointer == :keyboard { @latest?.point } else { none }

// The gap that the hands have pulled to, before it's rounded or stopped by the ends of the rail.
var pulled_gap = 0.0

pub var pointed_at: Target? = none

// What's being held, or else what the pointer is over.
pub live target = @grips.values().first()?.target else @pointed_at
pub live hoop: Side? = if @target is some(:hoop(side)) { side } else { none }
pub live is_holding = not @grips.is_empty()

// The bench moves under a pointer that's at rest, so this is called for every frame.
pub fn survey() {
  @pointed_at = @latest.map(position => target_at(position.point))
}

// Over the film, a pointer has to be right on a wire, or a small screen would leave none to touch.
fn target_at(point: Point) -> Target {
  (lens, under) = (viewpoint.camera.lens(), spot_at(point))
  reach = if under is none { easy_reach } else { stand.wire_width * lens.scale }
  if stand.hoop_at(lab.bench.hoops, lens, point, reach) is some(side) { return :hoop(side) }
  if under is some(spot) { :film(spot) } else { :backdrop }
}

fn spot_at(point: Point) -> Spot? { engine.nearest_spot(lab.bench.film, viewpoint.camera, point) }

pub fn choose(chosen: Finger) { @finger = chosen }

pub fn take_hold(pointer: Pointer, point: Point) {
  @latest = Position { pointer, point }
  pressed = target_at(point)
  @grips[pointer] = Grip { target: pressed, point }
  match pressed {
    :hoop(_) => @pulled_gap = lab.bench.wanted.gap
    :film(spot) if @finger == :dry => lab.pop(spot.piece, spot.place)
    :film(spot) => lab.stir(spot.piece, none, spot.place)
    :backdrop => {}
  }
}

pub fn slide(pointer: Pointer, point: Point) {
  @latest = Position { pointer, point }
  grip = @grips.get(pointer) else return
  match grip.target {
    :hoop(side) => pull(side, grip.point, point)
    :film(_) => if @finger == :wet { stir(grip.point, point) }
    :backdrop => viewpoint.turn(point - grip.point)
  }

  @grips[pointer] = Grip { ..grip, point }
}

pub fn held_point(pointer: Pointer) -> Point? { @grips.get(pointer)?.point }
pub fn let_go(pointer: Pointer) { @grips.swap_remove(pointer) }
pub fn stop_pointing() { @latest = none }

// The other hoop mirrors the one that's pulled, unless a second hand is holding it.
fn pull(side: Side, from: Point, to: Point) {
  if was_gap_set_elsewhere() { @pulled_gap = lab.bench.wanted.gap }
  lens = viewpoint.camera.lens()
  distance = lens.x_under(to) - lens.x_under(from)
  hands = @grips.count((_, grip) => grip.target is :hoop(_))
  @pulled_gap += 2.0 * side.sign * distance / F64(hands)
  lab.set_gap(@pulled_gap.round())
}

// A hoop can be held through a dip, or while the page goes to a frame that has a gap of its own.
fn was_gap_set_elsewhere() -> Bool {
  last_asked_for = within_rail(@pulled_gap.round())
  lab.bench.wanted.gap != last_asked_for
}

fn stir(from: Point, to: Point) {
  proved require @finger == :wet

  (some(start), some(end)) = (spot_at(from), spot_at(to)) else return

  // A finger that slips off one layer onto another hasn't touched the film between the two.
  is_one_stroke = start.piece == end.piece and start.is_outside == end.is_outside
  if is_one_stroke { lab.stir(end.piece, start.place, end.place) }
}
