// What each pointer on the stage is doing.
import ./camera { Point }
import ./engine
import ./film { Piece }
import ./hoops { Side, within_rail }
import ./lab
import ./layout { Bearing }
import ./mesh { Spot }
import ./stand
import ./viewpoint

// A pointer can take hold of a hoop from this many pixels away.
const easy_reach = 18.0

// An arrow key moves the keyboard's pointer this many millimeters, which can't skip the bubble.
const key_step = 4.0

// The keyboard's pointer has an id that no real one has.
const keyboard = -2

pub type Finger = wet | dry

// A pointer keeps hold of what it first pressed, wherever it goes after that.
pub type Target = hoop(Side) | film(Spot) | backdrop
data Grip { target: Target, point: Point }

pub var finger = Finger.wet
var grips = Map<Int, Grip>()
var pointer: Point? = none

// Where the pointer is, if it was the keys that last moved it. The stage has to draw it then.
pub var key_point: Point? = none

// The gap that the hands have pulled to, before it's rounded or stopped by the ends of the rail.
var pulled_gap = 0.0

pub var pointed_at: Target? = none

// What's being held, or else what the pointer is over.
pub live target = @grips.values().first()?.target else @pointed_at
pub live hoop: Side? = if @target is some(:hoop(side)) { side } else { none }
pub live is_holding = not @grips.is_empty()

// The bench moves under a pointer that's at rest, so this is called for every frame.
pub fn survey() { @pointed_at = @pointer.map(point => target_at(point)) }

// Over the film, a pointer has to be right on a wire, or a small screen would leave none to touch.
fn target_at(point: Point) -> Target {
  (lens, under) = (viewpoint.camera.lens(), spot_at(point))
  reach = if under is none { easy_reach } else { stand.wire_width * lens.scale }
  if stand.hoop_at(lab.bench.hoops, lens, point, reach) is some(side) { return :hoop(side) }
  if under is some(spot) { :film(spot) } else { :backdrop }
}

fn spot_at(point: Point) -> Spot? { engine.nearest_spot(lab.bench.film, viewpoint.camera, point) }

pub fn choose(chosen: Finger) { @finger = chosen }

pub fn press(event: PointerEvent) {
  if event.button == 0 { take_hold(event.id, Point { x: event.x, y: event.y }) }
}

pub fn move(event: PointerEvent) { slide(event.id, Point { x: event.x, y: event.y }) }
pub fn release(event: PointerEvent) { @grips.swap_remove(event.id) }

// A finger can't hover, so the spot that it last touched goes on being measured.
pub fn leave(event: PointerEvent) {
  if not event.touch or @pointed_at is not some(:film(_)) { @pointer = @key_point }
}

// The keyboard has a pointer too, so it can do all that a mouse can. The space bar is its button.
pub fn press_key(event: KeyEvent) {
  if event.ctrl or event.alt or event.meta { return }
  point = @grips.get(keyboard)?.point else @key_point else viewpoint.camera.lens().center
  match event.key {
    "ArrowLeft" => nudge(point, Point { x: -1.0 })
    "ArrowRight" => nudge(point, Point { x: 1.0 })
    "ArrowUp" => nudge(point, Point { y: -1.0 })
    "ArrowDown" => nudge(point, Point { y: 1.0 })
    " " => if not event.repeat { take_hold(keyboard, point) }
    else => return
  }

  event.prevent_default()
}

pub fn release_key(event: KeyEvent) {
  if event.key == " " { @grips.swap_remove(keyboard) }
}

// A key that's let go somewhere else is never reported, so the keys let go when the focus leaves.
pub fn lose_focus() {
  @grips.swap_remove(keyboard)
  if @key_point.take() is not none { @pointer = none }
}

fn nudge(from: Point, way: Point) {
  to = from + way * (key_step * viewpoint.camera.lens().scale)
  slide(keyboard, Point {
    x: to.x.clamp(0.0, viewpoint.camera.width),
    y: to.y.clamp(0.0, viewpoint.camera.height),
  })
}

fn point_with(id: Int, point: Point) {
  @pointer = point
  @key_point = if id == keyboard { point } else { none }
}

fn take_hold(id: Int, point: Point) {
  point_with(id, point)
  pressed = target_at(point)
  @grips[id] = Grip { target: pressed, point }
  match pressed {
    :hoop(_) => @pulled_gap = lab.bench.wanted.gap
    :film(spot) if @finger == :dry => lab.pop(spot.piece, spot.place)
    :film(spot) => lab.stir(spot.piece, none, spot.place)
    :backdrop => {}
  }
}

fn slide(id: Int, point: Point) {
  point_with(id, point)
  grip = @grips.get(id) else return
  match grip.target {
    :hoop(side) => pull(side, grip.point, point)
    :film(_) => if @finger == :wet { stir(grip.point, point) }
    :backdrop => viewpoint.turn(point - grip.point)
  }

  @grips[id] = Grip { ..grip, point }
}

// The other hoop mirrors the one that's pulled, unless a second hand is holding it.
fn pull(side: Side, from: Point, to: Point) {
  if was_gap_set_elsewhere() { @pulled_gap = lab.bench.wanted.gap }
  lens = viewpoint.camera.lens()
  distance = lens.x_under(to) - lens.x_under(from)
  hands = @grips.count((_, grip) => grip.target is :hoop(_))
  @pulled_gap += 2.0 * side.sign * distance / F64(hands)
  lab.set_gap(@pulled_gap.round())
}

// A hoop can be held through a dip, or while the page goes to a frame that has a gap of its own.
fn was_gap_set_elsewhere() -> Bool {
  last_asked_for = within_rail(@pulled_gap.round())
  lab.bench.wanted.gap != last_asked_for
}

fn stir(from: Point, to: Point) {
  proved require @finger == :wet

  (some(start), some(end)) = (spot_at(from), spot_at(to)) else return

  // A finger that slips off one layer onto another hasn't touched the film between the two.
  is_one_stroke = start.piece == end.piece and start.is_outside == end.is_outside
  if is_one_stroke { lab.stir(end.piece, start.place, end.place) }
}

// A shortcut doesn't point, so it touches the first piece that there is, with a stroke up its
// front.
pub fn touch_anywhere() {
  piece = Piece.all.first_where(piece => lab.bench.film.has(piece)) else return
  layout = lab.bench.film.liquid_of(piece)?.layout else return
  (from, to) = (layout.place(0.4, Bearing(0.36)), layout.place(0.6, Bearing(0.16)))
  match @finger {
    :wet => lab.stir(piece, from, to)
    :dry => lab.pop(piece, from)
  }
}
