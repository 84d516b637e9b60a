// A slider that a finger can scroll from. The browser's own moves as soon as it's touched, so what
// it reports is held back until it's clear that the finger isn't scrolling.
import browser
import ./camera { Point }

// A finger that has moved this many pixels has shown which way it's going.
const slop = 10.0

// Until then it's tapping, or else braking, if it came down to stop a scroll that was coasting.
type Intent = tapping | braking | sliding | scrolling
data Contact { start: Point, intent: Intent = :tapping, held_back: F64? = none }

pub view Slider(position: F64, on.slide: F64, ...input) {
  var contact: Contact? = none

  fn report(asked: F64) {
    if edit @contact is some(finger) and finger.intent != :sliding {
      finger.held_back = asked
    } else {
      on.slide(asked)
    }
  }

  fn touch(event: TouchEvent) {
    (none, some(start)) = (@contact, first_finger(event)) else return
    @contact = Contact { start }
  }

  fn brake() {
    if edit @contact is some(finger) and finger.intent == :tapping { finger.intent = :braking }
  }

  fn move(event: TouchEvent) {
    edit finger = @contact else return
    point = first_finger(event) else return
    motion = point - finger.start
    if finger.intent is :tapping | :braking and motion.length() >= slop {
      finger.intent = if motion.x.abs() > motion.y.abs() { :sliding } else { :scrolling }
    }
  }

  fn lift(event: TouchEvent) {
    if first_finger(event) is not none { return }
    finger = @contact.take() else return
    if finger.intent == :tapping and finger.held_back is some(asked) { on.slide(asked) }
  }

  fn follow_fingers(field: HTMLInputElement) {
    field.on_touchstart(event => touch(event), passive: true)
    field.on_touchmove(event => move(event), passive: true)
    field.on_touchend(event => lift(event))
    field.on_touchcancel(_ => @contact = none)
    document.on_scrollend(_ => brake(), capture: true)

    // The browser has taken the finger over, though its slider may go on reporting where that is.
    field.on_pointercancel(_ => if edit @contact is some(finger) { finger.intent = :scrolling })
  }

  <input
    type="range"
    value={position}
    on.input={report(value)}
    on.mount={follow_fingers(element)}
    ...
  />
}

fn first_finger(event: TouchEvent) -> Point? {
  event.target_touches.first().map(finger => Point { x: finger.client_x, y: finger.client_y })
}
