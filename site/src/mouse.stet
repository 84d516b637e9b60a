// What the mouse, or a finger on a touch screen, does on the stage.
import ./camera { Point }
import ./hand

pub fn press(event: PointerEvent) {
  if event.button == 0 { hand.take_hold(:device(event.id), point_of(event)) }
}

pub fn move(event: PointerEvent) { hand.slide(:device(event.id), point_of(event)) }
pub fn release(event: PointerEvent) { hand.let_go(:device(event.id)) }

pub fn leave(event: PointerEvent) {
  // A finger can't hover, so the spot that it last touched goes on being measured.
  if event.touch and hand.pointed_at is some(:film(_)) { return }
  if hand.key_point is none { hand.stop_pointing() }
}

fn point_of(event: PointerEvent) -> Point { Point { x: event.x, y: event.y } }
