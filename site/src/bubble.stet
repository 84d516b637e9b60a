// The tiny bubble that a sleeve's neck pinches off as it snaps.
import ./hoops { Hoops }
import ./liquid { Liquid }
import ./profile { Profile, share_at }
import ./rules { is_tiny }
import ./sleeve { Sleeve }
import ./space { Vector }

pub data Bubble { center: Vector, radius: F64, liquid: Liquid, age: F64 = 0.0 }

pub fn Bubble.pinched_from(parent: Sleeve, hoops: Hoops) -> Bubble {
  // It's tiny beside even the smallest hoop, and it starts on the axis, where the waist was.
  claim is_tiny(result.radius)
  claim result.radius <= hoops.left / 5.0 and result.radius <= hoops.right / 5.0
  claim identical(result.center, Vector { x: parent.shape.waist().x })

  radius = 2.5 + 0.07 * min(hoops.left, hoops.right)

  // Settling this here keeps the prover out of the liquid's sums.
  prove is_tiny(radius) and radius <= hoops.left / 5.0 and radius <= hoops.right / 5.0
  neck = share_at(parent.shape.waist_index())

  // A thread of film is blown up into a ball, so the bubble is thinner than the neck was.
  liquid = parent.liquid.part(neck - 0.1, neck + 0.1, :ball, Profile.ball(radius).area() / 12.0)
  Bubble { center: Vector { x: parent.shape.waist().x }, radius, liquid }
}

// It's born long and thin, like the neck that it was, and wobbles until it's round.
pub fn Bubble.shape(self) -> Profile {
  Profile.ball(@radius, stretch: (0.6 * (-2.2 * @age).exp() * (21.0 * @age).cos()).exp())
}

// It floats up between the hoops, and then wanders just above them, where it stays in reach.
pub fn Bubble.drift(edit self, hoops: Hoops, seconds: F64) {
  @age += seconds
  height = max(hoops.left, hoops.right) + 11.0 + 3.0 * (0.8 * @age).sin()
  goal = Vector {
    x: 0.25 * hoops.gap * (0.5 * @age).sin(),
    y: height,
    z: 14.0 * (0.3 * @age).sin(),
  }

  @center += (goal - @center) * (min(0.06 * @age, 0.4) * seconds)
}
