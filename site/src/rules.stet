// The README's rules, in the words that the claims use. Each number is written out again here, and
// not imported, so that a slip in one of the code's constants can't change the rule along with it.
import ./hoops { Hoops }
import ./liquid { Liquid }
import ./profile { Profile }

// Somewhere, the sleeve is 2 mm across or less.
pub spec fn is_closed(shape: Profile) -> Bool {
  any node in shape.nodes { node.radius <= 1.0 }
}

// Somewhere, the sleeve is over 160 mm across, or over 9 mm outside the space between the hoops.
pub spec fn is_swollen(shape: Profile, hoops: Hoops) -> Bool {
  any node in shape.nodes { node.radius > 80.0 or node.x.abs() > hoops.gap / 2.0 + 9.0 }
}

// A bubble is from 7 to 14 mm across, which is enough to see and to touch.
pub spec fn is_tiny(radius: F64) -> Bool { 3.5 <= radius <= 7.0 }

// The film has lasted for 3 seconds, and on average it's 45 nm thick or less.
pub spec fn is_drained(liquid: Liquid) -> Bool { liquid.age >= 3.0 and liquid.average() <= 45.0 }
