// How surface tension moves a film. Each node is pulled along its normal by the sum of the film's
// two curvatures: the bend of the profile, and the ring that the node makes round the axis. A
// catenoid is where those cancel, so it appears without being asked for, and so does its collapse.
import math { pi, tau }
import ./profile { Node, Profile, segments, share_at }

// Real ripples are about ten times as fast, which is too fast to watch.
const ripple_speed = 250.0

// In one tick, a ripple has to cross less than the shortest segment, or the film blows up.
pub const longest_tick = 0.0005

const viscosity = 160.0
const top_speed = 700.0

// The pull of a ring grows without limit as it closes, so no node comes nearer the axis than this.
const thinnest_thread = 0.3

// Trapped air is held to within this share of its volume, or as near as this many rounds can get.
const tolerance = 1e-6
const most_rounds = 8

// Changes the nodes' speeds. `drag` is the share of its speed that the air takes in a second.
pub fn pull(edit shape: Profile, drag: F64, seconds: F64) {
  var earlier_speed = 0.0
  for i in 1..segments {
    spacing = shape.nodes[i - 1].distance_to(shape.nodes[i + 1]) / 2.0
    speed = shape.nodes[i].speed
    roughness = earlier_speed - 2.0 * speed + shape.nodes[i + 1].speed
    smoothing = min(viscosity * seconds / (spacing * spacing), 0.2)
    acceleration = ripple_speed * ripple_speed * curvature(shape, i) - drag * speed
    shape.nodes[i].speed =
      (speed + acceleration * seconds + roughness * smoothing).clamp(-top_speed, top_speed)
    earlier_speed = speed
  }
}

fn curvature(shape: Profile, index: Int) -> F64 {
  (before, node, after) = (shape.nodes[index - 1], shape.nodes[index], shape.nodes[index + 1])
  (back, ahead) = (node.distance_to(before), node.distance_to(after))
  normal = shape.normal(index)
  turn = (after - node) / ahead + (before - node) / back
  bend = 2.0 * (turn.x * normal.x + turn.radius * normal.radial) / (back + ahead)
  bend - normal.radial / node.radius
}

// The room's air is never quite still. This is its push, as a few waves that never fall into step.
pub fn ruffle(edit shape: Profile, strength: F64, time: F64, seconds: F64) {
  for i in 1..segments {
    place = pi * share_at(i)
    push = (3.0 * place - 33.0 * time).sin() + 1.4 * (5.0 * place + 52.0 * time).sin()
    shape.nodes[i].speed += strength * push * seconds
  }
}

// Moves the nodes at their speeds, and then spaces them evenly again.
pub fn coast(edit shape: Profile, seconds: F64) {
  shape = Profile.along(pushed(shape, node => node.speed * seconds).nodes)
}

fn pushed(shape: Profile, distance: fn(Node) -> F64) -> Profile {
  var moved = shape
  for i in 1..segments {
    (normal, by) = (shape.normal(i), distance(shape.nodes[i]))
    edit node = moved.nodes[i]
    node.x += normal.x * by
    node.radius = max(node.radius + normal.radial * by, thinnest_thread)
  }

  moved
}

// Trapped air presses equally on all of the film, just hard enough to keep its volume. Film that
// lies on a lid can't give way, and each push may bring more onto one, so this takes a few rounds.
pub fn hold_volume(edit shape: Profile, volume: F64) {
  shape.rest_on_lids()
  for _ in 0..most_rounds {
    var area = 0.0, outflow = 0.0
    for i in 1..segments {
      if shape.lid_at(shape.nodes[i]) is not none { continue }
      ring = tau * shape.nodes[i].radius * shape.nodes[i - 1].distance_to(shape.nodes[i + 1]) / 2.0
      area += ring
      outflow += ring * shape.nodes[i].speed
    }

    for i in 1..segments { shape.nodes[i].speed -= outflow / area }
    swell = (volume - shape.volume()) / area
    shape = pushed(shape, node => if shape.lid_at(node) is none { swell } else { 0.0 })
    shape.rest_on_lids()
    if shape.volume().is_near(volume, tolerance * volume) { return }
  }
}
