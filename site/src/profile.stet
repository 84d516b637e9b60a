// The outline of a piece of film. Spinning it round the hoops' axis gives the surface.
import math { pi }
import ./hoops { Hoops, Side }

pub const segments = 40

// `speed` is how fast the film is moving along its normal, in millimeters a second.
pub data Node { x: F64 = 0.0, radius: F64 = 0.0, speed: F64 = 0.0 }
pub Node is vector

pub data Normal { x: F64, radial: F64 }
pub data Profile { nodes: [Node; segments + 1] }

pub fn rim(hoops: Hoops, side: Side) -> Node {
  Node { x: hoops.x(side), radius: hoops.radius(side) }
}

pub fn Node.is_on(self, hoops: Hoops, side: Side) -> Bool {
  @x == hoops.x(side) and @radius == hoops.radius(side)
}

pub fn Node.distance_to(self, other: Node) -> F64 {
  (along, out) = (other.x - @x, other.radius - @radius)
  (along * along + out * out).sqrt()
}

// How far along a profile a node is, from 0 to 1.
pub fn share_at(index: Int) -> F64 { F64(index) / F64(segments) }

// Spaces a profile's nodes evenly along a path.
pub fn Profile.along(path: [Node]) -> Profile {
  require path.size >= 2

  spacing = length_of(path) / F64(segments)
  var nodes = [path[0]; segments + 1]
  var at = 0, passed = 0.0, stretch = path[0].distance_to(path[1])
  for i in 1..segments {
    wanted = spacing * F64(i)
    while passed + stretch < wanted and at + 2 < path.size {
      at += 1
      passed += stretch
      stretch = path[at].distance_to(path[at + 1])
    }

    nodes[i] = path[at] + (path[at + 1] - path[at]) * ((wanted - passed) / stretch)
  }

  nodes[segments] = path[path.size - 1]
  Profile { nodes }
}

// A ball that's `stretch` times as long as a sphere of this radius, and holds the same air.
pub fn Profile.ball(radius: F64, stretch: F64 = 1.0) -> Profile {
  var nodes = [Node {}; segments + 1]
  for i in 0..=segments {
    angle = pi * share_at(i)
    nodes[i] = Node {
      x: -radius * stretch * angle.cos(),
      radius: radius / stretch.sqrt() * angle.sin(),
    }
  }

  Profile { nodes }
}

fn length_of(path: [Node]) -> F64 {
  var length = 0.0
  for i in 1..path.size { length += path[i - 1].distance_to(path[i]) }
  length
}

pub fn Profile.first(self) -> Node { @nodes[0] }
pub fn Profile.last(self) -> Node { @nodes[segments] }

// On a profile that runs from left to right, this points away from the axis.
pub fn Profile.normal(self, index: Int) -> Normal {
  (before, after) = (@nodes[max(index - 1, 0)], @nodes[min(index + 1, segments)])
  length = before.distance_to(after)
  Normal { x: (before.radius - after.radius) / length, radial: (after.x - before.x) / length }
}

pub fn Profile.area(self) -> F64 {
  var area = 0.0
  for i in 0..segments {
    (a, b) = (@nodes[i], @nodes[i + 1])
    area += pi * (a.radius + b.radius) * a.distance_to(b)
  }

  area
}

// The air that's inside, if flat lids close both ends.
pub fn Profile.volume(self) -> F64 {
  var volume = 0.0
  for i in 0..segments {
    (a, b) = (@nodes[i], @nodes[i + 1])
    volume += pi / 3.0 * (b.x - a.x)
      * (a.radius * a.radius + a.radius * b.radius + b.radius * b.radius)
  }

  volume
}

// Where along the axis the lid is that a node has reached, if flat lids close both ends.
pub fn Profile.lid_at(self, node: Node) -> F64? {
  (left, right) = (@first(), @last())
  if node.radius < left.radius and node.x <= left.x { return left.x }
  if node.radius < right.radius and node.x >= right.x { return right.x }
  none
}

// A sleeve that's sucked in lies against the lids, which stop it, and can't pass through them.
pub fn Profile.rest_on_lids(edit self) {
  for i in 1..segments {
    node = @nodes[i]
    x = @lid_at(node) else continue
    @nodes[i] = Node { ..node, x, speed: max(node.speed, 0.0) }
  }
}

// The narrowest node between the two ends.
pub fn Profile.waist_index(self) -> Int {
  claim 0 < result < segments
  claim every i in 1..segments {
    @nodes[result].radius <= @nodes[i].radius or @nodes[i].radius.is_nan()
  }

  var narrowest = 1, least = F64.infinity()
  for i in 1..segments {
    invariant every k in 1..i {
      @nodes[k].radius.is_nan() or (@nodes[narrowest].radius == least and least <= @nodes[k].radius)
    }

    invariant least == F64.infinity() or least == @nodes[narrowest].radius

    if @nodes[i].radius <= least {
      narrowest = i
      least = @nodes[i].radius
    }
  }

  narrowest
}

pub fn Profile.waist(self) -> Node { @nodes[@waist_index()] }

pub fn Profile.widest_radius(self) -> F64 {
  var widest = 0.0
  for node in @nodes { widest = max(widest, node.radius) }
  widest
}
