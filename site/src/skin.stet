// The film that caps one hoop. Its profile runs from the hoop's rim to the axis.
import ./hoops { Hoops, Side }
import ./liquid { Liquid }
import ./profile { Node, Profile, rim, segments, share_at }
import ./sleeve { Sleeve }
import ./tension

const drag = 11.0

pub data Skin { shape: Profile, liquid: Liquid }

// A skin reaches from the wire all the way to the middle, so it has no hole and no loose edge.
pub spec fn Skin.covers(self, hoops: Hoops, side: Side) -> Bool {
  @shape.first().is_on(hoops, side) and @shape.last().radius == 0.0
}

// The part of a sleeve on one side of its waist. It starts as a cone, and tension pulls it flat.
pub fn Skin.cut_from(parent: Sleeve, hoops: Hoops, side: Side) -> Skin {
  claim result.covers(hoops, side)

  waist = parent.shape.waist_index()
  half = match side {
    :left => Profile.along(parent.shape.nodes[..waist + 1])
    :right => Profile.along(parent.shape.nodes[waist..].reversed().map(turned_over))
  }

  wire = if side == :left { 0.0 } else { 1.0 }
  liquid = parent.liquid.part(wire, share_at(waist), :disc, half.area())
  Skin { shape: closed(half, hoops, side), liquid }
}

// Reversing a profile turns its normals round.
fn turned_over(node: Node) -> Node { Node { ..node, speed: -node.speed } }

pub fn Skin.move(edit self, hoops: Hoops, side: Side, seconds: F64) {
  claim @covers(hoops, side)

  (slide, growth) = (hoops.x(side) - @shape.first().x, hoops.radius(side) / @shape.first().radius)
  for edit node in @shape.nodes {
    node.radius *= growth

    // The air holds back the middle of a skin whose hoop is moving.
    outward = min(node.radius / hoops.radius(side), 1.0)
    node.x += slide * (0.2 + 0.8 * outward * outward)
  }

  tension.pull(edit @shape, drag, seconds)
  tension.coast(edit @shape, seconds)
  @shape = closed(@shape, hoops, side)
}

// Pins one end to the hoop, and the other to the axis, level with its neighbor.
fn closed(open: Profile, hoops: Hoops, side: Side) -> Profile {
  var shape = open
  shape.nodes[0] = rim(hoops, side)
  shape.nodes[segments] = Node { ..shape.nodes[segments - 1], radius: 0.0 }
  shape
}
