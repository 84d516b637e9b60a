import math { pi }
import ./film { HoopState }
import ./hoops { Side }
import ./layout { Bearing }
import ./liquid { Liquid }
import ./profile { Profile }
import ./words

type WholeRadius = Int where 20 <= it <= 60
type WholeGap = Int where 8 <= it <= 160
type ShortGap = Int where 8 <= it <= 24
type Sips = Int where 1 <= it <= 12

fn opened(sizes: Hoops = Hoops {}) -> Bench {
  var bench = Bench.dipped(sizes)
  bench.move(1.5)
  bench
}

fn Bench.slide_to(edit self, gap: F64) {
  @aim(@wanted.with_gap(gap))
  @move(4.0)
}

fn Bench.states(self) -> (HoopState, HoopState) { (@film.state_of(:left), @film.state_of(:right)) }

fn Bench.shapes(self) -> List<Profile> {
  [Piece.sleeve, :left_skin, :right_skin].filter_map(piece => @film.shape_of(piece))
}

test "any hoops survive their dip, and pull apart into two flat skins and a bubble" (
  left: WholeRadius,
  right: WholeRadius,
) {
  set_time_limit(120s)
  var bench = opened(sizes: Hoops { left: F64(left), right: F64(right) })
  expect bench.states() == (:joined, :joined)

  bench.slide_to(100.0)
  expect bench.states() == (:capped, :capped) and bench.film.has(:bubble)
  expect bench.shapes()[0].nodes.all(node => node.x.is_near(-50.0, 0.05))
  expect bench.shapes()[1].nodes.all(node => node.x.is_near(50.0, 0.05))
}

test "sipping the air away closes the waist, whatever the hoops" (
  left: WholeRadius,
  right: WholeRadius,
  are_touching: Bool,
) {
  set_time_limit(120s)
  var bench = opened(sizes: Hoops { left: F64(left), right: F64(right) })
  if are_touching { bench.slide_to(0.0) }
  for _ in 0..60 { bench.pump(:sip) }
  bench.move(6.0)
  expect bench.latest == :snapped and bench.states() == (:capped, :capped)
}

test "three sips on touching hoops take only their share of the air, and the sleeve stays" {
  var bench = opened(sizes: Hoops { left: 60.0, right: 60.0 })
  bench.slide_to(8.0)
  for _ in 0..3 { bench.pump(:sip) }
  bench.move(8.0)

  // It held just under π × 60² × 8 cubic millimeters, and each sip divides that by 1.2.
  expect words.figures(bench).air.value == "52 mL"
}

// The air in a sealed sleeve, less the air that it's meant to hold once the pump has finished.
fn Bench.spare_air(self) -> F64? {
  :joined(sleeve) = @film else return none
  sleeve.air_inside() - (try sleeve.trapped)
}

// Moves on by a frame, in which only the pump may change the air that's trapped.
fn Bench.move_without_leaking(edit self) {
  (before, air) = (@spare_air(), @film.shape_of(:sleeve)?.volume())
  @move(0.02)
  (some(was), some(now), some(held)) = (before, @spare_air(), air) else return
  expect now.abs() <= was.abs() + 0.001 * held.abs()
}

test "a sipped sleeve stays between the lids, holds the air that's left, and snaps only if that's little" (
  left: WholeRadius,
  right: WholeRadius,
  gap: ShortGap,
  sips: Sips,
) {
  set_time_limit(120s)
  sizes = Hoops { left: F64(left), right: F64(right) }
  var bench = Bench.dipped(sizes)
  bench.aim(sizes.with_gap(F64(gap)))
  bench.move(0.6)
  var left_over = bench.film.shape_of(:sleeve)?.volume() else panic("the sleeve has gone")
  for _ in 0..sips {
    bench.pump(:sip)
    left_over /= 1.2
  }

  for _ in 0..120 { bench.move_without_leaking() }
  if bench.film.shape_of(:sleeve) is some(shape) {
    expect (shape.volume() / left_over).is_near(1.0, 0.001)
    expect shape.nodes.all(
      node => node.radius >= F64(min(left, right)) or node.x.abs() <= F64(gap) / 2.0
    )
  } else {
    // A drum of air that's twice as wide as it's long is far from pinching off.
    expect bench.latest == :snapped and left_over < pi * F64(gap).powi(3)
  }
}

test "too much air bursts the sleeve, and leaves nothing" (left: WholeRadius, right: WholeRadius) {
  var bench = opened(sizes: Hoops { left: F64(left), right: F64(right) })
  for _ in 0..30 { bench.pump(:puff) }
  bench.move(3.0)
  expect bench.latest == :burst and bench.states() == (:bare, :bare) and not bench.film.has(:bubble)
}

test "at any moment of a recoil, there's air in the sleeve, and lids that close trap what's shown" {
  set_time_limit(120s)
  (left, right) = each((20.0, 20.0), (60.0, 20.0), (30.0, 50.0))
  var bench = Bench.dipped(Hoops { left, right })
  bench.slide_to((each(0.5, 0.8) * catenoid.widest_gap(bench.hoops)).round())
  for _ in 0..5 { bench.pump(:puff) }
  bench.move(1.0)
  expect bench.is_sealed()
  bench.set_lids(false)
  for _ in 0..30 {
    bench.move(0.01)
    var sealed = copy bench
    sealed.set_lids(true)
    :joined(sleeve) = sealed.film else break
    expect sleeve.air() > 0.0
    sealed.move(0.001)
    if sealed.is_sealed() { expect words.figures(sealed).air == words.figures(bench).air }
  }
}

test "lids hold a sleeve past its limit, and it snaps when they come off" {
  var bench = opened()
  bench.set_lids(true)
  bench.slide_to(85.0)
  expect bench.is_sealed()
  bench.set_lids(false)
  bench.move(1.0)
  expect bench.latest == :snapped
}

test "a hard tug snaps a sleeve just short of its limit" {
  var bench = Bench.dipped(Hoops {})
  bench.slide_to(66.0)
  expect bench.latest == :snapped
}

test "two skins that touch become a sleeve, but one alone doesn't" {
  var bench = opened()
  bench.slide_to(90.0)
  bench.slide_to(0.0)
  expect bench.states() == (:joined, :joined) and bench.latest == :rejoined

  bench.slide_to(90.0)
  bench.pop(:left_skin)
  bench.slide_to(0.0)
  expect bench.states() == (:bare, :capped)
}

test "two skins join even if the bubble has been popped" {
  var bench = opened()
  bench.slide_to(90.0)
  bench.pop(:bubble)
  bench.slide_to(0.0)
  expect bench.states() == (:joined, :joined) and bench.latest == :rejoined
}

test "skins that join pop the bubble as a finger would, wherever it has got to" (
  left: WholeRadius,
  right: WholeRadius,
  twentieths: u8,
) {
  set_time_limit(120s)
  var bench = Bench.dipped(Hoops { left: F64(left), right: F64(right) })
  bench.aim(bench.wanted.with_gap(100.0))
  bench.move(2.0 + F64(twentieths) / 20.0)
  bench.aim(bench.wanted.with_gap(8.0))
  while not bench.hoops.toward(bench.wanted, 0.0005).are_touching() { bench.move(0.0005) }

  var poked = copy bench
  poked.pop(:bubble)
  bench.move(0.001)
  expect bench.latest == :rejoined and bench.droplets.size == poked.droplets.size
  for i, droplet in bench.droplets {
    expect (droplet.position - poked.droplets[i].position).length() < 0.05
    expect droplet.color == poked.droplets[i].color
  }

  for _ in 0..24 { bench.advance(0.05) }
  expect bench.droplets.is_empty() and Piece.all.filter(piece => bench.film.has(piece)) == [:sleeve]
}

test "a popped skin turns into mist where it was, which soon clears" {
  var bench = opened()
  bench.slide_to(90.0)
  bench.pop(:right_skin)
  expect bench.droplets.size > 500
  expect bench.droplets.all(droplet => droplet.position.x.is_near(45.0, 0.1))
  for _ in 0..30 { bench.advance(0.05) }
  expect bench.droplets.is_empty()
}

test "popping or stirring what isn't there changes nothing" {
  var bench = opened()
  bench.pop(:bubble)
  bench.stir(:left_skin, none, Place {})
  expect bench == opened()
}

test "a wet finger's touch or stroke tops up the piece that it's on, and no other" {
  touched = each(Piece.sleeve, :left_skin, :right_skin, :bubble)
  var before = opened()
  if touched != :sleeve { before.slide_to(90.0) }
  layout = before.film.liquid_of(touched)?.layout else panic("there's no such piece")
  from = if each(false, true) { layout.place(0.4, Bearing(0.3)) } else { none }

  var bench = copy before
  bench.stir(touched, from, layout.place(0.6, Bearing(0.2)))
  for piece in Piece.all {
    (some(was), some(now)) =
      (before.film.liquid_of(piece), bench.film.liquid_of(piece)) else continue
    expect if piece == touched { now.average() > was.average() } else { now == was }
  }
}

test "a piece that's left alone drains, and pops within a few minutes" {
  set_time_limit(120s)
  var bench = opened()
  bench.slide_to(90.0)
  for _ in 0..2400 { bench.flow(:bubble, 0.05) }
  expect bench.film.has(:bubble)
  for _ in 0..2400 { bench.flow(:bubble, 0.05) }
  expect bench.latest == :drained(:bubble) and not bench.film.has(:bubble)
  expect bench.states() == (:capped, :capped)
}

fn Bench.thin(edit self, piece: Piece, thickness: F64) {
  edit liquid = @film.liquid_of(piece) else panic("there's no such piece")
  liquid.thickness.cells.fill(thickness)
}

test "as time passes, every kind of piece drains and pops, and the others stay" {
  set_time_limit(120s)
  piece = each(Piece.sleeve, :left_skin, :right_skin, :bubble)
  var bench = opened()
  if piece != :sleeve { bench.slide_to(90.0) }
  others = Piece.all.filter(other => other != piece and bench.film.has(other))

  // Until it's 3 seconds old, it would stay however thin it was.
  for _ in 0..61 { bench.advance(0.05) }

  // Losing 1.4% a second, it has under 3 seconds until it's down to 45 nm.
  bench.thin(piece, 46.8)
  for _ in 0..20 { bench.advance(0.05) }
  expect bench.film.has(piece)
  for _ in 0..45 { bench.advance(0.05) }
  expect bench.latest == :drained(piece)
    and Piece.all.filter(other => bench.film.has(other)) == others
  expect words.caption(bench).headline == "The {piece.label} drained away."
}

// A skin's disc reaches 70 cells from the middle of its square grid.
fn average_over_disc(liquid: Liquid) -> F64 {
  var total = 0.0, count = 0.0
  for i, cell in liquid.thickness.cells {
    if (F64(i % 144) - 71.5).hypot(F64(i / 144) - 71.5) > 70.0 { continue }
    total += cell
    count += 1.0
  }

  total / count
}

test "a skin that's left alone goes in the frame in which its disc falls to 45 nm" {
  set_time_limit(240s)
  piece = each(Piece.left_skin, :right_skin)
  var bench = opened()
  bench.slide_to(80.0)
  while bench.film.shape_of(piece) is some(shape) {
    var liquid = copy bench.film.liquid_of(piece) else panic("it has no liquid")
    liquid.flow(shape.area(), 0.05)
    bench.flow(piece, 0.05)
    expect bench.film.has(piece) == (average_over_disc(liquid) > 45.0)
  }

  expect bench.latest == :drained(piece)
}

test "pieces that go in one frame are each reported, and only once" {
  var bench = opened()
  bench.slide_to(90.0)
  expect bench.take_news() == [:snapped]
  for _ in 0..61 { bench.advance(0.05) }
  for piece in [Piece.left_skin, :right_skin, :bubble] { bench.thin(piece, 40.0) }
  bench.advance(0.05)
  expect bench.take_news() == [:drained(:left_skin), :drained(:right_skin), :drained(:bubble)]
  expect bench.take_news().is_empty()
}

test "a sleeve that has drained to silver still snaps into two skins and a bubble" {
  var bench = opened()
  bench.advance(0.05)
  bench.thin(:sleeve, 80.0)
  bench.aim(bench.wanted.with_gap(100.0))
  while bench.film.has(:sleeve) { bench.advance(0.05) }
  expect words.caption(bench).headline == "Snap! Two flat skins and a tiny bubble."
}

test "however thin a sleeve is when it snaps, its three pieces last until they've settled" {
  set_time_limit(120s)
  (left, right) = each((20.0, 20.0), (60.0, 25.0))
  var bench = opened(sizes: Hoops { left, right })
  bench.advance(0.05)
  bench.thin(:sleeve, each(5.0, 46.0, 80.0))
  bench.aim(bench.wanted.with_gap(100.0))
  while bench.film.has(:sleeve) { bench.move(0.005) }
  for _ in 0..58 { bench.advance(0.05) }
  expect bench.latest == :snapped
}

type Step =
  | slide(WholeGap)
  | resize(Side, WholeRadius)
  | lids(Bool)
  | pump(Breath)
  | pop(Piece)
  | dip

type Tenths = Int where 0 <= it <= 6
type Steps = List<(Step, Tenths)> where it.size <= 14

fn Bench.perform(edit self, step: Step) {
  match step {
    :slide(gap) => @aim(@wanted.with_gap(F64(gap)))
    :resize(side, radius) => @aim(@wanted.with_radius(side, F64(radius)))
    :lids(are_on) => @set_lids(are_on)
    :pump(breath) => @pump(breath)
    :pop(piece) => @pop(piece)
    :dip => @dip()
  }
}

// The air in a sleeve with straight sides, which neither bulges nor has a waist.
fn straight_volume(hoops: Hoops) -> F64 {
  pi / 3.0 * hoops.gap * (hoops.left.powi(2) + hoops.left * hoops.right + hoops.right.powi(2))
}

test "however it's handled, the film never blows up or leaks, only spare air bursts it, and skins end up flat" (
  steps: Steps,
) {
  set_time_limit(120s)
  var bench = Bench.dipped(Hoops {})
  for (step, tenths) in steps {
    bench.perform(step)
    for _ in 0..tenths * 5 {
      air = bench.film.shape_of(:sleeve)?.volume()
      bench.move_without_leaking()
      if air is some(held) and bench.latest == :burst { expect held > straight_volume(bench.hoops) }
      for shape in bench.shapes() {
        expect shape.nodes.all(node => node.x.abs() < 160.0 and 0.0 <= node.radius < 90.0)
      }
    }
  }

  if bench.film.has(:sleeve) { bench.set_lids(false) }
  bench.slide_to(160.0)
  for shape in bench.shapes() {
    expect shape.nodes.all(node => node.x.abs().is_near(80.0, 0.05))
  }
}
