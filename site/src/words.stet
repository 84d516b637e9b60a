// What the page says about the bench.
import math { pi }
import ./bench { Bench }
import ./catenoid
import ./film { Film }
import ./hoops { Hoops }
import ./sleeve { Sleeve }
import ./timeline { Subject }

// An open sleeve is on the brink from this share of its widest gap.
const brink = 0.94

// Its own shiver can snap a sleeve up to 0.3 mm short of its widest gap, so the "Snaps past" figure
// stops at least this many millimeters short.
const room_to_shiver = 0.5

// A sleeve bulges if it holds over this many times the air of one with straight sides.
const bulging_fullness = 1.05

// A film that's thinner than this on average is mostly silver and black.
const silver_thickness = 150.0

// What's happening, and what to try next.
pub fn caption(bench: Bench) -> (Text, Text) {
  if bench.film is :joined(sleeve) {
    return if bench.is_sealed() {
      about_sealed(sleeve, bench.hoops)
    } else {
      about_open(sleeve, bench)
    }
  }

  headline = match bench.latest {
    :snapped => "Snap! Two flat skins and a tiny bubble."
    :burst => "The trapped air burst the sleeve."
    :popped(piece) => "Pop goes the {piece.label}."
    :drained(piece) => "The {piece.label} drained away."
    :dipped | :rejoined => panic("the sleeve went for no reason")
  }

  (headline, way_back(bench.film, bench.hoops))
}

fn about_open(sleeve: Sleeve, bench: Bench) -> (Text, Text) {
  stretch = bench.hoops.gap / catenoid.widest_gap(bench.hoops)
  if stretch > 1.0 {
    ("Too far!", "No open sleeve can span this gap.")
  } else if stretch > brink {
    ("The waist is shivering.", "Past the red marks, it will close.")
  } else if bench.latest == :rejoined and bench.hoops.are_touching() {
    ("The skins have joined up.", "Draw the hoops apart again.")
  } else if sleeve.liquid.average() < silver_thickness {
    ("The color is draining away.", "Top it up with a wet finger, or dip again.")
  } else {
    (
      "Draw the hoops apart.",
      "Drag a knob or a wire. A wet finger stirs the film, and a dry one pops it.",
    )
  }
}

fn about_sealed(sleeve: Sleeve, hoops: Hoops) -> (Text, Text) {
  if is_bulging(sleeve, hoops) {
    ("The trapped air makes it bulge.", "Pull to slim it. Squeeze or puff too much, and it bursts.")
  } else {
    ("Glass lids trap the air.", "Push the hoops together, or puff, to make it bulge.")
  }
}

// Skins join as the hoops meet, so a sleeve that's sipped shut on touching hoops stays snapped.
fn way_back(film: Film, hoops: Hoops) -> Text {
  if not (film.has(:left_skin) and film.has(:right_skin)) {
    "Dip the hoops for a fresh sleeve."
  } else if hoops.are_touching() {
    "Part the hoops, and touch them together again to join the skins."
  } else {
    "Touch the hoops together to join the skins, or dip again."
  }
}

// Between unequal hoops, a sleeve can be a full dome and still no wider than the larger one.
fn is_bulging(sleeve: Sleeve, hoops: Hoops) -> Bool {
  if sleeve.trapped is none { return false }
  Hoops { gap, left, right } = hoops
  straight_air = pi / 3.0 * gap * (left * left + left * right + right * right)
  sleeve.shape.widest_radius() > max(left, right) + 0.5
    or sleeve.air_inside() > bulging_fullness * straight_air
}

pub data Figure { label: Text, value: Text = "–" }

// Widths are given as diameters, like the hoops' sizes.
pub fn figures(bench: Bench) -> List<Figure> {
  // The first figure and the caption always agree on whether the sleeve bulges.
  claim if caption(bench) returns said {
    (result[0].label == "Bulge") == (said.0 == "The trapped air makes it bulge.")
  }

  var width = Figure { label: "Waist" }
  var air = Figure { label: "Air inside" }
  if bench.film is :joined(sleeve) {
    air.value = "{(sleeve.air_inside() / 1000.0).to_fixed(0)} mL"
    if is_bulging(sleeve, bench.hoops) {
      width = Figure { label: "Bulge", value: millimeters(2.0 * sleeve.shape.widest_radius()) }
    } else {
      width.value = millimeters(2.0 * sleeve.narrowest_radius())
    }
  }

  // The catenoid's limit doesn't apply to a sleeve with air trapped in it.
  var limit = Figure { label: "Snaps past" }
  if not bench.is_sealed() {
    limit.value = millimeters((catenoid.widest_gap(bench.wanted) - room_to_shiver).floor())
  }

  [width, air, limit]
}

pub fn millimeters(length: F64) -> Text { "{length.to_fixed(0)} mm" }

// Hundredths of a second tell one frame from the next.
pub fn ago(time: Duration) -> Text {
  hundredths = (time + 5ms) / 10ms
  seconds = "{hundredths % 6000 / 100}.{(hundredths % 100).zero_pad(2)} s ago"
  if hundredths < 6000 { seconds } else { "{hundredths / 6000} min {seconds}" }
}

// A word that fits on a mark, and its full name.
pub fn names(subject: Subject) -> (Text, Text) {
  :event(event) = subject else return ("Pin", "Pin")
  match event {
    :dipped => ("Dip", "Dip")
    :rejoined => ("Join", "Joining")
    :snapped => ("Snap", "Snap")
    :burst => ("Burst", "Burst")
    :popped(piece) => ("Pop", "Pop of the {piece.label}")
    :drained(piece) => ("Drain", "Draining of the {piece.label}")
  }
}
