// What the page says about the bench.
import ./bench { Bench }
import ./brink
import ./film { Film }
import ./hoops { Hoops }
import ./sleeve { Sleeve }
import ./timeline { Subject }

// What's happening, and what to try next.
pub data Caption { headline: Text, hint: Text }

pub fn caption(bench: Bench) -> Caption {
  if bench.film is :joined(sleeve) {
    return if bench.is_sealed() {
      about_sealed(sleeve, bench.hoops)
    } else {
      about_open(sleeve, bench)
    }
  }

  headline = match bench.latest {
    :snapped => "Snap! Two flat skins and a tiny bubble."
    :burst => "The trapped air burst the sleeve."
    :popped(piece) => "Pop goes the {piece.label}."
    :drained(piece) => "The {piece.label} drained away."
    :dipped | :rejoined => panic("the sleeve went for no reason")
  }

  Caption { headline, hint: way_back(bench.film, bench.hoops) }
}

fn about_open(sleeve: Sleeve, bench: Bench) -> Caption {
  strain = brink.strain(bench.hoops)
  if strain == :past_limit {
    Caption { headline: "Too far!", hint: "No open sleeve can span this gap." }
  } else if strain == :near_limit {
    Caption { headline: "The waist is shivering.", hint: "Past the red marks, it will close." }
  } else if bench.latest == :rejoined and bench.hoops.are_touching() {
    Caption { headline: "The skins have joined up.", hint: "Draw the hoops apart again." }
  } else if sleeve.liquid.is_silver() {
    Caption {
      headline: "The color is draining away.",
      hint: "Top it up with a wet finger, or dip again.",
    }
  } else {
    Caption {
      headline: "Draw the hoops apart.",
      hint: "Drag a knob or a wire. A wet finger stirs the film, and a dry one pops it.",
    }
  }
}

fn about_sealed(sleeve: Sleeve, hoops: Hoops) -> Caption {
  if sleeve.is_bulging(hoops) {
    Caption {
      headline: "The trapped air makes it bulge.",
      hint: "Pull to slim it. Squeeze or puff too much, and it bursts.",
    }
  } else {
    Caption {
      headline: "Glass lids trap the air.",
      hint: "Push the hoops together, or puff, to make it bulge.",
    }
  }
}

// Skins join as the hoops meet, so a sleeve that's sipped shut on touching hoops stays snapped.
fn way_back(film: Film, hoops: Hoops) -> Text {
  if not (film.has(:left_skin) and film.has(:right_skin)) {
    "Dip the hoops for a fresh sleeve."
  } else if hoops.are_touching() {
    "Part the hoops, and touch them together again to join the skins."
  } else {
    "Touch the hoops together to join the skins, or dip again."
  }
}

pub data Figure { label: Text, value: Text = "–" }
pub data Figures { width: Figure, air: Figure, limit: Figure }

// Widths are given as diameters, like the hoops' sizes.
pub fn figures(bench: Bench) -> Figures {
  // The width's label and the caption always agree on whether the sleeve bulges.
  claim if caption(bench) returns said {
    (result.width.label == "Bulge") == (said.headline == "The trapped air makes it bulge.")
  }

  var width = Figure { label: "Waist" }
  var air = Figure { label: "Air inside" }
  if bench.film is :joined(sleeve) {
    air.value = "{(sleeve.air_inside() / 1000.0).to_fixed(0)} mL"
    if sleeve.is_bulging(bench.hoops) {
      width = Figure { label: "Bulge", value: millimeters(2.0 * sleeve.shape.widest_radius()) }
    } else {
      width.value = millimeters(2.0 * sleeve.narrowest_radius())
    }
  }

  // The catenoid's limit doesn't apply to a sleeve with air trapped in it.
  var limit = Figure { label: "Snaps past" }
  if not bench.is_sealed() { limit.value = millimeters(brink.snaps_past(bench.wanted)) }

  Figures { width, air, limit }
}

pub fn millimeters(length: F64) -> Text { "{length.to_fixed(0)} mm" }

// Hundredths of a second tell one frame from the next.
pub fn ago(time: Duration) -> Text {
  hundredths = (time + 5ms) / 10ms
  seconds = "{hundredths % 6000 / 100}.{(hundredths % 100).zero_pad(2)} s ago"
  if hundredths < 6000 { seconds } else { "{hundredths / 6000} min {seconds}" }
}

// A word that fits on a mark, and its full name.
pub fn names(subject: Subject) -> (Text, Text) {
  :event(event) = subject else return ("Pin", "Pin")
  match event {
    :dipped => ("Dip", "Dip")
    :rejoined => ("Join", "Joining")
    :snapped => ("Snap", "Snap")
    :burst => ("Burst", "Burst")
    :popped(piece) => ("Pop", "Pop of the {piece.label}")
    :drained(piece) => ("Drain", "Draining of the {piece.label}")
  }
}
