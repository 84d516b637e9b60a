import test_tabs { TestColor, css, wait }
import ./visit { on_stage, open_bench, stage }

with test_tabs

// The greatest of the differences in red, green and blue, since each is allowed its own error.
fn worst_channel(a: TestColor, b: TestColor) -> Int {
  max((a.r - b.r).abs(), max((a.g - b.g).abs(), (a.b - b.b).abs()))
}

fn color_for(thickness: F64, degrees: F64) -> TestColor {
  color = film_color(thickness, degrees.to_radians().cos())
  TestColor { r: color.red, g: color.green, b: color.blue }
}

test "on either skin, the film, the reading and the chart's ring all agree on the color" {
  set_time_limit(120s)
  tab = open_bench()
  tab.type("Gap", "100")
  wait(2s)
  tab.click("Pause")
  tab.resize(1300, 1000)
  wait(100ms)
  expect tab.is_visible("Point at the film to measure it.") and tab.count(css(".ring")) == 0

  for (x, y) in [(-50.0, 38.0), (-50.0, -20.0), (50.0, 25.0), (50.0, -30.0)] {
    (left, top) = on_stage(tab, x, y, z: 8.0)
    tab.point_at(stage, left.floor() + 0.5, top.floor() + 0.5)
    wait(100ms)
    [thickness, degrees] = tab.texts(css(".reading strong"))
        .filter_map(text => text.replace("°", "").cut(' ').0.to_float())
      else panic("there's no reading")
    expected = color_for(thickness, degrees)

    // The reading is rounded, and on the stage the backdrop adds up to 13 to a channel.
    expect worst_channel(tab.color_at(stage, left.floor() + 0.5, top.floor() + 0.5), expected) <= 20
    (ring, chart) = (tab.bounding_box(css(".ring")), tab.bounding_box(css("#colors")))
    (across, down) = (ring.x + ring.width / 2.0 - chart.x, ring.y + ring.height / 2.0 - chart.y)

    // The ring isn't rounded as the reading is, so the chart's color goes by where the ring is.
    (ring_thickness, ring_degrees) = (1600.0 * across / chart.width, 90.0 * down / chart.height)
    expect ring_thickness.is_near(thickness, 0.7) and ring_degrees.is_near(degrees, 0.55)
    ringed = tab.color_at(css("#colors"), across, down)
    expect worst_channel(ringed, color_for(ring_thickness, ring_degrees)) <= 10
  }
}
