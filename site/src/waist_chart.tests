import test_tabs { BrowserTab, css, wait }
import ./visit { open_bench }

with test_tabs

fn number(tab: BrowserTab, target: Str, attribute: Str) -> F64 {
  tab.attribute(target, attribute)?.to_float() else panic("it has no such number")
}

test "the dot rests on the curve, which ends at the limit, and goes when the sleeve does" {
  set_time_limit(120s)
  tab = open_bench()
  dot = css(".waist-chart circle")

  // A gap of 58 mm is 28 + 268 × 58 / 160 across, and a waist of 77.2 mm is 96 - 90 × 77.2 / 120
  // down.
  expect number(tab, dot, "cx").is_near(125.15, 0.1) and number(tab, dot, "cy").is_near(38.1, 0.8)
  expect number(tab, css(".beyond"), "x") == 139.0
  curve = tab.attribute(css(".curve"), "points") else panic("there's no curve")
  expect curve.starts_with("28,21 ")
    and curve.contains(" 120.9,36 ")
    and curve.ends_with(" 139,54.7")

  tab.type("Gap", "100")
  wait(1500ms)
  expect tab.count(dot) == 0
}
