import test_tabs { TestColor, css, open_tab, wait }

with test_tabs

const backdrop = TestColor { r: 7, g: 8, b: 13, a: 255 }

test "the page opens on a film, against a dark backdrop" {
  tab = open_tab("/")
  wait(500ms)
  stage = tab.bounding_box(css("#stage"))
  expect tab.color_at(css("#stage"), 5.0, 5.0) == backdrop
  expect tab.color_at(css("#stage"), stage.width * 0.45, stage.height / 2.0) != backdrop
}
