import test_tabs { TestColor, css, open_tab }

with test_tabs

test "the table is laid" {
  tab = open_tab("/")
  box = tab.bounding_box(css("canvas"))
  expect tab.color_at(css("canvas"), box.width * 0.5, box.height * 0.27)
    == TestColor { r: 253, g: 250, b: 240, a: 255 }
}
