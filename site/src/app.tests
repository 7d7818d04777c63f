import test_tabs { TestColor, css, open_tab }

with test_tabs

test "a new ground has five patches of earth" {
  tab = open_tab("/")
  expect tab.is_visible("Spring 1")
  test_tabs.wait(100ms)
  scale = tab.bounding_box(css("#ground")).width / 1200.0
  for (x, y) in [(730.0, 352.0), (502.0, 512.0), (698.0, 512.0), (296.0, 332.0), (902.0, 332.0)] {
    expect tab.color_at(css("#ground"), x * scale, y * scale)
      == TestColor { r: 169, g: 130, b: 90, a: 255 }
  }
}
