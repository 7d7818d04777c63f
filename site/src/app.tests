import test_tabs { css, open_tab }
import ./pages { beads, ground_color, open_sample }

with test_tabs

test "a new ground has five patches of earth" {
  tab = open_tab("/")
  expect tab.is_visible("Spring 1")
  for (x, y) in [(730.0, 352.0), (502.0, 512.0), (698.0, 512.0), (296.0, 332.0), (902.0, 332.0)] {
    expect ground_color(tab, x, y) == "#a9825a"
  }
}
