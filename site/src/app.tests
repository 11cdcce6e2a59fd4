import test_tabs { css, open_tab }
import ./helpers { lines_of }

with test_tabs

test "at dawn, ten rays come down the shaft, and a mirror throws them on the left wall" {
  tab = open_tab("/")
  expect tab.count(css(".mirror")) == 4 and tab.count(css(".pane")) == 5
  expect tab.count(css(".hung")) == 1
  lines = lines_of(tab, ".rays")
  expect lines.size == 20
  for i in 0..20 by 2 {
    ((top, bounce), (start, end)) = (lines[i], lines[i + 1])
    expect top.y == 96.0 and 474.0 < top.x < 526.0
    expect bounce == start and end.x < 215.0
  }
}
