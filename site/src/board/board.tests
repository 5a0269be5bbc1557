import test_tabs { css, open_tab }
import ../helpers { lamps, strands }

with test_tabs

test "each wire and each node shows the sounds that get to it" {
  tab = open_tab("/")
  expect tab.count(css(".wire")) == 21
  expect strands(tab, "Game → Desktop") == [1]
  expect strands(tab, "Desktop → Capture card") == [0, 1, 5]
  expect strands(tab, "Return cable → Headset") == [3]
  expect lamps(tab, "Teammates") == [0, 2]
  expect lamps(tab, "You") == [0, 1, 2, 3, 5]
}
