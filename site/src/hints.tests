import test_tabs { css, open_tab }

test "hints gray out the decoys, and then give away the edges" with test_tabs {
  tab = open_tab("/?plate=4")
  expect tab.count(css(".known-decoy")) == 0
  tab.click("Hint")
  expect tab.count(css(".known-decoy [d*='L2 2L']")) == 1
  expect tab.is_visible("A gray disc is a decoy.")
  tab.click("Hint")
  expect tab.count(css(".known-decoy [d*='L13 14L']")) == 1
  tab.click("Hint")
  expect tab.attribute(css(".known-edge"), "d") == "M6 2L14 2"
  for _ in 0..3 { tab.click("Hint") }

  expect tab.count(css(".known-edge")) == 4 and tab.is_disabled("Hint")
  tab.click("Endless")
  expect tab.count(css(".known-decoy, .known-edge")) == 0
}
