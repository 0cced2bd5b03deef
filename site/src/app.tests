import test_tabs { css, open_tab }

with test_tabs

test "the first plate has three discs and three broken stripes" {
  tab = open_tab("/")
  expect tab.count(css(".disc")) == 3
  expect tab.count(css(".stripe")) == 3
}
