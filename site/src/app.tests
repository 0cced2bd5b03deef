import test_tabs { css, open_tab }

with test_tabs

test "the first plate has three discs and three broken stripes" {
  tab = open_tab("/")
  expect tab.count(css("svg:first-of-type .disc")) == 3
  expect tab.count(css("svg:first-of-type .stripe")) == 3
}
