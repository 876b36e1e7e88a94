import test_tabs { css, open_tab }

test "a desk is drawn with all that's on it" with test_tabs {
  tab = open_tab("/")
  expect tab.count(css(".pin")) == 8 and tab.count(css(".eraser")) == 2
  expect tab.count(css(".loose")) == 3 and tab.count(css(".paper")) == 3
  expect tab.attribute(css(".envelope"), "data-cell") == "H4"
}
