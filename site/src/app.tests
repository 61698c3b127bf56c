import test_tabs { css, open_tab }

with test_tabs

test "the baskets are drawn where the market has them" {
  tab = open_tab("/")
  expect tab.count(css(".basket")) == 11

  // The first is 4 wide, around (15, 18).
  rim = tab.attribute(css("[data-produce=melons] .wicker"), "d")
  expect rim == "M13 18.8L13 17.2L14.2 16L15.8 16L17 17.2L17 18.8L15.8 20L14.2 20Z"
}
