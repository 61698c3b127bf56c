import test_tabs { css, open_tab }
import ../helpers { corners }

with test_tabs

test "the baskets are drawn where the market has them" {
  tab = open_tab("/")
  expect tab.count(css(".basket")) == 11

  // The first is 4 wide, around (15, 18).
  rim = tab.attribute(css("[data-produce=melons] .wicker"), "d")
  expect rim == "M13 18.8L13 17.2L14.2 16L15.8 16L17 17.2L17 18.8L15.8 20L14.2 20Z"
}

test "a lamppost, a post and a basket's color are drawn from the market's own data" {
  tab = open_tab("/")
  tab.click("Turn About")

  // Lamppost B is 3 wide at (15, 40), and the green post is 2 wide at (59, 35).
  expect corners(tab, ".lamppost + .lamppost .iron") == [
    "13.5 39.4", "13.5 40.6", "14.4 38.5", "14.4 41.5",
    "15.6 38.5", "15.6 41.5", "16.5 39.4", "16.5 40.6",
  ]
  expect corners(tab, ".tint-green .post")
    == ["58 34.6", "58 35.4", "58.6 34", "58.6 36", "59.4 34", "59.4 36", "60 34.6", "60 35.4"]
  expect ["red", "blue", "green"].map(it => tab.count(css(".wicker.tint-{it}"))) == [3, 4, 3]

  // The tip names the basket that's shared.
  tab.click("Good Neighbors")
  expect tab.count(css("[data-produce=mackerel] .shared")) == 1
}

test "the rails of a slanting track run along its bed" {
  tab = open_tab("/")
  tab.click("Lantern Row")

  // This track goes down 1 for every 4 across.
  expect tab.count(css(`[transform^="translate(36 24) rotate(14.03"] > .rails`)) == 1
}
