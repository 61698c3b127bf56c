import test_tabs { BrowserTab, css, open_tab }
import ./helpers { heading, listed_faults }

with test_tabs

// The track, the baskets, the lampposts, the posts and the awnings as they're drawn, and the list.
fn all_that_shows(tab: BrowserTab) -> List<Text> {
  var outlines: List<Text> = [".ballast"]
  for i in 1..=tab.count(css(".basket")) { outlines.push(":nth-child({i} of .basket) .wicker") }
  for i in 1..=tab.count(css(".iron")) { outlines.push(":nth-child({i} of .lamppost) .iron") }
  for i, color in ["red", "blue", "green", "orange"] {
    outlines.extend([".tint-{color} > .post", "#cloth-{i} path"])
  }

  outlines.map(it => tab.attribute(css(it), "d") else panic("no outline")) + listed_faults(tab)
}

test "a link opens the same market in any browser, whatever was played there last" {
  tab = open_tab("/?market=busy-4217")
  expect heading(tab) == ["Busy 4217"] and not tab.is_visible("There's no such market.")
  expect listed_faults(tab).count(line => line.ends_with("needs a hinge across it.")) == 4

  other = open_tab("/?market=packed-3", browser: "a friend's")
  other.press("r")
  other.visit(each("/?market=busy-4217", "/?market=Busy-04217", "/?a=b&MARKET=BUSY%2D4217#c"))
  expect heading(other) == ["Busy 4217"] and all_that_shows(other) == all_that_shows(tab)
  expect other.address() == "/?market=busy-4217"
}

test "a market that a link opened is the one that was played last" {
  open_tab("/?market=quiet-12").close()
  tab = open_tab("/")
  expect heading(tab) == ["Quiet 12"] and tab.address() == "/?market=quiet-12"
  tab.click("First Train")
  expect tab.address() == "/"
  tab.reload()
  expect heading(tab) == ["First Train"] and not tab.is_visible("There's no such market.")
}

test "a link that names no numbered market opens the last one, and says so" {
  tab = open_tab("/")
  tab.click("Lamplighter")
  tab.visit("/?market={each("busy-0", "busy-10000", "huge-3", "busy", "", "Rush%20Hour", "%ff")}")
  expect heading(tab) == ["Lamplighter"] and tab.is_visible("There's no such market.")
  expect tab.address() == "/"
  tab.click("Lamplighter")
  expect not tab.is_visible("There's no such market.")
}

test "after a bad link, the address names the numbered market that opened instead" {
  tab = open_tab("/?market=busy-7")
  tab.visit("/?market=busy")
  expect heading(tab) == ["Busy 7"] and tab.is_visible("There's no such market.")
  expect tab.address() == "/?market=busy-7"
}

test "an address that has no market in it is left as it is" {
  tab = open_tab("/?supermarket=busy-7")
  tab.click("Rush Hour")
  expect tab.address() == "/?supermarket=busy-7" and tab.count(css(".alert")) == 0
}

test "Copy link copies the whole address of the numbered market that's open" {
  tab = open_tab("/?market=Busy-04217")
  tab.click("Copy link")
  copied = tab.copied() else ""
  expect copied.starts_with("http") and copied.ends_with("/?market=busy-4217")
  expect tab.is_visible("Link copied.")
  helpers.choose_market(tab, "Quiet", "5")
  tab.click("Copy link")
  expect tab.copied() == copied.replace("busy-4217", "quiet-5")
  tab.click("First Train")
  expect not tab.is_visible("Copy link")
}
