import test_tabs { css, open_tab, role }
import ./player { click_each, gate_title, has_leaning_stripes, punch }

with test_tabs

test "a wild gate has the holes that were asked for, and its address leads back to it" {
  tab = open_tab("/")
  tab.click("Wild gate")
  tab.click("Squall 8 holes")
  tab.click("Expose")
  expect tab.is_visible("A Wild Gate") and tab.count(role(:dialog)) == 0
  tab.reload()
  expect tab.texts(css(".emblem-wall .light-meter")) == ["8 holes lit"]
}

test "each weather punches its own number of holes, and no two gates are alike" {
  tab = open_tab("/")
  var addresses = Set<Text>()
  for (weather, holes) in [("Frost", 4), ("Frost", 4), ("Flurry", 6), ("Blizzard", 11)] {
    tab.click("Wild gate")
    tab.click("{weather} {holes} holes")
    expect tab.is_visible("0 of {holes} holes")
    addresses.add(tab.address())
  }

  expect addresses.size == 4
}

test "a friend can open a forged emblem from its link" {
  maker = open_tab("/")
  maker.click("Forge your own")
  maker.click("Start afresh")
  maker.click(css("#forged-A1"))
  expect maker.is_visible("An emblem needs at least two holes.")
  maker.click(css("#forged-C2"))
  maker.click("Copy the link")
  expect maker.is_visible("Copied")
  maker.click(css("#forged-B6"))
  maker.click("Copy the link")
  (_, some(query)) = maker.value("Link to your gate").cut('?') else panic("the link has no query")
  expect maker.copied() == maker.value("Link to your gate")

  friend = open_tab("/?{query}", browser: "friend")
  punch(friend, "A1 C2 B6")
  friend.click("Try it in the gate")
  expect friend.attribute(css(".victory .figure"), "aria-label") == "The emblem: A1, C2, B6"
  friend.click("Find another wild gate")
  expect friend.is_visible("0 of 3 holes") and friend.count(role(:dialog)) == 0
}

test "the forge shows the light of the emblem that's being made" {
  tab = open_tab("/")
  click_each(tab, ["Forge your own", "Start afresh", css("#forged-E2")])
  expect not has_leaning_stripes(tab, css(".forge canvas"))
  tab.click(css("#forged-C6"))
  expect has_leaning_stripes(tab, css(".forge canvas"))
}

test "a broken link says so" {
  tab = open_tab("/?gate=9e3779b9")
  expect tab.is_visible("That link leads to no gate. It may have been cut short.")
  expect gate_title(tab) == "The Outer Gate"
}
