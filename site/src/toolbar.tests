import test_tabs { css, open_tab, role }

with test_tabs

test "a wild gate has the holes that were asked for, and its address leads back to it" {
  tab = open_tab("/")
  tab.click("Wild gate")
  tab.click("Squall 8 holes")
  tab.click("Expose")
  expect tab.is_visible("A Wild Gate") and tab.count(role(:dialog)) == 0
  tab.reload()
  expect tab.texts(css(".emblem-wall .light-meter")) == ["8 holes lit"]
}

test "each weather punches its own number of holes, and no two gates are alike" {
  tab = open_tab("/")
  var addresses = Set<Text>()
  for (weather, holes) in [("Frost", 4), ("Frost", 4), ("Flurry", 6), ("Blizzard", 11)] {
    tab.click("Wild gate")
    tab.click("{weather} {holes} holes")
    expect tab.is_visible("0 of {holes} holes")
    addresses.add(tab.address())
  }

  expect addresses.size == 4
}
