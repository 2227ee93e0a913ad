import test_tabs { css, open_tab }

with test_tabs

test "a hint names a true spacing, and says when the plate has it" {
  tab = open_tab("/")
  tab.click("Take a hint")
  expect tab.texts(css(".hints li div > *")) == ["3 right", "not on your plate"]
  tab.click("G5")
  expect tab.texts(css(".hints li div > *")) == ["3 right", "on your plate"]
  expect tab.is_disabled("Take a hint")
  expect tab.is_visible("Every spacing in the emblem has been named.")
}

test "a double click buys one hint" {
  tab = open_tab("/?gate=6")
  tab.click("Take a hint")
  tab.double_click("Take a hint")
  expect tab.texts(css(".hints li strong")) == ["6 right, 4 down", "6 right, 2 down"]
}

test "a hint's sketch leans the way that its words say" {
  tab = open_tab("/?gate=2")
  tab.click("Take a hint")
  expect tab.texts(css(".hints li strong")) == ["2 left, 4 down"]
  (upper, lower) = (css(".hints circle[cy='-4']"), css(".hints circle[cy='4']"))
  expect tab.attribute(upper, "cx") == "2" and tab.attribute(lower, "cx") == "-2"
  expect tab.attribute(css(".hints li path"), "d") == "M 2 -4 H -2 V 4"
}

test "a hint prefers a spacing that the no-shutter chart hasn't read" {
  tab = open_tab("/?gate=5")
  tab.click("Ruby")
  is_shuttered = each(false, true)
  if is_shuttered { tab.type("Bottom blade", "6") }
  for button in ["Expose", "Take a hint"] { tab.click(button) }
  [named] = tab.texts(css(".hints li strong")) else panic("there isn't one hint")
  if is_shuttered {
    expect named == "6 right, 1 down"
  } else {
    expect named is "3 right, 2 down" | "2 left, 3 down"
  }
}
