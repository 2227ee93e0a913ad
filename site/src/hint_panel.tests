import test_tabs { BrowserTab, css, open_tab }
import ./player { chart_cell, click_each, drag, gate_face, listed_hints, punch, punched, tally }

with test_tabs

test "a hint names a true spacing, and says when the plate has it" {
  tab = open_tab("/")
  tab.click("Take a hint")
  expect tab.texts(css(".hints li div > *")) == ["3 right", "not on your plate"]
  tab.click("G5")
  expect tab.texts(css(".hints li div > *")) == ["3 right", "on your plate"]
  expect tab.is_disabled("Take a hint")
  expect tab.is_visible("Every spacing in the emblem has been named.")
}

test "a double click buys one hint" {
  tab = open_tab("/?gate=6")
  tab.click("Take a hint")
  tab.double_click("Take a hint")
  expect listed_hints(tab) == ["6 right, 4 down", "6 right, 2 down"]
}

test "a hint's sketch leans the way that its words say" {
  tab = open_tab("/?gate=2")
  tab.click("Take a hint")
  expect listed_hints(tab) == ["2 left, 4 down"]
  (upper, lower) = (css(".hints circle[cy='-4']"), css(".hints circle[cy='4']"))
  expect tab.attribute(upper, "cx") == "2" and tab.attribute(lower, "cx") == "-2"
  expect tab.attribute(css(".hints li path"), "d") == "M 2 -4 H -2 V 4"
}

test "a hint prefers a spacing that the no-shutter chart hasn't read" {
  tab = open_tab("/?gate=5")
  tab.click("Ruby")
  is_shuttered = each(false, true)
  if is_shuttered { tab.type("Bottom blade", "6") }
  click_each(tab, ["Expose", "Take a hint"])
  [named] = listed_hints(tab) else panic("there isn't one hint")
  if is_shuttered {
    expect named == "6 right, 1 down"
  } else {
    expect named is "3 right, 2 down" | "2 left, 3 down"
  }
}

const unaimed =
  "It names the step from one hidden hole to another, and costs as much as an exposure."

fn aimed_at(spacing: Str) -> Text {
  "Aimed at {spacing}. If the emblem has no such spacing, it names another."
    + " Either way it costs as much as an exposure."
}

fn line(tab: BrowserTab) -> Text { tab.texts(css(".offer p"))[0] }

// What a cell of the chart says of the emblem, such as "unread".
fn reading(tab: BrowserTab, right: Int, down: Int) -> Text {
  words = tab.texts(css("#spacing_{right}_{down} .sr-only"))[0]
  (words.cut_text(": ").1 else panic("it has no counts")).cut_text(" in the emblem").0
}

test "either of a spacing's cells aims the hint, for free, and the hint survives a reload" {
  tab = open_tab("/?gate=5")
  expect line(tab) == unaimed
  tab.click(each(chart_cell(-2, 1), chart_cell(2, -1)))
  expect line(tab) == aimed_at("2 left, 1 down") and tally(tab).cost() == 0
  tab.click("Take a hint")
  expect listed_hints(tab) == ["2 left, 1 down"] and tally(tab).cost() == 1
  expect tab.attribute(css(".hints li path"), "d") == "M 2 -1 H -2 V 1"
  expect reading(tab, -2, 1) == "at least 1" and reading(tab, 2, -1) == "at least 1"
  tab.reload()
  expect listed_hints(tab) == ["2 left, 1 down"] and tally(tab).cost() == 1
}

test "a cell stays chosen once it's been named, but aims no more" {
  tab = open_tab("/?gate=5")
  click_each(tab, [chart_cell(-2, 1), "Take a hint"])
  expect tab.attribute(chart_cell(-2, 1), "aria-pressed") == "true" and line(tab) == unaimed
  tab.click("Take a hint")
  expect listed_hints(tab) == ["2 left, 1 down", "6 right, 1 down"] and tally(tab).cost() == 2
}

test "a cell above the center aims at its reverse, and a cleared choice aims nothing" {
  tab = open_tab("/?gate=5")
  click_each(tab, [chart_cell(-1, -2), "Take a hint", chart_cell(3, 1), chart_cell(3, 1)])

  expect line(tab) == unaimed
  tab.click("Take a hint")
  expect listed_hints(tab) == ["1 right, 2 down", "6 right, 1 down"]
}

test "a cell that the no-shutter chart has read doesn't aim the hint, and an unread one does" {
  tab = open_tab("/?gate=5")
  click_each(tab, ["Ruby", "Expose", chart_cell(4, 4)])
  expect reading(tab, 4, 4) == "1" and line(tab) == unaimed
  click_each(tab, ["Take a hint", chart_cell(1, 3), "Take a hint"])
  expect listed_hints(tab)[0] is "3 right, 2 down" | "2 left, 3 down"
  expect listed_hints(tab)[1..] == ["1 right, 3 down"] and tally(tab).cost() == 3
}

test "a hint can be aimed at a spacing that the plate has, and leaves the plate alone" {
  tab = open_tab("/?gate=5")
  punch(tab, "A1 B3")
  click_each(tab, [chart_cell(1, 2), "Take a hint"])
  expect tab.texts(css(".hints li div > *")) == ["1 right, 2 down", "on your plate"]
  expect punched(tab) == ["A1", "B3"]
}

test "a hint that's aimed from a window is about the whole emblem" {
  tab = open_tab("/?gate=6")
  drag(tab, gate_face(), ["A1", "C3"])
  click_each(tab, [chart_cell(0, 2), "Take a hint"])
  expect listed_hints(tab) == ["2 down"] and reading(tab, 0, 2) == "unread"
  tab.click("Open the shutter")
  expect reading(tab, 0, 2) == "at least 1"
}

test "a crowded exposure reads nothing, so a cell within its reach still aims the hint" {
  tab = open_tab("/?gate=9")
  click_each(tab, ["Sapphire", "Expose", chart_cell(1, 0), "Take a hint"])
  expect listed_hints(tab) == ["1 right"] and tally(tab).cost() == 2
}

test "nothing is aimed at an open gate, which keeps its stars" {
  tab = open_tab("/")
  tab.click("Clear the plate")
  punch(tab, "A1 D1")
  click_each(tab, ["Try it in the gate", "Stay and play with the light", chart_cell(3, 0)])

  expect tab.is_disabled("Take a hint") and line(tab) == unaimed
  expect tab.is_visible("Gate 1, 3 stars")
}

test "nothing is aimed once every spacing has been named" {
  tab = open_tab("/")
  click_each(tab, ["Take a hint", chart_cell(1, 0)])
  expect tab.is_disabled("Take a hint")
  expect line(tab) == "Every spacing in the emblem has been named."
}

test "a choice that the shutter has closed past aims nothing" {
  tab = open_tab("/?gate=5")
  tab.click(chart_cell(3, 1))
  tab.type("Right blade", "3")
  expect line(tab) == unaimed
  tab.click("Take a hint")
  expect listed_hints(tab) == ["6 right, 1 down"]
}

test "a hint that's aimed at a spacing which the emblem lacks costs one, and names a true one" {
  tab = open_tab("/?gate=5")
  tab.click(chart_cell(1, 0))
  expect line(tab) == aimed_at("1 right") and tally(tab).cost() == 0
  tab.click("Take a hint")
  expect listed_hints(tab) == ["6 right, 1 down"] and tally(tab).cost() == 1
  expect reading(tab, 1, 0) == "unread" and line(tab) == aimed_at("1 right")
  tab.reload()
  expect listed_hints(tab) == ["6 right, 1 down"] and tally(tab).cost() == 1
}

test "a spacing that another tab has named aims nothing here" {
  (tab, other) = (open_tab("/?gate=5"), open_tab("/?gate=5"))
  tab.click(chart_cell(-2, 1))
  click_each(other, [chart_cell(-2, 1), "Take a hint"])
  expect line(tab) == unaimed
  tab.click("Take a hint")
  expect listed_hints(other) == ["2 left, 1 down", "6 right, 1 down"]
}
