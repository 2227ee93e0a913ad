import json
import test_tabs { css, open_blank_tab, open_tab, role }
import ./grid
import ./plate { Plate }
import ./player { Tally, click_each, color_in, emblem_wall, gate_title, punch, punched, tally }

with test_tabs

test "an opened gate shows its emblem and what it cost, and leads on to the next" {
  tab = open_tab("/?gate=3")
  click_each(tab, ["Expose", "Ruby", "Expose", "Take a hint"])
  expect tab.count(css(".figure")) == 0
  punch(tab, "A1 E1 C4")
  tab.click("Try it in the gate")
  expect tab.texts(css(".victory h2")) == ["The Arrowhead"]
  expect tab.texts(css(".victory p")) == [
    "It took 2 exposures and 1 hint. Par is 1.",
    "Yours is shifted or half-turned, but no picture told them apart.",
  ]
  expect tab.attribute(css(".victory .stars"), "aria-label") == "2 of 3 stars"
  expect tab.attribute(css(".victory .figure"), "aria-label") == "The emblem: D2, B5, F5"
  for (x, y) in [(3, 1), (1, 4), (5, 4)] {
    expect tab.count(css(".victory circle[cx='{x}'][cy='{y}']")) == 1
  }

  // Every color is brightest in the middle, so moonlight is white there.
  middle = color_in(tab, css(".victory canvas"), 0.5, 0.5)
  expect middle.r > 240 and middle.g > 240 and middle.b > 240

  // The gate and the heading behind the dialog say the same.
  expect tab.attribute(css(".gate-panel .figure"), "aria-label") == "The emblem: D2, B5, F5"
  expect tab.count(css(".victory .earned")) == 2 and tab.count(css(".brief .earned")) == 2

  tab.click(css(".victory a", text: "On to The Windward Gate"))
  expect gate_title(tab) == "The Windward Gate" and tab.count(role(:dialog)) == 0
}

test "a gate that's opened with hints alone counts them, and its chart is then all read" {
  tab = open_tab("/?gate=3")
  click_each(tab, ["Take a hint", "Take a hint"])
  punch(tab, "D2 B5 F5")
  tab.click("Try it in the gate")
  expect tab.texts(css(".victory p")) == ["It took 0 exposures and 2 hints. Par is 1."]
  expect tab.attribute(css(".victory .stars"), "aria-label") == "2 of 3 stars"
  tab.click("Stay and play with the light")
  expect tab.texts(css(".advice")) == ["The gate is open, so every cell is read."]
}

test "once a gate is open its light is free, and its score stays as it was" {
  tab = open_tab("/")
  tab.click("Expose")
  punch(tab, "C3 D5 C4 F4")
  tab.click("Try it in the gate")
  expect tab.texts(css(".victory p")) == ["It took 1 exposure. Par is 1."]
  tab.click("Stay and play with the light")
  expect tab.texts(css(".brief a")) == ["On to The Leaning Gate"]
  tab.click("Sapphire")
  expect tab.is_visible(emblem_wall()) and tally(tab) == Tally { exposures: 1, hints: 0, par: 1 }
  expect tab.is_disabled("A1") and tab.is_disabled("Undo") and tab.is_disabled("Take a hint")
  tab.click("See the emblem")
  expect tab.is_visible("The Twins") and punched(tab) == ["C4", "F4"]
}

test "going back to an open gate doesn't celebrate it again" {
  tab = open_tab("/")
  punch(tab, "D5 F3")
  tab.click("Try it in the gate")
  tab.click(css(".victory a"))
  tab.back()
  expect gate_title(tab) == "The Outer Gate" and tab.count(role(:dialog)) == 0
}

test "an open wild gate leads on to the first gate that's still shut, whatever its seal" {
  (word, answer) = each(("2c15e81951e98155", "A1 G1"), ("7c1e5fb6a93ad015", "A1 D2"))
  tab = open_tab("/?gate={word}")
  punch(tab, answer)
  tab.click("Try it in the gate")
  tab.click("Stay and play with the light")
  expect tab.texts(css(".brief a")) == ["On to The Outer Gate"]

  tab.click(css(".brief a"))
  punch(tab, "D5 F3")
  tab.click("Try it in the gate")
  tab.visit("/?gate={word}")
  expect tab.texts(css(".brief a")) == ["On to The Leaning Gate"]
}

test "another wild gate is found even after the only emblem that has every hole" {
  (word, full) = ("59f2864680b583eb", Plate(grid.cells))
  round = json.fill(`{"emblem":?,"trial":?,"is_open":true}`, full, full)
  tab = open_blank_tab()
  tab.store(
    :local,
    "progress",
    `{"rounds":{"WORD":ROUND}}`.replace("WORD", word).replace("ROUND", round),
  )
  tab.visit("/?gate={word}")
  tab.click("See the emblem")
  tab.click("Find another wild gate")
  expect tab.count(role(:dialog)) == 0 and tab.is_visible("0 of 48 holes")
}

test "the whole citadel can be opened" {
  set_time_limit(2m)
  tab = open_tab("/")
  answers = [
    "D5 F3", "E2 C6", "D2 B5 F5", "D1 B3 F3 D7", "A2 G3 D4 B5 E6", "A2 C2 D3 E4 G4 E6 G6",
    "C1 B2 D2 C3 C5 E5 C7 E7", "D1 A2 G2 C4 E4 A5 G5 B6 D6 F6",
    "D1 B2 F2 D3 A4 C4 D4 E4 G4 D5 B6 F6 D7",
  ]
  tab.click("Take a hint")
  tab.click("Expose")
  for i, answer in answers {
    if i > 0 { tab.click(css(".victory a")) }
    punch(tab, answer)
    tab.click("Try it in the gate")
  }

  expect tab.is_visible("The whole citadel is alight, with 26 of its 27 stars.")

  // With no gate left to open, the page starts at the first and leads nowhere.
  tab.visit("/")
  expect gate_title(tab) == "The Outer Gate" and tab.count(css(".brief a")) == 0
}
