import test_tabs { css, open_tab }
import ./player { chart_cell, click_each, drag, emblem_wall, gate_title, plate, punch, punched }

with test_tabs

test "the first gate opens just as README.md says" {
  tab = open_tab("/")
  gauge = css(".comparison p")
  expect gate_title(tab) == "The Outer Gate" and punched(tab) == ["C3", "D5"]
  expect tab.attribute("Jade", "aria-pressed") == "true"

  tab.click("Expose")
  expect tab.texts(css(".emblem-wall .light-meter")) == ["2 holes lit"]
  expect tab.texts(gauge) == ["0% alike. You have 0 of its 1 set of stripes, and 1 stray set."]

  tab.click(chart_cell(3, 0))
  expect tab.texts(css(".readout")) == ["3 right: 1 in the emblem, 0 on your plate (missing)"]

  drag(tab, plate(), ["D5", "F3"])
  expect tab.texts(gauge) == ["100% alike. The two lights are exactly the same."]

  tab.click("Try it in the gate")
  expect tab.attribute(css(".victory .stars"), "aria-label") == "3 of 3 stars"
  expect tab.attribute(css(".victory .figure"), "aria-label") == "The emblem: C4, F4"
  expect tab.texts(css(".victory h2, .victory p")) == [
    "The Twins",
    "It took 1 exposure. Par is 1.",
    "Yours is shifted or half-turned, but no picture told them apart.",
  ]

  tab.click(css(".victory a", text: "On to The Leaning Gate"))
  expect gate_title(tab) == "The Leaning Gate"
}

test "nothing runs off the side of a narrow screen" {
  tab = open_tab("/?gate=9")
  click_each(tab, ["Expose", "Take a hint", "Take a hint"])
  for width in [320, 390, 600, 880, 1024, 1270] {
    tab.resize(width, 800)
    expect not tab.overflows_horizontally(css("html"))
  }
}

test "a phone shows the walls and the trial plate at once" {
  tab = open_tab("/")
  tab.resize(390, 700)
  tab.click("Expose")
  (wall, trial) = (tab.bounding_box(emblem_wall()), tab.bounding_box(plate()))
  expect trial.y + trial.height - wall.y < 700.0 and trial.width / 7.0 > 40.0
}

test "a laptop shows the chart, both walls, the gauge and the plate at once, at every gate" {
  tab = open_tab("/")
  tab.resize(1366, 768)
  for number in 1..=9 {
    tab.click("Gate {number}, 0 stars")
    tab.press("l")
    boxes = tab.bounding_boxes(css(".chart-panel, .screen, .comparison p, #trial"))
    expect boxes.size == 5 and tab.bounding_box(css(".skyline")).y == 0.0
    for i, box in boxes {
      expect box.y + box.height <= 768.0 and box.x + box.width <= 1366.0
      expect not boxes[..i].any(other => other.overlaps(box))
    }
  }
}

test "a phone's chart has cells that a finger can hit" {
  tab = open_tab("/")
  tab.resize(390, 700)
  cell = tab.bounding_box(chart_cell(6, 0))
  expect min(cell.width, cell.height) >= 26.0 and cell.x + cell.width <= 390.0
}

test "until something is paid for, the page is the same for any emblem of that many holes" {
  var screens = List<List<Text>>()
  for word in ["2c15e81951e98155", "7c1e5fb6a93ad015"] {
    tab = open_tab("/?gate={word}")

    // The first of these emblems is A1 and G1, so this plate has its spacing and both its holes.
    punch(tab, "A1 G1 C5")
    tab.type("Bottom blade", "1")
    tab.click("Try it in the gate")
    expect tab.is_visible("3 of 2 holes")
    screens.push(tab.screen().replace(word, "").lines().map(line => Text(line)))
  }

  expect screens[0] == screens[1]
}

test "random play breaks nothing" {
  set_time_limit(2m)
  tab = open_tab("/")
  tab.run_random_steps(60)
}
