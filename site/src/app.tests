import test_tabs { css, open_tab }
import ./player { chart_cell, click_each, emblem_wall, plate, punch }

with test_tabs

test "nothing runs off the side of a narrow screen" {
  tab = open_tab("/?gate=9")
  click_each(tab, ["Expose", "Take a hint", "Take a hint"])
  for width in [320, 390, 600, 880, 1024, 1270] {
    tab.resize(width, 800)
    expect not tab.overflows_horizontally(css("html"))
  }
}

test "a phone shows the walls and the trial plate at once" {
  tab = open_tab("/")
  tab.resize(390, 700)
  tab.click("Expose")
  (wall, trial) = (tab.bounding_box(emblem_wall()), tab.bounding_box(plate()))
  expect trial.y + trial.height - wall.y < 700.0 and trial.width / 7.0 > 40.0
}

test "a laptop shows the chart, both walls, the gauge and the plate at once, at every gate" {
  tab = open_tab("/")
  tab.resize(1366, 768)
  for number in 1..=9 {
    tab.click("Gate {number}, 0 stars")
    tab.press("l")
    boxes = tab.bounding_boxes(css(".chart-panel, .screen, .comparison p, #trial"))
    expect boxes.size == 5 and tab.bounding_box(css(".skyline")).y == 0.0
    for i, box in boxes {
      expect box.y + box.height <= 768.0 and box.x + box.width <= 1366.0
      expect not boxes[..i].any(other => other.overlaps(box))
    }
  }
}

test "a phone's chart has cells that a finger can hit" {
  tab = open_tab("/")
  tab.resize(390, 700)
  cell = tab.bounding_box(chart_cell(6, 0))
  expect min(cell.width, cell.height) >= 26.0 and cell.x + cell.width <= 390.0
}

test "until something is paid for, the page is the same for any emblem of that many holes" {
  var screens = List<List<Text>>()
  for word in ["2c15e81951e98155", "7c1e5fb6a93ad015"] {
    tab = open_tab("/?gate={word}")

    // The first of these emblems is A1 and G1, so this plate has its spacing and both its holes.
    punch(tab, "A1 G1 C5")
    tab.type("Bottom blade", "1")
    tab.click("Try it in the gate")
    expect tab.is_visible("3 of 2 holes")
    screens.push(tab.screen().replace(word, "").lines().map(line => Text(line)))
  }

  expect screens[0] == screens[1]
}

test "random play breaks nothing" {
  set_time_limit(2m)
  tab = open_tab("/")
  tab.run_random_steps(60)
}
