import test_tabs { css, open_tab }
import ./player { Tally, color_in, drag, emblem_wall, gate_face, press_each, punch, sample, tally }

with test_tabs

test "each exposure is kept and scored with its own shutter, and goes back on the wall for free" {
  tab = open_tab("/")
  tab.click("Expose")
  first = sample(tab, emblem_wall())
  tab.click("Amber")
  drag(tab, gate_face(), ["A4", "G7"])
  tab.click("Expose")
  punch(tab, "D5 F3")
  expect tab.texts(css(".print .facts > *"))
    == ["1. Jade", "No shutter", "100% alike", "2. Amber", "A4–G7", "0% alike"]

  // Each print keeps the color of its own beam.
  expect color_in(tab, css(".album li:first-child canvas"), 0.5, 0.5).r < 100
  expect color_in(tab, css(".album li:last-child canvas"), 0.5, 0.5).r > 200

  tab.click(css(".album li:first-child button"))
  expect sample(tab, emblem_wall()) == first and tab.count(css(".print")) == 2
}

test "a long round keeps and counts every exposure" {
  tab = open_tab("/?gate=9")
  for line in 1..=3 {
    tab.type("Left blade", "{line}")
    press_each(tab, ["l", "c", "l", "c", "l", "c", "l", "c"])
  }

  tab.reload()
  expect tab.count(css(".print")) == 12 and tally(tab) == Tally { exposures: 12, hints: 0, par: 5 }
}
