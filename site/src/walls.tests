import test_tabs { BrowserTab, css, open_tab, role, wait }
import ./player {
  click_each, color_in, drag, emblem_wall, gate_face, has_leaning_stripes, punch, sample,
  trial_wall,
}

with test_tabs

// The first emblem is two holes that are 3 cells apart in a row. So its first dark stripe is a
// sixth of an order from the middle, and its first bright one a third. Half the wall is 1.5 orders
// of jade light, and 1.147 of ruby.
test "the stripes fall where the waves say, and ruby's are wider than jade's" {
  tab = open_tab("/")
  tab.click("Expose")
  expect color_in(tab, emblem_wall(), 0.5 + 1.0 / 18.0, 0.4).g < 20
  bright = color_in(tab, emblem_wall(), 0.5 + 1.0 / 9.0, 0.4)
  expect bright.g > 200 and bright.r < 100

  tab.click("Ruby")
  tab.click("Expose")
  expect color_in(tab, emblem_wall(), 0.5727, 0.4).r < 20
  red = color_in(tab, emblem_wall(), 0.6453, 0.4)
  expect red.r > 200 and red.g < 100
}

test "the two walls show the same pixels once the plate is the emblem's twin" {
  tab = open_tab("/")
  tab.click("Expose")
  expect sample(tab, emblem_wall()) != sample(tab, trial_wall())
  punch(tab, "D5 F3")
  expect sample(tab, emblem_wall()) == sample(tab, trial_wall())

  // A shutter that covers one hole of each takes the stripes off both walls.
  tab.type("Right blade", "4")
  tab.click("Expose")
  expect sample(tab, emblem_wall()) == sample(tab, trial_wall())
  expect color_in(tab, trial_wall(), 0.5 + 1.0 / 18.0, 0.5).g > 200
}

test "both walls and their rulers follow the beam" {
  tab = open_tab("/")
  punch(tab, "D5 F3")
  for beam in ["Ruby", "Amber", "Sapphire"] {
    tab.click(beam)
    tab.click("Expose")
    expect sample(tab, emblem_wall()) == sample(tab, trial_wall())
    expect tab.attribute(css(".emblem-wall .ruler path:last-child"), "d")
      == tab.attribute(css(".trial-wall .ruler path:last-child"), "d")
  }
}

test "slanted stripes lean the right way on the wall, in the album and in moonlight" {
  tab = open_tab("/?gate=2")
  tab.click("Expose")
  expect has_leaning_stripes(tab, emblem_wall()) and has_leaning_stripes(tab, css(".print canvas"))

  // A mirror image leans the other way.
  punch(tab, "C2 E6")
  expect not has_leaning_stripes(tab, trial_wall())
  punch(tab, "E6 A6")
  expect has_leaning_stripes(tab, trial_wall())
  tab.click("Try it in the gate")
  wait(10s)
  expect has_leaning_stripes(tab, css(".victory canvas"))
}

test "the gauge follows the plate" {
  tab = open_tab("/")
  tab.click("Expose")
  gauge = css(".comparison p")
  expect tab.texts(gauge) == ["0% alike. You have 0 of its 1 set of stripes, and 1 stray set."]
  tab.click("F3")
  expect tab.texts(gauge) == ["33% alike. You have 1 of its 1 set of stripes, and 2 stray sets."]
  wait(1s)
  filled = tab.bounding_box(css(".gauge div")).width / tab.bounding_box(css(".gauge")).width
  expect (filled - 0.33).abs() < 0.005
  tab.click("D5")
  expect tab.texts(gauge) == ["100% alike. The two lights are exactly the same."]
}

test "the ruler's arms are one order long, and it can be put away" {
  tab = open_tab("/")
  tab.click("Ruby")
  tab.click("Expose")

  // Half the wall is 100 units, and 780 / 680 orders.
  expect tab.attribute(css(".emblem-wall .ruler path:last-child"), "d")?.starts_with("M 0 -87.179")
    == true
  expect tab.count(css(".ruler")) == 2
  tab.click(role(:switch, "Ruler"))
  expect tab.count(css(".ruler")) == 0
}

test "with no holes lit, the emblem's wall keeps its ruler, and mine says why it's dark" {
  tab = open_tab("/?gate=5")
  expect tab.has_text(css(".trial-wall"), "Your plate is blank.")
  tab.click("G7")
  drag(tab, gate_face(), ["B1", "D3"])
  tab.click("Expose")
  expect tab.texts(css(".light-meter")) == ["0 holes lit", "0 holes lit"]
  expect rulers(tab) == (1, 0) and tab.count(css(".emblem-wall .unlit")) == 0
  expect tab.has_text(css(".trial-wall .unlit"), "No light gets through.")
  expect tab.texts(css(".trial-wall .unlit small")) == ["The shutter covers all of your holes."]
  expect tab.texts(css(".comparison p")) == ["100% alike. The two lights are exactly the same."]
}

test "the ruler stays put away at another gate, until a reload" {
  tab = open_tab("/")
  click_each(tab, [role(:switch, "Ruler"), "Gate 2, 0 stars", "Expose"])
  expect rulers(tab) == (0, 0)
  tab.reload()
  expect rulers(tab) == (1, 0)
}

// How many rulers are on the emblem's wall, and on mine.
fn rulers(tab: BrowserTab) -> (Int, Int) {
  (tab.count(css(".emblem-wall .ruler")), tab.count(css(".trial-wall .ruler")))
}
