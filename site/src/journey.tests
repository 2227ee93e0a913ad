import test_tabs { css, open_blank_tab, open_tab }
import ./player {
  Tally, click_each, drag, gate_face, gate_title, listed_hints, punch, punched, tally,
}

with test_tabs

const damage_notice =
  "Your saved game was damaged. Any gate that couldn’t be read has started afresh."

test "a reload keeps the plate, and gives back no exposure or hint" {
  tab = open_tab("/?gate=4")
  tab.click("Expose")
  tab.click("Ruby")
  drag(tab, gate_face(), ["A1", "D7"])
  tab.click("Expose")
  tab.click("Take a hint")
  punch(tab, "B2 F6")
  tab.reload()
  expect tally(tab) == Tally { exposures: 2, hints: 1, par: 2 }
  expect punched(tab) == ["B2", "F6"] and tab.is_visible("2 of 4 holes")
  expect tab.is_visible("Uncovered: A1–D7") and tab.is_disabled("On the wall")
}

test "the page opens at the first gate that's still shut" {
  tab = open_tab("/")
  punch(tab, "D5 F3")
  tab.click("Try it in the gate")
  expect gate_title(tab) == "The Outer Gate"
  tab.visit(each("/", "/?gate=12"))
  expect gate_title(tab) == "The Leaning Gate"
}

test "a broken link says so" {
  tab = open_tab("/?gate=9e3779b9")
  expect tab.is_visible("That link leads to no gate. It may have been cut short.")
  expect gate_title(tab) == "The Outer Gate"
}

test "two tabs at one gate share its exposures, and Undo leaves the other's work alone" {
  (first, second) = (open_tab("/?gate=3"), open_tab("/?gate=3"))
  first.click("A1")
  second.click("B2")
  second.click("Expose")
  first.click("Ruby")
  first.click("Expose")
  expect punched(first) == ["A1", "B2"] and first.is_disabled("Undo")
  expect tally(second) == Tally { exposures: 2, hints: 0, par: 1 }
}

test "a saved hint that isn't true is never shown" {
  tab = open_tab("/")
  tab.click("Take a hint")
  saved = tab.stored(:local, "progress") else panic("the hint wasn't saved")
  expect saved.contains(`"right":3`) and tab.count(css(".hints li")) == 1
  tab.store(:local, "progress", saved.replace(`"right":3`, `"right":2`))
  tab.reload()
  expect tab.count(css(".hints li")) == 0
}

test "a damaged save shuts every gate, and its text is kept" {
  tab = open_tab("/?gate=2")
  tab.click("Expose")
  damaged = (tab.stored(:local, "progress") else panic("nothing was saved")) + "]"
  tab.store(:local, "progress", damaged)
  tab.reload()
  expect tally(tab) == Tally { exposures: 0, hints: 0, par: 1 } and tab.is_visible(damage_notice)
  tab.click("Take a hint")
  tab.reload()
  expect tally(tab) == Tally { exposures: 0, hints: 1, par: 1 }
  expect tab.stored(:local, "progress.unread") == damaged
}

test "damage to one gate's round costs only that gate, and the player is told" {
  tab = open_tab("/?gate=2")
  punch(tab, "E2 C6")
  click_each(tab, [
    "Try it in the gate",
    "Stay and play with the light",
    "Gate 1, 0 stars",
    "Take a hint",
  ])

  saved = tab.stored(:local, "progress") else panic("the hint wasn't saved")
  damaged = saved.replace(`"right":3`, `"right":2`)
  tab.store(:local, "progress", damaged)
  tab.reload()
  expect tab.is_visible("Gate 2, 3 stars")
  expect tally(tab) == Tally { exposures: 0, hints: 0, par: 1 }
  expect tab.is_visible(damage_notice)

  tab.click("Expose")
  tab.reload()
  expect tab.is_visible("Gate 2, 3 stars")
  expect tally(tab) == Tally { exposures: 1, hints: 0, par: 1 }
  expect not tab.is_visible(damage_notice)
  expect tab.stored(:local, "progress.replaced") == damaged
}

test "a round that's saved under another gate is ignored, and the other gates keep theirs" {
  tab = open_tab("/?gate=2")
  tab.click("Expose")
  tab.click("Gate 1, 0 stars")
  tab.click("Take a hint")
  punch(tab, "D5 F3")
  tab.click("Try it in the gate")
  saved = tab.stored(:local, "progress") else panic("the round wasn't saved")
  expect saved.contains(`"1":`)
  tab.store(:local, "progress", saved.replace(`"1":`, `"9":`))
  tab.visit("/?gate=9")
  expect tab.is_visible("0 of 13 holes") and tab.is_visible("Gate 9, 0 stars")
  expect tab.count(css(".hints li")) == 0

  tab.click("Take a hint")
  tab.reload()
  expect listed_hints(tab) == ["6 right"] and tab.is_visible("0 of 13 holes")
  tab.click("Gate 2, 0 stars")
  expect tally(tab) == Tally { exposures: 1, hints: 0, par: 1 }
}

test "the game goes on when nothing can be saved" {
  tab = open_blank_tab()
  tab.set_storage_full(true)
  tab.visit("/")
  tab.click("Expose")
  punch(tab, "D5 F3")
  expect punched(tab) == ["C3", "F3"] and tally(tab) == Tally { exposures: 1, hints: 0, par: 1 }
}
