import random
import test_tabs { BrowserTab, css, open_tab, role }
import ./player { click_each, has_leaning_stripes, point_at_cell, punch, sample }

with test_tabs

test "a friend can open a forged emblem from its link" {
  maker = open_tab("/")
  maker.click("Forge your own")
  maker.click("Start afresh")
  maker.click(css("#forged-A1"))
  expect maker.is_visible("An emblem needs at least two holes.")
  maker.click(css("#forged-C2"))
  maker.click("Copy the link")
  expect maker.is_visible("Copied")
  maker.click(css("#forged-B6"))
  maker.click("Copy the link")
  (_, some(query)) = maker.value("Link to your gate").cut('?') else panic("the link has no query")
  expect maker.copied() == maker.value("Link to your gate")

  friend = open_tab("/?{query}", browser: "friend")
  punch(friend, "A1 C2 B6")
  friend.click("Try it in the gate")
  expect friend.attribute(css(".victory .figure"), "aria-label") == "The emblem: A1, C2, B6"
  friend.click("Find another wild gate")
  expect friend.is_visible("0 of 3 holes") and friend.count(role(:dialog)) == 0
}

test "the forge shows the light of the emblem that's being made" {
  tab = open_tab("/")
  click_each(tab, ["Forge your own", "Start afresh", css("#forged-E2")])
  expect not has_leaning_stripes(tab, css(".forge canvas"))
  tab.click(css("#forged-C6"))
  expect has_leaning_stripes(tab, css(".forge canvas"))
}

test "the moonlight follows a held hole, but the link waits for it, and one Undo restores both" {
  tab = open_tab("/")
  tab.click("Forge your own")
  (anvil, moonlight) = (css("#forged"), css(".forge canvas"))
  (link, picture) = (tab.value("Link to your gate"), sample(tab, moonlight))
  point_at_cell(tab, anvil, "C2")
  tab.pointer_down()
  point_at_cell(tab, anvil, "A1")
  expect sample(tab, moonlight) != picture and tab.value("Link to your gate") == link
  tab.pointer_up()
  expect tab.value("Link to your gate") != link
  tab.click(undo_button())
  expect sample(tab, moonlight) == picture and tab.value("Link to your gate") == link
  expect tab.is_disabled(undo_button())
}

test "a forged emblem is still there after a reload" {
  tab = open_tab("/")
  click_each(tab, ["Forge your own", css("#forged-A1")])
  link = tab.value("Link to your gate")
  tab.reload()
  tab.click("Forge your own")
  expect tab.value("Link to your gate") == link
}

test "Start afresh can be undone" {
  tab = open_tab("/")
  click_each(tab, ["Forge your own", css("#forged-A1")])
  link = tab.value("Link to your gate")
  tab.click("Start afresh")
  tab.click(undo_button())
  expect tab.value("Link to your gate") == link
}

fn undo_button() -> Text { css(".forge button", text: "Undo") }

fn expect_forge_to_show(tab: BrowserTab, holes: [Text]) {
  expect tab.count(css("#forged [aria-pressed='true']")) == holes.size
  expect holes.all(name => tab.attribute(css("#forged-{name}"), "aria-pressed") == "true")
}

test "whatever is done in two tabs, the forge loses nothing but by an edit that can be undone" {
  set_time_limit(3m)
  tabs = [open_tab("/"), open_tab("/?gate=3")]
  for tab in tabs { tab.click("Forge your own") }
  var holes: List<Text> = ["C2", "E2", "B3", "F3", "B5", "F5", "C6", "E6"]

  // What Undo brings back in the tab that made the last edit. The other has nothing to undo.
  var earlier = List<List<Text>>(), editor = 0
  var rng = random.new(3), seat = 0, kinds = Set<Int>()
  for _ in 0..40 {
    if rng.below(4) == 0 { seat = 1 - seat }
    tab = tabs[seat]
    kind = rng.below(8)
    kinds.add(kind)
    match kind {
      0..=3 => {
        before = holes
        if kind == 0 {
          tab.click("Start afresh")
          holes.clear()
        } else {
          name = "{["A", "C", "G"][rng.below(3)]}{rng.below(3) + 1}"
          tab.click(css("#forged-{name}"))
          if holes.has(name) { holes.retain(hole => hole != name) } else { holes.push(name) }
        }

        if holes != before {
          if editor != seat { earlier.clear() }
          editor = seat
          earlier.push(before)
        }
      }
      4 | 5 => if editor == seat and earlier.pop() is some(before) {
        tab.click(undo_button())
        holes = before
      } else {
        expect tab.is_disabled(undo_button())
      }
      6 => click_each(tab, ["Close", "A1", "Forge your own"])
      else => {
        tab.reload()
        tab.click("Forge your own")
        if editor == seat { earlier.clear() }
      }
    }

    for shown in tabs { expect_forge_to_show(shown, holes) }
  }

  expect kinds.size == 8
}

test "the forge and the gates leave each other's saves alone" {
  tab = open_tab("/")
  tab.click("Expose")
  progress = tab.stored(:local, "progress") else panic("nothing was saved")
  click_each(tab, ["Forge your own", "Start afresh", css("#forged-A1"), "Close"])
  expect tab.stored(:local, "progress") == progress
  click_each(tab, ["How to play", "Start over…", "Forget it all", "Forge your own"])

  expect_forge_to_show(tab, ["A1"])
}

test "the forge goes on when nothing can be saved, and says so" {
  tab = open_tab("/")
  tab.click("Forge your own")
  tab.set_storage_full(true)
  click_each(tab, ["Start afresh", css("#forged-A1"), css("#forged-B2"), undo_button()])

  expect_forge_to_show(tab, ["A1"])
  expect tab.screen().split_text("be saved on this device.").list().size == 2
}

test "an emblem that can't be read is kept when the next is saved" {
  tab = open_tab("/")
  tab.store(:unsent, "forge", "junk")
  click_each(tab, ["Forge your own", "Start afresh", css("#forged-A1")])
  expect tab.stored(:unsent, "forge.unread") == "junk"
  expect tab.stored(:unsent, "forge") == `{"holes":[{"column":0,"row":0}]}`
}
