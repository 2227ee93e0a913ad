#!/usr/bin/env -S python3 -B
"""High contrast (forced colors) hides nothing, in a dark or a light theme."""
import json

from chromium import CELLS, Browser

THEMES = ["dark", "light"]


def contrast(one, other):
    return (max(one, other) + 0.05) / (min(one, other) + 0.05)


def changed_pixels(before, after):
    return sum(contrast(*pair) >= 3 for pair in zip(before, after, strict=True))


def solid_stars(tab, score):
    """For each star of a score, whether its middle stands out from what's round it."""
    found = []
    for box in tab.boxes(f"{score} .stars span"):
        x, y = round(box["x"] + box["width"] / 2), round(box["y"] + box["height"] / 2)
        [middle] = tab.brightness({"x": x, "y": y, "width": 1, "height": 1})
        whole = sorted(tab.brightness(box))
        ground = whole[len(whole) // 2]
        assert sum(contrast(pixel, ground) >= 2 for pixel in whole) >= 8, f"{score} lacks a star"
        found.append(contrast(middle, ground) >= 3)
    return found


def test_earned_stars_can_be_counted(browser, theme):
    with browser.tab(gate=1, contrast=theme) as tab:
        for beam in range(1, 5):
            tab.click(f".beams button:nth-child({beam})", ".expose")
        tab.click("[aria-label='Clear the plate']", "#trial-A1", "#trial-D1", ".try")
        assert solid_stars(tab, ".victory") == [True, False, False]
        tab.click(".victory .ghost")
        assert solid_stars(tab, ".brief") == [True, False, False]
        for gate in range(1, 10):
            assert solid_stars(tab, f".citadel [href='?gate={gate}']") == [gate == 1, False, False]


def look_inside(tab, plate, cell):
    box = tab.cell_box(plate, cell)
    return tab.brightness({"x": box["x"] + 6, "y": box["y"] + 6, "width": 22, "height": 22})


def test_the_shutter_can_be_seen(browser, theme):
    with browser.tab(gate=5, contrast=theme) as tab:
        places = [(plate, cell) for plate in [".gate-face", "#trial"] for cell in CELLS[::2]]
        uncovered = {place: look_inside(tab, *place) for place in places}
        tab.drag(tab.point_in(".gate-face", "A1"), tab.point_in(".gate-face", "E5"))
        for plate, cell in places:
            changed = changed_pixels(uncovered[plate, cell], look_inside(tab, plate, cell))
            is_covered = cell[0] in "FG" or cell[1] in "67"
            assert changed >= 50 if is_covered else changed == 0, f"{cell} of {plate}: {changed}"

        blank = look_inside(tab, "#trial", "G7")
        tab.click("#trial-G7", "#trial-A1")
        assert changed_pixels(blank, look_inside(tab, "#trial", "G7")) >= 100

        # A slider has a thumb beside each blade's edge, and a thinner track between them.
        [page] = tab.brightness({"x": 2, "y": 300, "width": 1, "height": 1})
        cell = tab.box(".gate-face")["width"] / 7
        for slider, along, length in [("across", "x", "width"), ("down", "y", "height")]:
            box = tab.box(f".blade-slider.{slider}")
            for cells, least, most in [(0.25, 14, 22), (2.5, 2, 8), (4.75, 14, 22)]:
                line = tab.brightness({**box, along: box[along] + cells * cell, length: 1})
                thickness = sum(contrast(pixel, page) >= 3 for pixel in line)
                assert least <= thickness <= most, f"{slider} is {thickness} thick at {cells}"


# Finds one innermost element of each kind, and one with each class that shows a state by its look
# alone. Each comes with a way to take that off the screen, and to put it back.
FIND_MARKS = """{
    window.marks = {}
    const top = document.querySelector("dialog") ?? document.body
    for (const it of top.querySelectorAll("*")) {
        if (!it.checkVisibility() || it.closest("[disabled], .sr-only, button svg")) continue
        const kind = [it.parentElement, it].map(one => [one.localName, ...one.classList].join("."))
        const name = kind.join(" > ") + (it.closest("[aria-pressed=true]") ? ", pressed" : "")
        const hide = () => it.style.visibility = it.style.visibility ? "" : "hidden"
        if (!it.childElementCount && it.localName != "canvas") marks[name] ??= {it, flip: hide}
        for (const state of ["earned", "in-reach", "ready"]) {
            const flip = () => it.classList.toggle(state)
            if (it.classList.contains(state)) marks[`.${state}`] ??= {it, flip}
        }
    }
    Object.keys(marks)
}"""


def stands_out(tab, name):
    """Whether the screen looks plainly different without that mark."""
    mark = f"marks[{json.dumps(name)}]"
    box = tab.run(f"{mark}.it.getBoundingClientRect().toJSON()")
    area = {"x": box["x"] - 2, "y": box["y"] - 2}
    area |= {side: min(box[side] + 4, 100) for side in ["width", "height"]}
    before = tab.brightness(area)
    tab.run(f"{mark}.flip()")
    after = tab.brightness(area)
    tab.run(f"{mark}.flip()")
    return changed_pixels(before, after) >= 4


def marks_that_stand_out(browser, theme):
    found = {}
    with browser.tab(gate=1, height=1000, contrast=theme) as tab:
        tab.click(".offer button", "#trial-F4", "#trial-C4", "#trial-C3", "#trial-D5")
        tab.drag(tab.point_in(".gate-face", "B2"), tab.point_in(".gate-face", "F6"))
        for clicks in [[".expose", "#spacing_3_0"], [".beams button:nth-child(2)"], [".try"]]:
            tab.click(*clicks)
            for name in tab.run(FIND_MARKS):
                if name not in found:
                    found[name] = stands_out(tab, name)
    return {name for name in found if found[name]}


def test_whatever_stands_out_still_does(browser):
    usual = marks_that_stand_out(browser, None)
    assert {".earned", ".in-reach", ".ready", "div.gauge > div"} <= usual and len(usual) > 50
    lost = {theme: sorted(usual - marks_that_stand_out(browser, theme)) for theme in THEMES}
    assert not any(lost.values()), json.dumps(lost, indent=2)


with Browser() as browser:
    test_whatever_stands_out_still_does(browser)
    for theme in THEMES:
        test_earned_stars_can_be_counted(browser, theme)
        test_the_shutter_can_be_seen(browser, theme)
