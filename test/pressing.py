#!/usr/bin/env -S python3 -B
"""Whatever is being pressed stays still, on any screen and at any text size."""
import random

from chromium import CELLS, Browser

FULL_GATE = "59f2864680b583eb"  # Its emblem has all 49 holes, so its counts are the longest.


def place_of(tab, target):
    # Chromium hides some jumps by scrolling, which not every browser does, so that counts too.
    box = tab.box(target)
    return box["x"], box["y"], box["width"], tab.run("scrollY")


def press(tab, target, *path):
    """Draws a finger along the path, and checks that the target never moves under it."""
    before = place_of(tab, target)
    for i, point in enumerate(path):
        tab.touch("touchMove" if i else "touchStart", *point)
        now = place_of(tab, target)
        assert now == before, f"{target} moved from {before} to {now}"
    tab.touch("touchEnd")


def tap_with_a_slip(tab, point, plate="#trial"):
    press(tab, plate, point, (point[0] + 1, point[1]))


def test_a_tap_that_slips_punches_its_own_cell(browser):
    for font_size, width in [(24, 390), (24, 360), (24, 320), (20, 320)]:
        with browser.tab(gate=5, width=width, font_size=font_size, has_touch=True) as tab:
            tab.click(".expose", "#trial-A1")
            tab.scroll_to(".emblem-wall", "start")
            point = tab.middle("#trial-C4")
            tap_with_a_slip(tab, point)
            assert tab.punched() == ["A1", "C4"]
            assert tab.texts(".comparison p") == [
                "0% alike. You have 0 of its 10 sets of stripes, and 1 stray set."
            ]
            assert tab.each(".comparison p", "it.scrollHeight <= it.clientHeight") == [True]
            assert tab.box(".comparison p")["bottom"] <= tab.box(".plate-panel")["top"]
            tap_with_a_slip(tab, point)
            assert tab.punched() == ["A1"]


def punch_exactly(tab, holes):
    for cell in set(holes) ^ set(tab.punched()):
        tab.each(f"#trial-{cell}", "it.click()")


def expect_tap_to_change_just(tab, cell, plate):
    before = set(tab.punched(plate))
    tap_with_a_slip(tab, tab.point_in(plate, cell), plate)
    assert set(tab.punched(plate)) == before ^ {cell}, f"a tap on {cell} went astray"


def expect_text_to_fit(tab):
    for holder, text in [(".screen:has(.unlit)", ".unlit small"), (".comparison", ".comparison p")]:
        for outer, inner in zip(tab.boxes(holder), tab.boxes(text), strict=True):
            assert inner["bottom"] <= outer["bottom"], f"{text} spills"


def press_everything(tab, draw):
    expect_text_to_fit(tab)
    tab.click(".expose", ".offer button", "#spacing_1_0")

    # One more hole than each of these changes the gauge's words, or adds a digit to some count.
    for holes in [0, 1, 4, 9, 14]:
        punch_exactly(tab, draw.sample(CELLS, holes))
        cell = draw.choice([cell for cell in CELLS if cell not in tab.punched()])
        for _ in range(2):
            tab.scroll_to("#trial", draw.choice(["start", "end"]))
            expect_tap_to_change_just(tab, cell, "#trial")
            expect_text_to_fit(tab)

    # Closing the shutter puts out the emblem's wall, and opening it lights that again.
    for edge in ["start", "end"]:
        tab.scroll_to(".gate-panel .mount", edge)
        path = [tab.point_in(".gate-face", cell) for cell in ["A1", draw.choice(CELLS), "G7"]]
        press(tab, ".gate-face", *path)
        x, _ = tab.middle(".blade-slider.down")
        press(tab, ".blade-slider.down", *[(x, y - 8) for _, y in path + path[:1]])

    tab.click(".toolbar button:last-child")
    tab.scroll_to("#forged")
    expect_tap_to_change_just(tab, draw.choice(CELLS), "#forged")


def test_nothing_moves_while_it_is_pressed(browser):
    draw, failures = random.Random(1), []

    # Each of the bench's four layouts. In a tall window, a plate shows from the foot of the page.
    for width, height, font_size in [
        (320, 640, 16), (320, 1800, 32), (390, 844, 24), (390, 844, 72), (600, 900, 24),
        (768, 1024, 16), (768, 1400, 32), (1024, 768, 24), (1366, 768, 16), (1366, 1100, 32),
    ]:
        gate = draw.choice([5, 9, FULL_GATE])
        with browser.tab(gate, width, height, font_size, has_touch=True) as tab:
            try:
                press_everything(tab, draw)
            except AssertionError as error:
                failures.append(f"{width} by {height}, font {font_size}, gate {gate}: {error}")
    assert not failures, "\n".join(["", *failures])


def test_a_new_scroll_bar_moves_nothing(browser):
    with browser.tab(gate=5, height=1200) as tab:
        plate, width = tab.box("#trial"), tab.run("document.body.clientWidth")
        tab.mouse("mousePressed", *tab.middle("#trial-C4"))

        # This stands for text below the plate that wraps, in a window that the page only just fits.
        tab.each(".notebook", "it.style.paddingBottom = '1000px'")
        assert tab.run("document.body.clientWidth") < width and tab.box("#trial") == plate
        tab.mouse("mouseReleased", *tab.middle("#trial-C4"))
        assert tab.punched() == ["C4"] and tab.box(".page")["width"] < width


with Browser() as browser:
    test_a_new_scroll_bar_moves_nothing(browser)
    test_nothing_moves_while_it_is_pressed(browser)
    test_a_tap_that_slips_punches_its_own_cell(browser)
