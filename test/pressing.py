#!/usr/bin/env -S python3 -B
"""Whatever is being pressed stays still, on any screen and at any text size."""
from chromium import Browser


def tap_with_a_slip(tab, point):
    plate = tab.box("#trial")
    for step in [("touchStart", *point), ("touchMove", point[0] + 1, point[1]), ("touchEnd",)]:
        tab.touch(*step)
        assert tab.box("#trial") == plate, f"the plate moved by {tab.box('#trial')['y'] - plate['y']}"


def test_a_tap_that_slips_punches_its_own_cell(browser):
    for font_size, width in [(24, 390), (24, 360), (24, 320), (20, 320)]:
        with browser.tab(gate=5, width=width, font_size=font_size, has_touch=True) as tab:
            tab.click(".expose", "#trial-A1")
            tab.scroll_to(".emblem-wall", "start")
            point = tab.middle("#trial-C4")
            tap_with_a_slip(tab, point)
            assert tab.punched() == ["A1", "C4"]
            assert tab.texts(".comparison p") == [
                "0% alike. You have 0 of its 10 sets of stripes, and 1 stray set."
            ]
            assert tab.each(".comparison p", "it.scrollHeight <= it.clientHeight") == [True]
            assert tab.box(".comparison p")["bottom"] <= tab.box(".plate-panel")["top"]
            tap_with_a_slip(tab, point)
            assert tab.punched() == ["A1"]


with Browser() as browser:
    test_a_tap_that_slips_punches_its_own_cell(browser)
