#!/usr/bin/env -S python3 -B
"""High contrast (forced colors) hides nothing, in a dark or a light theme."""
from chromium import CELLS, Browser


def contrast(one, other):
    return (max(one, other) + 0.05) / (min(one, other) + 0.05)


def changed_pixels(before, after, least_contrast=3):
    return sum(contrast(*pair) >= least_contrast for pair in zip(before, after, strict=True))


def solid_stars(tab, score):
    """For each star of a score, whether its middle stands out from what's round it."""
    found = []
    for box in tab.boxes(f"{score} .stars span"):
        x, y = round(box["x"] + box["width"] / 2), round(box["y"] + box["height"] / 2)
        [middle] = tab.brightness({"x": x, "y": y, "width": 1, "height": 1})
        whole = sorted(tab.brightness(box))
        ground = whole[len(whole) // 2]
        assert sum(contrast(pixel, ground) >= 2 for pixel in whole) >= 8, f"{score} lacks a star"
        found.append(contrast(middle, ground) >= 3)
    return found


def test_earned_stars_can_be_counted(browser, theme):
    with browser.tab(gate=1, contrast=theme) as tab:
        for beam in range(1, 5):
            tab.click(f".beams button:nth-child({beam})", ".expose")
        tab.click("[aria-label='Clear the plate']", "#trial-A1", "#trial-D1", ".try")
        assert solid_stars(tab, ".victory") == [True, False, False]
        tab.click(".victory .ghost")
        assert solid_stars(tab, ".brief") == [True, False, False]
        for gate in range(1, 10):
            assert solid_stars(tab, f".citadel [href='?gate={gate}']") == [gate == 1, False, False]


def look_inside(tab, plate, cell):
    box = tab.cell_box(plate, cell)
    return tab.brightness({"x": box["x"] + 6, "y": box["y"] + 6, "width": 22, "height": 22})


def test_the_shutter_can_be_seen(browser, theme):
    with browser.tab(gate=5, contrast=theme) as tab:
        places = [(plate, cell) for plate in [".gate-face", "#trial"] for cell in CELLS[::2]]
        uncovered = {place: look_inside(tab, *place) for place in places}
        tab.drag(tab.point_in(".gate-face", "A1"), tab.point_in(".gate-face", "E5"))
        for plate, cell in places:
            changed = changed_pixels(uncovered[plate, cell], look_inside(tab, plate, cell))
            is_covered = cell[0] in "FG" or cell[1] in "67"
            assert changed >= 50 if is_covered else changed == 0, f"{cell} of {plate}: {changed}"

        blank = look_inside(tab, "#trial", "G7")
        tab.click("#trial-G7", "#trial-A1")
        assert changed_pixels(blank, look_inside(tab, "#trial", "G7")) >= 100

        # A slider has a thumb beside each blade's edge, and a thinner track between them.
        [page] = tab.brightness({"x": 2, "y": 300, "width": 1, "height": 1})
        cell = tab.box(".gate-face")["width"] / 7
        for slider, along, length in [("across", "x", "width"), ("down", "y", "height")]:
            box = tab.box(f".blade-slider.{slider}")
            for cells, least, most in [(0.25, 14, 22), (2.5, 2, 8), (4.75, 14, 22)]:
                line = tab.brightness({**box, along: box[along] + cells * cell, length: 1})
                thickness = sum(contrast(pixel, page) >= 3 for pixel in line)
                assert least <= thickness <= most, f"{slider} is {thickness} thick at {cells}"


with Browser() as browser:
    for theme in ["dark", "light"]:
        test_earned_stars_can_be_counted(browser, theme)
        test_the_shutter_can_be_seen(browser, theme)
