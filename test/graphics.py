#!/usr/bin/env -S python3 -B
"""Every picture comes back by itself after the browser's graphics restart."""
from chromium import Browser, becomes_true


def pictures(tab):
    """The name of each canvas, and a sketch of what's on it."""
    return tab.each("canvas", """{
        const pen = new OffscreenCanvas(24, 24).getContext("2d", {willReadFrequently: true})
        pen.imageSmoothingQuality = "high"
        pen.drawImage(it, 0, 0, 24, 24)
        const name = it.ariaLabel ?? it.parentElement.className
        return [name, [...pen.getImageData(0, 0, 24, 24).data]]
    }""")


def restart_graphics(browser, tab):
    """Returns once every canvas has been wiped and handed back to the page."""
    tab.each("canvas", """{
        it.isRestored = false
        it.addEventListener("contextrestored", () => it.isRestored = true)
    }""")
    browser.call("Browser.crashGpuProcess")
    assert becomes_true(lambda: all(tab.each("canvas", "it.isRestored"))), "nothing restarted"
    tab.settle()


def expect_all_to_come_back(browser, tab):
    before, words, saved = pictures(tab), tab.texts("body"), tab.run("({...localStorage})")
    assert all(any(pixels) for _, pixels in before), "a canvas was blank to begin with"
    restart_graphics(browser, tab)
    lost = [old[0] for old, new in zip(before, pictures(tab), strict=True) if old != new]
    assert not lost, f"these didn't come back: {lost}"
    assert tab.texts("body") == words and tab.run("({...localStorage})") == saved


def test_the_bench_and_the_scenery_come_back(browser):
    with browser.tab(gate=5) as tab:
        tab.click(".expose", "#trial-A1", "#trial-C2")
        assert tab.count("canvas") == 6
        expect_all_to_come_back(browser, tab)
        assert tab.texts(".brief dd")[0] == "1"

        tab.click(".beams button:first-child")
        expect_all_to_come_back(browser, tab)
        assert tab.texts(".emblem-wall .unlit")[0].startswith("The wall is dark.")
        assert tab.count(".emblem-wall canvas") == 0


def test_every_canvas_comes_back(browser, clicks, canvases):
    with browser.tab(gate=1) as tab:
        tab.click(*clicks)
        assert tab.count("canvas") == canvases
        expect_all_to_come_back(browser, tab)


# Chromium gives up on its graphics after a few crashes, so each test has its own. Each picture
# that can change has done so since it first appeared.
for clicks, canvases in [
    ([".expose", "#trial-D5", "#trial-F3", ".try"], 7),
    ([".toolbar button:nth-child(1)"], 8),
    ([".toolbar button:nth-child(3)", "#forged-A1"], 5),
    ([".expose", ".beams :first-child", ".expose", "#trial-A1", ".print[aria-pressed=false]"], 7),
]:
    with Browser() as browser:
        test_every_canvas_comes_back(browser, clicks, canvases)

with Browser() as browser:
    test_the_bench_and_the_scenery_come_back(browser)
