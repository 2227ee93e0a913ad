import test_tabs { css, open_tab }
import ./player { emblem_wall, plate }

with test_tabs

test "nothing runs off the side of a narrow screen" {
  tab = open_tab("/?gate=9")
  for button in ["Expose", "Take a hint", "Take a hint"] { tab.click(button) }
  for width in [320, 390, 600, 880, 1024] {
    tab.resize(width, 800)
    expect not tab.overflows_horizontally(css("html"))
  }
}

test "a phone shows the walls and the trial plate at once" {
  tab = open_tab("/")
  tab.resize(390, 700)
  tab.click("Expose")
  (wall, trial) = (tab.bounding_box(emblem_wall()), tab.bounding_box(plate()))
  expect trial.y + trial.height - wall.y < 700.0 and trial.width / 7.0 > 40.0
}

test "random play breaks nothing" {
  set_time_limit(2m)
  tab = open_tab("/")
  tab.run_random_steps(60)
}
