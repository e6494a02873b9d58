import test_tabs { BrowserTab, css }
import ../rides { start_ride }

with test_tabs

// Presses a key for long enough that it repeats, which mustn't change anything.
fn hold(tab: BrowserTab, key: Str) {
  tab.key_down(key)
  pressed = (tab.screen(), tab.stored(:local, "is-muted"))
  for _ in 0..3 {
    tab.key_repeat(key)
    expect (tab.screen(), tab.stored(:local, "is-muted")) == pressed
  }

  tab.key_up(key)
}

test "holding a key does no more than pressing it once, on any screen" {
  set_time_limit(120s)
  ride = start_ride()
  for (key, is_paused) in [("escape", true), ("escape", false), ("p", true), ("enter", false)] {
    hold(ride.tab, key)
    expect ride.tab.is_visible("Roll on") == is_paused
  }

  hold(ride.tab, "m")
  expect ride.tab.attribute("Sound", "aria-pressed") == "false"
  ride.tab.focus("Pause")
  for is_paused in [true, false] {
    hold(ride.tab, "enter")
    expect ride.tab.is_visible("Roll on") == is_paused
  }

  ride.skip_to_end()
  hold(ride.tab, "escape")
  ride.tab.focus(css(".total"))
  for shows_results in [true, false] {
    hold(ride.tab, "enter")
    expect ride.tab.is_visible("Stroll back down the street") == shows_results
  }
}
