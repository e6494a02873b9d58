import test_tabs { css }
import ./rides { start_ride }

with test_tabs

test "a better ride replaces the best score, a worse one doesn't, and it outlasts a reload" {
  set_time_limit(120s)
  var ride = start_ride()
  ride.throw_at(570.0, 365.0)
  ride.skip_to_end()
  expect ride.tab.texts(css(".best")) == ["Your best ride yet!"]

  ride.tab.click("Ride again")
  ride.skip_to_end()
  expect ride.tab.texts(css(".best")) == ["Your best is 100."]
  ride.tab.reload()
  expect ride.tab.texts(css(".best")) == ["Your best is 100."]
}

test "a better score from another tab isn't overwritten" {
  set_time_limit(120s)
  var ride = start_ride()
  ride.throw_at(570.0, 365.0)
  ride.tab.store(:local, "best-score", "1250")
  ride.skip_to_end()
  expect ride.tab.texts(css(".best")) == ["Your best is 1,250."]
  expect ride.tab.stored(:local, "best-score") == "1250"
}
