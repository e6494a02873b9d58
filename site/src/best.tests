import test_tabs { BrowserTab, becomes_true, css, wait }
import ./rides { Ride, open_title, start_ride }

with test_tabs

test "a better ride replaces the best score, a worse one doesn't, and it outlasts a reload" {
  set_time_limit(120s)
  var ride = start_ride()
  ride.throw_at(570.0, 365.0)
  ride.skip_to_end()
  expect ride.tab.texts(css(".best")) == ["Your best ride yet!"]

  ride.tab.click("Ride again")
  ride.skip_to_end()
  expect ride.tab.texts(css(".best")) == ["Your best is 100."]
  ride.tab.reload()
  expect ride.tab.texts(css(".best")) == ["Your best is 100."]
}

test "a throw that's in the air counts after a skip, and a tie isn't a new best" {
  set_time_limit(120s)
  var ride = start_ride()
  for verdict in ["Your best ride yet!", "Your best is 100."] {
    ride.throw_at(670.0, 365.0)
    ride.skip_to_end(until: :chosen)
    expect ride.advice() == "On to the end of the street!"
    ride.tab.press("space")
    expect ride.figures() == ["0", "35"]
    expect becomes_true(15s, () => ride.tab.is_enabled("Ride again"))
    expect ride.tab.texts(css("dialog .score, dialog .best")) == ["100 points", verdict]
    ride.again("Ride again")
  }
}

test "a better score from another tab isn't overwritten" {
  set_time_limit(120s)
  var ride = start_ride()
  ride.throw_at(570.0, 365.0)
  ride.tab.store(:local, "best-score", "1250")
  ride.skip_to_end()
  expect ride.tab.texts(css(".best")) == ["Your best is 1,250."]
  expect ride.tab.stored(:local, "best-score") == "1250"
}

// What the title screen says of each night's record.
fn records_shown(tab: BrowserTab) -> List<Text> { tab.texts(css(".nights small")) }

const no_record = "No record"

// What the results say of the record, and of the best score.
fn verdict_after(edit ride: Ride, posts: [F64]) -> List<Text> {
  for x in posts { ride.throw_at(x, 365.0) }
  ride.skip_to_end()
  ride.tab.texts(css("dialog .record, dialog .best"))
}

test "a record goes by wishes and then by points, isn't set by a tie, and outlasts a reload" {
  set_time_limit(240s)
  var ride = start_ride()
  expect verdict_after(edit ride, List.filled(6, 670.0))
    == ["A new record for Friday: 0 wishes and 600 points!", "Your best ride yet!"]
  expect ride.tab.texts(css("dialog h2")) == ["Sidewalk Sprinkler"]
  ride.again("Ride again")
  expect verdict_after(edit ride, [470.0, 570.0, 670.0])
    == ["A new record for Friday: 1 wish and 300 points!", "Your best is 600."]
  for words in [
    "A new record for Friday: 1 wish and 400 points!",
    "The record for Friday is 1 wish and 400 points.",
  ] {
    ride.again("Ride again")
    for x in [470.0, 470.0, 570.0] { ride.throw_at(x, 365.0) }
    ride.pass(3.0)
    expect verdict_after(edit ride, [670.0]) == [words, "Your best is 600."]
  }

  ride.tab.reload()
  expect records_shown(ride.tab)
    == ["1 wish 400 points", no_record, no_record, no_record, no_record]
  expect ride.tab.texts(css(".best")) == ["Your best is 600."]
}

test "an old best score is kept, and a ride that's abandoned or has no points sets no record" {
  set_time_limit(120s)
  tab = open_title()
  tab.store(:local, "best-score", "3600")
  tab.reload()
  expect tab.texts(css(".best")) == ["Your best is 3,600."]
  expect records_shown(tab) == List<Text>.filled(5, no_record)
  tab.click("Saturday")
  var ride = Ride { tab }
  ride.again("Start the parade")
  ride.throw_chain_of_three()
  expect ride.standing() == ["250", "1"]
  tab.click("Pause")
  ride.again("Start over")
  expect ride.standing() == ["0", "0"]
  expect verdict_after(edit ride, []) == ["Saturday has no record yet.", "Your best is 3,600."]
  expect tab.texts(css("dialog .night, dialog h2")) == ["Saturday", "Just Along for the Ride"]

  tab.reload()
  expect tab.is_checked("Friday") and records_shown(tab) == List<Text>.filled(5, no_record)
  expect tab.texts(css(".best")) == ["Your best is 3,600."]
}

test "saved records that can't be read count as none, with no warning" {
  tab = open_title()
  with_none = tab.screen()
  tab.store(:local, "night-records", `{"by_night":[["friday",{"wishes":1,"sco`)
  tab.reload()
  expect records_shown(tab) == List<Text>.filled(5, no_record)
  expect tab.screen() == with_none
}

test "the title screen's own ride sets no record" {
  set_time_limit(120s)
  tab = open_title()
  tab.set_frame_rate(4)
  tab.resize(100, 76)
  wait(90s)
  expect tab.stored_keys(:local).is_empty()
}

test "another tab's records aren't overwritten, even if this one hasn't heard of them" {
  set_time_limit(120s)
  var ride = start_ride(night: "Lundi Gras")
  others =
    `{"by_night":[["friday",{"wishes":2,"score":125}],["mardi_gras",{"wishes":3,"score":625}]]}`
  ride.tab.store(:local, "night-records", others, is_heard: false)
  expect verdict_after(edit ride, [670.0])[0]
    == "A new record for Lundi Gras: 1 wish and 100 points!"
  ride.again("Next night")
  expect verdict_after(edit ride, [670.0])[0]
    == "The record for Mardi Gras is 3 wishes and 625 points."
  ride.tab.reload()
  expect records_shown(ride.tab)
    == ["2 wishes 125 points", no_record, no_record, "1 wish 100 points", "3 wishes 625 points"]
}

test "the results don't call another tab's later record this ride's" {
  set_time_limit(120s)
  var ride = start_ride()
  expect verdict_after(edit ride, [670.0])[0] == "A new record for Friday: 0 wishes and 100 points!"
  ride.tab.store(:local, "night-records", `{"by_night":[["friday",{"wishes":2,"score":125}]]}`)
  expect ride.tab.texts(css(".record")) == ["The record for Friday is 2 wishes and 125 points."]
}
