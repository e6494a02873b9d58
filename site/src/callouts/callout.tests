import ../paint/flourishes { cheer_on }
import ../rules/area { Span }
import ../rules/catches { Catch }

fn rows(top: F64, bottom: F64) -> Area {
  Area { across: Span { low: 0.0, high: 100.0 }, down: Span { low: top, high: bottom } }
}

fn ringer_on(balcony: Int) -> Callout {
  news = News {
    subject: :necklace(0),
    event: :caught(Catch { kind: :ringer, balcony }),
    points: 100,
  }

  Callout { news, at: Spot { x: 50.0, y: 0.0 } }
}

test "the oldest words go for good when there's no room, but their balcony goes on cheering" {
  var callouts = [0, 1, 2].map(ringer_on)
  homes = List.filled(3, rows(0.0, 40.0))
  for (height, shifts) in [
    (120.0, [some(80.0), some(40.0), some(0.0)]),
    (119.0, [none, some(40.0), some(0.0)]),
    (120.0, [none, some(40.0), some(0.0)]),
  ] {
    fit(edit callouts, homes, rows(0.0, height), [])
    expect callouts.map(callout => callout.shift?.y) == shifts
    expect cheer_on(0, callouts) == 1.0
  }
}
