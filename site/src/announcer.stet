// Tells the player what has just happened, beside the necklace or the balcony, in a line of text
// and by a sound.
import browser
import ./hud
import ./paint/flourishes { Callout, callout_seconds }
import ./paint/pen { Pen }
import ./rules/camera { Camera, Spot, spot_of }
import ./rules/catches { Catch }
import ./rules/layout { Area, Span }
import ./rules/necklace { Necklace }
import ./rules/news { Outcome, Subject }
import ./rules/street
import ./sound/cues

// What has become of each necklace, and which balconies have their wishes.
data Standing { outcomes: List<Outcome>, granted: List<Int> }

pub var message: Text = news.first_advice
pub var callouts: List<Callout> = []

// This is none at first, since what was hanging before the page opened isn't news.
var announced: Standing? = none

pub fn start_over() {
  @message = news.first_advice
  @callouts = []
  @announced = none
}

pub fn say(message: Str) { @message = message }

// Call this each frame, `seconds` after the last.
pub fn keep_up(necklaces: [Necklace], judged: [Catch?], granted: [Int], seconds: F64) {
  for edit callout in @callouts { callout.age += seconds }
  @callouts.retain(callout => callout.age < callout_seconds)
  now = Standing { outcomes: news.outcomes(necklaces, judged), granted }
  before = @announced else now

  // A catch counts as newer than the wish that it grants, so its words keep their place.
  items = news.wish_news_between(before.granted, now.granted)
    + news.news_between(before.outcomes, now.outcomes)
  for item in items {
    @callouts.push(Callout { news: item, at: place_of(item.subject, necklaces) })
    cues.announce(item.event)
    if item.sentence() is some(sentence) { @message = sentence }
  }

  @announced = now
}

// Words show some way above their place. A balcony's are on its frieze, clear of its sign and
// beads.
fn place_of(subject: Subject, necklaces: [Necklace]) -> Spot {
  match subject {
    :necklace(i) => spot_of(necklaces[i].cord.middle())
    :balcony(i) => {
      railing = street.balconies[i].railing
      Spot { x: (railing.left + railing.right) / 2.0, y: railing.rail + 175.0 }
    }
  }
}

// Moves the words to where they can be read. The pen has to be looking through the camera.
pub fn make_room(pen: Pen, camera: Camera) {
  if @callouts.is_empty() { return }
  homes = @callouts.map(callout => flourishes.home_of(pen, callout))
  window = Area {
    across: Span { low: camera.left, high: camera.right() },
    down: Span { low: camera.top, high: camera.bottom() },
  }

  flourishes.fit_words(
    edit @callouts,
    homes,
    window,
    hud.boxes().map(box => area_behind(box, camera)),
  )
}

// The part of the picture that's behind this part of the window.
fn area_behind(box: DOMRect, camera: Camera) -> Area {
  Area {
    across: Span {
      low: camera.left + box.left / camera.scale,
      high: camera.left + box.right / camera.scale,
    },
    down: Span {
      low: camera.top + box.top / camera.scale,
      high: camera.top + box.bottom / camera.scale,
    },
  }
}
