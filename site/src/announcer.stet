// Tells the player what has just happened, beside the necklace, in a line of text and by a sound.
import ./paint/flourishes { Callout, callout_seconds }
import ./paint/pen { Pen }
import ./rules/camera { Camera, spot_of }
import ./rules/catches { Catch }
import ./rules/layout { Area, Span }
import ./rules/necklace { Necklace }
import ./rules/news { Outcome }
import ./sound/cues

pub var message: Text = news.first_advice
pub var callouts: List<Callout> = []

// This is none at first, since what was hanging before the page opened isn't news.
var announced: List<Outcome>? = none

pub fn start_over() {
  @message = news.first_advice
  @callouts = []
  @announced = none
}

pub fn say(message: Str) { @message = message }

// Call this each frame, `seconds` after the last.
pub fn keep_up(necklaces: [Necklace], judged: [Catch?], seconds: F64) {
  for edit callout in @callouts { callout.age += seconds }
  @callouts.retain(callout => callout.age < callout_seconds)
  outcomes = news.outcomes(necklaces, judged)
  for item in news.news_between(@announced else outcomes, outcomes) {
    @callouts.push(Callout { news: item, at: spot_of(necklaces[item.necklace].cord.middle()) })
    cues.announce(item.event)
    if item.sentence() is some(sentence) { @message = sentence }
  }

  @announced = outcomes
}

// Moves the words to where they can be read. The pen has to be looking through the camera.
pub fn make_room(pen: Pen, camera: Camera) {
  homes = @callouts.map(callout => flourishes.home_of(pen, callout))
  flourishes.fit_words(edit @callouts, homes, Area {
    across: Span { low: camera.left, high: camera.right() },
    down: Span { low: camera.top, high: camera.bottom() },
  })
}
