// Tells the player what has just happened, by a callout, the line of advice and a sound.
import ./callouts/callout { Callout }
import ./callouts/showing
import ./rules/catches { Catch }
import ./rules/necklace { Necklace }
import ./rules/news { Outcome }
import ./sound/cues

// What has become of each necklace, and which balconies have their wishes.
data Standing { outcomes: List<Outcome>, granted: List<Int> }

pub var advice: Text = news.first_advice

// This is none at first, since what was hanging before the page opened isn't news.
var announced: Standing? = none

pub fn start_over() {
  @advice = news.first_advice
  showing.clear()
  @announced = none
}

pub fn advise(advice: Str) { @advice = advice }

// Call this each frame, `seconds` after the last.
pub fn keep_up(necklaces: [Necklace], judged: [Catch?], granted: [Int], seconds: F64) {
  showing.age_by(seconds)
  now = Standing { outcomes: news.outcomes(necklaces, judged), granted }
  before = @announced else now

  // A catch counts as newer than the wish that it grants, so its callout keeps its place.
  items = news.wish_news_between(before.granted, now.granted)
    + news.news_between(before.outcomes, now.outcomes)
  for item in items {
    showing.add(Callout(item, necklaces))
    cues.announce(item.event)
    if item.advice() is some(advice) { @advice = advice }
  }

  @announced = now
}
