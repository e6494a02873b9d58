// What has just happened to the necklaces and the wishes, and what to tell the player about it.
import ./catches { Catch }
import ./necklace { Necklace }
import ./street
import ./twirl { Stage }

// A necklace is `unsettled` until it comes to rest, and while it hangs from one that hasn't.
pub type Outcome = unsettled | missed | holding(Catch)

pub fn outcomes(necklaces: [Necklace], judged: [Catch?]) -> List<Outcome> {
  List.filled_by(necklaces.size, i => {
    if judged[i] is some(held) { return :holding(held) }
    if necklaces[i].settled is none or necklaces[i].hook is not none { :unsettled } else { :missed }
  })
}

pub type Event = caught(Catch) | slipped(Catch) | missed | wish_granted | wish_lost

// A position among the necklaces that have been thrown, or among the street's balconies.
pub type Subject = necklace(Size) | balcony(Int)

// `points` is the change in the score.
pub data News { subject: Subject, event: Event, points: Int }

// `after` may have more necklaces than `before`.
pub fn news_between(before: [Outcome], after: [Outcome]) -> List<News> {
  var found = List<News>()
  for necklace, now in after {
    was = before.get(necklace) else :unsettled
    if now == was { continue }
    subject = Subject.necklace(necklace)
    points = worth(now) - worth(was)
    match (was, now) {
      (:holding(_), :holding(_)) if points == 0 => continue
      (:holding(lost), _) if points < 0 =>
        found.push(News { subject, event: :slipped(lost), points })
      (_, :holding(held)) => found.push(News { subject, event: :caught(held), points })
      (_, :missed) => found.push(News { subject, event: :missed, points })
      else => continue
    }
  }

  found
}

fn worth(outcome: Outcome) -> Int {
  if outcome is :holding(held) { catches.points(held) } else { 0 }
}

// `before` and `after` are the balconies whose wishes are granted.
pub fn wish_news_between(before: [Int], after: [Int]) -> List<News> {
  lost = before.filter(balcony => not after.has(balcony))
  granted = after.filter(balcony => not before.has(balcony))
  lost.map(balcony => News { subject: :balcony(balcony), event: :wish_lost, points: 0 })
    + granted.map(balcony => News { subject: :balcony(balcony), event: :wish_granted, points: 0 })
}

// The few words that pop up beside the subject.
pub fn News.callout_text(self) -> Text {
  match @event {
    :caught(held) => match held.kind {
      :ringer => "Ringer! +{@points}"
      :drape => "Drape +{@points}"
      :link => "Chain of {held.above + 1}! +{@points}"
    }
    :slipped(_) => "Slipped −{-@points}"
    :missed => "Miss"
    :wish_granted => "Wish granted!"
    :wish_lost => "Wish lost"
  }
}

// The new line of advice. A miss has none, so that the advice on the throw that missed stays up.
// Nor has a wish, which always comes with a catch or a slip.
pub fn News.advice(self) -> Text? {
  match @event {
    :caught(held) => {
      place = street.balconies[held.balcony].name
      match held.kind {
        :ringer => "A ringer at {place}! Throw at its sparkling tail to start a chain."
        :drape => "Draped over the rail at {place}. For a ringer, follow a post as it passes."
        :link => "A chain of {held.above + 1} at {place}!"
      }
    }
    :slipped(lost) => "A necklace slipped off at {street.balconies[lost.balcony].name}. Hang your chains from ringers."
    :missed | :wish_granted | :wish_lost => none
  }
}

pub const first_advice = "Point at a gold-tipped post. Press and hold to twirl."

// What to say about a necklace that was let go at this stage of its twirl.
pub table advice_after(stage: Stage) -> Str {
  :stretching => "Keep holding. The loop needs a moment to open."
  :twisted    => "That loop was twisted shut. Let go while the ring is gold."
  :opening    => "A little early. Let go while the ring is gold."
  :open       => "Wide open!"
  :closing    => "A little late. Let go while the ring is gold."
}
