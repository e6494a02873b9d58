const ringer = Outcome.holding(Catch { kind: :ringer, balcony: 0 })
const drape = Outcome.holding(Catch { kind: :drape, balcony: 1 })
const link = Outcome.holding(Catch { kind: :link, balcony: 1, above: 3 })

fn callout_texts(before: [Outcome], after: [Outcome]) -> List<Text> {
  news_between(before, after).map(news => news.callout_text())
}

test "a catch is news once" {
  expect callout_texts([:unsettled], [ringer, :unsettled]) == ["Ringer! +100"]
  expect callout_texts([ringer, :unsettled], [ringer, link]) == ["Chain of 4! +150"]
  expect callout_texts([ringer, link], [ringer, link]).is_empty()
}

test "a necklace that slips loses its points, and one that never caught is a miss" {
  expect callout_texts([drape, :unsettled], [:missed, :missed]) == ["Slipped −25", "Miss"]
  expect callout_texts([link], [drape]) == ["Slipped −125"]
}

test "a ringer isn't news again when the chain above it lets go" {
  in_chain = Outcome.holding(Catch { kind: :ringer, balcony: 0, above: 2 })
  expect callout_texts([in_chain], [ringer]).is_empty()
}

test "a wish is news once each time that it's granted or lost, and pays nothing" {
  expect wish_news_between([0, 3], [0, 3]).is_empty()
  expect wish_news_between([0, 3], [3, 5])
      .map(news => (news.subject, news.callout_text(), news.points))
    == [(Subject.balcony(0), "Wish lost", 0), (Subject.balcony(5), "Wish granted!", 0)]
}

type Fate = unsettled | missed | ringer | drape | link

table outcome_of(fate: Fate) -> Outcome {
  :unsettled => :unsettled
  :missed    => :missed
  :ringer    => ringer
  :drape     => drape
  :link      => link
}

test "the points in the news add up to the change in the score" (fates: List<(Fate, Fate)>) {
  before = fates.map(fate => outcome_of(fate.0))
  after = fates.map(fate => outcome_of(fate.1))
  expect news_between(before, after).sum(news => news.points)
    == after.sum(worth) - before.sum(worth)
}
