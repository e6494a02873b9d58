const judged: List<Catch?> = [
  Catch { kind: :ringer, balcony: 4 },
  none,
  Catch { kind: :link, balcony: 4, above: 1 },
  Catch { kind: :drape, balcony: 1 },
  Catch { kind: :link, balcony: 4, above: 2 },
  Catch { kind: :ringer, balcony: 1 },
  Catch { kind: :link, balcony: 1, above: 1 },
]

test "the street's tally is its balconies' put together" {
  expect tally_of(judged) == Tally { score: 425, ringers: 2, links: 3, drapes: 1, longest_chain: 3 }
  expect tally_on(1, judged)
    == Tally { score: 175, ringers: 1, links: 1, drapes: 1, longest_chain: 2 }
  expect tally_on(4, judged).score == 250
  expect decorated(judged) == [1, 4]
}

test "misses add up to nothing" {
  expect tally_of([none, none])
    == Tally { score: 0, ringers: 0, links: 0, drapes: 0, longest_chain: 0 }
  expect decorated([none, none]).is_empty()
}

test "a tally's words leave out the kinds that there are none of" {
  expect tally_of(judged).in_words() == "2 ringers, 3 links, 1 drape"
  expect tally_on(4, judged).in_words() == "1 ringer, 2 links"
}

test "more wishes earn a grander title, whatever the score, unless there's none" {
  expect title_for(0, 0) == "Just Along for the Ride"
  for (fewest, title) in [
    (0, "Sidewalk Sprinkler"),
    (3, "Friend of the Krewe"),
    (6, "Balcony Charmer"),
    (9, "Captain of the Krewe"),
    (12, "Monarch of Carnival"),
  ] {
    for wishes in fewest..fewest + 3 {
      expect title_for(25, wishes) == title and title_for(3600, wishes) == title
    }
  }
}
