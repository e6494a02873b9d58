import ./parade { Parade }
import ./vector { Vector }

test "the wishes move along the street from night to night" {
  (night, words) = each(
    (
      Night.friday,
      "Every post! A chain of 3! Over the rail! Something purple! One of each! Every post! Something purple!",
    ),
    (
      Night.mardi_gras,
      "One of each! Every post! A chain of 3! Over the rail! Something purple! One of each! Over the rail!",
    ),
  )

  balconies = [
    "Café Lagniappe",
    "Hotel Magnolia",
    "Odile's Pralines",
    "The Blue Cornet, top floor",
    "The Blue Cornet",
    "Madame Zélie",
    "The Old Opera",
  ].filter_map(name => street.balconies.find_where(balcony => balcony.name == name))
  expect balconies.map(balcony => wish_of(night, balcony).words).join(" ") == words
}

test "the nights follow each other, with Friday after Mardi Gras" {
  expect Night.all.map(night => night.next().label)
    == ["Saturday", "Sunday", "Lundi Gras", "Mardi Gras", "Friday"]
}

fn run(edit parade: Parade, seconds: Int) {
  for _ in 0..seconds * 10 { parade.advance(0.1) }
}

// Each throw has settled before the next.
fn after_throws(aims: [(F64, F64)]) -> Parade {
  var parade = Parade()
  for (x, y) in aims {
    parade.start_twirling()
    run(edit parade, 1)
    parade.release(Vector { x, y })
    run(edit parade, 3)
  }

  parade
}

// The wishes that the first balcony could have, and that these catches would meet.
fn met(necklaces: [Necklace], judged: [Catch?]) -> List<Wish> {
  Night.all
    .filter(night => granted(night, necklaces, judged).has(0))
    .map(night => wish_of(night, 0))
}

fn met_by_throws(aims: [(F64, F64)]) -> List<Wish> {
  parade = after_throws(aims)
  met(parade.thrown, parade.catches())
}

// The first necklace has purple beads, so this spends it.
const miss = (300.0, 200.0)

test "a bare street has no wish granted, and a miss grants none" {
  for night in Night.all { expect granted(night, [], []).is_empty() }
  expect met_by_throws([miss]).is_empty()
}

test "every post needs a ringer of its own" {
  expect met_by_throws([miss, (470.0, 365.0), (470.0, 365.0), (570.0, 365.0)]).is_empty()
  expect met_by_throws([miss, (470.0, 365.0), (670.0, 365.0), (570.0, 365.0)]) == [:every_post]
}

test "a chain needs three necklaces" {
  expect met_by_throws([miss, (670.0, 365.0), (670.0, 445.0)]).is_empty()
  expect met_by_throws([miss, (670.0, 365.0), (670.0, 445.0), (670.0, 535.0)]) == [:chain_of_three]
}

test "a ringer isn't a drape, though it lies over the rail" {
  expect met_by_throws([miss, (670.0, 365.0)]).is_empty()
  expect met_by_throws([miss, (620.0, 365.0)]) == [:over_the_rail]
}

test "a purple necklace counts as any kind of catch, but only on its own balcony" {
  expect met_by_throws([(670.0, 365.0)]) == [:something_purple]
  expect met_by_throws([(620.0, 365.0)]) == [:over_the_rail, :something_purple]
  expect met_by_throws([miss, miss, miss, (670.0, 365.0), (670.0, 445.0)]) == [:something_purple]
  expect met_by_throws([(910.0, 155.0), (670.0, 365.0)]).is_empty()
}

test "one of each needs all three kinds" {
  expect met_by_throws([miss, (670.0, 365.0), (520.0, 365.0)]) == [:over_the_rail]
  expect met_by_throws([miss, (670.0, 365.0), (520.0, 365.0), (670.0, 445.0)])
    == [:over_the_rail, :one_of_each]
}

test "a necklace that's round a post and in a chain counts as the kind that it scores for" {
  necklaces = after_throws([miss, (470.0, 365.0), (570.0, 365.0), (670.0, 365.0)]).thrown
  ringer = Catch { kind: :ringer, balcony: 0 }
  expect met(necklaces, [none, ringer, ringer, Catch { ..ringer, above: 2 }])
    == [:every_post, :chain_of_three]
  expect met(necklaces, [none, ringer, ringer, Catch { kind: :link, balcony: 0, above: 3 }])
    == [:chain_of_three]
  expect met(necklaces, [none, ringer, ringer, Catch { kind: :link, balcony: 1, above: 3 }])
    .is_empty()
}
