import ./parade { Parade }
import ./throws { run }
import ./vector { Vector }

test "the wishes move along the street from night to night" {
  (night, words) = each(
    (
      Night.friday,
      "Every post! A chain of 3! Over the rail! Something purple! One of each! Every post! Something purple!",
    ),
    (
      Night.mardi_gras,
      "One of each! Every post! A chain of 3! Over the rail! Something purple! One of each! Over the rail!",
    ),
  )

  balconies = [
    "Café Lagniappe",
    "Hotel Magnolia",
    "Odile's Pralines",
    "The Blue Cornet, top floor",
    "The Blue Cornet",
    "Madame Zélie",
    "The Old Opera",
  ].filter_map(name => street.balconies.find_where(balcony => balcony.name == name))
  expect balconies.map(balcony => wish_of(night, balcony).words).join(" ") == words
}

test "the nights follow each other, with Friday after Mardi Gras" {
  expect Night.all.map(night => night.next().label)
    == ["Saturday", "Sunday", "Lundi Gras", "Mardi Gras", "Friday"]
}

// Each throw has settled before the next.
fn after_throws(aims: [(F64, F64)]) -> Parade {
  var parade = Parade()
  for (x, y) in aims {
    parade.start_twirling()
    run(edit parade, 1, frames_a_second: 10)
    parade.release(Vector { x, y })
    run(edit parade, 3, frames_a_second: 10)
  }

  parade
}

// The wishes that the first balcony could have, and that these catches would meet.
fn met(necklaces: [Necklace], judged: [Catch?]) -> List<Wish> {
  Night.all
    .filter(night => granted(night, necklaces, judged).has(0))
    .map(night => wish_of(night, 0))
}

fn met_by_throws(aims: [(F64, F64)]) -> List<Wish> {
  parade = after_throws(aims)
  met(parade.thrown, parade.catches())
}

// The first necklace has purple beads, so this spends it.
const miss = (300.0, 200.0)

test "a bare street has no wish granted, and a miss grants none" {
  for night in Night.all { expect granted(night, [], []).is_empty() }
  expect met_by_throws([miss]).is_empty()
}

test "every post needs a ringer of its own" {
  expect met_by_throws([miss, (470.0, 365.0), (470.0, 365.0), (570.0, 365.0)]).is_empty()
  expect met_by_throws([miss, (470.0, 365.0), (670.0, 365.0), (570.0, 365.0)]) == [:every_post]
}

test "a chain needs three necklaces" {
  expect met_by_throws([miss, (670.0, 365.0), (670.0, 445.0)]).is_empty()
  expect met_by_throws([miss, (670.0, 365.0), (670.0, 445.0), (670.0, 535.0)]) == [:chain_of_three]
}

test "a ringer isn't a drape, though it lies over the rail" {
  expect met_by_throws([miss, (670.0, 365.0)]).is_empty()
  expect met_by_throws([miss, (620.0, 365.0)]) == [:over_the_rail]
}

test "a purple necklace counts as any kind of catch, but only on its own balcony" {
  expect met_by_throws([(670.0, 365.0)]) == [:something_purple]
  expect met_by_throws([(620.0, 365.0)]) == [:over_the_rail, :something_purple]
  expect met_by_throws([miss, miss, miss, (670.0, 365.0), (670.0, 445.0)]) == [:something_purple]
  expect met_by_throws([(910.0, 155.0), (670.0, 365.0)]).is_empty()
}

test "one of each needs all three kinds" {
  expect met_by_throws([miss, (670.0, 365.0), (520.0, 365.0)]) == [:over_the_rail]
  expect met_by_throws([miss, (670.0, 365.0), (520.0, 365.0), (670.0, 445.0)])
    == [:over_the_rail, :one_of_each]
}

test "a necklace that's round a post and in a chain counts as the kind that it scores for" {
  necklaces = after_throws([miss, (470.0, 365.0), (570.0, 365.0), (670.0, 365.0)]).thrown
  ringer = Catch { kind: :ringer, balcony: 0 }
  expect met(necklaces, [none, ringer, ringer, Catch { ..ringer, above: 2 }])
    == [:every_post, :chain_of_three]
  expect met(necklaces, [none, ringer, ringer, Catch { kind: :link, balcony: 0, above: 3 }])
    == [:chain_of_three]
  expect met(necklaces, [none, ringer, ringer, Catch { kind: :link, balcony: 1, above: 3 }])
    .is_empty()
}

// Waits for the aim to come into a window that's 1000 wide, and for the loop to open.
fn throw_well(edit parade: Parade, aim: Vector) {
  while aim.x > parade.float_x + 700.0 { parade.advance(0.1) }
  expect aim.x > parade.float_x - 300.0 and parade.can_twirl()
  parade.start_twirling()
  while parade.twirl?.stage() != :open { parade.advance(0.02) }
  parade.advance(0.1)
  parade.release(aim)
}

// This aims a little above the tail. A loop that's aimed right at a low one can miss it.
fn add_link(edit parade: Parade) {
  while not parade.thrown.all(necklace => necklace.is_still()) { parade.advance(0.1) }
  tail = parade.safe_tails().last() else panic("there's no tail")
  throw_well(edit parade, tail - Vector { y: 15.0 })
}

fn play_for(edit parade: Parade, wish: Wish, railing: ironwork.Railing) {
  posts = railing.posts.map(x => Vector { x, y: railing.rail - 25.0 })
  bare_rail = posts[0] + Vector { x: 55.0 }
  match wish {
    :every_post => for post in posts { throw_well(edit parade, post) }
    :chain_of_three => {
      throw_well(edit parade, posts[0])
      for _ in 0..2 { add_link(edit parade) }
    }
    :over_the_rail => throw_well(edit parade, bare_rail)
    :something_purple => loop {
      throw_well(edit parade, posts[0])
      if parade.thrown[parade.thrown.size - 1].beads.any(bead => bead.color == :purple) { return }
    }
    :one_of_each => {
      throw_well(edit parade, posts[0])
      add_link(edit parade)
      throw_well(edit parade, bare_rail)
    }
  }
}

test "a good rider has the time and the necklaces for all fourteen wishes, on any night" {
  set_time_limit(120s)
  night = each(Night.all)
  var parade = Parade()
  for i, balcony in street.balconies { play_for(edit parade, wish_of(night, i), balcony.railing) }
  while not parade.is_over() { parade.advance(0.1) }
  expect granted(night, parade.thrown, parade.catches()) == List.filled_by(14, i => Int(i))
}
