import ./throws { run }

const first_post = Vector { x: 470.0, y: 368.0 }

fn throw(edit parade: Parade, aim: Vector) {
  parade.start_twirling()
  run(edit parade, 1)
  parade.release(aim)
}

test "a second's twirl rings the first post, at any frame rate" {
  rate = each(4, 30, 60, 144)
  var parade = Parade()
  parade.start_twirling()
  run(edit parade, 1, frames_a_second: rate)
  parade.release(first_post)
  run(edit parade, 3, frames_a_second: rate)
  expect parade.catches() == [Catch { kind: :ringer, balcony: 0 }]
  expect parade.necklaces_left() == 35
}

test "pressing again doesn't restart a twirl, and a twirl that's stopped throws nothing" {
  var parade = Parade()
  parade.start_twirling()
  run(edit parade, 1)
  parade.start_twirling()
  expect parade.twirl?.stage() == :open
  parade.stop_twirling()
  parade.release(first_post)
  expect parade.thrown.is_empty()
}

test "the ride takes a little under a minute and a half" {
  var parade = Parade()
  run(edit parade, 80)
  expect not parade.is_over()
  run(edit parade, 5)
  expect parade.is_over() and parade.progress() == 1.0
  expect parade.beads_in_hand() is none
}

test "a necklace that's whirling at the end of the street can still be thrown, and lands" {
  var parade = Parade()
  run(edit parade, 80)
  parade.start_twirling()
  run(edit parade, 10)
  expect not parade.is_over()
  parade.release(Vector { x: finish, y: 600.0 })
  parade.advance(0.1)
  expect not parade.is_over()
  run(edit parade, 5)
  expect parade.is_over() and parade.thrown.size == 1
}

test "the ride isn't over until the last throw has settled and scored" {
  var parade = Parade()
  run(edit parade, 80)
  parade.start_twirling()
  run(edit parade, 5)
  while parade.twirl?.stage() != :open { parade.advance(0.01) }
  railing = street.balconies[13].railing
  parade.release(Vector { x: railing.posts[1], y: railing.rail - 22.0 })
  while not parade.is_over() { parade.advance(0.01) }
  expect parade.catches() == [Catch { kind: :ringer, balcony: 13 }]
}

test "when the necklaces run out, the float hurries to the end" {
  var parade = Parade()
  for _ in 0..supply + 2 {
    parade.start_twirling()
    parade.release(Vector { x: 100.0, y: 600.0 })
  }

  expect parade.necklaces_left() == 0
  run(edit parade, 12)
  expect parade.is_over()
}

test "a rider who retires keeps what's in the air, and throws no more" {
  var parade = Parade()
  throw(edit parade, first_post)
  parade.retire()
  throw(edit parade, first_post)
  run(edit parade, 10)
  expect parade.is_over()
  expect parade.catches() == [Catch { kind: :ringer, balcony: 0 }]
}

test "a throw at the sky or at the crowd ends on the pavement" {
  var parade = Parade()
  throw(edit parade, Vector { x: 100.0, y: each(-5000.0, 5000.0) })
  run(edit parade, 4)
  expect parade.thrown[0].is_still()
  expect parade.thrown[0].cord.points.all(point => 610.0 < point.y < 640.0)
}

// Lets go just as the loop has stretched out, and waits for 20 seconds.
fn after_early_throw(frames: Int, aim: Vector) -> Parade {
  var parade = Parade()
  for _ in 0..frames { parade.advance(0.1) }
  parade.start_twirling()
  for _ in 0..23 { parade.advance(1.0 / 60.0) }
  parade.release(aim)
  run(edit parade, 20)
  parade
}

test "a necklace that stops on the edge of a rail is a drape, or falls" {
  (x, y) = each(
    (456, 336),
    (455, 336),
    (459, 336),
    (621, 336),
    (431, 335),
    (600, 337),
    (721, 338),
    (719, 339),
  )

  parade = after_early_throw(47, Vector { x: F64(x), y: F64(y) })
  points = parade.thrown[0].cord.points
  has_fallen = necklace.is_on_pavement(points) or necklace.is_on_a_floor(points)
  expect parade.thrown[0].is_still()
  expect parade.catches()[0] == if has_fallen { none } else { Catch { kind: :drape, balcony: 0 } }
}

test "a necklace that sticks to the front of a railing falls to the pavement" {
  parade = after_early_throw(22, Vector { x: 410.0, y: 336.0 })
  expect parade.thrown[0].is_still() and parade.catches() == [none]
  expect necklace.is_on_pavement(parade.thrown[0].cord.points)
}

// Counts in frames of a tenth of a second, and then waits for 10 seconds.
fn after_brief_twirl(rolling: Int, twirling: Int, aim: Vector) -> Parade {
  var parade = Parade()
  for _ in 0..rolling { parade.advance(0.1) }
  parade.start_twirling()
  for _ in 0..twirling { parade.advance(0.1) }
  parade.release(aim)
  run(edit parade, 10, frames_a_second: 10)
  parade
}

test "a necklace that lands on a balcony's floor stays there, and scores nothing" {
  parade = after_brief_twirl(40, 2, Vector { x: 435.0, y: 380.0 })
  thrown = parade.thrown[0]
  expect thrown.is_still() and not thrown.has_given_way and parade.catches() == [none]

  // Only Café Lagniappe has a balcony from 390 to 750.
  expect necklace.is_on_a_floor(thrown.cord.points) and 390.0 < thrown.cord.middle().x < 750.0
}

test "a necklace that stops as it dangles from the end of a floor gives way" {
  parade = after_brief_twirl(0, 6, Vector { x: 775.0, y: 300.0 })
  thrown = parade.thrown[0]
  expect thrown.is_still() and thrown.has_given_way and parade.catches() == [none]
  expect necklace.is_on_pavement(thrown.cord.points)
}

test "a ringer's tail is safe to throw at, and a drape's isn't" {
  var parade = Parade()
  throw(edit parade, first_post)
  throw(edit parade, first_post + Vector { x: 150.0 })
  run(edit parade, 3)
  expect parade.catches().map(catches.points) == [100, 25]
  expect parade.safe_tails().map(tail => tail.x.is_near(470.0, 15.0)) == [true]
}

test "the loop opens and shuts faster further down the street" {
  var parade = Parade()
  parade.start_twirling()
  expect parade.twirl?.period == 1.3
  parade.stop_twirling()
  run(edit parade, 41)
  parade.start_twirling()
  expect (parade.twirl?.period else 0.0).is_near(1.1, 0.01)
}

fn toss(edit parade: Parade) {
  parade.start_twirling()
  parade.release(first_post)
}

// Plays a whole ride, with this many presses before each throw, beside a plain list of necklaces.
fn expect_queue_as_listed(presses: [Int]) {
  var parade = Parade(), to_come = List.filled_by(200, number => number)
  for turn in 0..36 {
    for _ in 0..presses[turn] {
      purple = to_come.find_where(number => number % 9 is 0 | 4 | 8) else panic("too short a list")
      jumper = to_come.remove(purple)
      to_come.insert(0, jumper)
      parade.ask_for_purple()
    }

    expected = beads.strand(to_come.remove(0))
    expect parade.beads_in_hand() == expected and parade.necklaces_left() == 36 - turn
    toss(edit parade)
    expect parade.thrown[turn].beads == expected
  }
}

test "the next purple necklace jumps the queue, and the others keep their order" (dice: [u8; 36]) {
  expect_queue_as_listed(dice.map(die => Int(die) % 3))
  expect_queue_as_listed(dice.map(die => if die % 5 == 1 { 1 } else { 0 }))
}

test "a ride's only press works before any throw, and a ride with none has the usual queue" {
  pressed = each(0..=36)
  expect_queue_as_listed(List.filled_by(36, turn => if turn == pressed { 1 } else { 0 }))
}

test "all 36 throws can be purple, and there's no 37th" {
  var parade = Parade()
  for _ in 0..37 {
    parade.ask_for_purple()
    toss(edit parade)
  }

  expect parade.thrown.size == 36 and parade.beads_in_hand() is none
  for i, necklace in parade.thrown { expect necklace.beads == beads.strand(i % 3 * 4) }
}

test "asking for purple does nothing in a twirl, after retiring, or at the end of the street" {
  var parade = Parade()
  toss(edit parade)
  match each("twirling", "retired", "at the end") {
    "twirling" => parade.start_twirling()
    "retired" => parade.retire()
    else => run(edit parade, 85, frames_a_second: 4)
  }

  before = copy parade
  parade.ask_for_purple()
  expect parade == before
}
