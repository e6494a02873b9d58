import test_tabs { css, wait }
import ./rides { Ride, color_of, paint_at, paint_of, start_ride }
import ./rules/beads { Color }
import ./rules/necklace { Necklace }
import ./rules/parade { Parade }
import ./rules/vector { Vector }

with test_tabs

test "the street is drawn, and fills the window" {
  tab = start_ride().tab
  wait(100ms)
  canvas = tab.bounding_box(css("canvas"))
  expect (canvas.width, canvas.height) == (1000.0, 760.0)

  // The first house is coral, and its wall is bare here.
  wall = tab.color_at(css("canvas"), 480.0, 340.0)
  expect wall.r > 150 and wall.g < 100 and wall.b < 100
}

test "a post's gilt tip is drawn where the rules have it" {
  tab = start_ride().tab
  tab.point_at(css("canvas"), 100.0, 100.0)  // This moves the sight off the post.
  wait(100ms)

  // The first post is 470 along the street and 346 down, and the window begins at -100.
  expect paint_at(tab, 570.0, 349.0) == (255, 201, 51)
}

test "the first necklace hangs from the rider's hand, with its medallion at the bottom" {
  tab = start_ride().tab
  wait(100ms)

  // The hand is at (342, 573), and the loop hangs 92 below it.
  expect paint_at(tab, 344.0, 666.0) == paint_of(:purple)
}

test "the necklace in the hand is drawn with its beads in their order" {
  tab = start_ride().tab
  wait(100ms)

  // Beads 2 to 8 run down the loop's left side, seven apart. Each color has its own amount of red.
  reds = List.filled_by(7, i => tab.color_at(css("canvas"), 337.0, 585.0 + 7.0 * F64(i)).r)
  colors: List<Color> = [:green, :green, :gold, :gold, :pearl, :purple, :purple]
  expect reds == colors.map(color => paint_of(color).0)
}

// A ride on the page, and the same ride played by the rules alone, which says where the beads are.
data Twins { ride: Ride, parade: Parade }

fn Twins.pass(edit self, frames: Int) {
  @ride.pass(F64(frames) / 10.0)
  for _ in 0..frames { @parade.advance(0.1) }
}

// Where a point of the street is in the window.
fn Twins.pixel_of(self, point: Vector) -> (F64, F64) {
  (point.x - @parade.float_x + 300.0, point.y + 0.4 * point.z)
}

fn Twins.throw_at(edit self, aim: Vector) {
  @ride.tab.key_down("space")
  @parade.start_twirling()
  @pass(10)
  (x, y) = @pixel_of(aim)
  @ride.tab.point_at(css("canvas"), x, y)
  @ride.tab.key_up("space")
  @parade.release(aim)
}

// This takes away the sight and the sparkles, which could cover a bead.
fn Twins.pause(self) {
  @ride.tab.press("p")
  wait(200ms)
}

// The beads that no other bead overlaps in the picture. The medallion is the largest.
fn Twins.clear_beads(self, necklace: Necklace) -> List<Int> {
  pixels = necklace.cord.points.map(point => @pixel_of(point))
  all = List.filled_by(pixels.size, i => Int(i))
  all.filter(i => all.all(other => {
    apart = (pixels[i].0 - pixels[other].0).hypot(pixels[i].1 - pixels[other].1)
    other == i or apart > (if necklace.beads[other].is_medallion { 9.0 } else { 5.8 })
  }))
}

fn Twins.expect_drawn(self, necklace: Necklace, places: [Int]) {
  for i in places {
    (x, y) = @pixel_of(necklace.cord.points[i])
    seen = @ride.tab.color_at(css("canvas"), x + 0.5, y + 0.5)
    expect (i, color_of(seen)) == (i, some(necklace.beads[i].color))
  }
}

test "a necklace in the air is drawn with each bead in its place, on both sides of the railings" {
  set_time_limit(120s)
  var twins = Twins { ride: start_ride(), parade: Parade() }
  twins.throw_at(Vector { x: 400.0, y: 150.0 })
  twins.pass(7)
  twins.pause()
  necklace = twins.parade.thrown[0]
  clear = twins.clear_beads(necklace)
  expect clear.count(i => necklace.cord.points[i].z < 0.0) >= 3
  expect clear.count(i => necklace.cord.points[i].z > 0.0) >= 3
  twins.expect_drawn(necklace, clear)
}

test "each necklace that's hanging is drawn with its own beads, in their order" {
  set_time_limit(120s)
  var twins = Twins { ride: start_ride(), parade: Parade() }
  for x in [470.0, 570.0, 670.0] { twins.throw_at(Vector { x, y: 365.0 }) }
  twins.pass(50)
  twins.pause()
  expect twins.ride.figures() == ["300", "33"]
  for necklace in twins.parade.thrown {
    // The ironwork hides the others.
    in_front = twins.clear_beads(necklace).filter(i => necklace.cord.points[i].z > 0.0)
    expect in_front.size >= 7
    twins.expect_drawn(necklace, in_front)
  }
}

test "a necklace that's partly out of the window is still drawn" {
  set_time_limit(120s)
  var twins = Twins { ride: start_ride(), parade: Parade() }
  twins.throw_at(Vector { x: 470.0, y: 365.0 })
  twins.pass(60)
  necklace = twins.parade.thrown[0]
  points = necklace.cord.points
  while twins.pixel_of(points[0]).0 >= 0.0 { twins.pass(1) }
  twins.pause()
  in_view =
    twins.clear_beads(necklace).filter(i => points[i].z > 0.0 and twins.pixel_of(points[i]).0 > 0.0)
  expect not in_view.is_empty()
  twins.expect_drawn(necklace, in_view)
}
