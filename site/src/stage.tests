import test_tabs { css, wait }
import ./rides { start_ride }

with test_tabs

test "the street is drawn, and fills the window" {
  tab = start_ride().tab
  wait(100ms)
  canvas = tab.bounding_box(css("canvas"))
  expect (canvas.width, canvas.height) == (1000.0, 760.0)

  // The first house is coral, and its wall is bare here.
  wall = tab.color_at(css("canvas"), 480.0, 340.0)
  expect wall.r > 150 and wall.g < 100 and wall.b < 100
}

test "a post's gilt tip is drawn where the rules have it" {
  tab = start_ride().tab
  tab.point_at(css("canvas"), 100.0, 100.0)  // This moves the sight off the post.
  wait(100ms)

  // The first post is 470 along the street and 346 down, and the window begins at -100.
  tip = tab.color_at(css("canvas"), 570.0, 349.0)
  expect (tip.r, tip.g, tip.b) == (255, 201, 51)
}

test "the first necklace hangs from the rider's hand, with its medallion at the bottom" {
  tab = start_ride().tab
  wait(100ms)

  // The hand is at (342, 573), and the loop hangs 92 below it.
  medallion = tab.color_at(css("canvas"), 344.0, 666.0)
  expect (medallion.r, medallion.g, medallion.b) == (179, 102, 255)
}

test "the necklace in the hand is drawn with its beads in their order" {
  tab = start_ride().tab
  wait(100ms)

  // Beads 2 to 8 run down the loop's left side, seven apart. Each color has its own amount of red.
  reds = List.filled_by(7, i => tab.color_at(css("canvas"), 337.0, 585.0 + 7.0 * F64(i)).r)
  (purple, green, gold, pearl) = (179, 37, 255, 246)
  expect reds == [green, green, gold, gold, pearl, purple, purple]
}
