import test_tabs { css, open_tab, wait }

with test_tabs

test "the street is drawn, and fills the window" {
  tab = open_tab("/")
  tab.resize(1000, 760)
  wait(100ms)
  canvas = tab.bounding_box(css("canvas"))
  expect (canvas.width, canvas.height) == (1000.0, 760.0)

  // The first house is coral, and its wall is bare here.
  wall = tab.color_at(css("canvas"), 480.0, 340.0)
  expect wall.r > 150 and wall.g < 100 and wall.b < 100
}
