// What the page tests share. They use a window in which a pixel is one of the street's units.
import test_tabs { BrowserTab, TestColor, becomes_true, css, open_blank_tab, wait }
import ./rules/beads { Color }

// `seconds` is how long the float has been rolling.
pub data Ride { tab: BrowserTab, seconds: F64 = 0.0 }

pub fn open_title(is_touch: Bool = false) -> BrowserTab {
  tab = open_blank_tab()
  if is_touch { tab.add_touch_screen() }
  tab.resize(1000, 760)
  tab.set_frame_rate(10)
  tab.visit("/")
  tab
}

pub fn start_ride(is_touch: Bool = false, night: Str? = none) -> Ride {
  tab = open_title(is_touch: is_touch)
  if night is some(label) { tab.click(label) }
  tab.click("Start the parade")
  Ride { tab }
}

// Presses a button that starts a new ride.
pub fn Ride.again(edit self, button: Str) {
  @tab.click(button)
  @seconds = 0.0
}

pub fn Ride.pass(edit self, seconds: F64) {
  wait(Duration.from_ms((seconds * 1000.0).to_int_clamped()))
  @seconds += seconds
}

// Passes a long time in a small window, which is quicker to draw.
pub fn Ride.roll_on(edit self, seconds: F64) {
  @tab.resize(100, 76)
  @pass(seconds - 0.5)
  @tab.resize(1000, 760)
  @pass(0.5)
}

// Where a place along the street is in the window. The float starts at 200, takes a moment to reach
// 58 units a second, and stays 300 from the window's left edge.
pub fn Ride.across(self, x: F64) -> F64 { x - (200.0 + 58.0 * (@seconds - 0.4)) + 300.0 }

pub fn Ride.point_at(self, x: F64, y: F64) { @tab.point_at(css("canvas"), @across(x), y) }

// Twirls until the loop first opens, and lets go. It doesn't wait for the necklace to land.
pub fn Ride.throw_at(edit self, x: F64, y: F64) {
  @point_at(x, y)
  @tab.pointer_down()
  @pass(1.0)
  @point_at(x, y)
  @tab.pointer_up()
}

// Makes a chain of three on the first balcony, for 250 points.
pub fn Ride.throw_chain_of_three(edit self) {
  for y in [365.0, 445.0, 535.0] {
    @throw_at(670.0, y)
    @pass(3.0)
  }
}

// The score, and the necklaces that are left.
pub fn Ride.figures(self) -> List<Text> { @tab.texts(css(".hud .score dd, .hud .left dd")) }

// The score, and the wishes that are granted.
pub fn Ride.standing(self) -> List<Text> { @tab.texts(css(".hud .score dd, .hud .wishes dd")) }

pub type Device = mouse | finger

// Presses this place in the window, and holds it. `surface` is the element that's there.
pub fn press_at(tab: BrowserTab, device: Device, surface: Str, x: F64, y: F64) {
  box = tab.bounding_box(surface)
  if device == :finger { return tab.finger_down(surface, x - box.x, y - box.y) }
  tab.point_at(surface, x - box.x, y - box.y)
  tab.pointer_down()
}

pub fn lift_up(tab: BrowserTab, device: Device) {
  if device == :finger { tab.finger_up() } else { tab.pointer_up() }
}

// The red, green and blue that the canvas has at this place in the window.
pub fn paint_at(tab: BrowserTab, x: F64, y: F64) -> (Int, Int, Int) {
  pixel = tab.color_at(css("canvas"), x, y)
  (pixel.r, pixel.g, pixel.b)
}

// The beads' colors are typed out here, and not imported, so that a change to them is noticed.
pub table paint_of(color: Color) -> (Int, Int, Int) {
  :purple => (179, 102, 255)
  :green  => (37, 224, 138)
  :gold   => (255, 210, 63)
  :pearl  => (246, 240, 255)
  :ruby   => (255, 64, 96)
  :aqua   => (63, 220, 245)
  :pink   => (255, 133, 200)
}

// A pixel may take a little from a bead's rim or highlight. Any two paints are over 100 apart.
pub fn color_of(pixel: TestColor) -> Color? {
  Color.all.first_where(color => {
    (r, g, b) = paint_of(color)
    (r - Int(pixel.r)).abs() + (g - Int(pixel.g)).abs() + (b - Int(pixel.b)).abs() < 40
  })
}

// How the sign looks whose middle is at this place in the window.
pub fn sign_at(tab: BrowserTab, x: F64, y: F64) -> Text {
  board = tab.color_at(css("canvas"), x + 100.0, y - 17.0)
  has_tick = [114.0, 122.0, 130.0].any(off => paint_at(tab, x + off, y - 9.0) == (11, 122, 69))
  if board.r > 240 and board.g > 200 and board.b < 150 and has_tick { return "gold, with a tick" }
  if board.r < 100 and board.g < 60 and board.b > 120 and not has_tick {
    "plain"
  } else {
    "neither"
  }
}

// The first balcony's sign.
pub fn Ride.sign(self) -> Text { sign_at(@tab, @across(570.0), 304.0) }

pub fn Ride.advice(self) -> Text { @tab.texts(css(".advice")).join("") }

pub const stroll_back = "Stroll back down the street"

pub fn shows_results(tab: BrowserTab) -> Bool { tab.is_visible(stroll_back) }

// How far a skip has got. The results are `shown` in the frame that opens them, and are `ready`
// once they'll take a press.
pub type Skip = chosen | shown | ready

pub fn Ride.skip_to_end(self, until: Skip = :ready) {
  @tab.click("Pause")
  @tab.click("Skip to the end")
  match until {
    :chosen => {}
    :shown => expect becomes_true(15s, () => shows_results(@tab))
    :ready => expect becomes_true(15s, () => @tab.is_enabled(stroll_back))
  }
}

// Leaves three ringers, a link and three drapes on the first balcony, a miss in the road, and a
// ringer on the second balcony. That's 425 and 100 points, and no two counts are alike.
pub fn decorated_ride() -> Ride {
  var ride = start_ride()
  for x in [670.0, 520.0, 470.0] { ride.throw_at(x, 365.0) }
  ride.throw_at(910.0, 155.0)
  ride.throw_at(300.0, 200.0)
  ride.throw_at(670.0, 445.0)
  for x in [570.0, 620.0, 720.0] { ride.throw_at(x, 365.0) }
  ride.skip_to_end()
  ride
}
