// The float, which is a papier-mâché alligator, and the jester who rides it.
import browser
import ../rules/camera { Spot }
import ./colors { cream, gold, green, iron, purple }
import ./pen { Pen, box, disc, glow, line, oval, polygon }
import ./people

const hide = "#2f9e5b"
const dark_hide = "#1d6e43"
const skin = "#a9683f"

// Everything is drawn with the rider's shoulder at the origin. `hand` is where the necklace is
// held, or none once there are no more to throw.
pub fn draw(pen: Pen, shoulder: Spot, hand: Spot?, seconds: F64) {
  waving = Spot { x: shoulder.x + 24.0 + 9.0 * (seconds * 7.0).sin(), y: shoulder.y - 46.0 }
  held_at = hand else waving
  pen.save()
  pen.translate(shoulder.x, shoulder.y)
  glow(pen, 0.0, 60.0, 210.0, 0.3)
  draw_tail(pen, seconds)
  draw_rider(pen, held_at.x - shoulder.x, held_at.y - shoulder.y, seconds)
  draw_head(pen, seconds)
  draw_wagon(pen, shoulder.x, seconds)
  pen.restore()
}

fn draw_rider(pen: Pen, hand_x: F64, hand_y: F64, seconds: F64) {
  line(pen, green, 11.0, [(-20.0, 40.0), (-24.0, 84.0)])
  line(pen, gold, 11.0, [(-6.0, 40.0), (-1.0, 84.0)])
  line(pen, green, 8.0, [(-24.0, 4.0), (-42.0, 20.0), (-28.0, 34.0)])
  polygon(pen, purple, [(-26.0, -3.0), (1.0, -3.0), (5.0, 47.0), (-31.0, 47.0)])
  polygon(pen, gold, [(-13.0, 10.0), (-5.0, 24.0), (-13.0, 38.0), (-21.0, 24.0)])
  line(pen, gold, 8.0, [(-1.0, 3.0), (hand_x * 0.4 + 11.0, hand_y * 0.45 + 9.0), (hand_x, hand_y)])
  disc(pen, cream, hand_x, hand_y, 5.5)
  for ruff in -2..=2 { disc(pen, cream, -13.0 + 6.0 * F64(ruff), -3.0, 4.5) }

  disc(pen, skin, -13.0, -17.0, 12.0)
  people.draw_mask(pen, gold, -11.0, -19.0)
  for x in [-15.0, -6.0] { disc(pen, iron, x, -19.0, 1.6) }
  people.draw_smile(pen, cream, -10.5, -12.5, 3.2)
  draw_hat(pen, 2.0 * (seconds * 6.0).sin())
}

// Each of the hat's points is a curved horn, with a bell on its end.
fn draw_hat(pen: Pen, nod: F64) {
  for (color, side) in [(purple, -1.0), (green, 1.0)] {
    (x, y) = (-13.0 + side * 27.0, -34.0 + side * nod)
    pen.fill_style = color
    pen.begin_path()
    pen.move_to(-13.0 - side * 3.0, -26.0)
    pen.quadratic_curve_to(-13.0 + side * 8.0, -62.0, x, y)
    pen.quadratic_curve_to(-13.0 + side * 15.0, -42.0, -13.0 + side * 11.0, -26.0)
    pen.fill()
    disc(pen, gold, x, y, 3.2)
  }

  line(pen, gold, 4.0, [(-24.0, -26.0), (-2.0, -26.0)])
}

fn draw_tail(pen: Pen, seconds: F64) {
  swish = 5.0 * (seconds * 2.0).sin()
  pen.fill_style = hide
  pen.begin_path()
  pen.move_to(-110.0, 80.0)
  pen.bezier_curve_to(-160.0, 84.0, -182.0, 66.0, -176.0 + swish, 22.0)
  pen.bezier_curve_to(-214.0, 76.0, -186.0, 128.0, -110.0, 128.0)
  pen.fill()
  for spine in 0..9 {
    x = -140.0 + 26.0 * F64(spine)
    polygon(pen, dark_hide, [(x - 11.0, 84.0), (x, 66.0), (x + 11.0, 84.0)])
  }
}

fn draw_head(pen: Pen, seconds: F64) {
  line(pen, dark_hide, 20.0, [(90.0, 118.0), (186.0, 118.0)])
  polygon(pen, "#8e2444", [(92.0, 112.0), (170.0, 84.0), (186.0, 110.0)])
  for x in [132.0, 148.0, 164.0, 180.0] {
    polygon(pen, cream, [(x - 4.0, 109.0), (x, 100.0), (x + 4.0, 109.0)])
  }

  pen.save()
  pen.translate(92.0, 96.0)
  pen.rotate(-0.2 + 0.07 * (seconds * 2.0).sin())
  for x in [44.0, 60.0, 76.0, 92.0] {
    polygon(pen, cream, [(x - 4.0, 9.0), (x, 20.0), (x + 4.0, 9.0)])
  }

  line(pen, hide, 23.0, [(0.0, 0.0), (94.0, 0.0)])
  oval(pen, hide, 8.0, 0.0, 34.0, 28.0)
  disc(pen, hide, 93.0, -10.0, 8.0)
  disc(pen, dark_hide, 95.0, -11.0, 2.8)
  disc(pen, hide, 22.0, -24.0, 14.0)
  disc(pen, cream, 24.0, -24.0, 9.0)
  oval(pen, iron, 27.0, -24.0, 2.8, 6.0)
  polygon(pen, gold, [
    (-18.0, -20.0), (-27.0, -44.0), (-15.0, -36.0), (-10.0, -51.0), (-2.0, -38.0), (8.0, -48.0),
    (5.0, -26.0),
  ])
  pen.restore()
}

// `distance` is how far the wheels have rolled.
fn draw_wagon(pen: Pen, distance: F64, seconds: F64) {
  for x in [-92.0, 72.0] {
    disc(pen, iron, x, 146.0, 20.0)
    for spoke in 0..3 {
      angle = distance / 20.0 + F64(spoke) * 1.047
      (across, down) = (16.0 * angle.cos(), 16.0 * angle.sin())
      line(pen, gold, 2.0, [(x - across, 146.0 - down), (x + across, 146.0 + down)])
    }
  }

  line(pen, hide, 50.0, [(-122.0, 103.0), (78.0, 103.0)])
  for scale in 0..10 {
    oval(pen, dark_hide, -122.0 + 21.0 * F64(scale), 90.0, 6.0, 3.5)
  }

  for flag in 0..15 {
    x = -150.0 + 18.0 * F64(flag)
    sway = 2.0 * (seconds * 5.0 + F64(flag)).sin()
    polygon(pen, colors.carnival[flag % 3], [
      (x, 122.0),
      (x + 18.0, 122.0),
      (x + 9.0 + sway, 146.0),
    ])
  }

  box(pen, "#5a2a9c", -152.0, 104.0, 274.0, 20.0)
  for bulb in 0..15 {
    is_lit = (seconds * 3.0 + F64(bulb)).floor_mod(3.0) < 2.0
    disc(pen, if is_lit { cream } else { "#c98a3c" }, -141.0 + 18.0 * F64(bulb), 114.0, 3.2)
  }
}
