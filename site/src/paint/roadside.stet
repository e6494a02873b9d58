// The road, and the gardens between the houses.
import browser
import ../rules/camera { Camera }
import ../rules/street
import ./colors
import ./houses { base }
import ./pen { Pen, box, disc, glow, line, multiples, noise, oval, pick, polygon, stroke }

const curb = 654.0

pub fn draw_road(pen: Pen, camera: Camera) {
  box(pen, "#4b3560", camera.left, base, camera.width, curb - base)
  box(pen, "#6a4f7d", camera.left, curb, camera.width, 4.0)
  box(pen, "#241638", camera.left, curb + 4.0, camera.width, camera.bottom() - curb)
  for x in multiples(23.0, camera.left, camera.right()) {
    y = curb + 10.0 + noise(x) * 90.0
    box(pen, pick(colors.carnival, x + 1.0), x, y, 3.5, 2.0)
  }
}

// The gardens go behind the houses, so they can simply run the length of the street.
pub fn draw_gardens(pen: Pen, camera: Camera) {
  for x in multiples(170.0, camera.left - 90.0, camera.right() + 90.0) {
    draw_palm(pen, x + 50.0 * noise(x))
  }

  for x in multiples(42.0, camera.left - 42.0, camera.right()) {
    disc(pen, "#1c3040", x, base - 52.0 - 22.0 * noise(x), 34.0)
  }

  box(pen, "#41264a", camera.left, base - 50.0, camera.width, 50.0)
  box(pen, "#5d3a5e", camera.left, base - 54.0, camera.width, 5.0)
}

fn draw_palm(pen: Pen, x: F64) {
  top = 370.0 + 90.0 * noise(x)
  crown = x + 30.0 * (noise(x + 2.0) - 0.5)
  line(pen, "#1c1735", 7.0, [(x, base), (crown, top)])
  pen.fill_style = "#1a2540"
  pen.begin_path()
  for frond in -4..=4 {
    angle = F64(frond) * 0.48
    (across, up) = (62.0 * angle.sin(), 46.0 * angle.cos())
    pen.move_to(crown, top)
    pen.quadratic_curve_to(crown + across * 0.6, top - up - 20.0, crown + across, top - up + 14.0)
    pen.quadratic_curve_to(crown + across * 0.6, top - up + 2.0, crown, top)
  }

  pen.fill()
}

// A gas lamp stands at each corner where the row of houses breaks.
pub fn draw_lamps(pen: Pen, camera: Camera) {
  var last_right = 0.0
  for house in street.houses {
    x = house.left - 62.0
    if house.left > last_right and camera.sees(x - 120.0, x + 120.0) { draw_lamp(pen, x) }
    last_right = house.right
  }

  draw_lamp(pen, street.end + 62.0)
}

fn draw_lamp(pen: Pen, x: F64) {
  glow(pen, x, 478.0, 120.0, 0.6)
  oval(pen, "rgb(255 200 120 / 0.14)", x, 640.0, 70.0, 13.0)
  line(pen, colors.iron, 5.0, [(x, 640.0), (x, 494.0)])
  line(pen, colors.iron, 11.0, [(x, 640.0), (x, 612.0)])
  polygon(pen, colors.cream, [
    (x - 12.0, 466.0),
    (x + 12.0, 466.0),
    (x + 7.0, 493.0),
    (x - 7.0, 493.0),
  ])
  pen.close_path()
  stroke(pen, colors.iron, 2.0)
  polygon(pen, colors.iron, [(x - 16.0, 467.0), (x, 451.0), (x + 16.0, 467.0)])
}
